// Why each way of projecting gives the matrix times the vector.

part of mapping

// Whether the product with the first `count` coordinates is all that has been added.
spec fn Mapping.has_added<T: Coordinate>(
  self,
  before: [T],
  after: [T],
  vector: Vector<T>,
  count: Size,
) -> Bool {
  after.size == before.size and every row in 0..@output_size {
    row < after.size and after[row].whole() == before[row].whole() + @product(vector, row, count)
  }
}

proof fn zeros_add_nothing<T: Coordinate>(
  mapping: Mapping,
  vector: Vector<T>,
  row: Size,
  from: Size,
  to: Size,
) {
  about mapping.product(vector, row, from), mapping.product(vector, row, to)

  require from <= to, every column in from..to { vector.at(column) == 0 }

  claim mapping.product(vector, row, from) == mapping.product(vector, row, to)
}

// An output takes each coordinate at most once, so it's never more than the vector's total.
proof fn column_fits<T: Coordinate>(mapping: Mapping, vector: Vector<T>, column: Size) {
  require column < vector.size
  claim vector.at(column) != Int.min_value()
  claim every row in 0..mapping.output_size {
    fits(mapping.product(vector, row, column) + mapping.entry(row, column) * vector.at(column))
  }

  total_fits(vector, column + 1)
}
