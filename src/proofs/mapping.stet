// Why each way of projecting gives the matrix times the vector.

part of mapping

// Whether the product with the first `count` coordinates is all that has been added.
spec fn Mapping.has_added<T: Coordinate>(
  self,
  before: [T],
  after: [T],
  vector: Vector<T>,
  count: Size,
) -> Bool {
  after.size == before.size and every row in 0..@output_size {
    row < after.size and after[row].whole() == before[row].whole() + @product(vector, row, count)
  }
}

proof fn zeros_add_nothing<T: Coordinate>(
  mapping: Mapping,
  vector: Vector<T>,
  row: Size,
  from: Size,
  to: Size,
) {
  about mapping.product(vector, row, from), mapping.product(vector, row, to)

  require from <= to, every column in from..to { vector.at(column) == 0 }

  claim mapping.product(vector, row, from) == mapping.product(vector, row, to)
}
