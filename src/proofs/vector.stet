// Why a vector's magnitudes add up to the same total in either form.

part of vector

pub proof fn total_fits<T: Coordinate>(vector: Vector<T>, count: Size) {
  claim vector.total(count) <= Int.max_value()

  match vector.storage {
    :dense(values) => dense_total(vector, values, count)
    :sparse(entries) => sparse_total(vector, entries, count)
  }
}

pub proof fn same_total<T: Coordinate>(values: [T], entries: [(Int, T)]) {
  require has_distinct_indexes(entries, values.size)
  require every index, value in values { value.whole() == value_at(entries, index) }
  claim values.sum(value => magnitude(value)) == entries.sum(entry => magnitude(entry.1))

  same_total_before(values, entries, values.size)
}

// The magnitudes of the entries whose index is below `count`.
spec fn total_before<T: Coordinate>(entries: [(Int, T)], count: Int) -> Int {
  entries.sum(entry => if entry.0 < count { magnitude(entry.1) } else { 0 })
}

proof fn one_more_index<T: Coordinate>(entries: [(Int, T)], size: Int, index: Int) {
  require has_distinct_indexes(entries, size)
  claim total_before(entries, index + 1)
    == total_before(entries, index) + value_at(entries, index).abs()

  if entries.size > 0 { one_more_index(entries[..entries.size - 1], size, index) }
}

proof fn same_total_before<T: Coordinate>(values: [T], entries: [(Int, T)], count: Int) {
  require 0 <= count <= values.size, has_distinct_indexes(entries, values.size)
  require every index, value in values { value.whole() == value_at(entries, index) }
  claim values[..count].sum(value => magnitude(value)) == total_before(entries, count)

  if count > 0 {
    same_total_before(values, entries, count - 1)
    one_more_index(entries, values.size, count - 1)
  }
}

proof fn dense_total<T: Coordinate>(vector: Vector<T>, values: [T], count: Size) {
  require every index in 0..count {
    vector.at(index) == if index < values.size { values[index].whole() } else { 0 }
  }

  claim vector.total(count) == values[..min(count, values.size)].sum(value => magnitude(value))

  if count > 0 { dense_total(vector, values, count - 1) }
}

proof fn sparse_total<T: Coordinate>(vector: Vector<T>, entries: [(Int, T)], count: Size) {
  require has_distinct_indexes(entries, vector.size)
  require every index in 0..count { vector.at(index) == value_at(entries, index) }
  claim vector.total(count) == total_before(entries, count)

  if count > 0 {
    sparse_total(vector, entries, count - 1)

    // At most one entry has each index, so none can cancel another.
    one_more_index(entries, vector.size, count - 1)
  }
}
