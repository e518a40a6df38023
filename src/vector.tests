test "both forms make the same vector" (size: u8, pairs: List<(u8, i8)>) {
  var values = List.filled(size, 0), entries = List<(Int, Int)>()
  for index, value in Map.of_pairs(pairs) {
    if index >= size { continue }
    values[index] = value
    entries.push((index, value))
  }

  vector = Vector.dense(values)
  expect Vector.sparse(size, entries) == vector
  expect vector.size == size and vector.nonzero_count == values.count(value => value != 0)
}

test "a vector is stored by how sparse it is" {
  expect Vector<Int>.dense([0, 0, 0, 5, 0, 0, 0, 0]).storage == :sparse([(3, 5)])
  expect Vector<Int>.sparse(3, [(2, 7), (0, 1)]).storage == :dense([1, 0, 7])
}

test "bad entries are refused" {
  expect Vector<Int>.sparse(4, [(4, 1)]) fails :index_out_of_range(4, 4)
  expect Vector<Int>.sparse(4, [(-1, 0)]) fails :index_out_of_range(-1, 4)
  expect Vector<Int>.sparse(4, [(2, 1), (0, 1), (2, 0)]) fails :repeated_index(2)
}

test "a number that isn't finite is refused" {
  bad = each(F64.nan(), F64.infinity(), -F64.infinity())
  expect Vector<F64>.dense([1.0, bad]) fails :not_finite(1)
  expect Vector<F64>.sparse(99, [(7, bad)]) fails :not_finite(7)
}

test "magnitudes may add up to the limit, and no more" {
  most = Int.max_value()
  expect Vector<Int>.dense([1 - most, 1]) succeeds
  expect Vector<Int>.dense([-most, 1]) fails :too_large
  expect Vector<Int>.sparse(99, [(0, most), (9, -1)]) fails :too_large
  expect Vector<Int>.dense([Int.min_value()]) fails :too_large
  expect Vector<F64>.dense([1e307]) succeeds
  expect Vector<F64>.dense([1e307, -1e306]) fails :too_large
  expect Vector<F64>.sparse(99, [(9, -5e306), (0, 5e306)]) succeeds
  expect Vector<F64>.sparse(99, [(9, -5.000001e306), (0, 5e306)]) fails :too_large
}

test "a distance is the root of the summed squares" (a: List<(u8, i8)>, b: List<(u8, i8)>) {
  // Any mix of the two kinds of storage comes up at these sizes.
  size = each(12, 40, 256)
  var first = List.filled(size, 0), second = List.filled(size, 0)
  for (index, value) in a { first[Int(index) % size] = value }
  for (index, value) in b { second[Int(index) % size] = value }

  squares = List.filled_by(size, index => (first[index] - second[index]).pow(2))
  expect Vector.dense(first).distance(Vector.dense(second)) == F64(squares.sum()).sqrt()
  expect Vector.dense(first).length() == F64(first.sum(value => value * value)).sqrt()

  first_halves = Vector.dense(first.map(value => F64(value) / 2.0))
  second_halves = Vector.dense(second.map(value => F64(value) / 2.0))
  expect first_halves.distance(second_halves) == F64(squares.sum()).sqrt() / 2.0
  expect first_halves.length() == Vector.dense(first).length() / 2.0
}

// `measure` passes over a distance of 0, so one that vanished would hide a distortion.
test "vectors that differ by the least float are apart" {
  (size, other) = (each(2, 99), each(0.0, 1e300))
  a = Vector.sparse(size, [(0, other)])
  b = Vector.sparse(size, [(0, other), (1, 5e-324)])
  expect a.distance(b) == 5e-324 and b.distance(a) == 5e-324
}

test "vectors of different sizes have no distance" {
  expect Vector<Int>.dense([1]).distance(Vector<Int>.dense([1, 0])) fails :wrong_size(1, 2)
}
