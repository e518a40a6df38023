import shrink { Mapping, Method, Vector }
import ./helpers/generated_inputs { Density, Shape, entries_of, floats, whole_numbers }
import ./model

test "a projection is the matrix times the vector" (shape: Shape, density: Density, seed: Int) {
  mapping = shape.mapping()
  values = whole_numbers(mapping.input_size, density, seed)
  expect mapping.project(Vector.dense(values)).unscaled()
    == model.product(mapping, entries_of(values))
}

// A power of two changes no rounding, from the least float to nearly the largest vector.
test "floats that are whole project as whole numbers do, in any unit" (
  shape: Shape,
  density: Density,
  seed: Int,
) {
  mapping = shape.mapping()
  values = whole_numbers(mapping.input_size, density, seed).map(value => value % 1000)
  exact = mapping.project(Vector.dense(values))
  for power in [0, -1074, -200, 1000] {
    in_unit = values.map(value => F64(value).ldexp(power))
    expected = exact.unscaled().map(value => F64(value).ldexp(power))
    expect mapping.project(Vector.dense(in_unit)).unscaled() == expected
    expect mapping.project(Vector.sparse(values.size, entries_of(in_unit))).unscaled() == expected
  }
}

test "sparse and dense floats give the same bits" (shape: Shape, density: Density, seed: Int) {
  mapping = shape.mapping()
  values = floats(mapping.input_size, density, seed)
  from_dense = mapping.project(Vector.dense(values))
  from_sparse = mapping.project(Vector.sparse(values.size, entries_of(values)))
  expect from_dense.unscaled().map(x => x.bits()) == from_sparse.unscaled().map(x => x.bits())
}

test "zeros of either sign, listed or not, give the same vector and the same bits" (
  shape: Shape,
  density: Density,
  seed: Int,
) {
  mapping = shape.mapping()
  values = floats(mapping.input_size, density, seed)
  negative_zeros = values.map(value => if value == 0.0 { -0.0 } else { value })
  all_listed = List.filled_by(values.size, index => (index, negative_zeros[index]))
  plain = Vector.sparse(values.size, entries_of(values))
  for vector in [Vector.dense(negative_zeros), Vector.sparse(values.size, all_listed)] {
    expect vector == plain
    expect mapping.project(vector).unscaled().map(x => x.bits())
      == mapping.project(plain).unscaled().map(x => x.bits())
  }
}

test "a sparse vector may have far more coordinates than memory could hold" {
  size = 1 << 56
  mapping = Mapping(each(Method.all), -3, size, 70)
  entries = [(0, 4), (1 << 40, -9), (size - 1, 2)]
  expect mapping.project(Vector.sparse(size, entries)).unscaled() == model.product(mapping, entries)
}

test "the largest vector that's accepted doesn't overflow" {
  mapping = Mapping(each(Method.all), 1, each(9, 900), 8)
  entries = [(1, 5 - Int.max_value()), (4, each(5, -5))]
  vector = Vector.sparse(mapping.input_size, entries)
  expect mapping.project(vector).unscaled() == model.product(mapping, entries)
}

test "the largest vectors of floats have finite projections, and a finite distance" {
  mapping = Mapping(each(Method.all), 1, 900, each(1, 400))
  count = each(1, 2, 512)
  a = Vector.sparse(900, List.filled_by(count, index => (index, 0.999e307 / F64(count))))
  b = Vector.sparse(900, [(899, -1e307)])
  (sketch_a, sketch_b) = (mapping.project(a), mapping.project(b))
  expect (sketch_a.scaled() + sketch_b.scaled()).all(value => value.is_finite())
  expect sketch_a.distance(sketch_b).is_finite()
    and shrink.measure(mapping, [a, b]).worst().is_finite()
}

test "a vector of another size is refused" {
  expect Mapping(:signs, 1, 3, 2).project(Vector<Int>.dense([1, 2])) fails :wrong_size(3, 2)
}

test "a size that saves nothing is reported" {
  expect Mapping(:signs, 1, 10, 9) succeeds
  expect Mapping(:signs, 1, 10, 10) fails :saves_nothing(10, 10)
  expect Mapping(:signs, 1, 0, 1) fails :saves_nothing(1, 0)
  expect Mapping(:signs, 1, 10, each(0, -1)) fails :empty_output
}

// Generated sizes are small. These give the Hadamard transform several large blocks, of which the
// last is full, nearly empty or nearly full.
test "a long vector is projected as the matrix says" {
  mapping = Mapping(each(Method.hadamard, Method.shuffled_hadamard), 8, each(2048, 2049, 3071), 256)
  values = whole_numbers(mapping.input_size, each(:thin, :full), 8)
  expect mapping.project(Vector.dense(values)).unscaled()
    == model.product(mapping, entries_of(values))
}

expect "{Mapping(:hashing, 7, 100, 9)}" == "hashing from 100 to 9, with seed 7"
