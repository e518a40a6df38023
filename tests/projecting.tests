import shrink { Mapping, Method, Vector }
import ./cases { Density, Shape, entries_of, floats, whole_numbers }
import ./model

test "a projection is the matrix times the vector" (shape: Shape, density: Density, seed: Int) {
  mapping = shape.mapping()
  values = whole_numbers(mapping.input_size, density, seed)
  expect mapping.project(Vector.dense(values)).unscaled()
    == model.product(mapping, entries_of(values))
}

test "floats that are whole project as whole numbers do" (
  shape: Shape,
  density: Density,
  seed: Int,
) {
  mapping = shape.mapping()
  values = whole_numbers(mapping.input_size, density, seed).map(value => value % 1000)
  exact = mapping.project(Vector.dense(values))
  rounded = mapping.project(Vector.dense(values.map(value => F64(value))))
  expect rounded.unscaled() == exact.unscaled().map(value => F64(value))
}

test "sparse and dense floats give the same bits" (shape: Shape, density: Density, seed: Int) {
  mapping = shape.mapping()
  values = floats(mapping.input_size, density, seed)
  from_dense = mapping.project(Vector.dense(values))
  from_sparse = mapping.project(Vector.sparse(values.size, entries_of(values)))
  expect from_dense.unscaled().map(x => x.bits()) == from_sparse.unscaled().map(x => x.bits())
}

test "a sparse vector may have far more coordinates than memory could hold" {
  size = 1 << 56
  mapping = Mapping(each(Method.all), -3, size, 70)
  entries = [(0, 4), (1 << 40, -9), (size - 1, 2)]
  expect mapping.project(Vector.sparse(size, entries)).unscaled() == model.product(mapping, entries)
}

test "the largest vector that's accepted doesn't overflow" {
  mapping = Mapping(each(Method.all), 1, each(9, 900), 8)
  entries = [(1, 5 - Int.max_value()), (4, each(5, -5))]
  vector = Vector.sparse(mapping.input_size, entries)
  expect mapping.project(vector).unscaled() == model.product(mapping, entries)
}

test "a vector of another size is refused" {
  expect Mapping(:signs, 1, 3, 2).project(Vector<Int>.dense([1, 2])) fails :wrong_size(3, 2)
}

test "a size that saves nothing is reported" {
  expect Mapping(:signs, 1, 10, 9) succeeds
  expect Mapping(:signs, 1, 10, 10) fails :saves_nothing(10, 10)
  expect Mapping(:signs, 1, 0, 1) fails :saves_nothing(1, 0)
  expect Mapping(:signs, 1, 10, each(0, -1)) fails :empty_output
}

// Generated sizes are small. These give the Hadamard transform several large blocks, of which the
// last is full, nearly empty or nearly full.
test "a long vector is projected as the matrix says" {
  mapping = Mapping(:hadamard, 8, each(2048, 2049, 3071), 256)
  values = whole_numbers(mapping.input_size, each(:thin, :full), 8)
  expect mapping.project(Vector.dense(values)).unscaled()
    == model.product(mapping, entries_of(values))
}

expect "{Mapping(:hashing, 7, 100, 9)}" == "hashing from 100 to 9, with seed 7"
