import shrink { Mapping, Method, Vector }
import ./helpers/generated_inputs { Density, Shape, whole_numbers }
import ./model

test "updates give what projecting the changed vector does" (
  shape: Shape,
  density: Density,
  changes: List<(u16, i32)>,
) {
  mapping = shape.mapping()
  var values = whole_numbers(mapping.input_size, density, shape.seed)
  var sketch = mapping.project(Vector.dense(values))
  for (position, change) in changes {
    index = Int(position) % values.size
    values[index] += change
    mapping.update(edit sketch, index, Int(change))
  }

  expect sketch.unscaled() == mapping.project(Vector.dense(values)).unscaled()
}

test "a sketch of floats can be built from zero" {
  mapping = Mapping(each(Method.all), 5, 1000, 90)
  var sketch = mapping.zero<F64>()
  for (index, change) in [(999, 0.5), (3, -2.25), (999, 1.0)] {
    mapping.update(edit sketch, index, change)
  }

  expect sketch.unscaled()
    == mapping.project(Vector.sparse(1000, [(3, -2.25), (999, 1.5)])).unscaled()
}

test "an update is refused just when it would overflow, and then changes nothing" (
  method: Method,
  seed: Int,
  changes: List<(u8, u8)>,
) {
  amounts = [Int.max_value(), -Int.max_value(), 1 << 62, -(1 << 62), 1, -1]
  mapping = Mapping(method, seed, 5, 1 + seed.floor_mod(4))
  var sketch = mapping.zero<Int>()
  for (position, choice) in changes {
    (index, change) = (Int(position) % 5, amounts[Int(choice) % amounts.size])
    before = copy sketch.unscaled()
    column = model.column(mapping, index)
    exact = List.filled_by(before.size, row => i128(before[row]) + i128(column[row]) * change)
    if exact.all(value => Int.of(value) is not none) {
      mapping.update(edit sketch, index, change)
      expect sketch.unscaled() == exact.map(value => Int(value))
    } else {
      expect mapping.update(edit sketch, index, change) fails :too_large
      expect sketch.unscaled() == before
    }
  }
}

test "an update of floats adds its column, and is refused just when that would be infinite" {
  mapping = Mapping(each(Method.all), each(0..4), 5, each(1, 2, 4))
  amount = each(1e307, -1e307, 1e-300, -0.1)
  var sketch = mapping.zero<F64>(), refused_count = 0

  // The first column takes its rows to the limit, and then each is tried in both directions.
  steps = List.filled(20, (0, amount))
    + List.filled_by(10, at => (at % 5, if at < 5 { amount } else { -amount }))
  for (index, change) in steps {
    before = copy sketch.unscaled()
    column = model.column(mapping, index)
    expected = List.filled_by(before.size, row => before[row] + F64(column[row]) * change)
    if expected.all(value => value.is_finite()) {
      mapping.update(edit sketch, index, change)
      expect sketch.unscaled() == expected
    } else {
      expect mapping.update(edit sketch, index, change) fails :too_large
      expect sketch.unscaled() == before
      refused_count += 1
    }
  }

  expect (refused_count > 0) == (amount.abs() == 1e307)
}

test "a bad update changes nothing" {
  mapping = Mapping(each(Method.all), 5, 10, 4)
  var sketch = mapping.zero<F64>()
  for _ in 0..17 { mapping.update(edit sketch, 2, 1e307) }
  before = copy sketch.unscaled()
  expect mapping.update(edit sketch, 10, 1.0) fails :index_out_of_range(10, 10)
  expect mapping.update(edit sketch, -1, 1.0) fails :index_out_of_range(-1, 10)
  expect mapping.update(edit sketch, 3, F64.nan()) fails :not_finite(3)
  expect mapping.update(edit sketch, 2, 1e307) fails :too_large
  expect mapping.update(edit sketch, 2, -2e307) fails :too_large
  expect Mapping(mapping.method, 6, 10, 4).update(edit sketch, 0, 1.0) fails :different_mappings
  expect sketch.unscaled() == before
}

test "the least Int, which has no negation, is refused as a change" {
  mapping = Mapping(each(Method.all), 5, 10, 4)
  var sketch = mapping.zero<Int>()
  expect mapping.update(edit sketch, 0, Int.min_value()) fails :too_large
}
