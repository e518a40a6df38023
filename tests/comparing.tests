import math
import shrink { Mapping, Method, Vector }
import ./helpers/generated_inputs { Density, Shape, entries_of, whole_numbers }
import ./model

test "the projection of a sum is the sum of the projections" (
  shape: Shape,
  first: (Density, Int),
  second: (Density, Int),
) {
  mapping = shape.mapping()
  size = mapping.input_size
  a = whole_numbers(size, first.0, first.1)
  b = whole_numbers(size, second.0, second.1)
  sum = mapping.project(Vector.dense(List.filled_by(size, index => a[index] + b[index])))
  (sketch_a, sketch_b) = (mapping.project(Vector.dense(a)), mapping.project(Vector.dense(b)))
  expect sketch_a.plus(sketch_b).unscaled() == sum.unscaled()
  expect sum.minus(sketch_b).unscaled() == sketch_a.unscaled()
}

test "a sum that doesn't fit is refused" {
  mapping = Mapping(each(Method.all), 1, 9, 4)
  large = mapping.project(Vector.sparse(9, [(2, Int.max_value())]))
  opposite = mapping.project(Vector.sparse(9, [(2, -Int.max_value())]))
  expect large.plus(large) fails :too_large
  expect large.minus(opposite) fails :too_large
  expect large.plus(opposite).length() == 0.0

  var doubled = mapping.project(Vector.sparse(9, [(2, 1e307)]))
  for _ in 0..4 { doubled = doubled.plus(doubled) }
  expect doubled.plus(doubled) fails :too_large
}

test "outputs of different mappings refuse to be used together" {
  (method, other_method) = (each(Method.all), each(Method.all))
  (seed, input_size, output_size) = each((1, 9, 4), (2, 9, 4), (1, 10, 4), (1, 9, 5))
  a = Mapping(method, 1, 9, 4).project(Vector.sparse(9, [(0, 1)]))
  b = Mapping(other_method, seed, input_size, output_size)
    .project(Vector.sparse(input_size, [(0, 1)]))
  if method == other_method and (seed, input_size, output_size) == (1, 9, 4) {
    expect a.distance(b) == 0.0
  } else {
    expect a.distance(b) fails :different_mappings
    expect a.plus(b) fails :different_mappings
    expect a.minus(b) fails :different_mappings
  }
}

test "a vector with one coordinate keeps its length exactly" (shape: Shape, index: u16) {
  mapping = shape.mapping()
  size = mapping.input_size
  sketch = mapping.project(Vector.sparse(size, [(Int(index) % size, -7)]))
  opposite = mapping.project(Vector.sparse(size, [(Int(index) % size, 3)]))
  expect sketch.length() == 7.0 and sketch.distance(opposite) == 10.0
  expect math.dot(sketch.scaled(), sketch.scaled()).is_near(49.0, 1e-9)
}

// The numbers are small, so floats hold them and their sums exactly.
test "sketches of floats add and subtract as their vectors do" (
  shape: Shape,
  first: (Density, Int),
  second: (Density, Int),
) {
  mapping = shape.mapping()
  size = mapping.input_size
  a = whole_numbers(size, first.0, first.1).map(value => F64(value % 1000) / 4.0)
  b = whole_numbers(size, second.0, second.1).map(value => F64(value % 1000) / 4.0)
  sum = mapping.project(Vector.dense(List.filled_by(size, index => a[index] + b[index])))
  difference = mapping.project(Vector.dense(List.filled_by(size, index => a[index] - b[index])))
  (sketch_a, sketch_b) = (mapping.project(Vector.dense(a)), mapping.project(Vector.dense(b)))
  expect sketch_a.plus(sketch_b).unscaled() == sum.unscaled()
  expect sketch_a.minus(sketch_b).unscaled() == difference.unscaled()
}

test "a sum or a difference of floats that would be infinite is refused" {
  mapping = Mapping(each(Method.all), 1, 9, 4)
  change = each(1e307, -1e307)
  var large = mapping.zero<F64>(), opposite = mapping.zero<F64>()
  for _ in 0..9 {
    mapping.update(edit large, 2, change)
    mapping.update(edit opposite, 2, -change)
  }

  expect large.plus(large) fails :too_large
  expect large.minus(opposite) fails :too_large
  expect large.plus(opposite).length() == 0.0 and large.minus(large).length() == 0.0
}

test "scaled numbers keep their signs, and the distances that the sketches give" (
  shape: Shape,
  density: Density,
  seed: Int,
) {
  mapping = shape.mapping()
  values = whole_numbers(mapping.input_size, :half, seed)
  a = mapping.project(Vector.dense(values))
  b = mapping.project(Vector.dense(whole_numbers(mapping.input_size, density, ~seed)))
  column_length = F64(model.column(mapping, 0).count(entry => entry != 0)).sqrt()
  for row, exact in model.product(mapping, entries_of(values)) {
    expect (a.scaled()[row] * column_length).is_near(F64(exact), 1e-12 * F64(exact).abs())
  }

  distance = math.sum_of_pairs(a.scaled(), b.scaled(), (x, y) => (x - y) * (x - y)).sqrt()
  expect distance.is_near(a.distance(b), 1e-12 * (a.length() + b.length()))
}

test "sketches near the largest float have a finite distance, if their vectors do" {
  mapping = Mapping(each(Method.all), 1, 900, 400)
  var a = mapping.zero<F64>(), b = mapping.zero<F64>()
  for (index, count) in [(2, 7), (3, 3)] {
    for _ in 0..count {
      mapping.update(edit a, index, 1e307)
      mapping.update(edit b, index, -1e307)
    }
  }

  // The vectors differ by 14e307 and 6e307.
  expect a.distance(b).is_near(15.23e307, 1.5e307)
}

// Doubling changes no rounding, so these go from the least float until a sum is refused. An answer
// is infinite only if no float could hold it.
test "lengths and distances are the same in every unit that a sketch can reach" (
  shape: Shape,
  first: (Density, Int),
  second: (Density, Int),
) {
  mapping = shape.mapping()
  x = whole_numbers(mapping.input_size, first.0, first.1).map(value => value % 1000)
  y = whole_numbers(mapping.input_size, second.0, second.1).map(value => value % 1000)
  (exact_a, exact_b) = (mapping.project(Vector.dense(x)), mapping.project(Vector.dense(y)))
  (length, distance) = (exact_a.length(), exact_a.distance(exact_b))

  var a = mapping.project(Vector.dense(x.map(value => F64(value).ldexp(-1074))))
  var b = mapping.project(Vector.dense(y.map(value => F64(value).ldexp(-1074))))
  for power in -1074..1024 {
    expect a.length() == length.ldexp(power) and a.distance(b) == distance.ldexp(power)
    (a, b) = (a.plus(a), b.plus(b)) catch :too_large { return }
  }
}
