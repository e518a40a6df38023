// Examples that count as equal: which ones do, how a fit passes over them, and when it skips too
// many. A pair is skipped if its two examples differ, yet count as equal.

import shrink { Mapping, Method, Vector }
import ./helpers/generated_inputs { Density, floats }

fn count_between<T: shrink.Coordinate>(a: List<(Int, T)>, b: List<(Int, T)>) -> Int {
  examples = [Vector.sparse(1000, a), Vector.sparse(1000, b)]
  shrink.measure(Mapping(:signs, 1, 1000, 100), examples).distance_count
}

test "floats count as equal within 1e-12 of their length, and whole numbers only if they are" {
  expect count_between<F64>([(0, 1.0)], [(0, 1.0), (1, 1e-11)]) == 3
  expect count_between<F64>([(0, 1.0)], [(0, 1.0), (1, 1e-13)]) == 2
  expect count_between<F64>([(0, 1e-20)], [(0, 2e-20)]) == 3
  large = 1_000_000_000_000_000
  expect count_between<Int>([(0, large)], [(0, large), (1, 1)]) == 3
}

// Floats hold these whole numbers exactly, in every unit from the least float up. The gaps are on
// both sides of the line and on it, where only the longer one's length makes two of them equal.
type Offsets = List<u8> where 1 <= it.size <= 5

test "just the float pairs within 1e-12 of the longer one are left out, in any unit" (
  offsets: Offsets,
) {
  mapping = Mapping(:signs, 1, 1000, 100)
  for base in [600_000_000_000, 999_999_999_997, 2_999_999_999_997] {
    lengths = offsets.map(offset => base + Int(offset % 6))
    var expected = lengths.size
    for at, a in lengths {
      expected += lengths[..at].count(b => (a - b).abs() * 1_000_000_000_000 > max(a, b))
    }

    for power in [-1074, -40, 0, 970] {
      examples = lengths.map(length => Vector.sparse(1000, [(7, F64(length).ldexp(power))]))
      expect shrink.measure(mapping, examples).distance_count == expected
    }
  }
}

test "examples that differ by less than a sketch's rounding count as equal" {
  a = Vector.sparse(1 << 40, [(0, 1e20), (1, 1.0)])
  b = Vector.sparse(1 << 40, [(0, 1e20), (1, 2.0)])
  distortion = shrink.fit([a, b], 1, 0.3).distortion
  expect distortion.distance_count == 2 and distortion.worst() < 1e-9
}

test "float examples that differ only by rounding don't stop a fit" {
  size = each(1_000_000, 2000)
  a = Vector.sparse(size, [(0, 1.0), (1, 0.1 + 0.2)])
  b = Vector.sparse(size, [(0, 1.0), (1, 0.3)])
  fit = shrink.fit([a, b, Vector.sparse(size, [(5, 2.0)])], seed: 42, tolerance: 0.1)
  expect fit.mapping == Mapping(:signs, 42, size, 900)
  expect fit.distortion.distance_count == 5 and fit.distortion.worst().to_fixed(3) == "0.011"
  expect a.distance(b) > 0.0
}

// The copy's nonzeros move by a fraction of themselves, from a thousandth down to nothing. Either
// the two count as equal, or they're far enough apart for a sketch to keep their distance.
test "a float example and a copy of it can be fitted, however close they are" (
  seed: Int,
  density: Density,
  method: Method?,
  power: i8,
) {
  values = [1.0] + floats(399, density, seed).map(value => value.ldexp(-10))
  original = Vector.dense(values.map(value => value.ldexp(power)))
  for digits in 3..20 {
    nudge = 0.5 * F64(10.0).powi(-digits)
    near = Vector.dense(values.map(value => (value + value * nudge).ldexp(power)))
    fit = shrink.fit([original, near], seed, 0.5, method: method)
    is_apart = digits < 12
    expect fit.distortion.distance_count == if is_apart { 3 } else { 2 }
    if is_apart {
      estimate = fit.mapping.project(original).distance(fit.mapping.project(near))
      expect 0.5 <= estimate / original.distance(near) <= 1.5
    }
  }
}

test "large whole numbers that are close are told apart" {
  a = Vector.sparse(1 << 40, [(0, 1 << 62), (1, 1)])
  b = Vector.sparse(1 << 40, [(0, 1 << 62), (1, 2)])
  expect shrink.fit([a, b], 1, 0.3).distortion.worst() < 1e-9
}

// Twenty examples that are 92 to 139 apart, of which the first `marked_count` share a marker.
fn marked_examples(marker: F64, marked_count: Size) -> List<Vector<F64>> {
  List.filled_by(20, n => {
    var values = List.filled_by(100_000, at => F64(at * (n + 1) % 101) / 100.0)
    if n < marked_count { values[0] = marker }
    Vector.dense(values)
  })
}

test "a fit fails if a huge shared coordinate hides the examples' distances" {
  set_time_limit(120s)
  (marker, marked_count) = each((1e20, 20), (1e17, 20), (1e20, 16))
  expect shrink.fit(marked_examples(marker, marked_count), 1, 0.1) fails :too_alike(a, b)
    and 0 <= a < b < marked_count
}

test "a fit passes if it measures at least as many distances as it skips pairs" {
  set_time_limit(120s)
  (marker, marked_count, distance_count) = each((1e13, 20, 210), (0.0, 20, 210), (1e20, 15, 105))
  fit = shrink.fit(marked_examples(marker, marked_count), 1, 0.1)
  expect fit.mapping == Mapping(:shuffled_hadamard, 1, 100_000, 1351)
  expect fit.distortion.distance_count == distance_count
}

fn beside<T: shrink.Coordinate>(huge: T, values: [T]) -> List<Vector<T>> {
  values.map(value => Vector.sparse(1_000_000, [(0, huge), (1, value)]))
}

test "three examples that count as equal can be fitted, and four can only be measured" {
  fit = shrink.fit(beside(1e20, [1.0, 2.0, 3.0]), 1, 0.1)
  expect fit.distortion.distance_count == 3

  four = beside(1e20, [1.0, 2.0, 3.0, 4.0])
  expect shrink.fit(four, 1, 0.1) fails :too_alike(_, _)
  expect shrink.measure(fit.mapping, four).distance_count == 4
}

test "a fit that's too alike names the last pair that it skipped" {
  expect shrink.fit(beside(1e20, [1.0, 2.0, 3.0, 4.0]), 1, 0.1) fails :too_alike(2, 3)
  expect shrink.fit(beside(1e20, [1.0, 2.0, 3.0, 4.0, 4.0]), 1, 0.1) fails :too_alike(2, 4)
}

test "two pairs of copies skip just as many pairs as they measure distances" {
  fit = shrink.fit(beside(1e20, [1.0, 1.0, 2.0, 2.0]), 1, 0.1)
  expect fit.mapping == Mapping(:signs, 1, 1_000_000, 965) and fit.distortion.distance_count == 4
}

test "copies aren't skipped, and nor are whole numbers" {
  expect shrink.fit(beside(1e20, List.filled(20, 1.0)), 1, 0.1).distortion.distance_count == 20
  whole = beside<Int>(1_000_000_000_000_000_000, [1, 2, 3, 4])
  expect shrink.fit(whole, 1, 0.1).distortion.distance_count == 10
}

test "a fit that fails for another reason still gives that one" {
  alike = beside(1e20, [1.0, 2.0, 3.0, 4.0])
  expect shrink.fit(alike, 1, 0.001) fails :saves_nothing(_, _)
  expect shrink.fit(alike + [Vector.sparse(9, [(0, 1.0)])], 1, 0.1) fails :wrong_size(_, _)
}

// Each is whether an example has a huge marker, and its other coordinate.
type Recipes = List<(Bool, u8)> where it.size <= 8

test "examples can be fitted unless more pairs are skipped than distances measured" (
  recipes: Recipes,
  are_marked: Bool,
) {
  // Many that are alike are seldom drawn, so four are added.
  points = recipes.map(((is_marked, value)) => (is_marked, F64(value % 6)))
    + List.filled_by(4, value => (are_marked, F64(value)))
  var skipped = List<(Int, Int)>(), measured = points.count(point => point != (false, 0.0))
  for b, point in points {
    for a, other in points[..b] {
      if other == point { continue }
      if point.0 and other.0 { skipped.push((a, b)) } else { measured += 1 }
    }
  }

  examples = points.map(((is_marked, value)) => Vector.sparse(9999, [
    (0, if is_marked { 1e20 } else { 0.0 }),
    (1, value),
  ]))
  if skipped.size > measured {
    expect shrink.fit(examples, 1, 0.3) fails :too_alike(a, b) and skipped.has((a, b))
  } else {
    expect shrink.fit(examples, 1, 0.3).distortion.distance_count == measured
  }
}
