// A pair is skipped if its two examples differ, yet count as equal.

import shrink { Mapping, Vector }

// Twenty examples that are 92 to 139 apart, of which the first `marked_count` share a marker.
fn marked_examples(marker: F64, marked_count: Size) -> List<Vector<F64>> {
  List.filled_by(20, n => {
    var values = List.filled_by(100_000, at => F64(at * (n + 1) % 101) / 100.0)
    if n < marked_count { values[0] = marker }
    Vector.dense(values)
  })
}

test "a fit fails if a huge shared coordinate hides the examples' distances" {
  set_time_limit(120s)
  (marker, marked_count) = each((1e20, 20), (1e17, 20), (1e20, 16))
  expect shrink.fit(marked_examples(marker, marked_count), 1, 0.1) fails :too_alike(a, b)
    and 0 <= a < b < marked_count
}

test "a fit passes if it measures at least as many distances as it skips pairs" {
  set_time_limit(120s)
  (marker, marked_count, distance_count) = each((1e13, 20, 210), (0.0, 20, 210), (1e20, 15, 105))
  fit = shrink.fit(marked_examples(marker, marked_count), 1, 0.1)
  expect fit.mapping == Mapping(:shuffled_hadamard, 1, 100_000, 1351)
  expect fit.distortion.distance_count == distance_count
}

fn beside<T: shrink.Coordinate>(huge: T, values: [T]) -> List<Vector<T>> {
  values.map(value => Vector.sparse(1_000_000, [(0, huge), (1, value)]))
}

test "three examples that count as equal can be fitted, and four can only be measured" {
  fit = shrink.fit(beside(1e20, [1.0, 2.0, 3.0]), 1, 0.1)
  expect fit.distortion.distance_count == 3

  four = beside(1e20, [1.0, 2.0, 3.0, 4.0])
  expect shrink.fit(four, 1, 0.1) fails :too_alike(_, _)
  expect shrink.measure(fit.mapping, four).distance_count == 4
}

test "a fit that's too alike names the last pair that it skipped" {
  expect shrink.fit(beside(1e20, [1.0, 2.0, 3.0, 4.0]), 1, 0.1) fails :too_alike(2, 3)
  expect shrink.fit(beside(1e20, [1.0, 2.0, 3.0, 4.0, 4.0]), 1, 0.1) fails :too_alike(2, 4)
}

test "two pairs of copies skip just as many pairs as they measure distances" {
  fit = shrink.fit(beside(1e20, [1.0, 1.0, 2.0, 2.0]), 1, 0.1)
  expect fit.mapping == Mapping(:signs, 1, 1_000_000, 965) and fit.distortion.distance_count == 4
}

test "copies aren't skipped, and nor are whole numbers" {
  expect shrink.fit(beside(1e20, List.filled(20, 1.0)), 1, 0.1).distortion.distance_count == 20
  whole = beside<Int>(1_000_000_000_000_000_000, [1, 2, 3, 4])
  expect shrink.fit(whole, 1, 0.1).distortion.distance_count == 10
}

test "a fit that fails for another reason still gives that one" {
  alike = beside(1e20, [1.0, 2.0, 3.0, 4.0])
  expect shrink.fit(alike, 1, 0.001) fails :saves_nothing(_, _)
  expect shrink.fit(alike + [Vector.sparse(9, [(0, 1.0)])], 1, 0.1) fails :wrong_size(_, _)
}

// Each is whether an example has a huge marker, and its other coordinate.
type Recipes = List<(Bool, u8)> where it.size <= 8

test "examples can be fitted unless more pairs are skipped than distances measured" (
  recipes: Recipes,
  are_marked: Bool,
) {
  // Many that are alike are seldom drawn, so four are added.
  points = recipes.map(((is_marked, value)) => (is_marked, F64(value % 6)))
    + List.filled_by(4, value => (are_marked, F64(value)))
  var skipped = List<(Int, Int)>(), measured = points.count(point => point != (false, 0.0))
  for b, point in points {
    for a, other in points[..b] {
      if other == point { continue }
      if point.0 and other.0 { skipped.push((a, b)) } else { measured += 1 }
    }
  }

  examples = points.map(((is_marked, value)) => Vector.sparse(9999, [
    (0, if is_marked { 1e20 } else { 0.0 }),
    (1, value),
  ]))
  if skipped.size > measured {
    expect shrink.fit(examples, 1, 0.3) fails :too_alike(a, b) and skipped.has((a, b))
  } else {
    expect shrink.fit(examples, 1, 0.3).distortion.distance_count == measured
  }
}
