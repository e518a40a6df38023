// What a user reads when a call is refused.

import shrink { Mapping, Vector }

test "a refused vector says what's wrong with it" {
  expect Vector<F64>.dense([1.0, F64.nan()]) fails problem
    and "{problem}" == "coordinate 1 isn't a finite number"
  expect Vector<Int>.sparse(9, [(2, 1), (2, 1)]) fails problem
    and "{problem}" == "coordinate 2 is given twice"
  expect Vector<Int>.dense([Int.min_value()]) fails problem
    and "{problem}" == "the numbers are too large to add up"
}

test "so does a refused mapping" {
  expect Mapping(:signs, 1, 9, 0) fails problem
    and "{problem}" == "a mapping needs at least one output"
}

test "so does a refused fit" {
  uneven = [Vector.sparse(5, [(0, 1)]), Vector.sparse(6, [(0, 1)])]
  expect shrink.fit(uneven, 1, 2.0, risk: 2.0) fails problem
    and "{problem}" == "the tolerance has to be above 0 and below 1, not 2"
  expect shrink.fit(uneven, 1, 0.1, risk: 2.0) fails problem
    and "{problem}" == "the risk has to be above 0 and below 1, not 2"
  expect shrink.fit([Vector<Int>.sparse(10_000, [])], 1, 0.1) fails problem
    and "{problem}" == "there has to be an example that isn't all zeros"
}
