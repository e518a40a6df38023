// Each risk is one pair's chance times the number of pairs, worked out separately to 50 digits.
test "the risk is right to nine digits, however small it is" {
  (size, tolerance, vector_count, risk) = each(
    (9, 0.3, 2, 0.0648148148148),
    (33, 0.15, 2, 0.0784843699385),
    (2338, 0.1, 1000, 2.1046342478e-5),
    (4090, 0.1, 1_000_000, 0.0275157664803),
    (4096, 0.1, 1_000_000, 0.00127328680348),
    (72_392, 0.02, 100_000, 0.0402145860609),
    (10_200, 0.1, 1_000_000, 4.01180903621e-13),
    (38_025, 0.5, 1 << 56, 3.18725079495e-302),
    (16_777_216, 0.002, 1000, 7.98256724811e-15),
  )
  expect keeps_risk(Goal { tolerance, vector_count, risk: risk * (1.0 + 1e-9) }, size)
  expect not keeps_risk(Goal { tolerance, vector_count, risk: risk * (1.0 - 1e-9) }, size)
}

// One vector has no pair.
expect keeps_risk(Goal { tolerance: 0.01, vector_count: 1, risk: 5e-324 }, 9)

// A separate program found these, by trying each number of bands in turn.
test "the size is the fewest that will do, for the most extreme goals too" {
  set_time_limit(120s)
  (tolerance, vector_count, risk, least, needed) = each(
    (0.02, 1_000_000, 0.01, 84_457, 92_416),
    (0.1, 2, 1e-20, 6071, 7225),
    (0.5, 1 << 56, 1e-300, 10_929, 38_025),
    (0.99, 1 << 56, 5e-324, 9865, 21_025),
  )
  expect size_from(Goal { tolerance, vector_count, risk }, least) == needed
}

test "the search gives what trying every size would" {
  set_time_limit(120s)
  goal = Goal { tolerance: each(0.2, 0.45), vector_count: 2, risk: each(1e-3, 3e-5, 1e-6, 2e-8) }
  var needed = 700
  for size in reverse 9..700 {
    if keeps_risk(goal, size) { needed = size }
    if size % 7 == 0 and needed < 700 { expect size_from(goal, size) == needed }
  }
}

expect size_from(Goal { tolerance: 1e-9, vector_count: 2, risk: 0.01 }, 1 << 55) == 1 << 56
