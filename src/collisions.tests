// Each risk is one pair's chance times the number of pairs, worked out separately to 50 digits.
test "the risk is right to nine digits, however small it is" {
  (size, tolerance, vector_count, risk) = each(
    (9, 0.3, 2, 0.0648148148148),
    (33, 0.15, 2, 0.0784843699385),
    (2338, 0.1, 1000, 2.1046342478e-5),
    (4090, 0.1, 1_000_000, 0.0275157664803),
    (4096, 0.1, 1_000_000, 0.00127328680348),
    (72_392, 0.02, 100_000, 0.0402145860609),
    (10_200, 0.1, 1_000_000, 4.01180903621e-13),
    (38_025, 0.5, 1 << 56, 3.18725079495e-302),
    (16_777_216, 0.002, 1000, 7.98256724811e-15),
  )
  expect Goal { tolerance, vector_count, risk: risk * (1.0 + 1e-9) }.is_met_by(size)
  expect not Goal { tolerance, vector_count, risk: risk * (1.0 - 1e-9) }.is_met_by(size)
}

// One vector has no pair.
expect Goal { tolerance: 0.01, vector_count: 1, risk: 5e-324 }.is_met_by(9)
