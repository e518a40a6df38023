import ../shrink { size_for }

// These sizes were worked out separately, in exact decimal arithmetic.
test size_for {
  0.1, 1000, 0.01         => 2338
  0.1, 1, 0.01            => 673
  0.5, 20, 0.01           => 152
  0.01, 1000000, 0.000001 => 424270
  0.999, 1, 0.999         => 9
  0.1, 1 << 56, 1e-300    => 97492
}

expect size_for(1e-300, 5, 0.01) == Int.max_value()
expect size_for(0.1, 0, 0.01) fails :nothing_to_measure

test "a tolerance and a risk have to be between 0 and 1" {
  bad = each(0.0, 1.0, -0.1, 10.0, F64.nan(), F64.infinity())
  expect size_for(bad, 5, 0.01) fails :bad_tolerance(_)
  expect size_for(0.1, 5, bad) fails :bad_risk(_)
}

test "asking for more never gives a smaller size" (percent: u8, count: u32) {
  tolerance = F64(1 + percent % 98) / 100.0
  vector_count = Int(count) + 1
  size = size_for(tolerance, vector_count, 0.01)
  expect size_for(tolerance + 0.01, vector_count, 0.01) <= size
  expect size_for(tolerance, vector_count + 1, 0.01) >= size
  expect size_for(tolerance, vector_count, 0.001) > size
}

test method_for {
  1.0, 1_000_000, 2500         => :signs
  32.0, 1_000_000, 2500        => :signs
  32.5, 1_000_000, 2500        => :hashing
  19_999.0, 1_000_000, 2500    => :hashing
  20_000.0, 1_000_000, 2500    => :shuffled_hadamard
  1_000_000.0, 1_000_000, 2500 => :shuffled_hadamard
}
