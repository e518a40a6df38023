// What `measure` knows partway through.

part of distortion

// Whether this sums up just the distances that come before the one between `at` and `other`.
spec fn Distortion.has_recorded<T: Coordinate>(
  self,
  mapping: Mapping,
  examples: [Vector<T>],
  at: Int,
  other: Int,
) -> Bool {
  @distance_count >= 0
    and (@distance_count > 0) == (any a in 0..examples.size {
      any b in 0..=a { is_before(a, b, at, other) and is_measured(examples, a, b) }
    })
    and (every a in 0..examples.size {
      every b in 0..=a {
        if is_before(a, b, at, other) {
          not is_measured(examples, a, b) or @covers(ratio_of(mapping, examples, a, b))
        }
      }
    })
    and (if @distance_count == 0 {
      @lowest_ratio == F64.infinity()
    } else {
      has_ratio(mapping, examples, @lowest_ratio)
    })
    and (@highest_ratio == 0.0 or has_ratio(mapping, examples, @highest_ratio))
}

spec fn is_before(a: Int, b: Int, at: Int, other: Int) -> Bool { a < at or (a == at and b < other) }
