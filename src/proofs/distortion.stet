// What `survey` knows partway through its loops.

part of distortion

// Whether this sums up just the distances that come before the one between `earlier` and `later`.
spec fn Distortion.has_recorded<T: Coordinate>(
  self,
  mapping: Mapping,
  examples: [Vector<T>],
  earlier: Int,
  later: Int,
) -> Bool {
  @distance_count >= 0
    and (@distance_count > 0) == (any b in 0..examples.size {
      any a in 0..=b {
        is_before(a, b, earlier, later) and is_measured(examples, a, b)
      }
    })
    and (every b in 0..examples.size {
      every a in 0..=b {
        if is_before(a, b, earlier, later) {
          not is_measured(examples, a, b) or @covers(ratio_of(mapping, examples, a, b))
        }
      }
    })
    and (if @distance_count == 0 {
      @lowest_ratio == F64.infinity()
    } else {
      has_ratio(mapping, examples, @lowest_ratio)
    })
    and (@highest_ratio == 0.0 or has_ratio(mapping, examples, @highest_ratio))
}

spec fn is_before(a: Int, b: Int, earlier: Int, later: Int) -> Bool {
  b < later or (b == later and a < earlier)
}
