// What the search for pairs has found so far.

part of collection

// Whether these are just the pairs to be found before the positions `first` and `second`, once
// each.
spec fn Collection.has_paired(
  self,
  found: [Pair],
  first: Int,
  second: Int,
  radius: F64,
  allowance: Allowance,
) -> Bool {
  (every at, pair in found {
    @position(pair.first_id) is some(a)
      and @position(pair.second_id) is some(b)
      and (a < first or (a == first and b < second))
      and pair.first_id < pair.second_id
      and identical(pair.distance, @estimate(@sketch_at(a), pair.second_id))
      and identical(pair.low, allowance.low(pair.distance))
      and pair.low <= radius
      and identical(pair.high, allowance.high(pair.distance))
      and not pair.distance.is_nan()
      and every other in found[..at] {
        other.first_id != pair.first_id or other.second_id != pair.second_id
      }
  })
    and every a in 0..@count() {
      every b in 0..@count() {
        if (a < first or (a == first and b < second))
            and @id_at(a) < @id_at(b)
            and allowance.low(@estimate(@sketch_at(a), @id_at(b))) <= radius {
          found.any(pair => pair.first_id == @id_at(a) and pair.second_id == @id_at(b))
        }
      }
    }
}
