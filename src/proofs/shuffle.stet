// Why a shuffle loses no coordinate, and leaves a sum over a block as it was.

part of shuffle

// The position that `slot` is filled from.
spec fn Shuffle.origin_of(self, start: Size, slot: Size) -> Size {
  require start < 1 << 56
  claim if slot < @block_size { result < @block_size }

  first = @after_round(start, 3, u32.wrap(slot))
  Int(@after_round(start, 0, @after_round(start, 1, @after_round(start, 2, first))))
}

proof fn round_undoes_itself(shuffle: Shuffle, start: Size, number: Size, at: u32) {
  about shuffle.after_round(start, number, at)

  require start < 1 << 56, number < 4

  claim shuffle.after_round(start, number, shuffle.after_round(start, number, at)) == at

  spec half = shuffle.half_of(number)
  flips_twice(at, draw.hash_of(shuffle.key_of(start, number) ^ (at & ~half)), half)
}

// These two take the hash as any number, which keeps it out of a proof by bits.
proof fn flips_twice(at: u32, flips: u32, half: u32) {
  claim (at ^ (flips & half)) & ~half == at & ~half
  claim (at ^ (flips & half)) ^ (flips & half) == at
}

proof fn stays_in_block(at: u32, flips: u32, half: u32, size: Size) {
  require half < size, size.is_power_of_two()
  claim if at < size { (at ^ (flips & half)) < size }
}

proof fn can_be_undone(shuffle: Shuffle, start: Size, at: Size) {
  require start < 1 << 56, at < shuffle.block_size
  claim shuffle.origin_of(start, shuffle.slot_of(start, at)) == at
  claim shuffle.slot_of(start, shuffle.origin_of(start, at)) == at
}

// The terms that the first `count` positions go to, added up.
internal spec fn Shuffle.sum_in_order(self, start: Size, terms: [Int], count: Size) -> Int {
  require start < 1 << 56, count <= terms.size == @block_size

  if count == 0 { return 0 }
  @sum_in_order(start, terms, count - 1) + terms[@slot_of(start, count - 1)]
}

// Those of them that are among the first `slots` terms.
spec fn Shuffle.sum_arrived(self, start: Size, terms: [Int], count: Size, slots: Size) -> Int {
  require start < 1 << 56, slots <= terms.size
  claim if count == 0 { result == 0 }
  claim if slots <= @block_size <= count { result == terms[..slots].sum() }

  if slots == 0 { return 0 }
  @sum_arrived(start, terms, count, slots - 1)
    + if @origin_of(start, slots - 1) < count { terms[slots - 1] } else { 0 }
}

proof fn one_more_arrives(shuffle: Shuffle, start: Size, terms: [Int], count: Size, slots: Size) {
  require start < 1 << 56, count < terms.size == shuffle.block_size, slots <= terms.size

  spec slot = shuffle.slot_of(start, count)
  claim shuffle.sum_arrived(start, terms, count + 1, slots)
    == shuffle.sum_arrived(start, terms, count, slots) + if slot < slots { terms[slot] } else { 0 }

  if slots > 0 {
    one_more_arrives(shuffle, start, terms, count, slots - 1)

    // The last slot is filled from `count` just when `count` goes to it.
    can_be_undone(shuffle, start, count)
  }
}

internal proof fn order_keeps_sum(shuffle: Shuffle, start: Size, terms: [Int], count: Size) {
  require start < 1 << 56, count <= terms.size == shuffle.block_size
  claim shuffle.sum_in_order(start, terms, count)
    == shuffle.sum_arrived(start, terms, count, terms.size)
  claim if count == terms.size { shuffle.sum_in_order(start, terms, count) == terms.sum() }

  if count > 0 {
    order_keeps_sum(shuffle, start, terms, count - 1)
    one_more_arrives(shuffle, start, terms, count - 1, terms.size)
  }
}
