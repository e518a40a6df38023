// A random order for the coordinates in each block of a vector. Where one coordinate goes can be
// worked out by itself, so an update needs no table. Any change here spoils the sketches that users
// have kept.
//
// This is a Feistel network, with new keys for each block. In each of four rounds, half of a
// position's bits are XORed with a hash of the other half. Doing a round twice undoes it, so no two
// coordinates go to one place.

part proofs/shuffle

import ./blocks
import ./coordinate { Coordinate }
import ./draw

internal type Shuffle { key: u64, internal readonly block_size: Size }
  where 64 <= block_size <= 1 << 32 and block_size.is_power_of_two()

// The Hadamard transform's key has two other streams, 0 and 1. The block's size is written out
// again here, so that a change to `blocks.block_size` fails a proof.
internal spec fn shuffle_of(key: u64, output_size: Size) -> Shuffle {
  require output_size <= 1 << 24

  Shuffle { key: draw.nth_word(key, 2), block_size: max(64, 2 << output_size.bit_width()) }
}

// Where a coordinate goes.
internal spec fn Shuffle.place_of(self, column: Size) -> Size {
  require column < 1 << 56

  at = column & (@block_size - 1)
  column - at + @slot_of(column - at, at)
}

// The same, as a position in the block that begins at `start`.
internal spec fn Shuffle.slot_of(self, start: Size, at: Size) -> Size {
  require start < 1 << 56
  claim if at < @block_size { result < @block_size }

  first = @after_round(start, 0, u32.wrap(at))
  Int(@after_round(start, 3, @after_round(start, 2, @after_round(start, 1, first))))
}

spec fn Shuffle.after_round(self, start: Size, number: Size, at: u32) -> u32 {
  require start < 1 << 56, number < 4
  claim if at < @block_size { result < @block_size }

  half = @half_of(number)
  flips = draw.hash_of(@key_of(start, number) ^ (at & ~half))
  proof stays_in_block(at, flips, half, @block_size)
  at ^ (flips & half)
}

// The bits that a round may flip.
spec fn Shuffle.half_of(self, number: Size) -> u32 {
  claim result < @block_size

  u32(@block_size - 1) & if number % 2 == 0 { 0x5555_5555 } else { 0xaaaa_aaaa }
}

spec fn Shuffle.key_of(self, start: Size, number: Size) -> u32 {
  require start < 1 << 56, number < 4

  u32.wrap(draw.nth_word(@key, start + number / 2) >> (32 * (number % 2)))
}

internal fn Shuffle.new(key: u64, output_size: Size) -> Shuffle {
  require output_size <= 1 << 24
  claim result == shuffle_of(key, output_size)

  Shuffle { key: draw.word(key, 2), block_size: blocks.block_size(output_size) }
}

internal fn Shuffle.place(self, column: Size) -> Size {
  proved require column < 1 << 56
  claim never panics
  claim result == @place_of(column)

  at = column & (@block_size - 1)
  slot = @rounds(column - at).slot(u32(at))
  prove slot == @slot_of(column - at, at)
  prove column - at + @block_size <= 1 << 56 by bits
  column - at + Int(slot)
}

// Fills `out` with the block that begins at `start`, in its new order.
internal simd fn Shuffle.apply<T: Coordinate>(self, edit out: [T], block: [T], start: Size) {
  require out.size == block.size == @block_size
  proved require start < 1 << 56
  claim never panics
  claim every at, value in block { out[@slot_of(start, at)].whole() == value.whole() }

  rounds = @rounds(start)
  var slots: [u32; 64] = [0; 64]
  for group in 0..block.size / 64 {
    invariant every at in 0..group * 64 { out[@slot_of(start, at)].whole() == block[at].whole() }

    // With the stores in a loop of their own, this one uses vector instructions.
    for at in 0..64 {
      invariant every before in 0..at { slots[before] == @slot_of(start, group * 64 + before) }

      slots[at] = rounds.slot(u32(group * 64 + at))
    }

    for at in 0..64 {
      invariant every before in 0..group * 64 + at {
        out[@slot_of(start, before)].whole() == block[before].whole()
      }

      prove every before in 0..group * 64 + at {
        @slot_of(start, before) != @slot_of(start, group * 64 + at)
      } by {
        can_be_undone(self, start, before)
        can_be_undone(self, start, group * 64 + at)
      }

      out[slots[at]] = block[group * 64 + at]
    }
  }
}

// The rounds for one block. Each word has the keys of two.
type Rounds { first: u64, second: u64, mask: u32 }

inline fn Shuffle.rounds(self, start: Size) -> Rounds {
  proved require start < 1 << 56

  (first, second) = (draw.word(@key, start), draw.word(@key, start + 1))
  Rounds { first, second, mask: u32(@block_size - 1) }
}

inline fn Rounds.slot(self, at: u32) -> u32 {
  (even, odd) = (@mask & 0x5555_5555, @mask & 0xaaaa_aaaa)
  a = at ^ (draw.hash(u32.wrap(@first) ^ (at & ~even)) & even)
  b = a ^ (draw.hash(u32(@first >> 32) ^ (a & ~odd)) & odd)
  c = b ^ (draw.hash(u32.wrap(@second) ^ (b & ~even)) & even)
  c ^ (draw.hash(u32(@second >> 32) ^ (c & ~odd)) & odd)
}
