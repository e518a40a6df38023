// The subsampled randomized Hadamard transform: give each coordinate a random sign, apply the
// Walsh-Hadamard transform, and keep some of its rows, which are drawn independently at random.
//
// Row r and column c of a Hadamard matrix of any size hold -1 if `r & c` has an odd number of bits
// set, and otherwise 1. So a row can be any 64-bit word, and the input needs no padding. It also
// means that the input can be transformed a block at a time, since the low bits of `r` pick an item
// of the transformed block, and the high bits only decide its sign. A block fits in the cache, and
// one that's all zeros is skipped.

import ./coordinate { Coordinate, has_room, sign, signed }
import ./draw
import ./vector { Vector }

// The two streams that the matrix is made from.
type Keys { signs: u64, rows: u64 }

fn Keys.new(key: u64) -> Keys { Keys { signs: draw.word(key, 0), rows: draw.word(key, 1) } }

inline fn has_odd_overlap(row_word: u64, column: Size) -> Bool {
  (row_word & u64(column)).count_ones() & 1 == 1
}

internal spec fn entry(key: u64, row: Size, column: Size) -> Int {
  keys = Keys(key)
  sign(draw.is_negative(keys.signs, column) != has_odd_overlap(draw.word(keys.rows, row), column))
}

// Adds `value` times a column to `out`.
internal simd fn add_column<T: Coordinate>(edit out: [T], key: u64, column: Size, value: T) {
  claim if T.is_whole {
    every row in 0..out.size {
      out[row].whole() == (old out)[row].whole() + entry(key, row, column) * value.whole()
    }
  }

  keys = Keys(key)
  flipped = signed(value, draw.is_negative(keys.signs, column))
  for row in 0..out.size {
    out[row] += signed(flipped, has_odd_overlap(draw.word(keys.rows, row), column))
  }
}

// Whether `add_column` can run without an overflow.
internal simd fn can_add_column<T: Coordinate>(out: [T], key: u64, column: Size, value: T) -> Bool {
  keys = Keys(key)
  flipped = signed(value, draw.is_negative(keys.signs, column))
  for row, total in out {
    if not has_room(total, flipped, () => has_odd_overlap(draw.word(keys.rows, row), column)) {
      return false
    }
  }

  true
}

// Adds the matrix times a vector to `out`.
internal fn add_product<T: Coordinate>(edit out: [T], key: u64, vector: Vector<T>) {
  keys = Keys(key)
  row_words = List.filled_by(out.size, row => draw.word(keys.rows, row))
  vector.each_block(block_size(out.size), (start, edit block) => {
    flip_signs(edit block, keys.signs, start)
    transform(edit block)
    add_rows(edit out, row_words, block, start)
  })
}

// A power of two that's a multiple of 64. With at least twice as many items as there are outputs,
// picking the outputs from a block takes less time than transforming it.
fn block_size(output_size: Size) -> Size { max(64, 2 << output_size.bit_width()) }

simd fn flip_signs<T: Coordinate>(edit block: [T], key: u64, start: Size) {
  for group in 0..block.size / 64 {
    bits = draw.word(key, start / 64 + group)
    edit items = block[group * 64..group * 64 + 64]
    for at in 0..64 { items[at] = signed(items[at], (bits >> at) & 1 == 1) }
  }
}

// The fast Walsh-Hadamard transform, in place, of 8 or a higher power of two of items.
simd fn transform<T: Coordinate>(edit items: [T]) {
  // The first three rounds pair items that are too close together to fill a vector register.
  for start in 0..items.size by 8 { transform_eight(edit items[start..start + 8]) }

  var half = 8
  while half < items.size {
    decreases items.size - half

    for start in 0..items.size by 2 * half {
      butterflies(edit items[start..start + half], edit items[start + half..start + 2 * half])
    }

    half *= 2
  }
}

inline fn transform_eight<T: Coordinate>(edit x: [T]) {
  require x.size == 8

  (a, b, c, d) = (x[0] + x[1], x[0] - x[1], x[2] + x[3], x[2] - x[3])
  (e, f, g, h) = (x[4] + x[5], x[4] - x[5], x[6] + x[7], x[6] - x[7])
  (low, high) = ([a + c, b + d, a - c, b - d], [e + g, f + h, e - g, f - h])
  for at in 0..4 {
    (x[at], x[at + 4]) = (low[at] + high[at], low[at] - high[at])
  }
}

inline fn butterflies<T: Coordinate>(edit low: [T], edit high: [T]) {
  require low.size == high.size

  for at in 0..low.size {
    (low[at], high[at]) = (low[at] + high[at], low[at] - high[at])
  }
}

simd fn add_rows<T: Coordinate>(edit out: [T], row_words: [u64], block: [T], start: Size) {
  require row_words.size == out.size, block.size.is_power_of_two()

  for row, word in row_words {
    out[row] += signed(block[Int(word & u64(block.size - 1))], has_odd_overlap(word, start))
  }
}
