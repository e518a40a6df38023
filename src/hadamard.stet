// The subsampled randomized Hadamard transform: give each coordinate a random sign, apply the
// Walsh-Hadamard transform, and keep some of its rows, which are drawn independently at random.
//
// Row r and column c of a Hadamard matrix of any size hold -1 if `r & c` has an odd number of bits
// set, and otherwise 1. So a row can be any 64-bit word, and the input needs no padding. It also
// means that the input can be transformed a block at a time, since the low bits of `r` pick an item
// of the transformed block, and the high bits only decide its sign. A block fits in the cache, and
// one that's all zeros is skipped.
//
// The catch is that four columns whose numbers XOR to 0 have signs that depend on each other, and
// neighbors in a picture are full of such fours. Their sketch can have most of its length in a few
// outputs, which makes an estimate unsteady. Shuffling each block first makes such a four about as
// rare among neighbors as among columns that are drawn at random.

part proofs/hadamard

import ./blocks { block_size }
import ./coordinate {
  Coordinate, are_far_from_overflow, fits, has_negation, has_room, magnitude, sign, signed,
}
import ./draw
import ./shuffle { Shuffle, order_keeps_sum }
import ./vector { Vector, total_fits }

// The two streams that the matrix is made from.
type Keys { signs: u64, rows: u64 }

fn Keys.new(key: u64) -> Keys { Keys { signs: draw.word(key, 0), rows: draw.word(key, 1) } }

inline fn has_odd_overlap(row_word: u64, column: Size) -> Bool {
  claim result == is_minus_one(row_word, column)

  (row_word & u64(column)).count_ones() & 1 == 1
}

internal spec fn entry(key: u64, row: Size, column: Size) -> Int {
  sign(is_flipped(key, column) != is_minus_one(word_of_row(key, row), column))
}

spec fn is_flipped(key: u64, column: Size) -> Bool { draw.nth_bit(draw.nth_word(key, 0), column) }

// Which row of the Hadamard matrix an output keeps.
spec fn word_of_row(key: u64, row: Size) -> u64 { draw.nth_word(draw.nth_word(key, 1), row) }

// Whether the Hadamard matrix has -1 there.
spec fn is_minus_one(row_word: u64, column: Size) -> Bool {
  (row_word & u64(column)).count_ones() & 1 == 1
}

// Adds `value` times a column to `out`.
internal simd fn add_column<T: Coordinate>(edit out: [T], key: u64, column: Size, value: T) {
  proved require has_negation(value)
    and if T.is_whole {
      every row, total in out {
        fits(total.whole() + entry(key, row, column) * value.whole())
      }
    }

  claim never panics
  claim if T.is_whole {
    every row in 0..out.size {
      out[row].whole() == (old out)[row].whole() + entry(key, row, column) * value.whole()
    }
  }

  keys = Keys(key)
  flipped = signed(value, draw.is_negative(keys.signs, column))
  for row in 0..out.size {
    out[row] += signed(flipped, has_odd_overlap(draw.word(keys.rows, row), column))
  }
}

// Whether `add_column` can run without an overflow.
internal simd fn can_add_column<T: Coordinate>(out: [T], key: u64, column: Size, value: T) -> Bool {
  proved require has_negation(value)
  claim never panics
  claim if T.is_whole {
    result == every row, total in out {
      fits(total.whole() + entry(key, row, column) * value.whole())
    }
  } else if are_far_from_overflow(out, value) {
    result
  }

  keys = Keys(key)
  flipped = signed(value, draw.is_negative(keys.signs, column))
  for row, total in out {
    if not has_room(total, flipped, () => has_odd_overlap(draw.word(keys.rows, row), column)) {
      return false
    }
  }

  true
}

// One output of the matrix times the first `count` coordinates of a vector.
internal spec fn product<T: Coordinate>(
  key: u64,
  shuffle: Shuffle?,
  vector: Vector<T>,
  row: Size,
  count: Size,
) -> Int {
  claim result.abs() <= vector.total(count)

  if count == 0 { return 0 }
  column = if shuffle is some(order) { order.place_of(count - 1) } else { count - 1 }
  product(key, shuffle, vector, row, count - 1) + entry(key, row, column) * vector.at(count - 1)
}

// Adds the matrix times a vector to `out`, with the vector in the order of `shuffle` if there's
// one.
internal fn add_product<T: Coordinate>(
  edit out: [T],
  key: u64,
  shuffle: Shuffle?,
  vector: Vector<T>,
) {
  proved require if shuffle is some(order) { order.block_size == block_size(out.size) }
  proved require every total in out { total.whole() == 0 }
  claim never panics
  claim terminates
  claim if T.is_whole {
    every row in 0..out.size {
      out[row].whole() == (old out)[row].whole() + product(key, shuffle, vector, row, vector.size)
    }
  }

  row_words = List.filled_by(out.size, row => draw.word(Keys(key).rows, row))
  var block = List<T>.filled(block_size(out.size), 0), next = vector.zeros_from(0)
  var spare = List<T>.filled(shuffle?.block_size else 0, 0)
  spec var done: Size = 0
  while next < vector.size {
    invariant done <= next and every index in done..next { vector.at(index) == 0 }
    invariant done == vector.size or is_aligned(done, block.size)
    invariant if T.is_whole {
      every row in 0..out.size {
        out[row].whole() == (old out)[row].whole() + product(key, shuffle, vector, row, done)
      }
    }

    decreases vector.size - next

    start = next - (next & (block.size - 1))
    prove done <= start and is_aligned(start, block.size)
    add_block(edit out, key, shuffle, row_words, vector, start, edit block, edit spare)
    end = min(start + block.size, vector.size)

    // The zeros that pad the last block add nothing.
    prove every row in 0..out.size {
      product(key, shuffle, vector, row, end)
        == product(key, shuffle, vector, row, start + block.size)
    } by {
      zeros_add_nothing(key, shuffle, vector, row, end, start + block.size)
    }

    spec done = end
    next = end + vector.zeros_from(end)
  }
}

// Adds the share of the block of coordinates that begins at `start`, using `block` and `spare`
// as scratch space.
fn add_block<T: Coordinate>(
  edit out: [T],
  key: u64,
  shuffle: Shuffle?,
  row_words: [u64],
  vector: Vector<T>,
  start: Size,
  edit block: [T],
  edit spare: [T],
) {
  proved require if shuffle is some(order) { block.size == spare.size == order.block_size }
  proved require block.size >= 64
    and is_aligned(start, block.size)
    and start + block.size <= 1 << 56
    and start <= vector.size
  proved require if T.is_whole {
    every row, total in out { total.whole() == product(key, shuffle, vector, row, start) }
  }

  proved require row_words.size == out.size
    and every row, word in row_words { word == word_of_row(key, row) }
  claim never panics
  claim if T.is_whole {
    every row in 0..out.size {
      out[row].whole() - (old out)[row].whole()
        == product(key, shuffle, vector, row, start + block.size)
          - product(key, shuffle, vector, row, start)
    }
  }

  if shuffle is some(order) {
    vector.copy_block(start, edit spare)
    order.apply(edit block, spare, start)
  } else {
    vector.copy_block(start, edit block)
  }

  proof block_fits(vector, shuffle, start, block)
  flip_signs(edit block, Keys(key).signs, start)
  spec flipped = block
  proof block_fits(vector, shuffle, start, flipped)
  transform(edit block)

  prove every row in 0..out.size {
    if T.is_whole {
      block[Int(row_words[row] & u64(block.size - 1))].whole()
        == walsh_sum(flipped, row_words[row], 0, block.size)
    }
  } by {
    only_low_bits_matter(
      flipped,
      row_words[row],
      row_words[row] & u64(block.size - 1),
      0,
      block.size,
      block.size,
    )
  }

  prove every row in 0..out.size {
    if T.is_whole {
      product(key, shuffle, vector, row, start + block.size)
        == product(key, shuffle, vector, row, start)
          + sign(is_minus_one(row_words[row], start)) * walsh_sum(
            flipped,
            row_words[row],
            0,
            block.size,
          )
    }
  } by {
    if shuffle is some(order) {
      shuffled_share(key, order, vector, row, start, flipped, block.size)
      order_keeps_sum(order, start, walsh_terms(flipped, row_words[row]), block.size)
      terms_add_up(flipped, row_words[row], block.size)
    } else {
      block_share(key, vector, row, start, flipped, block.size)
    }
  }

  proof total_fits(vector, start + block.size)
  add_rows(edit out, row_words, block, start)
}

simd fn flip_signs<T: Coordinate>(edit block: [T], key: u64, start: Size) {
  proved require start % 64 == 0 and block.size % 64 == 0 and start + block.size <= 1 << 56
  proved require every value in block { has_negation(value) }
  claim never panics
  claim if T.is_whole {
    every at, value in block {
      value.whole() == sign(draw.nth_bit(key, start + at)) * (old block)[at].whole()
    }
  }

  for group in 0..block.size / 64 {
    invariant if T.is_whole {
      every at, value in block {
        value.whole()
          == sign(at < group * 64 and draw.nth_bit(key, start + at)) * (old block)[at].whole()
      }
    }

    bits = draw.word(key, start / 64 + group)
    edit items = block[group * 64..group * 64 + 64]
    for at in 0..64 { items[at] = signed(items[at], (bits >> at) & 1 == 1) }
  }
}

// The fast Walsh-Hadamard transform, in place, of 8 or a higher power of two of items.
simd fn transform<T: Coordinate>(edit items: [T]) {
  proved require items.size >= 8 and items.size.is_power_of_two()
  proved require total_of(items) <= Int.max_value()
  claim never panics
  claim every item in items { has_negation(item) }
  claim if T.is_whole {
    every at, item in items { item.whole() == walsh_sum(old items, u64(at), 0, items.size) }
  }

  // The first three rounds pair items that are too close together to fill a vector register.
  for start in 0..items.size by 8 {
    // The runs before `start` are transformed.
    invariant if T.is_whole { is_transformed(old items, items, 0, start, 8) }

    // The rest are untouched.
    invariant every at in start..items.size { identical(items[at], (old items)[at]) }

    proof eight_fit(old items, start)
    transform_eight(edit items[start..start + 8])
    prove every at in start..start + 8 {
      if T.is_whole { items[at].whole() == walsh_sum(old items, u64(at), start, 8) }
    } by {
      sum_of_eight(old items, at, start)
    }
  }

  var half = 8
  while half < items.size {
    invariant half.is_power_of_two() and 8 <= half <= items.size
    invariant if T.is_whole { is_transformed(old items, items, 0, items.size, half) }
    decreases items.size - half

    for start in 0..items.size by 2 * half {
      // Each pass joins two transformed runs into one of twice the size.
      invariant if T.is_whole { is_transformed(old items, items, 0, start, 2 * half) }
      invariant if T.is_whole { is_transformed(old items, items, start, items.size, half) }

      prove is_aligned(start, 2 * half) and start + 2 * half <= items.size
      spec before = items
      prove every at in start..start + half {
        if T.is_whole {
          fits(items[at].whole() + items[at + half].whole())
            and fits(items[at].whole() - items[at + half].whole())
        }
      } by {
        butterfly(old items, start, half, at)
      }

      butterflies(edit items[start..start + half], edit items[start + half..start + 2 * half])
      proof if T.is_whole { doubles(old items, before, items, start, half) }
    }

    half *= 2
  }
}

inline fn transform_eight<T: Coordinate>(edit x: [T]) {
  require x.size == 8
  proved require eight_magnitudes(x, 0) <= Int.max_value()
  claim never panics
  claim if T.is_whole {
    every at in 0..8 { x[at].whole() == eight_terms(old x, 0, at) }
  }

  (a, b, c, d) = (x[0] + x[1], x[0] - x[1], x[2] + x[3], x[2] - x[3])
  (e, f, g, h) = (x[4] + x[5], x[4] - x[5], x[6] + x[7], x[6] - x[7])
  (i, j, k, l) = (a + c, b + d, a - c, b - d)
  (m, n, o, p) = (e + g, f + h, e - g, f - h)
  (x[0], x[1], x[2], x[3]) = (i + m, j + n, k + o, l + p)
  (x[4], x[5], x[6], x[7]) = (i - m, j - n, k - o, l - p)
}

inline fn butterflies<T: Coordinate>(edit low: [T], edit high: [T]) {
  require low.size == high.size
  proved require every at in 0..low.size {
    fits(low[at].whole() + high[at].whole()) and fits(low[at].whole() - high[at].whole())
  }

  claim never panics
  claim if T.is_whole {
    every at in 0..low.size {
      low[at].whole() == (old low)[at].whole() + (old high)[at].whole()
        and high[at].whole() == (old low)[at].whole() - (old high)[at].whole()
    }
  }

  for at in 0..low.size {
    (low[at], high[at]) = (low[at] + high[at], low[at] - high[at])
  }
}

simd fn add_rows<T: Coordinate>(edit out: [T], row_words: [u64], block: [T], start: Size) {
  require row_words.size == out.size, block.size.is_power_of_two()
  proved require every item in block { has_negation(item) }
  proved require if T.is_whole {
    every row, word in row_words {
      fits(
        out[row].whole()
          + sign(is_minus_one(word, start)) * block[Int(word & u64(block.size - 1))].whole()
      )
    }
  }

  claim never panics
  claim if T.is_whole {
    every row, word in row_words {
      out[row].whole()
        == (old out)[row].whole()
          + sign(is_minus_one(word, start)) * block[Int(word & u64(block.size - 1))].whole()
    }
  }

  for row, word in row_words {
    out[row] += signed(block[Int(word & u64(block.size - 1))], has_odd_overlap(word, start))
  }
}
