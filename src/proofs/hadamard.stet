// Why the fast transform, a block at a time, gives what the matrix does.

part of hadamard

// Whether `size` is a power of two, and `start` is a multiple of it.
spec fn is_aligned(start: Int, size: Int) -> Bool {
  0 <= start <= 1 << 56
    and 1 <= size <= 1 << 56
    and size.is_power_of_two()
    and start & (size - 1) == 0
}

spec fn total_of<T: Coordinate>(items: [T]) -> Int { items.sum(item => magnitude(item)) }

// Row `word` of the Hadamard matrix times the `count` items from `start` on.
spec fn walsh_sum<T: Coordinate>(items: [T], word: u64, start: Int, count: Size) -> Int {
  if count == 0 { return 0 }
  item = items.get(start + count - 1) else return 0
  walsh_sum(items, word, start, count - 1) + sign(is_minus_one(word, count - 1)) * item.whole()
}

// Every number that the transform works out is such a sum, which takes each item at most once.
proof fn walsh_sum_fits<T: Coordinate>(items: [T], word: u64, start: Int, count: Size) {
  about walsh_sum(items, word, start, count)

  claim if 0 <= start and start + count <= items.size {
    walsh_sum(items, word, start, count).abs() <= total_of(items)
  }
}

// Whether each run of `size` items in `from..to` has been transformed by itself.
spec fn is_transformed<T: Coordinate>(
  original: [T],
  items: [T],
  from: Int,
  to: Int,
  size: Size,
) -> Bool {
  every at, item in items {
    if from <= at < to {
      item.whole() == walsh_sum(original, u64(at), at & ~(size - 1), size)
    }
  }
}

proof fn overlaps_add_up(word: u64, start: Size, size: Size, at: Size) {
  require is_aligned(start, size), at < size, start + at <= 1 << 56
  claim is_minus_one(word, start + at) == (is_minus_one(word, start) != is_minus_one(word, at))

  prove word & u64(start + at) == (word & u64(start)) | (word & u64(at)) by bits

  counts_add_up(word & u64(start), word & u64(at))
}

proof fn counts_add_up(a: u64, b: u64) {
  require a & b == 0
  claim (a | b).count_ones() & 1 == (a.count_ones() & 1) ^ (b.count_ones() & 1)
}

proof fn only_low_bits_matter<T: Coordinate>(
  items: [T],
  a: u64,
  b: u64,
  start: Int,
  size: Size,
  count: Size,
) {
  require size.is_power_of_two(), count <= size, a & u64(size - 1) == b & u64(size - 1)
  claim walsh_sum(items, a, start, count) == walsh_sum(items, b, start, count)

  if count > 0 {
    only_low_bits_matter(items, a, b, start, size, count - 1)
    prove a & u64(count - 1) == b & u64(count - 1) by bits
  }
}

proof fn second_half<T: Coordinate>(items: [T], word: u64, start: Size, half: Size, count: Size) {
  require half.is_power_of_two(), count <= half, start + 2 * half <= items.size <= 1 << 56
  claim walsh_sum(items, word, start, half + count)
    == walsh_sum(items, word, start, half)
      + sign(is_minus_one(word, half)) * walsh_sum(items, word, start + half, count)

  if count > 0 {
    second_half(items, word, start, half, count - 1)
    overlaps_add_up(word, half, half, count - 1)
  }
}

// One butterfly gives two items of the transform of twice the size.
proof fn butterfly<T: Coordinate>(items: [T], start: Size, half: Size, at: Size) {
  require is_aligned(start, 2 * half),
    start <= at < start + half,
    start + 2 * half <= items.size <= 1 << 56

  spec low = walsh_sum(items, u64(at), at & ~(half - 1), half)
  spec high = walsh_sum(items, u64(at + half), (at + half) & ~(half - 1), half)
  claim walsh_sum(items, u64(at), at & ~(2 * half - 1), 2 * half) == low + high
  claim walsh_sum(items, u64(at + half), (at + half) & ~(2 * half - 1), 2 * half) == low - high

  prove at & ~(half - 1) == start and (at + half) & ~(half - 1) == start + half by bits
  prove at & ~(2 * half - 1) == start and (at + half) & ~(2 * half - 1) == start by bits
  prove not is_minus_one(u64(at), half) and is_minus_one(u64(at + half), half) by bits
  second_half(items, u64(at), start, half, half)
  second_half(items, u64(at + half), start, half, half)
  only_low_bits_matter(items, u64(at), u64(at + half), start, half, half)
  only_low_bits_matter(items, u64(at), u64(at + half), start + half, half, half)
}

proof fn doubles<T: Coordinate>(original: [T], before: [T], after: [T], start: Size, half: Size) {
  require is_aligned(start, 2 * half), start + 2 * half <= original.size <= 1 << 56
  require before.size == original.size, after.size == original.size
  require is_transformed(original, before, start, start + 2 * half, half)
  require every at in start..start + half {
    after[at].whole() == before[at].whole() + before[at + half].whole()
  }

  require every at in start + half..start + 2 * half {
    after[at].whole() == before[at - half].whole() - before[at].whole()
  }

  claim is_transformed(original, after, start, start + 2 * half, 2 * half)

  prove every at in start..start + half {
    after[at].whole() == walsh_sum(original, u64(at), at & ~(2 * half - 1), 2 * half)
  } by {
    butterfly(original, start, half, at)
  }

  prove every at in start + half..start + 2 * half {
    after[at].whole() == walsh_sum(original, u64(at), at & ~(2 * half - 1), 2 * half)
  } by {
    butterfly(original, start, half, at - half)
  }
}

// Row `at` of the Hadamard matrix of size 8, times the items from `start` on.
spec fn eight_terms<T: Coordinate>(items: [T], start: Int, at: Int) -> Int {
  require 0 <= start <= items.size - 8

  (one, two, four) = (sign(at % 2 == 1), sign(at / 2 % 2 == 1), sign(at / 4 % 2 == 1))
  a = items[start].whole() + one * items[start + 1].whole()
  b = items[start + 2].whole() + one * items[start + 3].whole()
  c = items[start + 4].whole() + one * items[start + 5].whole()
  d = items[start + 6].whole() + one * items[start + 7].whole()
  a + two * b + four * (c + two * d)
}

spec fn eight_magnitudes<T: Coordinate>(items: [T], start: Int) -> Int {
  require 0 <= start <= items.size - 8

  magnitude(items[start])
    + magnitude(items[start + 1])
    + magnitude(items[start + 2])
    + magnitude(items[start + 3])
    + magnitude(items[start + 4])
    + magnitude(items[start + 5])
    + magnitude(items[start + 6])
    + magnitude(items[start + 7])
}

proof fn eight_fit<T: Coordinate>(items: [T], start: Size) {
  require start + 8 <= items.size
  claim eight_magnitudes(items, start) <= total_of(items)

  prove eight_magnitudes(items, start) == total_of(items[start..start + 8])
}

proof fn sum_of_eight<T: Coordinate>(items: [T], at: Size, start: Size) {
  require start % 8 == 0, start <= at < start + 8 <= items.size
  claim walsh_sum(items, u64(at), start, 8) == eight_terms(items, start, at - start) by {
    unfold walsh_sum(items, u64(at - start), start, 8) 9
    only_low_bits_matter(items, u64(at), u64(at - start), start, 8, 8)
  }
}

// A block's magnitudes are among the vector's, whatever signs and order they're given.
proof fn block_fits<T: Coordinate>(vector: Vector<T>, shuffle: Shuffle?, start: Size, block: [T]) {
  require start + block.size <= 1 << 56
  require if shuffle is some(order) {
    block.size == order.block_size and every at in 0..block.size {
      magnitude(block[order.slot_of(start, at)]) == vector.at(start + at).abs()
    }
  } else {
    every at, value in block { magnitude(value) == vector.at(start + at).abs() }
  }

  claim total_of(block) <= Int.max_value()
  claim every value in block { has_negation(value) }

  if shuffle is some(order) {
    shuffled_total(vector, order, start, block.map(value => magnitude(value)), block.size)
    order_keeps_sum(order, start, block.map(value => magnitude(value)), block.size)
  } else {
    block_total(vector, start, block, block.size)
  }

  total_fits(vector, start + block.size)
}

proof fn block_total<T: Coordinate>(vector: Vector<T>, start: Size, block: [T], count: Size) {
  require count <= block.size, start + block.size <= 1 << 56
  require every at, value in block { magnitude(value) == vector.at(start + at).abs() }
  claim total_of(block[..count]) <= vector.total(start + count)

  if count > 0 { block_total(vector, start, block, count - 1) }
}

proof fn shuffled_total<T: Coordinate>(
  vector: Vector<T>,
  order: Shuffle,
  start: Size,
  magnitudes: [Int],
  count: Size,
) {
  require count <= magnitudes.size == order.block_size, start + magnitudes.size <= 1 << 56
  require every at in 0..magnitudes.size {
    magnitudes[order.slot_of(start, at)] == vector.at(start + at).abs()
  }

  claim order.sum_in_order(start, magnitudes, count) <= vector.total(start + count)

  if count > 0 { shuffled_total(vector, order, start, magnitudes, count - 1) }
}

// The high bits of a row's word only decide the sign of a block's share.
proof fn block_share<T: Coordinate>(
  key: u64,
  vector: Vector<T>,
  row: Size,
  start: Size,
  flipped: [T],
  count: Size,
) {
  require is_aligned(start, flipped.size), start + flipped.size <= 1 << 56, count <= flipped.size
  require every at, value in flipped {
    value.whole() == sign(is_flipped(key, start + at)) * vector.at(start + at)
  }

  spec word = word_of_row(key, row)
  claim product(key, none, vector, row, start + count)
    == product(key, none, vector, row, start)
      + sign(is_minus_one(word, start)) * walsh_sum(flipped, word, 0, count)

  if count > 0 {
    block_share(key, vector, row, start, flipped, count - 1)
    overlaps_add_up(word, start, flipped.size, count - 1)
  }
}

// What `walsh_sum` adds up.
spec fn walsh_terms<T: Coordinate>(items: [T], word: u64) -> [Int] {
  require items.size <= 1 << 56

  range_list(0, items.size).map(at => sign(is_minus_one(word, at)) * items[at].whole())
}

proof fn terms_add_up<T: Coordinate>(items: [T], word: u64, count: Size) {
  require count <= items.size <= 1 << 56
  claim walsh_sum(items, word, 0, count) == walsh_terms(items, word)[..count].sum()

  if count > 0 { terms_add_up(items, word, count - 1) }
}

// A shuffled block has the same share, with its terms in another order.
proof fn shuffled_share<T: Coordinate>(
  key: u64,
  order: Shuffle,
  vector: Vector<T>,
  row: Size,
  start: Size,
  flipped: [T],
  count: Size,
) {
  require is_aligned(start, flipped.size), start + flipped.size <= 1 << 56
  require count <= flipped.size == order.block_size
  require every at in 0..flipped.size {
    flipped[order.slot_of(start, at)].whole()
      == sign(is_flipped(key, start + order.slot_of(start, at))) * vector.at(start + at)
  }

  spec word = word_of_row(key, row)
  claim product(key, order, vector, row, start + count)
    == product(key, order, vector, row, start)
      + sign(is_minus_one(word, start)) * order.sum_in_order(
        start,
        walsh_terms(flipped, word),
        count,
      )

  if count > 0 {
    shuffled_share(key, order, vector, row, start, flipped, count - 1)
    overlaps_add_up(word, start, flipped.size, order.slot_of(start, count - 1))
    prove (start + count - 1) & (order.block_size - 1) == count - 1 by bits

    // The last coordinate's share is the term at its slot.
    spec slot = order.slot_of(start, count - 1)
    prove entry(key, row, order.place_of(start + count - 1)) * vector.at(start + count - 1)
        == sign(is_minus_one(word, start)) * walsh_terms(flipped, word)[slot] by {
      prove order.place_of(start + count - 1) == start + slot
    }
  }
}

proof fn zeros_add_nothing<T: Coordinate>(
  key: u64,
  shuffle: Shuffle?,
  vector: Vector<T>,
  row: Size,
  from: Size,
  to: Size,
) {
  about product(key, shuffle, vector, row, from), product(key, shuffle, vector, row, to)

  require from <= to, every column in from..to { vector.at(column) == 0 }

  claim product(key, shuffle, vector, row, from) == product(key, shuffle, vector, row, to)
}
