// Each method's matrix, written out slowly from its definition. It shares no code with the package.

import shrink { Mapping }

// The output of SplitMix64 at a position, counting from 0.
fn splitmix(seed: u64, position: Int) -> u64 {
  var z = seed +% (0x9e37_79b9_7f4a_7c15 *% u64(position + 1))
  z = (z ^ (z >> 30)) *% 0xbf58_476d_1ce4_e5b9
  z = (z ^ (z >> 27)) *% 0x94d0_49bb_1331_11eb
  z ^ (z >> 31)
}

fn random_sign(stream: u64, position: Int) -> Int {
  if (splitmix(stream, position / 64) >> (position % 64)) % 2 == 0 { 1 } else { -1 }
}

pub fn column(mapping: Mapping, index: Int) -> List<Int> {
  key = splitmix(u64.wrap(mapping.seed), 0)
  match mapping.method {
    :signs => List.filled_by(mapping.output_size, row => random_sign(splitmix(key, index), row))
    :hashing => hashed_column(splitmix(key, index), mapping.output_size)
    :hadamard => hadamard_column(key, index, mapping.output_size)
    :shuffled_hadamard => hadamard_column(
      key,
      shuffled(splitmix(key, 2), index, mapping.output_size),
      mapping.output_size,
    )
  }
}

fn hadamard_column(key: u64, index: Int, size: Size) -> List<Int> {
  List.filled_by(
    size,
    row => random_sign(splitmix(key, 0), index) * sylvester(splitmix(splitmix(key, 1), row), index),
  )
}

// Where a coordinate goes in its block, which is the least power of two from 64 up that's more than
// twice the size. The rounds flip the even bits of its position and the odd ones in turn, a bit at
// a time, by a hash of the bits that stay.
fn shuffled(stream: u64, index: Int, size: Size) -> Int {
  var bit_count = 6
  while 1 << bit_count <= 2 * size { bit_count += 1 }

  var position = index % (1 << bit_count)
  start = index - position
  for round in 0..4 {
    var staying = 0
    for bit in 1 - round % 2..bit_count by 2 { staying += position & (1 << bit) }
    key = u32.wrap(splitmix(stream, start + round / 2) >> (round % 2 * 32))
    flips = Int(murmur(key ^ u32(staying)))
    for bit in round % 2..bit_count by 2 { position ^= flips & (1 << bit) }
  }

  start + position
}

// MurmurHash3's fmix32.
fn murmur(number: u32) -> u32 {
  var h = number
  h = (h ^ (h >> 16)) *% 0x85eb_ca6b
  h = (h ^ (h >> 13)) *% 0xc2b2_ae35
  h ^ (h >> 16)
}

// An entry of Sylvester's Hadamard matrix, which doubles in size by replacing each entry h with the
// two rows (h, h) and (h, -h).
fn sylvester(row: u64, index: Int) -> Int {
  if index == 0 { return 1 }
  sylvester(row / 2, index / 2) * if row % 2 == 1 and index % 2 == 1 { -1 } else { 1 }
}

// The rows are dealt out to the bands in turn, to find how many each one gets.
fn hashed_column(stream: u64, size: Size) -> List<Int> {
  var band_count = 1
  while (band_count + 1) * (band_count + 1) <= size { band_count += 1 }

  var bands = List.filled(band_count, List<Int>())
  for row in 0..size { bands[row % band_count].push(0) }
  for number, edit band in bands {
    bits = splitmix(stream, number)
    band[Int((i128(bits) * band.size) >> 64)] = if bits % 2 == 0 { 1 } else { -1 }
  }

  bands.flatten()
}

// The ratio of estimated to true distance for each two of these points that differ, in order of
// size. The matrix is applied to their difference, and scaled so that a column has a length of 1.
pub fn ratios(mapping: Mapping, points: [List<Int>]) -> List<F64> {
  weight = squared_length(column(mapping, 0))
  var found = List<F64>()
  for at, a in points {
    for b in points[at + 1..] {
      if a == b { continue }
      difference =
        List.filled_by(a.size, index => (index, a[index] - b[index])).filter(entry => entry.1 != 0)
      before = squared_length(difference.map(entry => entry.1))
      found.push((squared_length(product(mapping, difference)) / weight / before).sqrt())
    }
  }

  found.sorted()
}

fn squared_length(values: [Int]) -> F64 { values.sum(value => F64(value) * F64(value)) }

// The matrix times a vector, which is given as (index, value) pairs.
pub fn product(mapping: Mapping, entries: [(Int, Int)]) -> List<Int> {
  var out = List.filled(mapping.output_size, 0)
  for (index, value) in entries {
    for row, entry in column(mapping, index) { out[row] += entry * value }
  }

  out
}

// The chance that hashing misses a tolerance on two vectors that differ only in where a 1 is. Their
// sketches differ by two columns. A band adds 2 to that difference's squared length, unless both
// columns have the same row there, when it's as likely to add 0 as 4.
pub fn hashing_miss_chance(size: Size, tolerance: F64) -> F64 {
  band_count = size.isqrt()
  var widths = List.filled(band_count, 0)
  for row in 0..size { widths[row % band_count] += 1 }

  // These are the chances of each half of a squared length.
  var chances: List<F64> = [1.0]
  for width in widths {
    same_row = 1.0 / F64(width)
    var next = List.filled(chances.size + 2, 0.0)
    for half, chance in chances {
      next[half] += chance * same_row / 2.0
      next[half + 1] += chance * (1.0 - same_row)
      next[half + 2] += chance * same_row / 2.0
    }

    chances = next
  }

  var missing = 0.0
  for half, chance in chances {
    ratio = (F64(2 * half) / F64(band_count)).sqrt() / F64(2.0).sqrt()
    if (ratio - 1.0).abs() > tolerance { missing += chance }
  }

  missing
}
