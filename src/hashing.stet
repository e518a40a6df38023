// Sparse hashing: the rows are cut into bands, and each column has one 1 or -1 in each band, at a
// random row. This is the block construction of Kane and Nelson (2014).

import ./coordinate { Coordinate, has_room, signed }
import ./draw

// With this many bands, two columns share about one row, and each shared row moves a squared
// distance by at most 1 / bands. That shrinks with the size at the same rate as the error of random
// signs.
internal fn band_count(output_size: Size) -> Size { output_size.isqrt() }

// The first `wide_count` bands have one more row than `width`, so that every row is used.
type Bands { count: Size, width: Size, wide_count: Size }

fn Bands.new(output_size: Size) -> Bands {
  require output_size >= 1

  count = band_count(output_size)
  Bands { count, width: output_size / count, wide_count: output_size % count }
}

// The row of a column's entry in one band, and whether that entry is -1.
inline fn Bands.entry(self, column_key: u64, band: Size) -> (Int, Bool) {
  bits = draw.word(column_key, band)
  start = band * @width + min(band, @wide_count)
  width = @width + Int(band < @wide_count)
  (start + Int(bits.mul_high(u64(width))), bits & 1 == 1)
}

// Adds `value` times a column to `out`.
internal fn add_column<T: Coordinate>(edit out: [T], key: u64, column: Int, value: T) {
  bands = Bands(out.size)
  column_key = draw.word(key, column)
  for band in 0..bands.count {
    (row, is_negative) = bands.entry(column_key, band)
    out[row] += signed(value, is_negative)
  }
}

// Whether `add_column` can run without an overflow.
internal fn can_add_column<T: Coordinate>(out: [T], key: u64, column: Int, value: T) -> Bool {
  bands = Bands(out.size)
  column_key = draw.word(key, column)
  for band in 0..bands.count {
    (row, is_negative) = bands.entry(column_key, band)
    if not has_room(out[row], value, () => is_negative) { return false }
  }

  true
}
