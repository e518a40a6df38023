// Sparse hashing: the rows are cut into bands, and each column has one 1 or -1 in each band, at a
// random row. This is the block construction of Kane and Nelson (2014).

import ./coordinate {
  Coordinate, are_far_from_overflow, fits, has_negation, has_room, sign, signed,
}
import ./draw

// With this many bands, two columns share about one row, and each shared row moves a squared
// distance by at most 1 / bands. That shrinks with the size at the same rate as the error of random
// signs.
internal fn band_count(output_size: Size) -> Size { output_size.isqrt() }

// The first `wide_count` bands have one more row than `width`, so that every row is used.
internal type Bands {
  internal readonly count: Size,
  internal readonly width: Size,
  internal readonly wide_count: Size,
}
  claim @count * @width + @wide_count <= 1 << 56
  claim @width >= 1 and @wide_count < @count

// The first row of a band, or the number of rows for the band after the last.
spec fn Bands.first_row(self, band: Int) -> Int { band * @width + min(band, @wide_count) }

spec fn bands_of(output_size: Size) -> Bands {
  require output_size >= 1

  count = output_size.isqrt()
  Bands { count, width: output_size / count, wide_count: output_size % count }
}

// Where a column's entry in one band is, and whether it's -1.
spec fn Bands.place(self, column_key: u64, band: Size) -> (Int, Bool) {
  require band < @count
  claim @first_row(band) <= result.0 < @first_row(band + 1) <= @first_row(@count)

  bits = draw.nth_word(column_key, band)
  width = if band < @wide_count { @width + 1 } else { @width }
  (@first_row(band) + Int(bits) * width / (1 << 64), bits & 1 == 1)
}

internal fn Bands.new(output_size: Size) -> Bands {
  require output_size >= 1
  claim result == bands_of(output_size) and result.first_row(result.count) == output_size

  count = band_count(output_size)
  Bands { count, width: output_size / count, wide_count: output_size % count }
}

// The row of a column's entry in one band, and whether that entry is -1.
inline fn Bands.entry(self, column_key: u64, band: Size) -> (Int, Bool) {
  proved require band < @count
  claim never panics
  claim result == @place(column_key, band)

  bits = draw.word(column_key, band)
  start = band * @width + min(band, @wide_count)
  width = @width + Int(band < @wide_count)
  (start + Int(bits.mul_high(u64(width))), bits & 1 == 1)
}

internal spec fn entry(key: u64, output_size: Size, row: Size, column: Size) -> Int {
  require output_size >= 1

  bands = bands_of(output_size)
  entry_in_first(bands, bands.count, draw.nth_word(key, column), row)
}

// What the first `count` bands put in a row.
spec fn entry_in_first(bands: Bands, count: Size, column_key: u64, row: Size) -> Int {
  require count <= bands.count
  claim -1 <= result <= 1
  claim if row >= bands.first_row(count) { result == 0 }

  if count == 0 { return 0 }
  (found, is_negative) = bands.place(column_key, count - 1)
  entry_in_first(bands, count - 1, column_key, row)
    + if found == row { sign(is_negative) } else { 0 }
}

proof fn no_other_band_has_its_row(bands: Bands, band: Size, count: Size, column_key: u64) {
  require band < count <= bands.count

  spec found = bands.place(column_key, band)
  claim entry_in_first(bands, count, column_key, found.0) == sign(found.1)

  if count > band + 1 {
    no_other_band_has_its_row(bands, band, count - 1, column_key)
  }
}

// Adds `value` times a column to `out`.
internal fn add_column<T: Coordinate>(edit out: [T], key: u64, column: Size, value: T) {
  require out.size >= 1
  proved require has_negation(value)
    and if T.is_whole {
      every row, total in out {
        fits(total.whole() + entry(key, out.size, row, column) * value.whole())
      }
    }

  claim never panics
  claim if T.is_whole {
    every row in 0..out.size {
      out[row].whole() == (old out)[row].whole() + entry(key, out.size, row, column) * value.whole()
    }
  }

  bands = Bands(out.size)
  column_key = draw.word(key, column)
  for band in 0..bands.count {
    invariant if T.is_whole {
      every at in 0..out.size {
        out[at].whole()
          == (old out)[at].whole() + entry_in_first(bands, band, column_key, at) * value.whole()
      }
    }

    proof no_other_band_has_its_row(bands, band, bands.count, column_key)
    (row, is_negative) = bands.entry(column_key, band)
    out[row] += signed(value, is_negative)
  }
}

// Whether `add_column` can run without an overflow.
internal fn can_add_column<T: Coordinate>(out: [T], key: u64, column: Size, value: T) -> Bool {
  require out.size >= 1
  claim if T.is_whole {
    result == every row, total in out {
      fits(total.whole() + entry(key, out.size, row, column) * value.whole())
    }
  } else if are_far_from_overflow(out, value) {
    result
  }

  bands = Bands(out.size)
  column_key = draw.word(key, column)
  for band in 0..bands.count {
    invariant if T.is_whole {
      every at, total in out {
        fits(total.whole() + entry_in_first(bands, band, column_key, at) * value.whole())
      }
    }

    proof no_other_band_has_its_row(bands, band, bands.count, column_key)
    (row, is_negative) = bands.entry(column_key, band)
    if not has_room(out[row], value, () => is_negative) { return false }
  }

  true
}
