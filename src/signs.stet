// Random signs: every entry of the matrix is 1 or -1, at random (Achlioptas, 2003).

import ./coordinate {
  Coordinate, are_far_from_overflow, fits, has_negation, has_room, sign, signed,
}
import ./draw

internal spec fn entry(key: u64, row: Size, column: Size) -> Int {
  sign(draw.nth_bit(draw.nth_word(key, column), row))
}

// Adds `value` times a column to `out`. Each word of the column's stream has the signs of 64 rows.
internal simd fn add_column<T: Coordinate>(edit out: [T], key: u64, column: Size, value: T) {
  proved require has_negation(value)
    and if T.is_whole {
      every row, total in out {
        fits(total.whole() + entry(key, row, column) * value.whole())
      }
    }

  claim never panics
  claim if T.is_whole {
    every row in 0..out.size {
      out[row].whole() == (old out)[row].whole() + entry(key, row, column) * value.whole()
    }
  }

  column_key = draw.word(key, column)
  for group in 0..out.size.ceil_div(64) {
    invariant if T.is_whole {
      every row in 0..out.size {
        out[row].whole()
          == (old out)[row].whole()
            + if row < group * 64 { entry(key, row, column) * value.whole() } else { 0 }
      }
    }

    bits = draw.word(column_key, group)

    // Without this step, the proof takes a long search.
    prove every row in group * 64..min(group * 64 + 64, out.size) {
      entry(key, row, column) == sign((bits >> (row - group * 64)) & 1 == 1)
    }

    edit rows = out[group * 64..min(group * 64 + 64, out.size)]
    for at in 0..rows.size { rows[at] += signed(value, (bits >> at) & 1 == 1) }
  }
}

// Whether `add_column` can run without an overflow.
internal simd fn can_add_column<T: Coordinate>(out: [T], key: u64, column: Size, value: T) -> Bool {
  claim if T.is_whole {
    result == every row, total in out {
      fits(total.whole() + entry(key, row, column) * value.whole())
    }
  } else if are_far_from_overflow(out, value) {
    result
  }

  column_key = draw.word(key, column)
  for row, total in out {
    if not has_room(total, value, () => draw.is_negative(column_key, row)) { return false }
  }

  true
}
