// Random signs: every entry of the matrix is 1 or -1, at random (Achlioptas, 2003).

import ./coordinate { Coordinate, has_room, signed }
import ./draw

// Adds `value` times a column to `out`. Each word of the column's stream has the signs of 64 rows.
internal simd fn add_column<T: Coordinate>(edit out: [T], key: u64, column: Int, value: T) {
  column_key = draw.word(key, column)
  for group in 0..out.size.ceil_div(64) {
    bits = draw.word(column_key, group)
    edit rows = out[group * 64..min(group * 64 + 64, out.size)]
    for at in 0..rows.size { rows[at] += signed(value, (bits >> at) & 1 == 1) }
  }
}

// Whether `add_column` can run without an overflow.
internal simd fn can_add_column<T: Coordinate>(out: [T], key: u64, column: Int, value: T) -> Bool {
  column_key = draw.word(key, column)
  for row, total in out {
    if not has_room(total, value, () => draw.is_negative(column_key, row)) { return false }
  }

  true
}
