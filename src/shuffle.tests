// Users keep sketches, so these places must never change. They were worked out by a separate
// program.
test "a seed gives the shuffle that it always has, up to the largest size" {
  (output_size, place) =
    each((31, 999_996), (32, 1_000_044), (2_338, 1_005_075), (16_777_216, 66_948_358))
  expect Shuffle(draw.key_of_seed(42), output_size).place(999_999) == place
}

test "a block is filled with each of its coordinates, at the place that an update uses" (
  key: u64,
  block_number: u32,
) {
  shuffle = Shuffle(key, each(1, 32, 300))
  start = Int(block_number) * shuffle.block_size
  columns = List.filled_by(shuffle.block_size, at => start + at)
  var out = List.filled(shuffle.block_size, -1)
  shuffle.apply(edit out, columns, start)
  expect out.map(column => shuffle.place(column)) == columns
}
