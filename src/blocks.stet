// The size of the blocks in which a vector is shuffled, and then given the Hadamard transform.

// A power of two that's a multiple of 64. With at least twice as many items as there are outputs,
// picking the outputs from a block takes less time than transforming it.
//
// Any change here spoils the sketches that users have kept, since it changes where the shuffle
// sends each coordinate, and how floats are rounded.
internal fn block_size(output_size: Size) -> Size {
  proved require output_size <= 1 << 48
  claim never panics
  claim result >= 64 and result.is_power_of_two()

  max(64, 2 << output_size.bit_width())
}
