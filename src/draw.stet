// Random words that can be read in any order, so that a mapping needs no stored matrix. This is
// SplitMix64. Any change here changes every mapping, and spoils the sketches that users have kept.

// The matrices are defined by spec functions alone, such as these three. They repeat the code on
// purpose, so that a slip in the code breaks a proof, and doesn't change the definition with it.
internal spec fn nth_word(key: u64, position: Size) -> u64 {
  state = key +% ((u64.wrap(position) +% 1) *% 0x9e37_79b9_7f4a_7c15)
  first = (state ^ (state >> 30)) *% 0xbf58_476d_1ce4_e5b9
  second = (first ^ (first >> 27)) *% 0x94d0_49bb_1331_11eb
  second ^ (second >> 31)
}

internal spec fn nth_bit(key: u64, position: Size) -> Bool {
  (nth_word(key, position / 64) >> (position % 64)) & 1 == 1
}

internal spec fn hash_of(number: u32) -> u32 {
  first = (number ^ (number >> 16)) *% 0x85eb_ca6b
  second = (first ^ (first >> 13)) *% 0xc2b2_ae35
  second ^ (second >> 16)
}

// Returns word number `position` of the stream that `key` names. A word can be the key of another
// stream.
internal fn word(key: u64, position: Size) -> u64 {
  claim result == nth_word(key, position)

  state = key +% ((u64.wrap(position) +% 1) *% 0x9e37_79b9_7f4a_7c15)
  first = (state ^ (state >> 30)) *% 0xbf58_476d_1ce4_e5b9
  second = (first ^ (first >> 27)) *% 0x94d0_49bb_1331_11eb
  second ^ (second >> 31)
}

// The seed is mixed first, so that no simple relation between two seeds makes their streams
// overlap.
internal fn key_of_seed(seed: Int) -> u64 { word(u64.wrap(seed), 0) }

// A stream can also be read as signs, 64 to a word. A bit that's set stands for -1.
internal fn is_negative(key: u64, position: Size) -> Bool {
  (word(key, position / 64) >> (position % 64)) & 1 == 1
}

// The last step of MurmurHash3. It's for loops that need a few random bits for each coordinate,
// since most processors can't multiply a vector of 64-bit words.
internal inline fn hash(number: u32) -> u32 {
  claim result == hash_of(number)

  first = (number ^ (number >> 16)) *% 0x85eb_ca6b
  second = (first ^ (first >> 13)) *% 0xc2b2_ae35
  second ^ (second >> 16)
}

// This is MurmurHash3's published hash of no bytes, with the seed 1.
expect hash(1) == 0x514e_28b7

// These are SplitMix64's published outputs for the seed 1234567.
expect word(1_234_567, 0) == 6_457_827_717_110_365_317
expect word(1_234_567, 1) == 3_203_168_211_198_807_973
