// A mapping has at most 16,777,216 outputs. No test here makes a sketch that large.

import bytes
import json
import shrink { Mapping, Method, Vector }
import ./helpers/saves { from_hex, saved_mapping }

test "a mapping can't be made with more outputs than the limit" {
  method = each(Method.all)
  expect Mapping(method, 1, 1 << 50, 16_777_216).output_size == 16_777_216
  expect Mapping(method, 1, 1 << 50, 16_777_217) fails :too_many_outputs(16_777_217, 16_777_216)
  expect Mapping(method, 1, 1000, 16_777_217) fails :saves_nothing(16_777_217, 1000)
}

test "a saved mapping with more outputs than the limit fails to read" {
  beyond = each(16_777_217, 1_000_000_000_000_000)
  expect json.try_decode<Mapping>(saved_mapping(1 << 50, beyond)) is none
  expect json.decode<Mapping>(saved_mapping(1 << 50, 16_777_216)).output_size == 16_777_216
}

// The version before the limit wrote these, for 16,777,216 outputs and for one more.
test "stored bytes read back only within the limit" {
  within = from_hex("842816cb56755ce9ec1b000000011e00000000000004c0a5c001")
  beyond = from_hex("842816cb56755ce9ec1b010000011e00000000000004c0a5c001")
  expect bytes.try_decode<Mapping>(within) == Mapping(:signs, 1, 1 << 50, 16_777_216)
  expect bytes.encode(Mapping(:signs, 1, 1 << 50, 16_777_216)) == within
  expect bytes.try_decode<Mapping>(beyond) is none
}

test "a tiny tolerance is refused at once" {
  expect shrink.fit([Vector.sparse(1 << 50, [(0, 1)])], 1, 0.000001) fails :too_many_outputs(
    size, _,
  ) and size == shrink.size_for(0.000001, 1)
  expect shrink.fit([Vector.sparse(1_000_000, [(0, 1)])], 1, 0.000001) fails :saves_nothing(_, _)
  expect shrink.size_for(0.001, 1000) == 18_464_724
}
