// A mapping has at most 16,777,216 outputs. No test here makes a sketch that large.

import json
import shrink { Mapping, Vector }

fn saved_mapping(output_size: Int) -> Text {
  `{"method":"signs","seed":1,"input_size":1125899906842624,"output_size":SIZE}`.replace(
    "SIZE",
    "{output_size}",
  )
}

test "a mapping can't be made with more outputs than the limit" {
  expect Mapping(:signs, 1, 1 << 50, 16_777_216).output_size == 16_777_216
  expect Mapping(:signs, 1, 1 << 50, 16_777_217) fails _
  expect Mapping(:signs, 1, 1000, 16_777_217) fails :saves_nothing(16_777_217, 1000)
}

test "a saved mapping with more outputs than the limit fails to read" {
  expect json.try_decode<Mapping>(saved_mapping(1_000_000_000_000_000)) is none
  expect json.decode<Mapping>(saved_mapping(16_777_216)).output_size == 16_777_216
}

test "a tiny tolerance is refused at once" {
  expect shrink.fit([Vector.sparse(1 << 50, [(0, 1)])], 1, 0.000001) fails _
  expect shrink.fit([Vector.sparse(1_000_000, [(0, 1)])], 1, 0.000001) fails :saves_nothing(_, _)
  expect shrink.size_for(0.001, 1000) == 18_464_724
}
