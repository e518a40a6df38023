// Saves that are written out by hand, for the tests that read them.

import codec

pub fn from_hex(text: Str) -> List<u8> { codec.from_hex(text) else panic("it's hex") }

// The JSON of a mapping by `:signs` with seed 1, whether or not these sizes are allowed.
pub fn saved_mapping(input_size: Int, output_size: Int) -> Text {
  `{"method":"signs","seed":1,"input_size":` + "{input_size}" + `,"output_size":` + "{output_size}}"
}
