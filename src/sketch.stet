// The short vectors that come out of a mapping.

import ./coordinate { Coordinate }
import ./mapping { Mapping }

// A projected vector, which remembers the mapping that made it. Its fields are hidden so that other
// packages can't use `==`, which would answer for sketches of different mappings too.
pub type Sketch<T: Coordinate> { internal made_by: Mapping, internal values: List<T> }
  where values.size == made_by.output_size

pub fn Sketch.mapping(self) -> Mapping { @made_by }

// The projection before it's scaled. Each number is a sum of coordinates and their negations.
pub fn Sketch.unscaled(self) -> [T] { @values }
