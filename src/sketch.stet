// The short vectors that come out of a mapping.

import bytes { Bytes }
import json { Json }
import ./coordinate { Coordinate }
import ./euclid
import ./mapping { Mapping }
import ./problem { Problem }

// A projected vector, which remembers the mapping that made it. Its fields are hidden so that other
// packages can't use `==`, which would answer for sketches of different mappings too.
pub type Sketch<T: Coordinate> { internal made_by: Mapping, internal values: List<T> }
  where values.size == made_by.output_size

// A sketch is saved with its mapping, so that it still refuses other mappings after it's read back.
pub data SavedSketch<T: Coordinate> { mapping: Mapping, unscaled: List<T> }

pub SavedSketch<T: Coordinate + Json> is Json
pub SavedSketch<T: Coordinate + Bytes<For>> is Bytes

pub Sketch<T: Coordinate> is StandIn {
  fn stand_in(self) -> SavedSketch<T> { SavedSketch { mapping: @made_by, unscaled: @values } }

  rejection = "must have one finite number for each of its mapping's outputs"

  fn from_stand_in(take saved: SavedSketch<T>) -> Sketch<T>? {
    if saved.unscaled.size != saved.mapping.output_size { return none }
    if not saved.unscaled.all(value => value.is_valid()) { return none }
    Sketch { made_by: saved.mapping, values: saved.unscaled }
  }
}

pub fn Sketch.mapping(self) -> Mapping { @made_by }

// The projection before it's scaled. Each number is a sum of coordinates and their negations.
pub fn Sketch.unscaled(self) -> [T] { @values }

// The projection as an ordinary vector, for other code such as a search index. Nothing stops you
// from comparing these across mappings.
pub fn Sketch.scaled(self) -> List<F64> {
  claim result.size == @values.size
    and every row, value in @values { identical(result[row], F64(value) * @made_by.scale()) }

  scale = @made_by.scale()
  @values.map(value => F64(value) * scale)
}

// Estimates the original vector's length.
pub fn Sketch.length(self) -> F64 { euclid.length(@values, @made_by.column_weight()) }

// Estimates the distance between the two original vectors.
pub fn Sketch.distance(self, other: Sketch<T>) -> F64 fails Problem {
  claim if other.made_by == @made_by { succeeds } else { fails Problem.different_mappings }

  if other.made_by != @made_by { fail :different_mappings }
  euclid.distance(@values, other.values, @made_by.column_weight())
}

// The sketch of the sum of the two original vectors.
pub fn Sketch.plus(self, other: Sketch<T>) -> Sketch<T> fails Problem {
  claim if other.made_by != @made_by { fails Problem.different_mappings }
  claim if succeeds { result.made_by == @made_by }

  @combined(other, (a, b) => a.plus(b))
}

// The sketch of the difference of the two original vectors.
pub fn Sketch.minus(self, other: Sketch<T>) -> Sketch<T> fails Problem {
  claim if other.made_by != @made_by { fails Problem.different_mappings }
  claim if succeeds { result.made_by == @made_by }

  @combined(other, (a, b) => a.minus(b))
}

inline fn Sketch.combined(self, other: Sketch<T>, combine: fn(T, T) -> T?) -> Sketch<T>
    fails Problem {
  if other.made_by != @made_by { fail :different_mappings }

  var values = List<T>()
  for row, value in @values {
    values.push(combine(value, other.values[row]) else fail :too_large)
  }

  Sketch { made_by: @made_by, values }
}
