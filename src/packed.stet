// A sketch's numbers, as a collection keeps them.

import ./coordinate { Coordinate }
import ./euclid
import ./sketch { Sketch }

// The form depends only on the numbers, so a sketch that was once large doesn't stay wide.
pub type Packed<T: Coordinate> = narrow(List<i16>) | wide(List<T>)

// It's saved as its plain numbers. A collection's sketches are converted one at a time, so saving
// or reading one never holds them all unpacked.
pub Packed<T: Coordinate> is StandIn {
  fn stand_in(self) -> List<T> { @unpacked() }

  rejection = "must have only finite numbers"

  fn from_stand_in(take values: List<T>) -> Packed<T>? {
    if values.all(value => value.is_valid()) { pack(values) } else { none }
  }
}

internal fn pack<T: Coordinate>(values: [T]) -> Packed<T> {
  var numbers = List<i16>.filled(values.size, 0)
  for row, value in values { numbers[row] = value.narrowed() else return :wide(values) }

  :narrow(numbers)
}

internal fn Packed.unpacked(self) -> List<T> {
  match self {
    :narrow(numbers) => numbers.map(number => T.widened(number))
    :wide(values) => values
  }
}

internal fn Packed.size(self) -> Size {
  match self {
    :narrow(numbers) => numbers.size
    :wide(values) => values.size
  }
}

// A sketch that's ready to be compared with many packed ones.
internal type Query<T: Coordinate> { values: [T], packed: Packed<T>, weight: Size }

internal fn Query.new(sketch: Sketch<T>) -> Query<T> {
  Query {
    values: sketch.values,
    packed: pack(sketch.values),
    weight: sketch.made_by.column_weight(),
  }
}

// Gives the same bits as `Sketch.distance` would, without unpacking anything.
internal inline fn Query.distance(self, stored: Packed<T>) -> F64 {
  match stored {
    :wide(values) => euclid.distance(@values, values, @weight)
    :narrow(numbers) => {
      if @packed is :narrow(own) and euclid.narrow_distance(own, numbers, @weight) is some(found) {
        return found
      }

      euclid.widened_distance(@values, numbers, @weight)
    }
  }
}
