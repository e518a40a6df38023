// A sketch that's ready to be compared with many stored ones. Each distance has the same bits as
// `Sketch.distance` would give, and unpacks nothing.

import ./coordinate { Coordinate }
import ./euclid
import ./mapping { max_output_size }
import ./packed { Packed, pack }
import ./sketch { Sketch }

internal type Query<T: Coordinate> {
  internal readonly values: [T],
  packed: Packed<T>,
  weight: Size,
}
  claim @packed.size() == @values.size <= max_output_size

internal fn Query.new(sketch: Sketch<T>) -> Query<T> {
  claim result.values.size == sketch.values.size

  Query {
    values: sketch.values,
    packed: pack(sketch.values),
    weight: sketch.made_by.column_weight(),
  }
}

internal inline fn Query.distance_to_narrow(self, numbers: [i16]) -> F64 {
  if @packed is :narrow(own) and euclid.narrow_distance(own, numbers, @weight) is some(found) {
    return found
  }

  euclid.widened_distance(@values, numbers, @weight)
}

internal inline fn Query.distance_to_wide(self, values: [T]) -> F64 {
  euclid.distance(@values, values, @weight)
}
