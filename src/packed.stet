// A sketch's numbers, as a collection keeps them.

import ./coordinate { Coordinate }

// The form depends only on the numbers, so a sketch that was once large doesn't stay wide.
pub type Packed<T: Coordinate> = narrow(List<i16>) | wide(List<T>)

internal fn pack<T: Coordinate>(values: [T]) -> Packed<T> {
  var numbers = List<i16>.filled(values.size, 0)
  for row, value in values { numbers[row] = value.narrowed() else return :wide(values) }

  :narrow(numbers)
}

internal fn Packed.unpacked(self) -> List<T> {
  match self {
    :narrow(numbers) => numbers.map(number => T.widened(number))
    :wide(values) => values
  }
}

internal fn Packed.size(self) -> Size {
  match self {
    :narrow(numbers) => numbers.size
    :wide(values) => values.size
  }
}
