// A sketch's numbers, in the narrowest form that holds them all.

import ./coordinate { Coordinate }

// The form depends only on the numbers, so a sketch that was once large doesn't stay wide.
pub type Packed<T: Coordinate> = narrow(List<i16>) | wide(List<T>)

// It's saved as its plain numbers. A collection's sketches are converted one at a time, so saving
// or reading one never holds them all unpacked.
pub Packed<T: Coordinate> is StandIn {
  fn stand_in(self) -> List<T> { @unpacked() }

  rejection = "must have only finite numbers"

  fn from_stand_in(take values: List<T>) -> Packed<T>? {
    if values.all(value => value.is_valid()) { pack(values) } else { none }
  }
}

// Whether these are exactly its numbers.
internal spec fn Packed.holds(self, values: [T]) -> Bool {
  match self {
    :narrow(numbers) => are_widened(values, numbers)
    :wide(own) => identical(own, values)
  }
}

spec fn are_widened<T: Coordinate>(values: [T], numbers: [i16]) -> Bool {
  numbers.size == values.size
    and every row, number in numbers { identical(values[row], T.widened(number)) }
}

internal fn pack<T: Coordinate>(values: [T]) -> Packed<T> {
  claim result.holds(values)
  claim if T.is_whole and every value in values { value.whole().abs() <= 32_767 } {
    result is :narrow(_)
  }

  var numbers = List<i16>.filled(values.size, 0)
  for row, value in values { numbers[row] = value.narrowed() else return :wide(values) }

  :narrow(numbers)
}

internal fn Packed.unpacked(self) -> List<T> {
  claim @holds(result)

  match self {
    :narrow(numbers) => numbers.map(number => T.widened(number))
    :wide(values) => values
  }
}

internal fn Packed.size(self) -> Size {
  match self {
    :narrow(numbers) => numbers.size
    :wide(values) => values.size
  }
}
