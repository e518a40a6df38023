test "whole numbers come back as they were" (small: List<i16>, others: List<Int>) {
  values = small.map(number => Int(number)) + others
  expect pack(values).unpacked() == values
}

test "whole numbers take two bytes each, unless one doesn't fit" {
  expect pack([-32_767, 0, 32_767]) is :narrow(_)

  large = each(32_768, -32_769, 65_536, Int.min_value(), Int.max_value())
  expect pack([1, large, 2]) is :wide(_)
  expect pack([1, large, 2]).unpacked() == [1, large, 2]
}

test "floats keep their bits, even if they're whole" {
  value = each(-0.0, 3.0, 0.1, 5e-324, F64.max_value())
  expect pack([value]).unpacked()[0].bits() == value.bits()
}
