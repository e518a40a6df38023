test "a 3-4-5 triangle keeps its shape at any magnitude" {
  unit = F64(1.0).ldexp(each(-1074, -700, -530, -334, 0, 510, 1020))
  expect length([3.0 * unit, 4.0 * unit]) == 5.0 * unit
  expect distance([unit, 0.0], [-2.0 * unit, 4.0 * unit]) == 5.0 * unit
}

test "no digits are lost where the squares would be too small for a float to hold in full" {
  number = 1.234_567_890_123 * F64(10.0).powi(-each(145..170))
  expect length([number]).is_near(number, number * 1e-15)
}

test "whole numbers are subtracted exactly, and never overflow" {
  most = Int.max_value()
  expect distance([most], [most - 1]) == 1.0
  expect distance([most], [-most]) == 2.0 * F64(most)
  expect distance([-(1 << 62)], [most]) == 1.5 * F64(most)
}

expect length([6, 8], weight: 4) == 5.0
expect distance([1.5], [1.5]) == 0.0

test "narrow numbers are at just the distance that they are as Ints" (
  pairs: List<(i16, i16)>,
  weight: u8,
) {
  (a, b) = (pairs.map(pair => pair.0), pairs.map(pair => pair.1))
  (wide_a, wide_b) = (a.map(number => Int(number)), b.map(number => Int(number)))
  expected = distance(wide_a, wide_b, Int(weight) + 1)
  expect narrow_distance(a, b, Int(weight) + 1) == expected
  expect widened_distance(wide_a, b, Int(weight) + 1) == expected
}

test "squares aren't added as integers once floats would round their sum" {
  (highs, lows) = (List<i16>.filled(2_097_217, 32_767), List<i16>.filled(2_097_217, -32_768))
  expect narrow_distance(highs[1..], lows[1..], 2_097_216) == 65_535.0
  expect narrow_distance(highs, lows, 2_097_217) is none
}
