test "a 3-4-5 triangle keeps its shape at any magnitude" {
  unit = F64(1.0).ldexp(each(-1074, -700, -530, -334, 0, 510, 1020))
  expect length([3.0 * unit, 4.0 * unit]) == 5.0 * unit
  expect distance([unit, 0.0], [-2.0 * unit, 4.0 * unit]) == 5.0 * unit
}

test "no digits are lost where the squares would be too small for a float to hold in full" {
  number = 1.234_567_890_123 * F64(10.0).powi(-each(145..170))
  expect length([number]).is_near(number, number * 1e-15)
}

test "whole numbers are subtracted exactly, and never overflow" {
  most = Int.max_value()
  expect distance([most], [most - 1]) == 1.0
  expect distance([most], [-most]) == 2.0 * F64(most)
  expect distance([-(1 << 62)], [most]) == 1.5 * F64(most)
}

expect length([6, 8], weight: 4) == 5.0
expect distance([1.5], [1.5]) == 0.0
