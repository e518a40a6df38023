test "a 3-4-5 triangle keeps its shape at any magnitude" {
  unit = F64(1.0).ldexp(each(-1074, -700, -530, -334, 0, 510, 1020))
  expect length([3.0 * unit, 4.0 * unit]) == 5.0 * unit
  expect distance([unit, 0.0], [-2.0 * unit, 4.0 * unit]) == 5.0 * unit
}

test "whole numbers are subtracted exactly, and never overflow" {
  most = Int.max_value()
  expect distance([most], [most - 1]) == 1.0
  expect distance([most], [-most]) == 2.0 * F64(most)
}

expect length([6, 8], weight: 4) == 5.0
expect distance([1.5], [1.5]) == 0.0
