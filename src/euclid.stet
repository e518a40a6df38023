// Euclidean lengths and distances, for numbers of any magnitude. The squares are summed, and
// divided by `weight` before the root is taken.

import math
import ./coordinate { Coordinate }

internal fn length<T: Coordinate>(values: [T], weight: Size = 1) -> F64 {
  root(weight, factor => math.sum_of(values, value => square(F64(value) * factor)))
}

internal fn distance<T: Coordinate>(a: [T], b: [T], weight: Size = 1) -> F64 {
  require a.size == b.size

  root(weight, factor => math.sum_of_pairs(a, b, (x, y) => square(scaled_gap(x, y, factor))))
}

// Gives the same bits as `distance` would if `b` were widened first.
internal fn widened_distance<T: Coordinate>(a: [T], b: [i16], weight: Size) -> F64 {
  require a.size == b.size

  root(
    weight,
    factor => math.sum_of_pairs(a, b, (x, y) => square(scaled_gap(x, T.widened(y), factor))),
  )
}

// Gives those bits too, several times sooner, by adding the squares as integers. It returns none if
// they come to more than 2^53, since `distance` may then have rounded along the way.
internal simd fn narrow_distance(a: [i16], b: [i16], weight: Size) -> F64? {
  require a.size == b.size <= 1 << 24

  var sum = 0
  for at, x in a {
    gap = u32((i32(x) - i32(b[at])).abs())
    sum += Int(gap * gap)
  }

  if sum <= 1 << 53 { (F64(sum) / F64(weight)).sqrt() } else { none }
}

// The gap between two large floats can overflow, so they're shrunk before they're subtracted. They
// can't be grown first, since two equal ones may be large.
inline fn scaled_gap<T: Coordinate>(x: T, y: T, factor: F64) -> F64 {
  if factor < 1.0 { F64(x) * factor - F64(y) * factor } else { x.gap(y) * factor }
}

inline fn square(number: F64) -> F64 { number * number }

// A square overflows above 1e154 and vanishes below 1e-162. If that may have happened, the numbers
// are summed again after they're multiplied by a power of two, which is exact.
inline fn root(weight: Size, sum_of_squares: fn(F64) -> F64) -> F64 {
  sum = sum_of_squares(1.0)
  if 1e-200 <= sum <= F64.max_value() { return (sum / F64(weight)).sqrt() }

  factor = F64(1.0).ldexp(if sum < 1.0 { 600 } else { -600 })
  (sum_of_squares(factor) / F64(weight)).sqrt() / factor
}
