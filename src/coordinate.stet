// The two kinds of number that a vector can hold: Int, which is exact, and F64.

import ./problem { Problem }

pub trait Coordinate: Number {
  // The most that the magnitudes of a vector's coordinates may add up to. A projection only adds
  // and subtracts coordinates, each at most once for an output, so under this limit it can't
  // overflow.
  const max_total: Self

  // Claims about exact arithmetic are made `if T.is_whole`, about each number's `whole()`.
  const is_whole: Bool
  spec whole(self) -> Int

  is_valid(self) -> Bool uses nothing

  // These return none if the result overflows.
  plus(self, other: Self) -> Self? uses nothing
  minus(self, other: Self) -> Self? uses nothing

  // Subtracts before it rounds, so that large whole numbers that are close can still be told apart.
  gap(self, other: Self) -> F64 uses nothing

  // A small whole number can be kept in two bytes. A float never is, so -0.0 keeps its sign.
  narrowed(self) -> i16? uses nothing
  widened(number: i16) -> Self uses nothing
}

Int is Coordinate {
  max_total = Int.max_value()
  is_whole = true

  spec fn whole(self) -> Int { self }
  fn is_valid(self) -> Bool { true }
  fn plus(self, other: Int) -> Int? { @checked_add(other) }
  fn minus(self, other: Int) -> Int? { @checked_sub(other) }

  fn gap(self, other: Int) -> F64 {
    if @checked_sub(other) is some(exact) { F64(exact) } else { F64(self) - F64(other) }
  }

  fn narrowed(self) -> i16? { i16.of(self) }
  fn widened(number: i16) -> Int { number }
}

F64 is Coordinate {
  // This leaves room for rounding, and for the distance between two such vectors.
  max_total = 1e307
  is_whole = false

  spec fn whole(self) -> Int { 0 }
  fn is_valid(self) -> Bool { @is_finite() }
  fn plus(self, other: F64) -> F64? { finite(self + other) }
  fn minus(self, other: F64) -> F64? { finite(self - other) }
  fn gap(self, other: F64) -> F64 { self - other }
  fn narrowed(self) -> i16? { none }
  fn widened(number: i16) -> F64 { F64(number) }
}

fn finite(number: F64) -> F64? {
  if number.is_finite() { number } else { none }
}

pub spec fn fits(number: Int) -> Bool { Int.min_value() <= number <= Int.max_value() }

// Whether a number can be negated, as any but the least Int can.
pub spec fn has_negation<T: Coordinate>(value: T) -> Bool { value.whole() != Int.min_value() }

// Whether these are floats that `change` can plainly be added to. The prover doesn't follow sums
// that are much larger, so those are left to tests.
pub spec fn are_far_from_overflow<T: Coordinate>(totals: [T], change: T) -> Bool {
  not T.is_whole
    and F64(change).abs() <= 1e50
    and every total in totals { F64(total).abs() <= 1e50 }
}

// The magnitude of a whole number. It's 0 for a float, as `whole()` is.
pub spec fn magnitude<T: Coordinate>(value: T) -> Int { value.whole().abs() }

// Whether the magnitudes of these numbers add up to no more than the limit. A NaN or an infinity
// among them makes this false.
pub spec fn are_within_limit<T: Coordinate>(values: [T]) -> Bool {
  if T.is_whole {
    values.sum(value => magnitude(value)) <= Int.max_value()
  } else {
    rounded_total(values) <= 1e307
  }
}

// The magnitudes, added up from first to last in floats.
pub spec fn rounded_total<T: Coordinate>(values: [T]) -> F64 {
  last = values.last() else return 0.0
  before = rounded_total(values[..values.size - 1])
  if F64(last) < 0.0 { before - F64(last) } else { before + F64(last) }
}

// No later number brings a total back under the limit.
internal proof fn stays_over_limit<T: Coordinate>(values: [T], count: Size) {
  require count <= values.size
  claim if are_within_limit(values) { are_within_limit(values[..count]) }

  if count < values.size {
    before = values[..values.size - 1]
    stays_over_limit(before, count)
    sum_stays_over_limit(rounded_total(before), F64(values[values.size - 1]))
  }
}

proof fn sum_stays_over_limit(total: F64, value: F64) {
  claim if value < 0.0 and total - value <= 1e307 { total <= 1e307 }
  claim if not (value < 0.0) and total + value <= 1e307 { total <= 1e307 }
}

// Checks the coordinate at `index`, and adds its magnitude to the total of those before it.
internal inline fn add_magnitude<T: Coordinate>(total: T, index: Int, value: T) -> T fails Problem {
  if not value.is_valid() { fail :not_finite(index) }
  sum = (if value < 0 { total.minus(value) } else { total.plus(value) }) else fail :too_large
  if sum > T.max_total { fail :too_large }
  sum
}

// Negating first keeps the overflow guard out of the branch, so loops that call this use vectors.
internal inline fn signed<T: Coordinate>(value: T, is_negative: Bool) -> T {
  proved require has_negation(value)

  negated = 0 - value
  if is_negative { negated } else { value }
}

// Whether `change` can be added to `value` with the sign that `is_negative` gives. The sign takes
// longer to find than both sums do, so it's only asked for when it matters.
internal inline fn has_room<T: Coordinate>(value: T, change: T, is_negative: fn() -> Bool) -> Bool {
  can_add = value.plus(change) is not none
  can_subtract = value.minus(change) is not none
  (can_add and can_subtract) or if is_negative() { can_subtract } else { can_add }
}

internal spec fn sign(is_negative: Bool) -> Int {
  if is_negative { -1 } else { 1 }
}
