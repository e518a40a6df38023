// This file is only here for its proofs. A generic function's claims are proved for the types that
// it's used with, so these functions use each one with both kinds of number.

import ./shrink { Fit, Mapping, Sketch, Vector }

pub fn fit_whole(examples: [Vector<Int>], seed: Int, tolerance: F64) -> Fit {
  shrink.fit(examples, seed, tolerance)
}

pub fn fit_floats(examples: [Vector<F64>], seed: Int, tolerance: F64) -> Fit {
  shrink.fit(examples, seed, tolerance)
}

pub fn use_floats(
  mapping: Mapping,
  edit a: Sketch<F64>,
  b: Sketch<F64>,
  index: Int,
  change: F64,
) -> F64 {
  mapping.update(edit a, index, change)
  a.plus(b).distance(a.minus(b))
}

// Adding sketches of whole numbers is exact, and is refused only if a sum doesn't fit.
pub fn add_whole(a: Sketch<Int>, b: Sketch<Int>) -> Sketch<Int> {
  claim succeeds
    == (a.mapping() == b.mapping()
      and every row, value in a.unscaled() { fits(value + b.unscaled()[row]) })
  claim if succeeds {
    every row, value in result.unscaled() { value == a.unscaled()[row] + b.unscaled()[row] }
  }

  a.plus(b)
}

// So is subtracting them.
pub fn subtract_whole(a: Sketch<Int>, b: Sketch<Int>) -> Sketch<Int> {
  claim succeeds
    == (a.mapping() == b.mapping()
      and every row, value in a.unscaled() { fits(value - b.unscaled()[row]) })
  claim if succeeds {
    every row, value in result.unscaled() { value == a.unscaled()[row] - b.unscaled()[row] }
  }

  a.minus(b)
}

// The two forms of a vector of whole numbers have the same coordinates.
pub fn both_forms(values: List<Int>, entries: List<(Int, Int)>) -> (Vector<Int>, Vector<Int>) {
  (Vector.dense(values), Vector.sparse(values.size, entries))
}

pub fn both_float_forms(
  values: List<F64>,
  entries: List<(Int, F64)>,
) -> (Vector<F64>, Vector<F64>) {
  (Vector.dense(values), Vector.sparse(values.size, entries))
}

pub fn update_whole(mapping: Mapping, edit sketch: Sketch<Int>, index: Int, change: Int) {
  mapping.update(edit sketch, index, change)
}

spec fn fits(number: Int) -> Bool { Int.min_value() <= number <= Int.max_value() }
