// This file is only here for its proofs. A generic function's claims are proved for the types that
// it's used with, so these functions use each one with both kinds of number.

// These cover the whole package. In shrink.stet they would have each user's release prove the
// guards again, which fails, since it won't use our claims for that. test/user.sh would notice.
must only panic explicitly
must terminate

import ./shrink { Collection, Coordinate, Fit, Mapping, Sketch, Vector }
import ./src/coordinate { are_within_limit, fits }
import ./src/search { high_end, low_end }
import ./src/vector { has_distinct_indexes, same_total }

pub fn fit_whole(examples: [Vector<Int>], seed: Int, tolerance: F64) -> Fit {
  shrink.fit(examples, seed, tolerance)
}

pub fn fit_floats(examples: [Vector<F64>], seed: Int, tolerance: F64) -> Fit {
  shrink.fit(examples, seed, tolerance)
}

// However you came by a mapping, and so by a sketch, it has at most 16,777,216 outputs.
pub proof fn outputs_are_limited(mapping: Mapping, whole: Sketch<Int>, floats: Sketch<F64>) {
  claim mapping.output_size <= 16_777_216
  claim whole.unscaled().size <= 16_777_216 and floats.unscaled().size <= 16_777_216
}

pub fn both_zeros(mapping: Mapping) -> (Sketch<Int>, Sketch<F64>) {
  (mapping.zero<Int>(), mapping.zero<F64>())
}

pub fn use_floats(
  mapping: Mapping,
  edit a: Sketch<F64>,
  b: Sketch<F64>,
  index: Int,
  change: F64,
) -> F64 {
  mapping.update(edit a, index, change)
  a.plus(b).distance(a.minus(b))
}

// For whole numbers, the unscaled projection of a sum is the sum of the projections.
pub fn project_sum(mapping: Mapping, a: Vector<Int>, b: Vector<Int>, sum: Vector<Int>) -> Bool {
  proved require a.size == b.size == sum.size == mapping.input_size
  proved require every index in 0..sum.size { sum.at(index) == a.at(index) + b.at(index) }
  claim succeeds and result

  prove every row in 0..mapping.output_size {
    mapping.product(sum, row, sum.size)
      == mapping.product(a, row, a.size) + mapping.product(b, row, b.size)
  } by {
    products_add_up(mapping, a, b, sum, row, sum.size)
  }

  projected = mapping.project(sum)
  add_whole(mapping.project(a), mapping.project(b)).unscaled() == projected.unscaled()
}

proof fn products_add_up(
  mapping: Mapping,
  a: Vector<Int>,
  b: Vector<Int>,
  sum: Vector<Int>,
  row: Size,
  count: Size,
) {
  require every index in 0..count { sum.at(index) == a.at(index) + b.at(index) }
  claim mapping.product(sum, row, count)
    == mapping.product(a, row, count) + mapping.product(b, row, count)
}

// The sparse and dense forms of a vector of whole numbers have the same projection.
pub fn project_both_forms(mapping: Mapping, values: List<Int>, entries: List<(Int, Int)>) -> Bool {
  proved require every index, value in values {
    value == entries.sum(entry => if entry.0 == index { entry.1 } else { 0 })
  }

  claim succeeds
    == (values.size == mapping.input_size
      and are_within_limit(values)
      and has_distinct_indexes(entries, values.size))
  claim if succeeds { result }

  proof if has_distinct_indexes(entries, values.size) { same_total(values, entries) }
  (dense, sparse) = (Vector.dense(values), Vector.sparse(values.size, entries))
  prove every row in 0..mapping.output_size {
    mapping.product(dense, row, values.size) == mapping.product(sparse, row, values.size)
  } by {
    products_differ(mapping, dense, sparse, 0, 0, row, values.size)
  }

  mapping.project(dense).unscaled() == mapping.project(sparse).unscaled()
}

// Updating a sketch of whole numbers gives the projection of the changed vector.
pub fn update_or_project(
  mapping: Mapping,
  before: Vector<Int>,
  after: Vector<Int>,
  index: Size,
  change: Int,
) -> Bool {
  proved require every at in 0..after.size {
    after.at(at) == before.at(at) + if at == index { change } else { 0 }
  }

  claim succeeds
    == (before.size == after.size == mapping.input_size
      and index < after.size
      and change != Int.min_value())
  claim if succeeds { result }

  var sketch = mapping.project(before)
  projected = mapping.project(after)
  prove every row in 0..mapping.output_size {
    mapping.product(after, row, after.size)
      == mapping.product(before, row, after.size)
        + if index < after.size { mapping.entry(row, index) * change } else { 0 }
  } by {
    products_differ(mapping, before, after, index, change, row, after.size)
  }

  mapping.update(edit sketch, index, change)
  sketch.unscaled() == projected.unscaled()
}

proof fn products_differ(
  mapping: Mapping,
  before: Vector<Int>,
  after: Vector<Int>,
  index: Size,
  change: Int,
  row: Size,
  count: Size,
) {
  require every at in 0..count {
    after.at(at) == before.at(at) + if at == index { change } else { 0 }
  }

  claim mapping.product(after, row, count)
    == mapping.product(before, row, count)
      + if index < count { mapping.entry(row, index) * change } else { 0 }
}

// Adding sketches of whole numbers is exact, and is refused only if a sum doesn't fit.
pub fn add_whole(a: Sketch<Int>, b: Sketch<Int>) -> Sketch<Int> {
  claim succeeds
    == (a.mapping() == b.mapping()
      and every row, value in a.unscaled() { fits(value + b.unscaled()[row]) })
  claim if succeeds {
    every row, value in result.unscaled() { value == a.unscaled()[row] + b.unscaled()[row] }
  }

  a.plus(b)
}

// So is subtracting them.
pub fn subtract_whole(a: Sketch<Int>, b: Sketch<Int>) -> Sketch<Int> {
  claim succeeds
    == (a.mapping() == b.mapping()
      and every row, value in a.unscaled() { fits(value - b.unscaled()[row]) })
  claim if succeeds {
    every row, value in result.unscaled() { value == a.unscaled()[row] - b.unscaled()[row] }
  }

  a.minus(b)
}

// Sketches of floats are added number by number, and that's refused only if one would be infinite.
pub fn add_floats(a: Sketch<F64>, b: Sketch<F64>) -> Sketch<F64> {
  claim succeeds
    == (a.mapping() == b.mapping()
      and every row, value in a.unscaled() { (value + b.unscaled()[row]).is_finite() })
  claim if succeeds {
    every row, value in result.unscaled() { value == a.unscaled()[row] + b.unscaled()[row] }
  }

  a.plus(b)
}

// So are they subtracted.
pub fn subtract_floats(a: Sketch<F64>, b: Sketch<F64>) -> Sketch<F64> {
  claim succeeds
    == (a.mapping() == b.mapping()
      and every row, value in a.unscaled() { (value - b.unscaled()[row]).is_finite() })
  claim if succeeds {
    every row, value in result.unscaled() { value == a.unscaled()[row] - b.unscaled()[row] }
  }

  a.minus(b)
}

pub fn scale_both(whole: Sketch<Int>, floats: Sketch<F64>) -> (List<F64>, List<F64>) {
  (whole.scaled(), floats.scaled())
}

pub fn both_float_forms(
  values: List<F64>,
  entries: List<(Int, F64)>,
) -> (Vector<F64>, Vector<F64>) {
  (Vector.dense(values), Vector.sparse(values.size, entries))
}

// A sketch comes back from a collection with exactly its numbers, whatever is done to another id.
fn put_and_get<T: Coordinate>(
  edit collection: Collection<T>,
  id: Int,
  sketch: Sketch<T>,
  other_id: Int,
  other: Sketch<T>,
  index: Int,
  change: T,
) -> Sketch<T> {
  proved require other_id != id
  claim succeeds == (sketch.mapping() == old collection.mapping())
  claim if succeeds {
    result.mapping() == sketch.mapping() and identical(result.unscaled(), sketch.unscaled())
  }

  collection.put(id, sketch)
  collection.remove(other_id) catch _ {}
  collection.put(other_id, other) catch _ {}
  collection.update(other_id, index, change) catch _ {}
  collection.get(id)
}

// After a merge, an id has what adding its two plain sketches gives, or else its only sketch.
fn merge_and_get<T: Coordinate>(
  edit totals: Collection<T>,
  other: Collection<T>,
  id: Int,
) -> Sketch<T> {
  claim if succeeds and not other.has(id) {
    identical(result.unscaled(), (old totals).get(id).unscaled())
  }

  claim if succeeds and not (old totals).has(id) {
    identical(result.unscaled(), other.get(id).unscaled())
  }

  claim if succeeds and (old totals).has(id) and other.has(id) {
    (old totals).get(id).plus(other.get(id)) returns sum
      and identical(result.unscaled(), sum.unscaled())
  }

  totals.merge(other)
  totals.get(id)
}

fn use_collection<T: Coordinate>(
  sketch: Sketch<T>,
  change: T,
  count: Int,
  radius: F64,
  tolerance: F64?,
) {
  var collection = Collection<T>(sketch.mapping())
  _ = put_and_get(edit collection, 1, sketch, 2, sketch, 0, change)
  _ = merge_and_get(edit collection, Collection<T>(sketch.mapping()), 1)
  _ = collection.ids()
  _ = Collection<T>.from_stand_in(collection.stand_in())
  _ = collection.nearest(sketch, count, tolerance)
  _ = collection.within(sketch, radius, tolerance)
  _ = collection.pairs_within(radius, tolerance)
}

pub fn use_collections(
  whole: Sketch<Int>,
  floats: Sketch<F64>,
  count: Int,
  radius: F64,
  tolerance: F64?,
) {
  use_collection(whole, 1, count, radius, tolerance)
  use_collection(floats, 1.0, count, radius, tolerance)
}

// If an estimate is within the tolerance, as `measure` would judge it, its low end is within any
// radius that the true distance is clearly within. So neither search by radius leaves it out.
pub proof fn low_end_is_safe(truth: F64, estimate: F64, tolerance: F64, radius: F64) {
  require 1e-25 <= truth <= 1e25, 0.0 <= estimate <= 1e26, 0.0 < tolerance < 1.0
  require estimate / truth - 1.0 <= tolerance, truth * 1.000_000_000_001 <= radius
  claim low_end(estimate, tolerance) <= radius
}

// Nor is its high end below a distance that the true one is clearly beyond.
pub proof fn high_end_is_safe(truth: F64, estimate: F64, tolerance: F64) {
  require 1e-25 <= truth <= 1e25, 0.0 <= estimate <= 1e26, 0.0 < tolerance <= 0.99
  require 1.0 - estimate / truth <= tolerance
  claim high_end(estimate, tolerance) * 1.000_000_000_001 >= truth
}
