// The package's promises that take several calls to state. Each function here makes the real calls,
// and claims how their results agree. The three main promises come first. A promise about one call
// is a claim on that function itself, such as `fit` in shrink.stet.

part src/proofs/products, src/proofs/stubs

// These cover the whole package. In shrink.stet they would have each user's release prove the
// guards again, which fails, since it won't use our claims for that. test/user.sh would notice.
must only panic explicitly
must terminate

import ./shrink { Collection, Coordinate, Mapping, Sketch, Vector }
import ./src/coordinate { are_within_limit, fits }
import ./src/search { high_end, low_end }
import ./src/vector { has_distinct_indexes, same_total }

// For whole numbers, the unscaled projection of a sum is the sum of the projections.
pub fn project_sum(mapping: Mapping, a: Vector<Int>, b: Vector<Int>, sum: Vector<Int>) -> Bool {
  proved require a.size == b.size == sum.size == mapping.input_size
  proved require every index in 0..sum.size { sum.at(index) == a.at(index) + b.at(index) }
  claim succeeds and result

  prove every row in 0..mapping.output_size {
    mapping.product(sum, row, sum.size)
      == mapping.product(a, row, a.size) + mapping.product(b, row, b.size)
  } by {
    products_add_up(mapping, a, b, sum, row, sum.size)
  }

  projected = mapping.project(sum)
  add_whole(mapping.project(a), mapping.project(b)).unscaled() == projected.unscaled()
}

// The sparse and dense forms of a vector of whole numbers have the same projection.
pub fn project_both_forms(mapping: Mapping, values: List<Int>, entries: List<(Int, Int)>) -> Bool {
  proved require every index, value in values {
    value == entries.sum(entry => if entry.0 == index { entry.1 } else { 0 })
  }

  claim succeeds
    == (values.size == mapping.input_size
      and are_within_limit(values)
      and has_distinct_indexes(entries, values.size))
  claim if succeeds { result }

  proof if has_distinct_indexes(entries, values.size) { same_total(values, entries) }
  (dense, sparse) = (Vector.dense(values), Vector.sparse(values.size, entries))
  prove every row in 0..mapping.output_size {
    mapping.product(dense, row, values.size) == mapping.product(sparse, row, values.size)
  } by {
    products_differ(mapping, dense, sparse, 0, 0, row, values.size)
  }

  mapping.project(dense).unscaled() == mapping.project(sparse).unscaled()
}

// Updating a sketch of whole numbers gives the projection of the changed vector.
pub fn update_or_project(
  mapping: Mapping,
  before: Vector<Int>,
  after: Vector<Int>,
  index: Size,
  change: Int,
) -> Bool {
  proved require every at in 0..after.size {
    after.at(at) == before.at(at) + if at == index { change } else { 0 }
  }

  claim succeeds
    == (before.size == after.size == mapping.input_size
      and index < after.size
      and change != Int.min_value())
  claim if succeeds { result }

  var sketch = mapping.project(before)
  projected = mapping.project(after)
  prove every row in 0..mapping.output_size {
    mapping.product(after, row, after.size)
      == mapping.product(before, row, after.size)
        + if index < after.size { mapping.entry(row, index) * change } else { 0 }
  } by {
    products_differ(mapping, before, after, index, change, row, after.size)
  }

  mapping.update(edit sketch, index, change)
  sketch.unscaled() == projected.unscaled()
}

// However you came by a mapping, and so by a sketch, it has at most 16,777,216 outputs.
pub proof fn outputs_are_limited(mapping: Mapping, whole: Sketch<Int>, floats: Sketch<F64>) {
  claim mapping.output_size <= 16_777_216
  claim whole.unscaled().size <= 16_777_216 and floats.unscaled().size <= 16_777_216
}

// Adding sketches of whole numbers is exact, and is refused only if a sum doesn't fit.
pub fn add_whole(a: Sketch<Int>, b: Sketch<Int>) -> Sketch<Int> {
  claim succeeds
    == (a.mapping() == b.mapping()
      and every row, value in a.unscaled() { fits(value + b.unscaled()[row]) })
  claim if succeeds {
    every row, value in result.unscaled() { value == a.unscaled()[row] + b.unscaled()[row] }
  }

  a.plus(b)
}

// So is subtracting them.
pub fn subtract_whole(a: Sketch<Int>, b: Sketch<Int>) -> Sketch<Int> {
  claim succeeds
    == (a.mapping() == b.mapping()
      and every row, value in a.unscaled() { fits(value - b.unscaled()[row]) })
  claim if succeeds {
    every row, value in result.unscaled() { value == a.unscaled()[row] - b.unscaled()[row] }
  }

  a.minus(b)
}

// Sketches of floats are added number by number, and that's refused only if one would be infinite.
pub fn add_floats(a: Sketch<F64>, b: Sketch<F64>) -> Sketch<F64> {
  claim succeeds
    == (a.mapping() == b.mapping()
      and every row, value in a.unscaled() { (value + b.unscaled()[row]).is_finite() })
  claim if succeeds {
    every row, value in result.unscaled() { value == a.unscaled()[row] + b.unscaled()[row] }
  }

  a.plus(b)
}

// So are they subtracted.
pub fn subtract_floats(a: Sketch<F64>, b: Sketch<F64>) -> Sketch<F64> {
  claim succeeds
    == (a.mapping() == b.mapping()
      and every row, value in a.unscaled() { (value - b.unscaled()[row]).is_finite() })
  claim if succeeds {
    every row, value in result.unscaled() { value == a.unscaled()[row] - b.unscaled()[row] }
  }

  a.minus(b)
}

// A sketch comes back from a collection with exactly its numbers, whatever is done to another id.
fn put_and_get<T: Coordinate>(
  edit collection: Collection<T>,
  id: Int,
  sketch: Sketch<T>,
  other_id: Int,
  other: Sketch<T>,
  index: Int,
  change: T,
) -> Sketch<T> {
  proved require other_id != id
  claim succeeds == (sketch.mapping() == old collection.mapping())
  claim if succeeds {
    result.mapping() == sketch.mapping() and identical(result.unscaled(), sketch.unscaled())
  }

  collection.put(id, sketch)
  collection.remove(other_id) catch _ {}
  collection.put(other_id, other) catch _ {}
  collection.update(other_id, index, change) catch _ {}
  collection.get(id)
}

// After a merge, an id has what adding its two plain sketches gives, or else its only sketch.
fn merge_and_get<T: Coordinate>(
  edit totals: Collection<T>,
  other: Collection<T>,
  id: Int,
) -> Sketch<T> {
  claim if succeeds and not other.has(id) {
    identical(result.unscaled(), (old totals).get(id).unscaled())
  }

  claim if succeeds and not (old totals).has(id) {
    identical(result.unscaled(), other.get(id).unscaled())
  }

  claim if succeeds and (old totals).has(id) and other.has(id) {
    (old totals).get(id).plus(other.get(id)) returns sum
      and identical(result.unscaled(), sum.unscaled())
  }

  totals.merge(other)
  totals.get(id)
}

// If an estimate is within the tolerance, as `measure` would judge it, its low end is within any
// radius that the true distance is clearly within. So neither search by radius leaves it out.
pub proof fn low_end_is_safe(truth: F64, estimate: F64, tolerance: F64, radius: F64) {
  require 1e-25 <= truth <= 1e25, 0.0 <= estimate <= 1e26, 0.0 < tolerance < 1.0
  require estimate / truth - 1.0 <= tolerance, truth * 1.000_000_000_001 <= radius
  claim low_end(estimate, tolerance) <= radius
}

// Nor is its high end below a distance that the true one is clearly beyond.
pub proof fn high_end_is_safe(truth: F64, estimate: F64, tolerance: F64) {
  require 1e-25 <= truth <= 1e25, 0.0 <= estimate <= 1e26, 0.0 < tolerance <= 0.99
  require 1.0 - estimate / truth <= tolerance
  claim high_end(estimate, tolerance) * 1.000_000_000_001 >= truth
}
