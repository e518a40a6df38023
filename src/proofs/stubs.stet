// These stubs promise nothing. A generic function's claims are proved only for the types that it's
// used with, so they use each one with both kinds of number, unless a promise already does.

part of proved

pub fn use_vectors(values: List<F64>, entries: List<(Int, F64)>) {
  _ = Vector.dense(values)
  _ = Vector.sparse(values.size, entries)
}

pub fn use_fits(whole: [Vector<Int>], floats: [Vector<F64>], seed: Int, tolerance: F64) {
  _ = shrink.fit(whole, seed, tolerance)
  _ = shrink.fit(floats, seed, tolerance)
}

pub fn use_sketches(
  mapping: Mapping,
  whole: Sketch<Int>,
  floats: Sketch<F64>,
  index: Int,
  change: F64,
) {
  use_sketch(mapping, whole, index, 1)
  use_sketch(mapping, floats, index, change)
}

fn use_sketch<T: Coordinate>(mapping: Mapping, other: Sketch<T>, index: Int, change: T) {
  var sketch = mapping.zero<T>()
  mapping.update(edit sketch, index, change)
  _ = sketch.plus(other).distance(sketch.minus(other))
  _ = other.scaled()
}

pub fn use_collections(
  whole: Sketch<Int>,
  floats: Sketch<F64>,
  count: Int,
  radius: F64,
  tolerance: F64?,
) {
  use_collection(whole, 1, count, radius, tolerance)
  use_collection(floats, 1.0, count, radius, tolerance)
}

fn use_collection<T: Coordinate>(
  sketch: Sketch<T>,
  change: T,
  count: Int,
  radius: F64,
  tolerance: F64?,
) {
  var collection = Collection<T>(sketch.mapping())
  _ = put_and_get(edit collection, 1, sketch, 2, sketch, 0, change)
  _ = merge_and_get(edit collection, Collection<T>(sketch.mapping()), 1)
  _ = collection.ids()
  _ = Collection<T>.from_stand_in(collection.stand_in())
  _ = collection.nearest(sketch, count, tolerance)
  _ = collection.within(sketch, radius, tolerance)
  _ = collection.pairs_within(radius, tolerance)
}
