// Collections for the other tests.

import shrink { Collection, Coordinate, Mapping, Sketch, Vector }

// Under this mapping, vectors that differ in one coordinate are estimated exactly.
pub fn small_mapping(seed: Int = 1) -> Mapping { Mapping(:signs, seed, 1000, 100) }

// The sketch of a vector that's zero after its first coordinate.
pub fn point<T: Coordinate>(first: T, seed: Int = 1) -> Sketch<T> {
  small_mapping(seed).project(Vector.sparse(1000, [(0, first)]))
}

pub const five_points = [(7, 10), (-2, 14), (3, 6), (5, 10), (9, 30)]

pub fn collection_of<T: Coordinate>(points: [(Int, T)]) -> Collection<T> {
  var collection = Collection<T>(small_mapping())
  for (id, first) in points { collection.put(id, point(first)) }
  collection
}

// Whether a collection holds these points and nothing else.
pub fn holds(collection: Collection<Int>, points: [(Int, Int)]) -> Bool {
  collection.count() == points.size
    and collection.ids() == points.map(entry => entry.0).sorted()
    and points.all(((id, first)) => collection.get(id).unscaled() == point(first).unscaled())
}
