// Small collections, and what they should answer, for the other tests.

import shrink { Collection, Coordinate, Mapping, Neighbor, Pair, Sketch, Vector }

// Under this mapping, vectors that differ in one coordinate are estimated exactly.
pub fn small_mapping(seed: Int = 1) -> Mapping { Mapping(:signs, seed, 1000, 100) }

// The sketch of a vector that's zero after its first coordinate.
pub fn point<T: Coordinate>(first: T, seed: Int = 1) -> Sketch<T> {
  small_mapping(seed).project(Vector.sparse(1000, [(0, first)]))
}

pub const five_points = [(7, 10), (-2, 14), (3, 6), (5, 10), (9, 30)]

pub fn collection_of<T: Coordinate>(points: [(Int, T)]) -> Collection<T> {
  var collection = Collection<T>(small_mapping())
  for (id, first) in points { collection.put(id, point(first)) }
  collection
}

// Whether a collection holds these points and nothing else.
pub fn holds(collection: Collection<Int>, points: [(Int, Int)]) -> Bool {
  collection.count() == points.size
    and collection.ids() == points.map(entry => entry.0).sorted()
    and points.all(((id, first)) => collection.get(id).unscaled() == point(first).unscaled())
}

pub fn brief(neighbors: [Neighbor]) -> List<(Int, F64)> {
  neighbors.map(neighbor => (neighbor.id, neighbor.distance))
}

pub fn brief_pairs(pairs: [Pair]) -> List<(Int, Int, F64)> {
  pairs.map(pair => (pair.first_id, pair.second_id, pair.distance))
}

// What the five points give for a query of 10.
pub fn expect_usual_answers<T: Coordinate>(collection: Collection<T>, query: Sketch<T>) {
  all = [(5, 0.0), (7, 0.0), (-2, 4.0), (3, 4.0), (9, 20.0)]
  expect collection.count() == 5 and collection.ids() == [-2, 3, 5, 7, 9]
  expect brief(collection.nearest(query, 3)) == all[..3]
  expect brief(collection.nearest(query, 9)) == all
  expect collection.nearest(query, 0) == []
  expect brief(collection.within(query, 4.0)) == all[..4]
  expect brief(collection.within(query, 3.9)) == all[..2]
  expect brief(collection.within(query, 0.0)) == all[..2]
}

pub fn expect_usual_refusals(edit collection: Collection<Int>) {
  (query, stranger) = (point(10), point(10, seed: 2))
  for id in [7, 8] {
    expect collection.put(id, stranger) fails :different_mappings
  }

  for count in [0, 3] {
    expect collection.nearest(stranger, count) fails :different_mappings
  }

  expect collection.within(stranger, 4.0) fails :different_mappings
  for radius in [-1.0, -5e-324, -F64.infinity(), F64.nan()] {
    expect collection.within(query, radius) fails :bad_radius(_)
    expect collection.pairs_within(radius) fails :bad_radius(_)
  }

  for tolerance in [0.0, 1.0, -0.1, F64.nan()] {
    expect collection.nearest(query, 0, tolerance) fails :bad_tolerance(_)
    expect collection.within(query, 4.0, tolerance) fails :bad_tolerance(_)
    expect collection.pairs_within(4.0, tolerance) fails :bad_tolerance(_)
  }
}
