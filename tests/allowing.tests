// Searches that allow for the error of their estimates.

import random
import shrink { Collection, Mapping, Method, Vector }
import ./helpers/sample_collections {
  brief, brief_pairs, collection_of, five_points, point, small_mapping,
}

fn ends(low: F64, high: F64) -> Text { "{low.to_fixed(2)} to {high.to_fixed(2)}" }

test "a tolerance finds the pairs whose low end is within the radius" {
  pairs = collection_of(five_points).pairs_within(3.5, tolerance: 0.25)
  expect brief_pairs(pairs) == [(5, 7, 0.0), (-2, 5, 4.0), (-2, 7, 4.0), (3, 5, 4.0), (3, 7, 4.0)]
  expect pairs[1..].all(pair => ends(pair.low, pair.high) == "3.20 to 5.33")
}

test "a tolerance finds all that could be among the nearest" {
  (collection, query) = (collection_of(five_points), point(21))
  found = collection.nearest(query, 1, tolerance: 0.25)
  expect brief(found) == [(-2, 7.0), (9, 9.0), (5, 11.0), (7, 11.0)]
  expect ends(found[0].low, found[0].high) == "5.60 to 9.33"
  expect brief(collection.nearest(query, 1, tolerance: 0.1)) == [(-2, 7.0)]
  expect collection.nearest(query, 0, tolerance: 0.25) == []

  all = collection.nearest(query, 9, tolerance: 0.25)
  expect all.map(neighbor => neighbor.id) == [-2, 9, 5, 7, 3] and all[4].low == 12.0
}

test "a tolerance finds a vector whose estimate is too long" {
  var collection = collection_of([(2, 51)])
  collection.put(1, small_mapping().project(Vector.sparse(1000, [(0, 30), (8, 40)])))
  query = small_mapping().zero<Int>()
  expect brief(collection.nearest(query, 1)) == [(2, 51.0)]
  expect collection.within(query, 50.0) == []

  found = collection.nearest(query, 1, tolerance: 0.1)
  expect found.map(neighbor => neighbor.id) == [2, 1] and found[1].distance.to_fixed(2) == "53.70"
  expect ends(found[1].low, found[1].high) == "48.82 to 59.67"
  expect collection.within(query, 50.0, tolerance: 0.1) == found
}

// This looks only at the vectors' true distances. The tolerance is barely more than the mapping
// needs, and each radius is a true distance, so the search has no room to spare.
test "nothing is left out that's truly near, if the mapping keeps to the tolerance" (
  method: Method,
  seed: Int,
) {
  var rng = random.new(seed)
  mapping = Mapping(method, seed, 200, 60)
  vectors = List.filled_by(8, _ => Vector.dense(List.filled_by(200, _ => rng.between(-9, 9))))
  tolerance = shrink.measure(mapping, vectors).worst() + 1e-9
  var collection = Collection<Int>(mapping)
  for id, vector in vectors { collection.put(id, mapping.project(vector)) }

  for a, vector in vectors {
    query = mapping.project(vector)
    for b, other in vectors {
      truth = vector.distance(other)
      place = 1 + vectors.count(third => vector.distance(third) < truth)
      expect collection.nearest(query, place, tolerance).any(found => found.id == b)
      expect collection.within(query, truth, tolerance)
        .any(found => found.id == b and found.low <= truth <= found.high)
      if a < b {
        expect collection.pairs_within(truth, tolerance)
          .any(pair => (pair.first_id, pair.second_id) == (a, b))
      }
    }
  }
}
