import random
import shrink { Collection, Coordinate, Mapping, Neighbor, Pair, Sketch, Vector }
import ./helpers/generated_inputs { Shape }
import ./helpers/sample_collections {
  brief, brief_pairs, collection_of, expect_usual_answers, expect_usual_refusals, five_points,
  point, small_mapping,
}

test "a search gives the nearest first, and the lower id in a tie" {
  expect_usual_answers(collection_of(five_points), point(10))
  floats = collection_of(five_points.map(((id, first)) => (id, F64(first))))
  expect_usual_answers(floats, point(10.0))
}

test "each pair within a radius comes once, with its lower id first" {
  collection = collection_of(five_points)
  expect brief_pairs(collection.pairs_within(4.0))
    == [(5, 7, 0.0), (-2, 5, 4.0), (-2, 7, 4.0), (3, 5, 4.0), (3, 7, 4.0)]
  expect brief_pairs(collection.pairs_within(3.5)) == [(5, 7, 0.0)]
  expect collection.pairs_within(F64.infinity()).size == 10
  expect collection_of([(1, 10)]).pairs_within(F64.infinity()) == []
}

test "when all but one tie, the nearest are that one and the lowest ids" {
  collection = collection_of([(8, 3), (2, -3), (9, 1), (6, 3), (-4, 3), (5, -3)])
  count = each(0..=7)
  expect collection.nearest(point(0), count).map(found => found.id)
    == [9, -4, 2, 5, 6, 8].first_items(count)
}

test "a count or a radius may be extreme" {
  (collection, query) = (collection_of(five_points), point(10))
  expect collection.nearest(query, Int.max_value()).size == 5
  expect collection.nearest(query, each(-1, Int.min_value())) == []
  expect collection.within(query, F64.infinity()).size == 5
  expect collection.within(query, -0.0).size == 2
}

test "a bad search is refused, even if the collection is empty" {
  var collection = collection_of(five_points), empty = Collection<Int>(small_mapping())
  expect_usual_refusals(edit collection)
  expect collection.update(7, 1000, 1) fails :index_out_of_range(1000, 1000)
  expect_usual_answers(collection, point(10))

  expect_usual_refusals(edit empty)
  expect empty.nearest(point(10), 3) == [] and empty.within(point(10), F64.infinity()) == []
  expect empty.within(point(10), -1.0) fails problem
    and "{problem}" == "the radius has to be 0 or more, not -1"
}

test "a search checks its query, then its radius, and then its tolerance" {
  (collection, query) = (collection_of([(7, 10)]), point(10))
  expect collection.within(point(10, seed: 2), -1.0, 2.0) fails :different_mappings
  expect collection.within(query, -1.0, 2.0) fails :bad_radius(_)
  expect collection.pairs_within(-1.0, 2.0) fails :bad_radius(_)
  expect collection.within(query, 1.0, 2.0) fails :bad_tolerance(_)
}

test "an estimate beyond the largest float comes last" {
  var collection = collection_of([(1, 1e307), (2, 0.0)])
  for _ in 0..16 { collection.update(1, 0, 1e307) }
  query = point(-1e307)
  expect collection.nearest(query, 2).map(found => found.id) == [2, 1]
  expect collection.within(query, F64.infinity())[1].distance == F64.infinity()
  expect collection.within(query, F64.max_value()).size == 1
}

test "only an infinite radius reaches an infinite estimate, even with a tolerance" {
  var collection = collection_of([(1, 1e307), (2, 0.0)])
  for _ in 0..16 { collection.update(1, 0, 1e307) }
  (query, infinity) = (point(-1e307), F64.infinity())
  expect collection.within(query, F64.max_value(), 0.5).map(found => found.id) == [2]

  all = collection.within(query, infinity, 0.5)
  expect all.map(found => found.id) == [2, 1]
  expect all[1] == Neighbor { id: 1, distance: infinity, low: infinity, high: infinity }
}

type Count = Int where 0 <= it <= 12

// The vectors are made of few amounts, so that their distances often tie.
fn draw_sketch<T: Coordinate>(edit rng: random.Rng, mapping: Mapping, amounts: [T]) -> Sketch<T> {
  usual = if rng.chance(0.7) { amounts[..3] } else { amounts }
  entries = List.filled_by(2, index => (index, usual[rng.below(usual.size)]))
  mapping.project(Vector.sparse(mapping.input_size, entries))
}

// Searches a collection, and compares it with a loop over plain sketches.
fn compare_searches<T: Coordinate>(
  shape: Shape,
  amounts: [T],
  size: Count,
  count: Count,
  tolerance: F64?,
) {
  mapping = shape.mapping()
  var rng = random.new(shape.seed)
  var collection = Collection<T>(mapping), plain = Map<Int, Sketch<T>>()
  for _ in 0..size {
    (id, sketch) = (rng.between(-9, 9), draw_sketch(edit rng, mapping, amounts))
    collection.put(id, sketch)
    plain[id] = sketch
  }

  query = draw_sketch(edit rng, mapping, amounts)
  error = tolerance else 0.0
  all = plain
    .map((id, sketch) => {
      distance = query.distance(sketch)
      Neighbor { id, distance, low: distance / (1.0 + error), high: distance / (1.0 - error) }
    })
    .sorted_by(found => (found.distance, found.id))
  expect collection.nearest(query, count, tolerance)
    == if tolerance is not none and 1 <= count <= all.size {
      all.filter(found => found.low <= all[count - 1].high)
    } else {
      copy all.first_items(count)
    }

  radii = all.flat_map(found => [found.low, found.low * 0.99])
  for radius in radii {
    expect collection.within(query, radius, tolerance) == all.filter(found => found.low <= radius)
  }

  ids = plain.keys()
  pairs = ids
    .flat_map(first_id => ids.filter(id => id > first_id).map(second_id => {
      distance = plain[second_id].distance(plain[first_id])
      Pair {
        first_id,
        second_id,
        distance,
        low: distance / (1.0 + error),
        high: distance / (1.0 - error),
      }
    }))
    .sorted_by(pair => (pair.distance, pair.first_id, pair.second_id))
  for radius in radii + pairs.first_items(5).map(pair => pair.low) {
    expect collection.pairs_within(radius, tolerance) == pairs.filter(pair => pair.low <= radius)
  }
}

test "searches agree with a loop over plain sketches" (shape: Shape, size: Count, count: Count) {
  tolerance: F64? = each(none, 1e-300, 0.25, 0.999)
  huge = Int.max_value() / 2
  compare_searches(shape, [0, 1, -2, 32_767, -32_767, 40_001, huge, -huge], size, count, tolerance)
  compare_searches(shape, [0.0, 1.0, -0.1, 1e-300, 5e-324, 1e200, -4e306], size, count, tolerance)
}
