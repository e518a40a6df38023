import shrink { Collection, Coordinate, Mapping, Method, Sketch, Vector }
import ./helpers/sample_collections {
  brief, collection_of, five_points, holds, point, small_mapping,
}

test "a collection gives its mapping, its count and its ids in rising order" {
  collection = collection_of(five_points)
  expect collection.mapping() == small_mapping()
  expect collection.count() == 5 and collection.ids() == [-2, 3, 5, 7, 9]
  expect collection.get(9).mapping() == small_mapping()
  expect Collection<F64>(small_mapping()).ids() == []
}

test "a stored sketch stays exact as it outgrows two bytes and comes back" {
  var collection = collection_of(five_points)
  collection.update(3, 0, 32_761)
  expect collection.get(3).unscaled() == point(32_767).unscaled()
  collection.update(3, 0, 1)
  expect collection.get(3).unscaled() == point(32_768).unscaled()
  expect collection.update(3, 0, Int.max_value()) fails :too_large
  expect collection.get(3).unscaled() == point(32_768).unscaled()

  collection.update(3, 0, -32_758)
  collection.put(7, point(11))
  collection.remove(5)
  expect holds(collection, [(-2, 14), (3, 10), (7, 11), (9, 30)])
  expect brief(collection.nearest(point(10), 2)) == [(3, 0.0), (7, 1.0)]
}

test "an absent id is refused" {
  var collection = collection_of(five_points)
  collection.remove(5)
  expect collection.get(5) fails :unknown_id(5)
  expect collection.remove(5) fails :unknown_id(5)
  expect collection.update(5, 0, 1) fails problem
    and "{problem}" == "there's no sketch with the id 5"
  expect holds(collection, [(-2, 14), (3, 6), (7, 10), (9, 30)])
}

test "another mapping's sketch and a bad update are refused, and change nothing" {
  var collection = collection_of(five_points), empty = Collection<Int>(small_mapping())
  stranger = point(10, seed: 2)
  expect collection.put(each(7, 8), stranger) fails :different_mappings
  expect collection.update(7, 1000, 1) fails :index_out_of_range(1000, 1000)
  expect holds(collection, five_points)
  expect empty.put(7, stranger) fails :different_mappings
  expect holds(empty, [])
}

// There are few ids and amounts, so that steps often meet.
type Pick = Int where 0 <= it < 8

type Step =
  | put(Pick, Pick, Pick)
  | remove(Pick)
  | update(Pick, Pick, Pick)
  | merge(List<(Pick, Pick, Pick)>)

const ids = [0, 1, 2, -1, Int.min_value(), Int.max_value(), 1, 2]

// Takes each step in a collection and in a Map of plain sketches.
fn compare_steps<T: Coordinate>(mapping: Mapping, amounts: [T; 8], steps: [Step]) {
  var collection = Collection<T>(mapping), plain = Map<Int, Sketch<T>>()
  for step in steps {
    match step {
      :put(at, index, amount) => {
        vector = Vector.sparse(mapping.input_size, [(index % mapping.input_size, amounts[amount])])
        collection.put(ids[at], mapping.project(vector))
        plain[ids[at]] = mapping.project(vector)
      }
      :remove(at) => if plain.swap_remove(ids[at]) is none {
        expect collection.remove(ids[at]) fails :unknown_id(id) and id == ids[at]
      } else {
        collection.remove(ids[at])
      }
      :update(at, index, amount) => {
        found = refusal(() => collection.update(ids[at], index, amounts[amount]))
        if edit plain.get(ids[at]) is some(sketch) {
          expect found == refusal(() => mapping.update(edit sketch, index, amounts[amount]))
        } else {
          expect found == :unknown_id(ids[at])
        }
      }
      :merge(entries) => {
        var other = Collection<T>(mapping), other_plain = Map<Int, Sketch<T>>()
        for (at, index, amount) in entries {
          vector =
            Vector.sparse(mapping.input_size, [(index % mapping.input_size, amounts[amount])])
          other.put(ids[at], mapping.project(vector))
          other_plain[ids[at]] = mapping.project(vector)
        }

        found = refusal(() => collection.merge(other))
        expect found == refusal(() => { plain = merge_plain(plain, other_plain) })
        expect_same(other, other_plain)
      }
    }

    expect_same(collection, plain)
  }
}

fn merge_plain<T: Coordinate>(
  a: Map<Int, Sketch<T>>,
  b: Map<Int, Sketch<T>>,
) -> Map<Int, Sketch<T>> {
  var all = copy a
  for id, sketch in b {
    all[id] = if a.get(id) is some(own) { own.plus(sketch) } else { sketch }
  }

  all
}

fn expect_same<T: Coordinate>(collection: Collection<T>, plain: Map<Int, Sketch<T>>) {
  expect collection.count() == plain.size and collection.ids() == plain.keys().sorted()
  for id, sketch in plain { expect collection.get(id).unscaled() == sketch.unscaled() }
}

fn refusal(call: fn() fails shrink.Problem) -> shrink.Problem? {
  call() catch problem { return problem }
  none
}

test "a collection gives back what plain sketches would" (
  method: Method,
  seed: Int,
  steps: List<Step>,
) {
  mapping = Mapping(method, seed, 7, 1 + seed.floor_mod(6))
  most = Int.max_value()
  compare_steps(mapping, [1, -1, 32_767, -32_767, 32_768, -32_768, most, -most], steps)
  compare_steps(mapping, [1.0, -1.0, 0.1, 0.0, 5e-324, 32_768.0, 1e307, -1e307], steps)
}
