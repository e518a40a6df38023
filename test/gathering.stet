// Merges two collections within one list, and within one map, as README.md shows, and checks the
// memory. Each takes 115 MiB, so there's no room for a copy of either.

import shrink { Collection, Mapping, Vector }
import ./helpers/checks { ensure, ensure_peak_below }

const size = 1_000_000
const count = 25_000

// Id n has the sketch of a 1 at n + day.
fn collection_for(day: Int) -> Collection<Int> {
  mapping = Mapping(:hashing, 1, size, 2338)
  var collection = Collection<Int>(mapping)
  for id in 0..count {
    collection.put(id, mapping.project(Vector.sparse(size, [(id + day, 1)])))
  }

  collection
}

fn check_merged(place: Str, first: Collection<Int>, second: Collection<Int>) {
  mapping = first.mapping()
  query = mapping.project(Vector.sparse(size, [(123, 1), (124, 1)]))
  found = first.nearest(query, 1).map(neighbor => (neighbor.id, neighbor.distance))
  ensure(found == [(123, 0.0)], "the nearest is found")
  ensure(first.count() == count and second.count() == count, "the ids are the same")
  for id in 0..count {
    sketch = mapping.project(Vector.sparse(size, [(id + 1, 1)]))
    ensure(second.get(id).unscaled() == sketch.unscaled(), "the second is unchanged")
  }

  ensure_peak_below(300, place)
}

fn try_list() {
  var days = List.filled_by(2, day => collection_for(day))
  for day in 1..days.size { days.edit_two(0, day, (first, other) => first.merge(other)) }
  check_merged("a list", days[0], days[1])
}

fn try_map() {
  var named = Map<Text, Collection<Int>>()
  named["totals"] = collection_for(0)
  named["today"] = collection_for(1)

  named.edit_two("totals", "today", (totals, today) => totals.merge(today))
  check_merged(
    "a map",
    named.get("totals") else panic("it's there"),
    named.get("today") else panic("it's there"),
  )
}

fn main() {
  try_list()
  try_map()
}
