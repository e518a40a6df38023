// Searches 50,000 sketches of 2,338 outputs, and checks the memory that they take. As plain
// sketches they would take 900 MiB.

import shrink { Collection, Mapping, Vector }
import ./helpers/checks { ensure, ensure_peak_below }

const size = 1_000_000
const count = 50_000

fn main() {
  mapping = Mapping(:hashing, 1, size, 2338)
  var collection = Collection<Int>(mapping)
  for id in 0..count {
    collection.put(id, mapping.project(Vector.sparse(size, [(id, 1), (999_999, 3)])))
  }

  collection.put(-1, mapping.project(Vector.sparse(size, [(0, 1_000_000_000_000)])))

  // A sketch has to give back the room that it took while it was large.
  for id in 0..count {
    collection.update(id, 5, 1 << 40)
    collection.update(id, 5, -(1 << 40))
  }

  query = mapping.project(Vector.sparse(size, [(123, 1), (999_999, 3)]))
  found = collection.nearest(query, 1).map(neighbor => (neighbor.id, neighbor.distance))
  ensure(found == [(123, 0.0)], "the nearest is found")
  ensure(collection.within(query, 2.0, tolerance: 0.1).size == count, "all but one are near")

  ensure_peak_below(300, "50,000 sketches")
}
