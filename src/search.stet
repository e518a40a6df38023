// What a search of a collection finds, and how far it looks.

import sorted
import ./problem { Problem }

// A stored sketch, with its estimated distance from the query.
pub data Neighbor { id: Int, distance: F64 }

// Two stored sketches, with their estimated distance. The first id is the lower.
pub data Pair { first_id: Int, second_id: Int, distance: F64 }

internal fn check_radius(radius: F64) fails Problem {
  if not (radius >= 0.0) { fail :bad_radius(radius) }
}

// The distance that a sort would put in this place, counting from 1. It's infinite if there are
// fewer than that.
internal fn nth_least(distances: [F64], place: Int) -> F64 {
  require place >= 1

  if place > distances.size { return F64.infinity() }
  sorted.smallest(distances, place, (a, b) => a < b)[place - 1]
}
