// What a search of a collection finds, and how far it looks.

import sorted
import ./planning
import ./problem { Problem }

// A stored sketch, with its estimated distance from the query. If the mapping keeps that distance
// within the search's tolerance, the true one is from `low` to `high`.
pub data Neighbor { id: Int, distance: F64, low: F64, high: F64 }

// Two stored sketches, with their estimated distance and its ends. The first id is the lower.
pub data Pair { first_id: Int, second_id: Int, distance: F64, low: F64, high: F64 }

pub spec fn is_valid(tolerance: F64?) -> Bool {
  if tolerance is some(given) { 0.0 < given < 1.0 } else { true }
}

pub spec fn low_end(distance: F64, tolerance: F64?) -> F64 {
  distance / (1.0 + (tolerance else 0.0))
}

pub spec fn high_end(distance: F64, tolerance: F64?) -> F64 {
  distance / (1.0 - (tolerance else 0.0))
}

// Whether the nearest come first, and then the lower ids. So none comes twice.
pub spec fn are_in_order(found: [Neighbor]) -> Bool {
  every at, b in found {
    every a in found[..at] {
      a.distance < b.distance or (a.distance == b.distance and a.id < b.id)
    }
  }
}

pub spec fn are_pairs_in_order(found: [Pair]) -> Bool {
  every at, b in found {
    every a in found[..at] {
      a.distance < b.distance
        or (a.distance == b.distance and (a.first_id, a.second_id) < (b.first_id, b.second_id))
    }
  }
}

// The error that a search allows for. Without a tolerance it's 0, so both ends are the estimate.
internal type Allowance { tolerance: F64 }

internal fn Allowance.new(tolerance: F64?) -> Allowance fails Problem {
  given = tolerance else return Allowance { tolerance: 0.0 }
  planning.check_tolerance(given)
  Allowance { tolerance: given }
}

internal fn Allowance.low(self, distance: F64) -> F64 { distance / (1.0 + @tolerance) }

internal fn Allowance.high(self, distance: F64) -> F64 { distance / (1.0 - @tolerance) }

internal fn check_radius(radius: F64) fails Problem {
  if not (radius >= 0.0) { fail :bad_radius(radius) }
}

// The number that a sort would put in this place, counting from 1, or none if there are fewer.
internal fn nth_least<N: Number>(numbers: [N], place: Int) -> N? {
  require place >= 1

  if place > numbers.size { return none }
  sorted.smallest(numbers, place, (a, b) => a < b)[place - 1]
}

internal fn sort_neighbors(edit found: [Neighbor]) {
  proved require every at, b in found {
    not b.distance.is_nan() and every a in found[..at] { a.id != b.id }
  }

  claim is_permutation(found, old found) and are_in_order(found)

  found.sort_with((a, b) => a.distance < b.distance or (a.distance == b.distance and a.id < b.id))
}

internal fn sort_pairs(edit found: [Pair]) {
  proved require every at, b in found {
    not b.distance.is_nan()
      and every a in found[..at] { a.first_id != b.first_id or a.second_id != b.second_id }
  }

  claim is_permutation(found, old found) and are_pairs_in_order(found)

  found.sort_with(
    (a, b) => a.distance < b.distance
      or (a.distance == b.distance and (a.first_id, a.second_id) < (b.first_id, b.second_id))
  )
}
