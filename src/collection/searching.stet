// Searches a collection by the estimated distances of its sketches.

part of collection

// The `count` nearest to a query, or all of them if there are fewer, from the nearest out. Ties go
// to the lower id. With a tolerance, it gives all that could be among the `count` truly nearest,
// which may be more.
pub fn Collection.nearest(
  self,
  query: Sketch<T>,
  count: Int,
  tolerance: F64? = none,
) -> List<Neighbor> fails Problem {
  claim succeeds == (query.made_by == @made_by and is_valid(tolerance))
  claim if query.made_by != @made_by { fails Problem.different_mappings }
  claim if succeeds { @has_neighbors(result, query, tolerance) }
  claim if succeeds { are_in_order(result) }
  claim if succeeds and (tolerance is none or count <= 0) { result.size <= max(count, 0) }
  claim if succeeds and tolerance is not none and count >= 1 {
    every id: Int {
      result.any(found => found.id == id)
        == (@has(id)
          and low_end(@estimate(query, id), tolerance) <= high_end(
            search.nth_least(@distances_from(query), count) else F64.infinity(),
            tolerance,
          ))
    }
  }

  if query.made_by != @made_by { fail :different_mappings }
  allowance = Allowance(tolerance)
  if count <= 0 { return [] }

  distances = @distances_from(query)
  edge = search.nth_least(distances, count) else F64.infinity()
  if tolerance is not none {
    return @neighbors(distances, allowance.high(edge), allowance)
  }

  var found = @neighbors(distances, edge, allowance, @last_tied_id(distances, edge, count))
  found.truncate(count)
  found
}

// All that are within a radius of a query, the edge included, in the same order as for `nearest`.
// With a tolerance, it gives all that could truly be within it.
pub fn Collection.within(
  self,
  query: Sketch<T>,
  radius: F64,
  tolerance: F64? = none,
) -> List<Neighbor> fails Problem {
  claim succeeds == (query.made_by == @made_by and radius >= 0.0 and is_valid(tolerance))
  claim if query.made_by != @made_by { fails Problem.different_mappings }
  claim if succeeds { @has_neighbors(result, query, tolerance) }
  claim if succeeds { are_in_order(result) }
  claim if succeeds {
    every id: Int {
      result.any(found => found.id == id)
        == (@has(id) and low_end(@estimate(query, id), tolerance) <= radius)
    }
  }

  if query.made_by != @made_by { fail :different_mappings }
  search.check_radius(radius)
  allowance = Allowance(tolerance)
  @neighbors(@distances_from(query), radius, allowance)
}

// All pairs of stored sketches within a radius of each other, from the nearest out. Ties go to the
// lower first id, and then to the lower second one. With a tolerance, it gives all that could truly
// be within it.
pub fn Collection.pairs_within(self, radius: F64, tolerance: F64? = none) -> List<Pair>
    fails Problem {
  claim succeeds == (radius >= 0.0 and is_valid(tolerance))
  claim if succeeds { are_pairs_in_order(result) }
  claim if succeeds {
    every pair in result {
      pair.first_id < pair.second_id
        and @has(pair.first_id)
        and @has(pair.second_id)
        and identical(pair.distance, @estimate(@get(pair.first_id), pair.second_id))
        and identical(pair.low, low_end(pair.distance, tolerance))
        and pair.low <= radius
        and identical(pair.high, high_end(pair.distance, tolerance))
    }
  }

  claim every a: Int {
    every b: Int {
      if succeeds
          and a < b
          and @has(a)
          and @has(b)
          and low_end(@estimate(@get(a), b), tolerance) <= radius {
        result.any(pair => pair.first_id == a and pair.second_id == b)
      }
    }
  }

  search.check_radius(radius)
  allowance = Allowance(tolerance)

  var found = List<Pair>()
  for first in 0..@count() {
    invariant @has_paired(found, first, 0, radius, allowance)

    (first_id, sketch) = (@id_at(first), @sketch_at(first))
    query = Query(sketch)
    for second in 0..@count() {
      invariant @has_paired(found, first, second, radius, allowance)

      second_id = @id_at(second)
      if second_id <= first_id { continue }
      distance = @distance_at(second, query)
      low = allowance.low(distance)
      if low <= radius {
        found.push(Pair { first_id, second_id, distance, low, high: allowance.high(distance) })
      }
    }
  }

  search.sort_pairs(edit found)
  found
}

// The estimated distance to each sketch, by its position.
fn Collection.distances_from(self, sketch: Sketch<T>) -> List<F64> {
  require sketch.made_by == @made_by
  claim result.size == @count()
  claim every at, distance in result { identical(distance, @estimate(sketch, @id_at(at))) }

  query = Query(sketch)
  var distances = List.filled(@count(), 0.0)
  @narrow.map_into(edit distances[..@narrow.count()], row => query.distance_to_narrow(row))
  @wide.map_into(edit distances[@narrow.count()..], row => query.distance_to_wide(row))
  distances
}

// Of the sketches that tie at the edge, the highest id that could be among the `count` nearest.
// All of them may tie, and sorting them would take longer than measuring them did.
fn Collection.last_tied_id(self, distances: [F64], edge: F64, count: Int) -> Int {
  require distances.size == @count(), count >= 1

  var ids = List<Int>()
  for at, distance in distances {
    if distance == edge { ids.push(@id_at(at)) }
  }

  search.nth_least(ids, count) else Int.max_value()
}

// Those whose low end is within the radius, in order. At its very edge, they stop at `last_id`.
fn Collection.neighbors(
  self,
  distances: [F64],
  radius: F64,
  allowance: Allowance,
  last_id: Int = Int.max_value(),
) -> List<Neighbor> {
  require distances.size == @count()
  claim are_in_order(result)
  claim every found in result {
    @position(found.id) is some(at)
      and identical(found.distance, distances[at])
      and identical(found.low, allowance.low(found.distance))
      and found.low <= radius
      and identical(found.high, allowance.high(found.distance))
  }

  claim every at, distance in distances {
    if allowance.low(distance) <= radius and @id_at(at) <= last_id {
      result.any(found => found.id == @id_at(at))
    }
  }

  var found = List<Neighbor>()
  for at, distance in distances {
    invariant every neighbor in found {
      @position(neighbor.id) is some(place) and place < at and not neighbor.distance.is_nan()
    }

    invariant every later, b in found {
      every a in found[..later] { a.id != b.id }
    }

    invariant every place in 0..at {
      if allowance.low(distances[place]) <= radius and @id_at(place) <= last_id {
        found.any(neighbor => neighbor.id == @id_at(place))
      }
    }

    low = allowance.low(distance)
    if low < radius or (low == radius and @id_at(at) <= last_id) {
      found.push(Neighbor { id: @id_at(at), distance, low, high: allowance.high(distance) })
    }
  }

  search.sort_neighbors(edit found)
  found
}

inline fn Collection.distance_at(self, at: Size, query: Query<T>) -> F64 {
  require at < @count()
  proved require query.values.size == @made_by.output_size

  if at < @narrow.count() { return query.distance_to_narrow(@narrow.row_at(at)) }
  query.distance_to_wide(@wide.row_at(at - @narrow.count()))
}

// The rest says, for the claims, what a search should find.

// The distance that a search estimates from a query to a stored sketch.
pub spec fn Collection.estimate(self, query: Sketch<T>, id: Int) -> F64 {
  if query.made_by != @made_by { return 0.0 }
  if @narrow.position(id) is some(at) { return Query(query).distance_to_narrow(@narrow.row_at(at)) }
  if @wide.position(id) is some(at) { return Query(query).distance_to_wide(@wide.row_at(at)) }
  0.0
}

// Whether each of these is a stored sketch, with its estimate and that estimate's ends.
pub spec fn Collection.has_neighbors(
  self,
  found: [Neighbor],
  query: Sketch<T>,
  tolerance: F64?,
) -> Bool {
  every neighbor in found {
    @has(neighbor.id)
      and identical(neighbor.distance, @estimate(query, neighbor.id))
      and identical(neighbor.low, low_end(neighbor.distance, tolerance))
      and identical(neighbor.high, high_end(neighbor.distance, tolerance))
  }
}
