// Sketches of one mapping, kept under ids and searched by their estimated distances.

part proofs/collection

import bytes { Bytes }
import json { Json }
import ./coordinate { Coordinate }
import ./mapping { Mapping }
import ./packed { Packed, are_widened, pack }
import ./problem { Problem }
import ./query { Query }
import ./rows { Rows }
import ./search {
  Allowance, Neighbor, Pair, are_in_order, are_pairs_in_order, high_end, is_valid, low_end,
}
import ./sketch { Sketch }

// A call that's refused leaves a collection as it was.
pub type Collection<T: Coordinate> { made_by: Mapping, narrow: Rows<i16>, wide: Rows<T> }
  claim @narrow.width() == @made_by.output_size == @wide.width()
  claim every id: Int { not (@narrow.has(id) and @wide.has(id)) }

// The mapping is saved once, and the sketches in rising order of id, so that the order in which
// they came leaves no trace.
pub data SavedCollection<T: Coordinate> { mapping: Mapping, sketches: List<SavedEntry<T>> }
pub data SavedEntry<T: Coordinate> { id: Int, unscaled: Packed<T> }

pub SavedCollection<T: Coordinate + Json> is Json
pub SavedCollection<T: Coordinate + Bytes<For>> is Bytes

pub Collection<T: Coordinate> is StandIn {
  fn stand_in(self) -> SavedCollection<T> {
    var sketches =
      List.filled_by(@count(), at => SavedEntry { id: @id_at(at), unscaled: @packed_at(at) })
    sketches.sort_by_int(entry => entry.id)
    SavedCollection { mapping: @made_by, sketches }
  }

  rejection = "must list each id once, with one number for each of its mapping's outputs"

  fn from_stand_in(take saved: SavedCollection<T>) -> Collection<T>? {
    var collection = Collection<T>(saved.mapping)
    for entry in take saved.sketches {
      if collection.position(entry.id) is not none
          or entry.unscaled.size() != saved.mapping.output_size {
        return none
      }

      collection.store(entry.id, entry.unscaled)
    }

    collection
  }
}

pub spec fn Collection.has(self, id: Int) -> Bool { @narrow.has(id) or @wide.has(id) }

// Whether exactly this sketch is stored under the id.
pub spec fn Collection.holds(self, id: Int, sketch: Sketch<T>) -> Bool {
  sketch.made_by == @made_by
    and if @narrow.position(id) is some(at) {
      are_widened(sketch.values, @narrow.row_at(at))
    } else {
      @wide.holds(id, sketch.values)
    }
}

// Whether the mapping and all the other ids are as they were before.
pub spec fn Collection.differs_only_at(self, id: Int, before: Collection<T>) -> Bool {
  @made_by == before.made_by and every other: Int {
    other == id or (@narrow.keeps(other, before.narrow) and @wide.keeps(other, before.wide))
  }
}

// One of the unscaled numbers that are stored under an id.
pub spec fn Collection.number(self, id: Int, row: Size) -> T {
  if row >= @made_by.output_size { return 0 }
  if @narrow.position(id) is some(at) { return T.widened(@narrow.row_at(at)[row]) }
  if @wide.position(id) is some(at) { return @wide.row_at(at)[row] }
  0
}

// Whether none of the id's sums is too large, if it's in both.
pub spec fn Collection.can_merge(self, id: Int, other: Collection<T>) -> Bool {
  if @has(id) and other.has(id) {
    every row in 0..@made_by.output_size {
      @number(id, row).plus(other.number(id, row)) is not none
    }
  }
}

// Whether the id has the sums of its numbers in `a` and `b`, or its only numbers, or else none.
pub spec fn Collection.has_merged(self, id: Int, a: Collection<T>, b: Collection<T>) -> Bool {
  if not b.has(id) { return @keeps(id, a) }
  if not a.has(id) { return @keeps(id, b) }
  @has(id) and every row in 0..@made_by.output_size {
    a.number(id, row).plus(b.number(id, row)) is some(sum) and identical(@number(id, row), sum)
  }
}

// Whether the id has the same numbers as in another collection, or is in neither.
pub spec fn Collection.keeps(self, id: Int, other: Collection<T>) -> Bool {
  @has(id) == other.has(id)
    and every row in 0..@made_by.output_size { identical(@number(id, row), other.number(id, row)) }
}

// The distance that a search estimates from a query to a stored sketch.
pub spec fn Collection.estimate(self, query: Sketch<T>, id: Int) -> F64 {
  if query.made_by != @made_by { return 0.0 }
  if @narrow.position(id) is some(at) { return Query(query).distance_to_narrow(@narrow.row_at(at)) }
  if @wide.position(id) is some(at) { return Query(query).distance_to_wide(@wide.row_at(at)) }
  0.0
}

// Whether each of these is a stored sketch, with its estimate and that estimate's ends.
pub spec fn Collection.has_neighbors(
  self,
  found: [Neighbor],
  query: Sketch<T>,
  tolerance: F64?,
) -> Bool {
  every neighbor in found {
    @has(neighbor.id)
      and identical(neighbor.distance, @estimate(query, neighbor.id))
      and identical(neighbor.low, low_end(neighbor.distance, tolerance))
      and identical(neighbor.high, high_end(neighbor.distance, tolerance))
  }
}

// Makes an empty collection, which only takes sketches of this mapping.
pub fn Collection.new(mapping: Mapping) -> Collection<T> {
  claim result.mapping() == mapping and every id: Int { not result.has(id) }

  Collection {
    made_by: mapping,
    narrow: Rows<i16>(mapping.output_size),
    wide: Rows<T>(mapping.output_size),
  }
}

pub fn Collection.mapping(self) -> Mapping { @made_by }

pub fn Collection.count(self) -> Size { @narrow.count() + @wide.count() }

// The ids, in rising order.
pub fn Collection.ids(self) -> List<Int> {
  claim result.size == @count() and every id: Int { result.has(id) == @has(id) }
  claim every at in 1..result.size { result[at - 1] < result[at] }

  (@narrow.ids() + @wide.ids()).sorted()
}

// Keeps a sketch under an id, in place of any that's there.
pub fn Collection.put(edit self, id: Int, sketch: Sketch<T>) fails Problem {
  claim if sketch.made_by == old @made_by { succeeds } else { fails Problem.different_mappings }
  claim if succeeds { @holds(id, sketch) and @differs_only_at(id, old self) }
  claim if fails { identical(self, old self) }

  if sketch.made_by != @made_by { fail :different_mappings }
  @store(id, pack(sketch.values))
}

// Returns a copy of a stored sketch, with exactly its numbers.
pub fn Collection.get(self, id: Int) -> Sketch<T> fails Problem {
  claim if @has(id) { succeeds and @holds(id, result) } else { fails Problem.unknown_id(_) }
  claim if succeeds {
    every row, value in result.values { identical(value, @number(id, row)) }
  }

  @sketch_at(@position(id) else fail :unknown_id(id))
}

pub fn Collection.remove(edit self, id: Int) fails Problem {
  claim if (old self).has(id) { succeeds } else { fails Problem.unknown_id(_) }
  claim not @has(id) and @differs_only_at(id, old self)
  claim if fails { identical(self, old self) }

  if not (@narrow.remove(id) or @wide.remove(id)) { fail :unknown_id(id) }
}

// Changes a stored sketch as `Mapping.update` would.
pub fn Collection.update(edit self, id: Int, index: Int, change: T) fails Problem {
  claim if (old self).has(id) and updated((old self).get(id), index, change) returns plain {
    succeeds and @holds(id, plain) and @differs_only_at(id, old self)
  } else {
    fails and identical(self, old self)
  }

  @put(id, updated(@get(id), index, change))
}

fn updated<T: Coordinate>(take sketch: Sketch<T>, index: Int, change: T) -> Sketch<T>
    fails Problem {
  var changed = sketch
  changed.mapping().update(edit changed, index, change)
  changed
}

// Adds each of another collection's sketches to the one under its id, or keeps a copy of it if
// there's none. If any sum is too large, nothing is merged.
pub fn Collection.merge(edit self, other: Collection<T>) fails Problem {
  claim if other.made_by != old @made_by { fails Problem.different_mappings }
  claim succeeds
    == (other.made_by == old @made_by and every id: Int { (old self).can_merge(id, other) })
  claim if succeeds {
    @made_by == old @made_by and every id: Int { @has_merged(id, old self, other) }
  }

  claim if fails { identical(self, old self) }

  if other.made_by != @made_by { fail :different_mappings }

  // The sums are all tried before any is stored. Keeping them would take a second copy, and a
  // float's can't be undone.
  for at in 0..other.count() {
    invariant every id: Int {
      if other.position(id) is some(place) and place < at { @can_merge(id, other) }
    }

    _ = @merged(other, at)
  }

  for at in 0..other.count() {
    invariant @made_by == old @made_by
    invariant every id: Int {
      if other.position(id) is some(place) and place < at {
        @has_merged(id, old self, other)
      } else {
        @keeps(id, old self)
      }
    }

    @put(other.id_at(at), @merged(other, at))
  }
}

// What a merge stores for the sketch at one position of the other collection.
fn Collection.merged(self, other: Collection<T>, at: Size) -> Sketch<T> fails Problem {
  require other.made_by == @made_by, at < other.count()
  spec id = other.id_at(at)
  claim succeeds == @can_merge(id, other)
  claim if succeeds { result.made_by == @made_by }
  claim if succeeds {
    every row, value in result.values {
      if @has(id) {
        @number(id, row).plus(other.number(id, row)) is some(sum) and identical(value, sum)
      } else {
        identical(value, other.number(id, row))
      }
    }
  }

  own = @position(other.id_at(at)) else return other.sketch_at(at)
  @sketch_at(own).plus(other.sketch_at(at))
}

// The `count` nearest to a query, or all of them if there are fewer, from the nearest out. Ties go
// to the lower id. With a tolerance, it gives all that could be among the `count` truly nearest,
// which may be more.
pub fn Collection.nearest(
  self,
  query: Sketch<T>,
  count: Int,
  tolerance: F64? = none,
) -> List<Neighbor> fails Problem {
  claim succeeds == (query.made_by == @made_by and is_valid(tolerance))
  claim if query.made_by != @made_by { fails Problem.different_mappings }
  claim if succeeds { @has_neighbors(result, query, tolerance) }
  claim if succeeds { are_in_order(result) }
  claim if succeeds and (tolerance is none or count <= 0) { result.size <= max(count, 0) }
  claim if succeeds and tolerance is not none and count >= 1 {
    every id: Int {
      result.any(found => found.id == id)
        == (@has(id)
          and low_end(@estimate(query, id), tolerance) <= high_end(
            search.nth_least(@distances_from(query), count) else F64.infinity(),
            tolerance,
          ))
    }
  }

  if query.made_by != @made_by { fail :different_mappings }
  allowance = Allowance(tolerance)
  if count <= 0 { return [] }

  distances = @distances_from(query)
  edge = search.nth_least(distances, count) else F64.infinity()
  if tolerance is not none {
    return @neighbors(distances, allowance.high(edge), allowance)
  }

  var found = @neighbors(distances, edge, allowance, @last_tied_id(distances, edge, count))
  found.truncate(count)
  found
}

// All that are within a radius of a query, the edge included, in the same order as for `nearest`.
// With a tolerance, it gives all that could truly be within it.
pub fn Collection.within(
  self,
  query: Sketch<T>,
  radius: F64,
  tolerance: F64? = none,
) -> List<Neighbor> fails Problem {
  claim succeeds == (query.made_by == @made_by and radius >= 0.0 and is_valid(tolerance))
  claim if query.made_by != @made_by { fails Problem.different_mappings }
  claim if succeeds { @has_neighbors(result, query, tolerance) }
  claim if succeeds { are_in_order(result) }
  claim if succeeds {
    every id: Int {
      result.any(found => found.id == id)
        == (@has(id) and low_end(@estimate(query, id), tolerance) <= radius)
    }
  }

  if query.made_by != @made_by { fail :different_mappings }
  search.check_radius(radius)
  allowance = Allowance(tolerance)
  @neighbors(@distances_from(query), radius, allowance)
}

// All pairs of stored sketches within a radius of each other, from the nearest out. Ties go to the
// lower first id, and then to the lower second one. With a tolerance, it gives all that could truly
// be within it.
pub fn Collection.pairs_within(self, radius: F64, tolerance: F64? = none) -> List<Pair>
    fails Problem {
  claim succeeds == (radius >= 0.0 and is_valid(tolerance))
  claim if succeeds { are_pairs_in_order(result) }
  claim if succeeds {
    every pair in result {
      pair.first_id < pair.second_id
        and @has(pair.first_id)
        and @has(pair.second_id)
        and identical(pair.distance, @estimate(@get(pair.first_id), pair.second_id))
        and identical(pair.low, low_end(pair.distance, tolerance))
        and pair.low <= radius
        and identical(pair.high, high_end(pair.distance, tolerance))
    }
  }

  claim every a: Int {
    every b: Int {
      if succeeds
          and a < b
          and @has(a)
          and @has(b)
          and low_end(@estimate(@get(a), b), tolerance) <= radius {
        result.any(pair => pair.first_id == a and pair.second_id == b)
      }
    }
  }

  search.check_radius(radius)
  allowance = Allowance(tolerance)

  var found = List<Pair>()
  for first in 0..@count() {
    invariant @has_paired(found, first, 0, radius, allowance)

    (first_id, sketch) = (@id_at(first), @sketch_at(first))
    query = Query(sketch)
    for second in 0..@count() {
      invariant @has_paired(found, first, second, radius, allowance)

      second_id = @id_at(second)
      if second_id <= first_id { continue }
      distance = @distance_at(second, query)
      low = allowance.low(distance)
      if low <= radius {
        found.push(Pair { first_id, second_id, distance, low, high: allowance.high(distance) })
      }
    }
  }

  search.sort_pairs(edit found)
  found
}

// The estimated distance to each sketch, by its position.
fn Collection.distances_from(self, sketch: Sketch<T>) -> List<F64> {
  require sketch.made_by == @made_by
  claim result.size == @count()
  claim every at, distance in result { identical(distance, @estimate(sketch, @id_at(at))) }

  query = Query(sketch)
  var distances = List.filled(@count(), 0.0)
  @narrow.map_into(edit distances[..@narrow.count()], row => query.distance_to_narrow(row))
  @wide.map_into(edit distances[@narrow.count()..], row => query.distance_to_wide(row))
  distances
}

// Of the sketches that tie at the edge, the highest id that could be among the `count` nearest.
// All of them may tie, and sorting them would take longer than measuring them did.
fn Collection.last_tied_id(self, distances: [F64], edge: F64, count: Int) -> Int {
  require distances.size == @count(), count >= 1

  var ids = List<Int>()
  for at, distance in distances {
    if distance == edge { ids.push(@id_at(at)) }
  }

  search.nth_least(ids, count) else Int.max_value()
}

// Those whose low end is within the radius, in order. At its very edge, they stop at `last_id`.
fn Collection.neighbors(
  self,
  distances: [F64],
  radius: F64,
  allowance: Allowance,
  last_id: Int = Int.max_value(),
) -> List<Neighbor> {
  require distances.size == @count()
  claim are_in_order(result)
  claim every found in result {
    @position(found.id) is some(at)
      and identical(found.distance, distances[at])
      and identical(found.low, allowance.low(found.distance))
      and found.low <= radius
      and identical(found.high, allowance.high(found.distance))
  }

  claim every at, distance in distances {
    if allowance.low(distance) <= radius and @id_at(at) <= last_id {
      result.any(found => found.id == @id_at(at))
    }
  }

  var found = List<Neighbor>()
  for at, distance in distances {
    invariant every neighbor in found {
      @position(neighbor.id) is some(place) and place < at and not neighbor.distance.is_nan()
    }

    invariant every later, b in found {
      every a in found[..later] { a.id != b.id }
    }

    invariant every place in 0..at {
      if allowance.low(distances[place]) <= radius and @id_at(place) <= last_id {
        found.any(neighbor => neighbor.id == @id_at(place))
      }
    }

    low = allowance.low(distance)
    if low < radius or (low == radius and @id_at(at) <= last_id) {
      found.push(Neighbor { id: @id_at(at), distance, low, high: allowance.high(distance) })
    }
  }

  search.sort_neighbors(edit found)
  found
}

fn Collection.store(edit self, id: Int, packed: Packed<T>) {
  require packed.size() == @made_by.output_size

  match packed {
    :narrow(numbers) => {
      _ = @wide.remove(id)
      @narrow.put(id, numbers)
    }
    :wide(values) => {
      _ = @narrow.remove(id)
      @wide.put(id, values)
    }
  }
}

// Positions count the narrow sketches first, and last only until the next change.
fn Collection.position(self, id: Int) -> Size? {
  @narrow.position(id) else @wide.position(id).map(at => @narrow.count() + at)
}

fn Collection.id_at(self, at: Size) -> Int {
  require at < @count()

  if at < @narrow.count() { @narrow.id_at(at) } else { @wide.id_at(at - @narrow.count()) }
}

fn Collection.packed_at(self, at: Size) -> Packed<T> {
  require at < @count()

  if at < @narrow.count() {
    :narrow(@narrow.row_at(at))
  } else {
    :wide(@wide.row_at(at - @narrow.count()))
  }
}

fn Collection.sketch_at(self, at: Size) -> Sketch<T> {
  require at < @count()

  Sketch { made_by: @made_by, values: @packed_at(at).unpacked() }
}

inline fn Collection.distance_at(self, at: Size, query: Query<T>) -> F64 {
  require at < @count()
  proved require query.values.size == @made_by.output_size

  if at < @narrow.count() { return query.distance_to_narrow(@narrow.row_at(at)) }
  query.distance_to_wide(@wide.row_at(at - @narrow.count()))
}
