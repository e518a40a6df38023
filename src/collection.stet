// Sketches of one mapping, kept under ids. This file stores them, and its parts save, merge and
// search them.

part collection/saving, collection/merging, collection/searching, proofs/collection

import bytes { Bytes }
import json { Json }
import ./coordinate { Coordinate }
import ./mapping { Mapping }
import ./packed { Packed, pack }
import ./problem { Problem }
import ./query { Query }
import ./rows { Rows }
import ./search {
  Allowance, Neighbor, Pair, are_in_order, are_pairs_in_order, high_end, is_valid, low_end,
}
import ./sketch { Sketch }

// A sketch is in `narrow` if its numbers all fit in two bytes, and otherwise in `wide`. A call
// that's refused leaves a collection as it was.
pub type Collection<T: Coordinate> { made_by: Mapping, narrow: Rows<i16>, wide: Rows<T> }
  claim @narrow.width() == @made_by.output_size == @wide.width()
  claim every id: Int { not (@narrow.has(id) and @wide.has(id)) }

// Makes an empty collection, which only takes sketches of this mapping.
pub fn Collection.new(mapping: Mapping) -> Collection<T> {
  claim result.mapping() == mapping and every id: Int { not result.has(id) }

  Collection {
    made_by: mapping,
    narrow: Rows<i16>(mapping.output_size),
    wide: Rows<T>(mapping.output_size),
  }
}

pub fn Collection.mapping(self) -> Mapping { @made_by }

pub fn Collection.count(self) -> Size { @narrow.count() + @wide.count() }

// The ids, in rising order.
pub fn Collection.ids(self) -> List<Int> {
  claim result.size == @count() and every id: Int { result.has(id) == @has(id) }
  claim every at in 1..result.size { result[at - 1] < result[at] }

  (@narrow.ids() + @wide.ids()).sorted()
}

// Keeps a sketch under an id, in place of any that's there.
pub fn Collection.put(edit self, id: Int, sketch: Sketch<T>) fails Problem {
  claim if sketch.made_by == old @made_by { succeeds } else { fails Problem.different_mappings }
  claim if succeeds { @holds(id, sketch) and @differs_only_at(id, old self) }
  claim if fails { identical(self, old self) }

  if sketch.made_by != @made_by { fail :different_mappings }
  @store(id, pack(sketch.values))
}

// Returns a copy of a stored sketch, with exactly its numbers.
pub fn Collection.get(self, id: Int) -> Sketch<T> fails Problem {
  claim if @has(id) { succeeds and @holds(id, result) } else { fails Problem.unknown_id(_) }

  @sketch_at(@position(id) else fail :unknown_id(id))
}

pub fn Collection.remove(edit self, id: Int) fails Problem {
  claim if (old self).has(id) { succeeds } else { fails Problem.unknown_id(_) }
  claim not @has(id) and @differs_only_at(id, old self)
  claim if fails { identical(self, old self) }

  if not (@narrow.remove(id) or @wide.remove(id)) { fail :unknown_id(id) }
}

// Changes a stored sketch as `Mapping.update` would.
pub fn Collection.update(edit self, id: Int, index: Int, change: T) fails Problem {
  claim if (old self).has(id) and updated((old self).get(id), index, change) returns plain {
    succeeds and @holds(id, plain) and @differs_only_at(id, old self)
  } else {
    fails and identical(self, old self)
  }

  @put(id, updated(@get(id), index, change))
}

fn updated<T: Coordinate>(take sketch: Sketch<T>, index: Int, change: T) -> Sketch<T>
    fails Problem {
  var changed = sketch
  changed.mapping().update(edit changed, index, change)
  changed
}

fn Collection.store(edit self, id: Int, packed: Packed<T>) {
  require packed.size() == @made_by.output_size

  match packed {
    :narrow(numbers) => {
      _ = @wide.remove(id)
      @narrow.put(id, numbers)
    }
    :wide(values) => {
      _ = @narrow.remove(id)
      @wide.put(id, values)
    }
  }
}

// Positions count the narrow sketches first, and last only until the next change.
fn Collection.position(self, id: Int) -> Size? {
  @narrow.position(id) else @wide.position(id).map(at => @narrow.count() + at)
}

fn Collection.id_at(self, at: Size) -> Int {
  require at < @count()

  if at < @narrow.count() { @narrow.id_at(at) } else { @wide.id_at(at - @narrow.count()) }
}

fn Collection.packed_at(self, at: Size) -> Packed<T> {
  require at < @count()

  if at < @narrow.count() {
    :narrow(@narrow.row_at(at))
  } else {
    :wide(@wide.row_at(at - @narrow.count()))
  }
}

fn Collection.sketch_at(self, at: Size) -> Sketch<T> {
  require at < @count()

  Sketch { made_by: @made_by, values: @packed_at(at).unpacked() }
}

// The rest says, for the claims, what's stored. It all comes down to `has` and `number`.

pub spec fn Collection.has(self, id: Int) -> Bool { @narrow.has(id) or @wide.has(id) }

// One of the unscaled numbers that are stored under an id.
pub spec fn Collection.number(self, id: Int, row: Size) -> T {
  if row >= @made_by.output_size { return 0 }
  if @narrow.position(id) is some(at) { return T.widened(@narrow.row_at(at)[row]) }
  if @wide.position(id) is some(at) { return @wide.row_at(at)[row] }
  0
}

// Whether exactly this sketch is stored under the id.
pub spec fn Collection.holds(self, id: Int, sketch: Sketch<T>) -> Bool {
  sketch.made_by == @made_by
    and @has(id)
    and every row, value in sketch.values { identical(value, @number(id, row)) }
}

// Whether the id has the same numbers as in another collection, or is in neither.
pub spec fn Collection.keeps(self, id: Int, other: Collection<T>) -> Bool {
  @has(id) == other.has(id)
    and every row in 0..@made_by.output_size { identical(@number(id, row), other.number(id, row)) }
}

// Whether the mapping is as before, and every other id keeps its numbers, in as much room.
pub spec fn Collection.differs_only_at(self, id: Int, before: Collection<T>) -> Bool {
  @made_by == before.made_by and every other: Int {
    other == id or (@keeps(other, before) and @narrow.has(other) == before.narrow.has(other))
  }
}
