import bytes
import json
import shrink { Collection, Coordinate, Mapping, Sketch, Vector }
import ./helpers/sample_collections {
  brief, brief_pairs, collection_of, holds, point, small_mapping,
}

const totals = [(7, 10), (-2, 14), (3, 6)]
const today = [(3, 4), (7, -10), (9, 30)]
const merged = [(-2, 14), (3, 10), (7, 0), (9, 30)]

fn as_floats(points: [(Int, Int)]) -> Collection<F64> {
  collection_of(points.map(((id, first)) => (id, F64(first))))
}

// Both saved forms. The bytes have each float's bits.
fn saves<T: Coordinate + json.Json + bytes.Bytes<bytes.Anywhere>>(
  collection: Collection<T>,
) -> (Text, List<u8>) {
  (json.encode(collection), bytes.encode(collection))
}

test "a merge adds the sketches that share an id, and keeps the rest" {
  var a = collection_of(totals)
  b = collection_of(today)
  before = saves(b)
  a.merge(b)
  expect holds(a, merged)
  expect brief(a.nearest(point(10), 3)) == [(3, 0.0), (-2, 4.0), (7, 10.0)]
  expect saves(b) == before
}

test "floats merge as whole numbers do" {
  var a = as_floats(totals)
  b = as_floats(today)
  before = saves(b)
  a.merge(b)
  expect a.count() == 4 and a.ids() == [-2, 3, 7, 9]
  for (id, first) in merged { expect a.get(id).unscaled() == point(F64(first)).unscaled() }
  expect brief(a.nearest(point(10.0), 3)) == [(3, 0.0), (-2, 4.0), (7, 10.0)]
  expect saves(b) == before
}

test "a merge saves the same whichever way round it's done" {
  var a = collection_of(totals), b = collection_of(today)
  a.merge(collection_of(today))
  b.merge(collection_of(totals))
  expect saves(b) == saves(a)

  var float_a = as_floats(totals), float_b = as_floats(today)
  float_a.merge(as_floats(today))
  float_b.merge(as_floats(totals))
  expect saves(float_b) == saves(float_a)
}

test "merging twice adds twice" {
  var a = collection_of(totals)
  b = collection_of(today)
  a.merge(b)
  a.merge(b)
  expect holds(a, [(-2, 14), (3, 14), (7, -10), (9, 60)])
  expect brief_pairs(a.pairs_within(0.0)) == [(-2, 3, 0.0)]
}

test "a collection that's merged into itself is doubled" {
  var a = collection_of(totals[..] + [(1, 20_000), (2, 40_000)])
  a.merge(a)
  expect holds(a, [(7, 20), (-2, 28), (3, 12), (1, 40_000), (2, 80_000)])
}

test "merging an empty collection changes nothing" {
  var a = collection_of(totals)
  before = saves(a)
  a.merge(Collection<Int>(small_mapping()))
  expect saves(a) == before
}

test "a merge into an empty collection is a separate copy" {
  var a = Collection<Int>(small_mapping()), b = collection_of(today)
  a.merge(b)
  expect saves(a) == saves(b)

  a.update(9, 0, 1)
  b.remove(3)
  expect holds(a, [(3, 4), (7, -10), (9, 31)])
  expect holds(b, [(7, -10), (9, 30)])
}

test "a merged sketch is that of the sum of the vectors" {
  mapping = small_mapping()
  var a = collection_of([(1, 30)]), b = Collection<Int>(mapping)
  b.put(1, mapping.project(Vector.sparse(1000, [(8, 40)])))
  a.merge(b)
  expect a.get(1).unscaled() == mapping.project(Vector.sparse(1000, [(0, 30), (8, 40)])).unscaled()
  expect a.nearest(mapping.zero<Int>(), 1)[0].distance.to_fixed(2) == "53.70"
}

test "a merged sketch stays exact as it outgrows two bytes and comes back" {
  var a = collection_of(totals)
  before = saves(a)
  a.merge(collection_of([(3, 32_762)]))
  expect holds(a, [(7, 10), (-2, 14), (3, 32_768)])
  a.merge(collection_of([(3, 1_000_000_000_000)]))
  expect holds(a, [(7, 10), (-2, 14), (3, 1_000_000_032_768)])
  a.merge(collection_of([(3, -1_000_000_032_762)]))
  expect saves(a) == before
}

// The length of {0: 1}, after {5: huge} and then its negation are merged into it.
fn length_after_swing<T: Coordinate>(one: T, huge: T) -> F64 {
  mapping = small_mapping()
  var total = Collection<T>(mapping), day = Collection<T>(mapping)
  total.put(1, point(one))
  for change in [huge, 0 - huge] {
    day.put(1, mapping.project(Vector.sparse(1000, [(5, change)])))
    total.merge(day)
  }

  total.get(1).length()
}

test "a huge number and its negation leave a whole total exact, and wipe out a float one" {
  expect length_after_swing<Int>(1, 100_000_000_000_000_000) == 1.0
  expect length_after_swing<F64>(1.0, 1e17) == 0.0
}

// Adding it to a sketch of zeros would lose the sign.
test "an id's only sketch keeps its bits, even those of -0.0" {
  signed = json.decode<Collection<F64>>(
    `{"mapping":{"method":"signs","seed":1,"input_size":9,"output_size":2},"sketches":[{"id":1,"unscaled":[-0.0,0.1]}]}`
  )
  var a = Collection<F64>(signed.mapping())
  a.merge(signed)
  expect a.get(1).unscaled().map(value => value.bits()) == [1 << 63, (0.1).bits()]
}

test "another mapping's collection is refused, even if either is empty" {
  var a = collection_of(totals.first_items(each(0, 3)))
  var stranger = Collection<Int>(
    each(
      small_mapping(seed: 2),
      Mapping(:hashing, 1, 1000, 100),
      Mapping(:signs, 1, 1001, 100),
      Mapping(:signs, 1, 1000, 99),
    )
  )
  if each(true, false) { stranger.put(each(7, 8), stranger.mapping().zero<Int>()) }

  before = saves(a)
  expect a.merge(stranger) fails :different_mappings
  expect saves(a) == before
}

test "one sum that doesn't fit refuses the whole merge, wherever it comes" {
  most = Int.max_value()
  (mine, theirs) = each((most, 1), (1, most), (most, most), (-most, -2))
  var a = collection_of(totals[..] + [(5, mine)]), points = copy today[..]
  points.insert(each(0..=3), (5, theirs))
  b = collection_of([(4, 1 << 40)] + points)

  before = (saves(a), saves(b))
  expect a.merge(b) fails :too_large
  expect (saves(a), saves(b)) == before
}

test "so does one that would be infinite" {
  var a = collection_of([(1, 0.1), (2, 1e307)])
  for _ in 0..16 { a.update(2, 0, 1e307) }

  // Subtracting 1e17 again wouldn't bring back the 0.1.
  before = saves(a)
  expect a.merge(collection_of([(1, 1e17), (3, 1.0), (2, 1e307)])) fails :too_large
  expect saves(a) == before
}
