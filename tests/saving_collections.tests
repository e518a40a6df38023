import bytes
import json
import shrink { Collection, Mapping, Vector }
import ./helpers/generated_inputs { Density, Shape, floats, whole_numbers }
import ./helpers/sample_collections {
  collection_of, expect_usual_answers, expect_usual_refusals, five_points, point, small_mapping,
}
import ./helpers/saves { from_hex }

fn read_back(collection: Collection<Int>, is_json: Bool) -> Collection<Int> {
  if is_json { return json.decode<Collection<Int>>(json.encode(collection)) }
  bytes.try_decode<Collection<Int>>(bytes.encode(collection)) else panic("it doesn't read back")
}

test "a collection that's read back answers and refuses as it did" {
  var back = read_back(collection_of(five_points), each(true, false))
  expect_usual_refusals(edit back)
  expect back.update(7, 1000, 1) fails :index_out_of_range(1000, 1000)
  expect_usual_answers(back, point(10))
}

test "an empty collection reads back with its mapping" {
  var back = read_back(Collection<Int>(small_mapping()), each(true, false))
  expect back.mapping() == small_mapping() and back.count() == 0
  expect_usual_refusals(edit back)
}

test "a save has its mapping once, and no trace of how the collection was filled" {
  collection = collection_of(five_points)
  var other = collection_of([(4, 1)] + five_points.reversed())
  other.remove(4)
  other.update(3, 0, 1 << 40)
  other.update(3, 0, -(1 << 40))
  expect json.encode(collection).count("signs") == 1
  expect json.encode(other) == json.encode(collection)
  expect bytes.encode(other) == bytes.encode(collection)
}

test "numbers of any size read back exactly" (shape: Shape, entries: List<(Int, Density)>) {
  mapping = shape.mapping()
  var exact = Collection<Int>(mapping), rounded = Collection<F64>(mapping)
  for (id, density) in entries {
    exact.put(id, mapping.project(Vector.dense(whole_numbers(mapping.input_size, density, id))))
    rounded.put(id, mapping.project(Vector.dense(floats(mapping.input_size, density, id))))
  }

  expect is_same(json.try_decode<Collection<Int>>(json.encode(exact)), exact)
  expect is_same(bytes.try_decode<Collection<Int>>(bytes.encode(exact)), exact)
  expect is_same(json.try_decode<Collection<F64>>(json.encode(rounded)), rounded)
  expect is_same(bytes.try_decode<Collection<F64>>(bytes.encode(rounded)), rounded)
}

fn is_same<T: shrink.Coordinate>(found: Collection<T>?, collection: Collection<T>) -> Bool {
  found is some(back)
    and back.mapping() == collection.mapping()
    and back.ids() == collection.ids()
    and back.ids().all(id => back.get(id).unscaled() == collection.get(id).unscaled())
}

test "JSON with a repeated id or a missing number fails to read" {
  text = json.encode(collection_of(five_points))
  (whole, damaged) = each((`"id":9`, `"id":7`), (",30,", ","))
  (before, after) = text.cut_text(whole)
  rest = after else panic("it's there")
  expect json.try_decode<Collection<Int>>("{before}{damaged}{rest}") is none
}

// The first version that had collections wrote these, so they have to stay readable.
const stored_json = `{"mapping":{"method":"signs","seed":1,"input_size":9,"output_size":2},"sketches":[{"id":-2,"unscaled":[-3,-3]},{"id":7,"unscaled":[-70000,-70000]}]}`

const stored_whole =
  "826b2e817ba202380bd85dec02fdfd21ee0290eefeff90eefeff07842816cb56755ce9ec0209c0a5c001"

const stored_floats = "826b2e817ba202380bd85df10200000000000008c000000000000008c021f102000000000000e0bf000000000000e0bf07842816cb56755ce9ec0209c0a5c001"

fn two_sketches<T: shrink.Coordinate>(first: T, second: T) -> Collection<T> {
  mapping = Mapping(:signs, 1, 9, 2)
  var collection = Collection<T>(mapping)
  collection.put(-2, mapping.project(Vector.sparse(9, [(0, first)])))
  collection.put(7, mapping.project(Vector.sparse(9, [(0, second)])))
  collection
}

test "a collection that was stored before still reads back" {
  (exact, rounded) = (two_sketches(3, 70_000), two_sketches(3.0, 0.5))
  expect is_same(json.try_decode<Collection<Int>>(stored_json), exact)
  expect is_same(bytes.try_decode<Collection<Int>>(from_hex(stored_whole)), exact)
  expect is_same(bytes.try_decode<Collection<F64>>(from_hex(stored_floats)), rounded)
}

test "a save reads with its ids in any order" {
  expect json.decode<Collection<Int>>(stored_json.replace("-2", "8")).ids() == [7, 8]
}

test "a sketch that wouldn't read by itself fails the whole save" {
  expect json.try_decode<Collection<F64>>(stored_json) is not none
  numbers = each("[]", "[3]", "[3,3,3]", `[3,"NaN"]`, `["Infinity",3]`)
  expect json.try_decode<Collection<F64>>(stored_json.replace("[-3,-3]", numbers)) is none
}

test "so does a mapping, even with no sketches" {
  text = json.encode(Collection<Int>(Mapping(:signs, 1, 99_999_999, 2)))
  size = each("0}", "99999999}", "16777217}")
  expect json.try_decode<Collection<Int>>(text.replace("2}", size)) is none
}

test "stored bytes that repeat an id or hold a NaN fail to read" {
  // These replace the id -2 with 7, and the bytes of -0.5.
  (whole, damaged) = each(("c021f1", "c007f1"), ("000000000000e0bf", "000000000000f87f"))
  expect bytes.try_decode<Collection<F64>>(from_hex(stored_floats.replace(whole, damaged))) is none
}
