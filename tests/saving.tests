import bytes
import codec
import json
import shrink { Mapping, Method, Sketch, Vector }
import ./helpers/generated_inputs { Density, Shape, floats, whole_numbers }
import ./helpers/saves { from_hex, saved_mapping }

// Users keep sketches, so these numbers must never change. They were worked out by a separate
// program.
test "a seed gives the mapping that it always has" {
  vector = Vector.sparse(1_000_000, [(0, 1), (77, 10), (999_999, 100)])
  expect Mapping(:signs, 42, 1_000_000, 7).project(vector).unscaled()
    == [-109, 89, -91, 91, 91, 111, -111]
  expect Mapping(:hashing, 42, 1_000_000, 7).project(vector).unscaled()
    == [-100, 1, 0, -10, 10, -100, 1]
  expect Mapping(:hadamard, 42, 1_000_000, 7).project(vector).unscaled()
    == [111, 111, 111, 111, 91, -89, 91]
  expect Mapping(:shuffled_hadamard, 42, 1_000_000, 7).project(vector).unscaled()
    == [-111, -111, -91, -109, -91, 111, -111]
}

test "mappings and sketches read back as they were" (shape: Shape, density: Density) {
  mapping = shape.mapping()
  expect json.decode<Mapping>(json.encode(mapping)) == mapping
  expect bytes.try_decode<Mapping>(bytes.encode(mapping)) == mapping

  exact = mapping.project(Vector.dense(whole_numbers(mapping.input_size, density, 1)))
  expect is_same(json.try_decode<Sketch<Int>>(json.encode(exact)), exact)
  expect is_same(bytes.try_decode<Sketch<Int>>(bytes.encode(exact)), exact)

  rounded = mapping.project(Vector.dense(floats(mapping.input_size, density, 1)))
  expect is_same(json.try_decode<Sketch<F64>>(json.encode(rounded)), rounded)
  expect is_same(bytes.try_decode<Sketch<F64>>(bytes.encode(rounded)), rounded)
}

// The first version that had each method wrote these, so they have to stay readable.
test "what was stored before still reads back" {
  (method, name, hex) = each(
    (Method.signs, "signs", "842816cb56755ce9ec0219e803c0a5c03829"),
    (Method.hashing, "hashing", "842816cb56755ce9ec0219e803c065173829"),
    (Method.hadamard, "hadamard", "842816cb56755ce9ec0219e803c058373829"),
    (Method.shuffled_hadamard, "shuffled_hadamard", "842816cb56755ce9ec0219e803c0508f3829"),
  )
  mapping = Mapping(method, -42, 1000, 2)
  text = `{"method":"NAME","seed":-42,"input_size":1000,"output_size":2}`.replace("NAME", name)
  expect json.decode<Mapping>(text) == mapping
  expect codec.hex(bytes.encode(mapping)) == hex
  expect bytes.try_decode<Mapping>(from_hex(hex)) == mapping
}

test "a sketch from a fit that chose :hadamard can still be compared with new ones" {
  stored = json.decode<Sketch<Int>>(
    `{"mapping":{"method":"hadamard","seed":7,"input_size":1000,"output_size":4},"unscaled":[-2,4,8,-6]}`
  )
  expect stored.mapping() == Mapping(:hadamard, 7, 1000, 4)
  sketch = stored.mapping().project(Vector.sparse(1000, [(0, 1), (1, 2), (999, -5)]))
  expect sketch.unscaled() == [-2, 4, 8, -6] and sketch.distance(stored) == 0.0
}

data State { mapping: Mapping, sketches: List<Sketch<Int>> }
State is bytes.Bytes

test "a user's record from before the limit on outputs still reads" {
  saved = from_hex(
    "826b2e817b6182380b817bec04fe0408fa842816cb56755ce9ec0419e803c0583707842816cb56755ce9ec0419e803c0583707"
  )
  state = bytes.try_decode<State>(saved) else panic("it reads")
  sketch = state.mapping.project(Vector.sparse(1000, [(0, 1), (1, 2), (999, -5)]))
  expect state.mapping == Mapping(:hadamard, 7, 1000, 4) and state.sketches.size == 1
  expect is_same(state.sketches[0], sketch) and sketch.unscaled() == [-2, 4, 8, -6]
}

const stored_whole = "82380b817bed022c01ffff842816cb56755ce9ec0219e803c065173829"

const stored_floats =
  "82380b817bf1020000000000000840000000000000e0bf842816cb56755ce9ec0219e803c065173829"

test "a sketch that was stored before is the one that its vector has today" {
  mapping = Mapping(:hashing, -42, 1000, 2)
  exact = mapping.project(Vector.sparse(1000, [(0, 1), (77, -300)]))
  rounded = mapping.project(Vector.sparse(1000, [(0, 0.5), (77, -3.0)]))
  expect is_same(bytes.try_decode<Sketch<Int>>(from_hex(stored_whole)), exact)
  expect is_same(bytes.try_decode<Sketch<F64>>(from_hex(stored_floats)), rounded)
}

test "stored bytes that hold a NaN or an infinity are refused" {
  // These replace the bytes of 3.0.
  bad = each("000000000000f87f", "000000000000f07f", "000000000000f0ff")
  expect bytes.try_decode<Sketch<F64>>(from_hex(stored_floats.replace("0000000000000840", bad)))
    is none
}

fn is_same<T: shrink.Coordinate>(found: Sketch<T>?, sketch: Sketch<T>) -> Bool {
  found is some(back)
    and back.mapping() == sketch.mapping()
    and back.unscaled() == sketch.unscaled()
}

fn saved_sketch(numbers: Str) -> Text {
  `{"mapping":` + saved_mapping(9, 2) + `,"unscaled":` + numbers + "}"
}

test "a sketch that's read back still refuses other mappings" {
  sketch = json.decode<Sketch<Int>>(saved_sketch("[2,0]"))
  expect sketch.distance(Mapping(:signs, 1, 9, 2).zero<Int>()) == F64(2.0).sqrt()
  expect sketch.distance(Mapping(:signs, 2, 9, 2).zero<Int>()) fails :different_mappings
}

test "whole numbers saved as JSON also read as floats, rounded, but as bytes they don't" {
  large = (1 << 60) - 3
  sketch = Mapping(:signs, 1, 9, 2).project(Vector.sparse(9, [(0, large)]))
  expect sketch.unscaled() == [-large, -large]

  rounded = -F64(1.0).ldexp(60)
  expect json.decode<Sketch<F64>>(json.encode(sketch)).unscaled() == [rounded, rounded]
  expect bytes.try_decode<Sketch<F64>>(bytes.encode(sketch)) is none
}

test "what no mapping could have written is refused" {
  expect json.try_decode<Sketch<F64>>(saved_sketch("[1,2]")) is not none
  expect json.try_decode<Sketch<F64>>(saved_sketch(each("[1]", "[1,2,3]", `[1,"NaN"]`))) is none
  expect json.try_decode<Mapping>(saved_mapping(9, each(0, 9))) is none
}
