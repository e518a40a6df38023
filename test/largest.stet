// Uses each method at the limit on outputs, and checks that nothing goes beyond it.

import bytes
import json
import shrink { Collection, Mapping, Method, Sketch, Vector }
import ./helpers/checks { Broken, ensure }

const size = 1 << 50
const limit = 16_777_216

fn try_method(method: Method) {
  mapping = Mapping(method, 1, size, limit)
  var sketch = mapping.project(Vector.sparse(size, [(0, 3), (9, -4)]))
  ensure(sketch.length().is_near(5.0, 0.01), "the length is kept")

  mapping.update(edit sketch, 0, -3)
  mapping.update(edit sketch, 9, 4)
  ensure(sketch.length() == 0.0, "updates agree")

  back = bytes.try_decode<Sketch<Int>>(bytes.encode(sketch))
  ensure(back is some(found) and found.mapping() == mapping, "it reads back")
}

// Here the squares of numbers that fit in two bytes add up to more than floats hold exactly.
fn try_collection() {
  mapping = Mapping(:signs, 1, size, limit)
  a = mapping.project(Vector.sparse(size, [(0, 32_001), (9, 766)]))
  b = mapping.project(Vector.sparse(size, [(0, -32_000), (5, 333)]))
  var collection = Collection<Int>(mapping)
  collection.put(1, a)
  collection.put(2, a)
  collection.update(2, 0, -64_001)
  collection.update(2, 9, -766)
  collection.update(2, 5, 333)

  back = bytes.try_decode<Collection<Int>>(bytes.encode(collection))
    else fail Broken { promise: "a collection reads back" }
  distance = a.distance(b)
  ensure(back.get(2).unscaled() == b.unscaled(), "a stored sketch is exact")
  ensure(back.nearest(a, 2)[1].distance == distance, "a search gives the plain estimate")
  ensure(back.within(b, distance).size == 2, "the edge is included")
  ensure(back.pairs_within(distance).map(pair => pair.distance) == [distance], "a pair is found")

  collection.merge(back)
  ensure(collection.get(2).unscaled() == b.plus(b).unscaled(), "a merged sketch is exact")
}

// A sketch of zeros, with nothing wrong but perhaps its size.
fn is_read(output_size: Size) -> Bool {
  mapping = `{"method":"signs","seed":1,"input_size":99999999,"output_size":` + "{output_size}}"
  text = `{"mapping":` + mapping + `,"unscaled":[0` + ",0".repeat(output_size - 1) + "]}"
  json.try_decode<Sketch<Int>>(text) is not none
}

fn main() {
  for method in Method.all { try_method(method) }
  try_collection()
  ensure(is_read(limit) and not is_read(limit + 1), "a saved sketch reads only within the limit")
}
