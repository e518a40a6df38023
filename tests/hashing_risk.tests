// Hashing's risk, on vectors that differ only in where a single 1 is.

import shrink { Mapping, Method, Vector }

// It has a 1 at `index` and at each of the last 40, which are enough for a fit to choose hashing.
fn tagged(size: Size, index: Int) -> Vector<Int> {
  Vector.sparse(size, [(index, 1)] + List.filled_by(40, at => (size - 1 - at, 1)))
}

fn ten_tagged(size: Size) -> List<Vector<Int>> { List.filled_by(10, n => tagged(size, n)) }

test "a fit by hashing keeps a distance that the usual size misses" {
  size = 100_040
  (a, b) = (tagged(size, 25_721), tagged(size, 94_280))
  usual = Mapping(:hashing, 16, size, 72_392)
  expect shrink.size_for(0.02, 100_000) == 72_392
  expect usual.project(a).distance(usual.project(b)).to_fixed(4) == "1.3850"

  mapping = shrink.fit(ten_tagged(size), 16, 0.02, vector_count: 100_000).mapping
  expect mapping == Mapping(:hashing, 16, size, 77_284)
  expect 0.98 <= mapping.project(a).distance(mapping.project(b)) / a.distance(b) <= 1.02
}

test "hashing gets more outputs just where it needs them, and signs never do" {
  (tolerance, count, usual, needed) = each(
    (0.1, 1000, 2338, 2338),
    (0.1, 100_000, 3506, 3506),
    (0.02, 1000, 48_264, 48_264),
    (0.1, 1_000_000, 4090, 4096),
    (0.05, 1_000_000_000, 20_725, 27_225),
  )
  size = 1_000_040
  for method in [none, some(Method.hashing)] {
    expect shrink.fit(ten_tagged(size), 66, tolerance, count, method: method).mapping
      == Mapping(:hashing, 66, size, needed)
  }

  expect shrink.fit(ten_tagged(size), 66, tolerance, count, method: :signs).mapping
    == Mapping(:signs, 66, size, usual)
}
