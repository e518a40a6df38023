// Hashing's risk, on vectors that differ only in where a single 1 is.

import shrink { Mapping, Method, Vector }
import ./model

// It has a 1 at `index` and at each of the last 40, which are enough for a fit to choose hashing.
fn tagged(size: Size, index: Int) -> Vector<Int> {
  Vector.sparse(size, [(index, 1)] + List.filled_by(40, at => (size - 1 - at, 1)))
}

fn ten_tagged(size: Size) -> List<Vector<Int>> { List.filled_by(10, n => tagged(size, n)) }

test "a fit by hashing keeps a distance that the usual size misses" {
  size = 100_040
  (a, b) = (tagged(size, 25_721), tagged(size, 94_280))
  usual = Mapping(:hashing, 16, size, 72_392)
  expect shrink.size_for(0.02, 100_000) == 72_392
  expect usual.project(a).distance(usual.project(b)).to_fixed(4) == "1.3850"

  mapping = shrink.fit(ten_tagged(size), 16, 0.02, vector_count: 100_000).mapping
  expect mapping == Mapping(:hashing, 16, size, 77_284)
  expect 0.98 <= mapping.project(a).distance(mapping.project(b)) / a.distance(b) <= 1.02
}

test "hashing gets more outputs just where it needs them, and signs never do" {
  (tolerance, count, usual, needed) = each(
    (0.1, 1000, 2338, 2338),
    (0.1, 100_000, 3506, 3506),
    (0.02, 1000, 48_264, 48_264),
    (0.1, 1_000_000, 4090, 4096),
    (0.05, 1_000_000_000, 20_725, 27_225),
  )
  size = 1_000_040
  for method in [none, some(Method.hashing)] {
    expect shrink.fit(ten_tagged(size), 66, tolerance, count, method: method).mapping
      == Mapping(:hashing, 66, size, needed)
  }

  expect shrink.fit(ten_tagged(size), 66, tolerance, count, method: :signs).mapping
    == Mapping(:signs, 66, size, usual)
}

test "hashing's size is never below the usual one, even where a smaller one would keep the risk" {
  (size, count, risk) = (1_000_040, 1_000_000, 0.001)
  expect shrink.size_for(0.1, count, risk) == 4383
  expect shrink.fit(ten_tagged(size), 66, 0.1, count, risk).mapping
    == Mapping(:hashing, 66, size, 4457)

  pair_count = F64(count) * F64(count - 1) / 2.0
  expect model.hashing_miss_chance(4383, 0.1) * pair_count > risk
  expect model.hashing_miss_chance(4224, 0.1) * pair_count <= risk
}

// The sizes are so small that misses can be counted. The limit is four standard errors.
test "real mappings miss as often as the model says" {
  (size, tolerance) = each((16, 0.1), (30, 0.2), (33, 0.15), (104, 0.1))
  pair_count = 20_000
  (a, b) = (Vector.sparse(9999, [(3, 1)]), Vector.sparse(9999, [(7000, 1)]))
  var miss_count = 0.0
  for seed in 0..pair_count {
    mapping = Mapping(:hashing, seed, 9999, size)
    if shrink.measure(mapping, [a, b]).worst() > tolerance { miss_count += 1.0 }
  }

  expected = model.hashing_miss_chance(size, tolerance) * F64(pair_count)
  expect expected > 100.0 and (miss_count - expected).abs() < 4.0 * expected.sqrt()
}

type Percent = Int where 8 <= it <= 99
type CountPower = Int where 0 <= it <= 56
type RiskPower = Int where 1 <= it <= 60

// A request, small enough for the model. src/collisions.tests has more extreme ones.
data Wish { percent: Percent, count_power: CountPower, risk_power: RiskPower }

fn Wish.tolerance(self) -> F64 { F64(@percent) / 100.0 }
fn Wish.count(self) -> Size { 1 << @count_power }
fn Wish.risk(self) -> F64 { F64(1.0).ldexp(-@risk_power) }

fn Wish.is_kept_by(self, size: Size) -> Bool {
  pair_count = F64(@count()) * F64(@count() - 1) / 2.0
  model.hashing_miss_chance(size, @tolerance()) * pair_count <= @risk()
}

test "a fit by hashing has the fewest outputs that keep the risk, from the usual size up" (
  wish: Wish,
  is_asked_for: Bool,
) {
  set_time_limit(120s)

  // One coordinate has nearly all of this example's length, so the fit never grows.
  example = Vector.sparse(1 << 40, List.filled_by(40, at => (at, if at == 0 { 9999 } else { 1 })))
  method = if is_asked_for { some(Method.hashing) } else { none }
  mapping = shrink.fit([example], 1, wish.tolerance(), wish.count(), wish.risk(), method).mapping
  size = mapping.output_size
  expect mapping.method == :hashing and wish.is_kept_by(size)

  // Of the sizes with one number of bands, the largest has the widest bands, and so is the safest.
  usual = shrink.size_for(wish.tolerance(), wish.count(), wish.risk())
  expect size >= usual
  for smaller in usual..size {
    if smaller == usual or smaller == size - 1 or (smaller + 1).isqrt() > smaller.isqrt() {
      expect not wish.is_kept_by(smaller)
    }
  }
}

// At a tolerance of 0.05, a billion vectors usually get 20,725 outputs, and hashing needs 27,225.
test "the method is chosen again at hashing's size, and one that starts as another keeps its own" {
  (nonzeros, method, output_size) = each(
    (606, Method.hashing, 27_225),
    (607, Method.shuffled_hadamard, 27_225),
    (699, Method.shuffled_hadamard, 27_225),
    (700, Method.shuffled_hadamard, 20_725),
    (32, Method.signs, 20_725),
  )
  example = Vector.sparse(100_000, List.filled_by(nonzeros, at => (at, 1)))
  expect shrink.fit([example], 1, 0.05, 1_000_000_000).mapping
    == Mapping(method, 1, 100_000, output_size)
}

test "hashing's size has to save something, and be within the limit" {
  expect shrink.fit(ten_tagged(27_226), 1, 0.05, 1_000_000_000) succeeds
  expect shrink.fit(ten_tagged(27_225), 1, 0.05, 1_000_000_000) fails :saves_nothing(27_225, 27_225)

  expect shrink.size_for(0.00145, 1_000_000) < 16_777_216
  expect shrink.fit(ten_tagged(1 << 40), 1, 0.00145, 1_000_000) fails :too_many_outputs(
    17_147_881,
    _,
  )
  expect shrink.fit(ten_tagged(1 << 56), 1, 1e-7, 1_000_000) fails :too_many_outputs(_, _)
  expect shrink.fit(ten_tagged(1 << 56), 1, each(1e-8, 1e-300), 1_000_000) fails :saves_nothing(
    _, _,
  )
}

test "a fit grows by half from hashing's size" {
  // These coordinates all add to one output at that size, so their length is estimated too high.
  planned = Mapping(:hashing, 1, 1_000_000, 4096)
  var entries = List<(Int, Int)>()
  for index in 0..1400 {
    entry = planned.project(Vector.sparse(1_000_000, [(index, 1)])).unscaled()[2]
    if entry != 0 { entries.push((index, entry)) }
  }

  examples = [Vector.sparse(1_000_000, entries)]
  expect shrink.measure(planned, examples).worst() > 0.1
  expect shrink.fit(examples, 1, 0.1, 1_000_000, method: :hashing).mapping.output_size == 6144
}

test "the examples count as vectors when hashing's size is planned" {
  expect shrink.fit(ten_tagged(1_000_000), 1, 0.1, vector_count: each(0, 2), risk: 1e-20).mapping
    == shrink.fit(ten_tagged(1_000_000)[..1], 1, 0.1, vector_count: 10, risk: 1e-20).mapping
}
