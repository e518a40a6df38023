// The planned size is seldom too small, so these start from one that is.

fn request(tolerance: F64) -> Request {
  Request { goal: Goal { tolerance, vector_count: 6, risk: 0.01 }, seed: 1, method: :signs }
}

fn examples(size: Size) -> List<Vector<Int>> {
  List.filled_by(6, n => Vector.sparse(size, [(n, 3), (n + 1, -2), (n + 3, 1)]))
}

test "a size that misses grows by half, until one is within the tolerance" {
  sizes = [16, 24, 36, 54]
  worst = sizes.map(size => measure(Mapping(:signs, 1, 999, size), examples(999)).worst())
  tolerance = worst[each(0..4)]
  first_to_pass =
    worst.find_where(measured => measured <= tolerance) else panic("one of them passes")
  expect worst[0] > worst[3]
  expect fit_from(16, examples(999), request(tolerance)).mapping.output_size == sizes[first_to_pass]
}

test "after four sizes, it reports the last one's distortion" {
  last = measure(Mapping(:signs, 1, 999, 54), examples(999)).worst()
  expect fit_from(16, examples(999), request(0.001)) fails :too_distorted(worst) and worst == last
}

test "it doesn't grow to a size that saves nothing" {
  expect fit_from(16, examples(36), request(0.001)) fails :saves_nothing(36, 36)
}

test "it doesn't grow beyond the limit on outputs" {
  pair = [Vector.sparse(1 << 50, [(0, 3), (1, -2)])]
  expect fit_from(11_184_811, pair, request(1e-9)) fails :too_many_outputs(16_777_217, 16_777_216)
}
