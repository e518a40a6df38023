import shrink { Method, Vector }
import ./cases { Density, whole_numbers }
import ./model

fn examples_with(size: Size, nonzeros: Size) -> List<Vector<Int>> {
  List.filled_by(
    4,
    n => Vector.sparse(
      size,
      List.filled_by(nonzeros, at => ((at * 7 + n) % size, 1 + (at * n) % 5)),
    ),
  )
}

test "the method follows how sparse the examples are" {
  (nonzeros, method) = each((5, Method.signs), (100, Method.hashing), (5000, Method.hadamard))
  fit = shrink.fit(examples_with(10_000, nonzeros), seed: 1, tolerance: 0.2)
  expect fit.mapping.method == method and fit.mean_nonzeros == F64(nonzeros)
  expect fit.mapping.output_size == shrink.size_for(0.2, 4) and fit.mapping.seed == 1
  expect fit.beats_sparse_form() == (nonzeros == 5000)
}

test "the examples' distances are within the tolerance, by the model" (
  seed: Int,
  density: Density,
  method: Method?,
) {
  points =
    List.filled_by(3, n => whole_numbers(400, if n == 0 { :half } else { density }, seed ^ n))
  fit = shrink.fit(points.map(point => Vector.dense(point)), seed, 0.5, method: method)
  ratios = model.ratios(fit.mapping, points + [List.filled(400, 0)])
  expect ratios.all(ratio => 0.5 <= ratio <= 1.5)
  expect fit.distortion.lowest_ratio.is_near(ratios[0], 1e-12)
  expect fit.distortion.highest_ratio.is_near(ratios[ratios.size - 1], 1e-12)
  expect method is none or method == fit.mapping.method
}

test "the size allows for all the vectors that will be compared" {
  examples = examples_with(10_000, 5)
  expect shrink.fit(examples, 1, 0.2, vector_count: 5000, risk: 0.001).mapping.output_size
    == shrink.size_for(0.2, 5000, 0.001)
  expect shrink.fit(examples, 1, 0.2, vector_count: 2).mapping.output_size
    == shrink.size_for(0.2, 4)
}

test "a size that saves nothing is reported" {
  needed = shrink.size_for(0.2, 4)
  expect shrink.fit(examples_with(needed + 1, 5), 1, 0.2) succeeds
  expect shrink.fit(examples_with(needed, 5), 1, 0.2) fails :saves_nothing(size, input_size)
    and size == needed
    and input_size == needed
  expect shrink.fit(examples_with(1 << 56, 5), 1, 1e-300) fails :saves_nothing(_, _)
}

test "examples that differ by less than rounding does are reported" {
  a = Vector.sparse(1 << 40, [(0, 1e20), (1, 1.0)])
  b = Vector.sparse(1 << 40, [(0, 1e20), (1, 2.0)])
  expect shrink.fit([a, b], 1, 0.3) fails :too_distorted(worst) and worst == 1.0
}

test "large whole numbers that are close are told apart" {
  a = Vector.sparse(1 << 40, [(0, 1 << 62), (1, 1)])
  b = Vector.sparse(1 << 40, [(0, 1 << 62), (1, 2)])
  expect shrink.fit([a, b], 1, 0.3).distortion.worst() < 1e-9
}

test "examples that show nothing are refused" {
  none_at_all = List<Vector<Int>>()
  expect shrink.fit(none_at_all, 1, 0.2, vector_count: each(0, 9)) fails :nothing_to_measure
  expect shrink.fit(examples_with(10_000, 0), 1, 0.2) fails :nothing_to_measure
  expect shrink.fit(examples_with(9, 1) + examples_with(10_000, 1), 1, 0.2) fails :wrong_size(
    9,
    10_000,
  )
  expect shrink.fit(examples_with(10_000, 1), 1, 10.0) fails :bad_tolerance(_)
}
