import shrink { Mapping, Method, Vector }
import ./helpers/generated_inputs { Density, whole_numbers }
import ./model

fn examples_with(size: Size, nonzeros: Size) -> List<Vector<Int>> {
  List.filled_by(
    4,
    n => Vector.sparse(
      size,
      List.filled_by(nonzeros, at => ((at * 7 + n) % size, 1 + (at * n) % 5)),
    ),
  )
}

test "the method follows how sparse the examples are" {
  (nonzeros, method) =
    each((5, Method.signs), (100, Method.hashing), (5000, Method.shuffled_hadamard))
  fit = shrink.fit(examples_with(10_000, nonzeros), seed: 1, tolerance: 0.2)
  expect fit.mapping.method == method and fit.mean_nonzeros == F64(nonzeros)
  expect fit.mapping.output_size == shrink.size_for(0.2, 4) and fit.mapping.seed == 1
  expect fit.beats_sparse_form() == (nonzeros == 5000)
}

// Going by the least, the largest, the middle, the first or the last count gets some of these
// wrong.
test "the method follows the mean number of nonzeros, in any order" {
  (counts, mean, method) = each(
    ([2, 90, 4], 32.0, Method.signs),
    ([2, 90, 5], 97.0 / 3.0, Method.hashing),
    ([2, 3000, 1], 1001.0, Method.shuffled_hadamard),
    ([0, 1200, 0], 400.0, Method.hashing),
    ([40, 1, 40], 27.0, Method.signs),
  )
  examples = counts.map(count => examples_with(10_000, count)[0])
  fit = shrink.fit(examples, seed: 1, tolerance: 0.2)
  expect fit.mapping.method == method and fit.mean_nonzeros == mean
}

// At this risk the planned size often misses. A hundred nonzeros in 1,000 coordinates are hashed at
// that size, and are too many to hash at the larger ones.
test "a fit gives the first size that's within the tolerance, with its method and the same seed" {
  set_time_limit(120s)
  expect shrink.size_for(0.1, 1, risk: 0.999) == 89
  given = each(none, some(Method.signs), some(Method.hashing), some(Method.hadamard))
  plans: List<(Int, Method)> = [
    (89, :hashing),
    (134, :shuffled_hadamard),
    (201, :shuffled_hadamard),
    (302, :shuffled_hadamard),
  ]
  points = [List.filled_by(1000, index => if index % 10 == 0 { 1 + index % 7 } else { 0 })]
  var grown_count = 0
  for seed in 0..30 {
    candidates = plans.map(((size, method)) => Mapping(given else method, seed, 1000, size))
    expected = candidates.first_where(
      mapping => model.ratios(mapping, points + [List.filled(1000, 0)])
        .all(ratio => 0.9 <= ratio <= 1.1)
    ) else panic("one of four sizes is enough for these seeds")
    fit = shrink.fit([Vector.dense(points[0])], seed, 0.1, risk: 0.999, method: given)
    expect fit.mapping == expected
    grown_count += Int(fit.mapping.output_size > 89)
  }

  expect grown_count > 0
}

test "the examples' distances are within the tolerance, by the model" (
  seed: Int,
  density: Density,
  method: Method?,
) {
  points =
    List.filled_by(3, n => whole_numbers(400, if n == 0 { :half } else { density }, seed ^ n))
  fit = shrink.fit(points.map(point => Vector.dense(point)), seed, 0.5, method: method)
  ratios = model.ratios(fit.mapping, points + [List.filled(400, 0)])
  expect ratios.all(ratio => 0.5 <= ratio <= 1.5)
  expect fit.distortion.lowest_ratio.is_near(ratios[0], 1e-12)
  expect fit.distortion.highest_ratio.is_near(ratios[ratios.size - 1], 1e-12)
  expect method is none or method == fit.mapping.method
}

test "the size allows for all the vectors that will be compared" {
  examples = examples_with(10_000, 5)
  expect shrink.fit(examples, 1, 0.2, vector_count: 5000, risk: 0.001).mapping.output_size
    == shrink.size_for(0.2, 5000, 0.001)
  expect shrink.fit(examples, 1, 0.2, vector_count: 2).mapping.output_size
    == shrink.size_for(0.2, 4)
}

test "a sketch beats the sparse form only with fewer than two numbers for each nonzero" {
  expect shrink.size_for(0.5, 20) == 152
  (nonzeros, is_shorter) = each((76, false), (77, true))
  fit = shrink.fit(examples_with(10_000, nonzeros), 1, 0.5, vector_count: 20)
  expect fit.mapping.output_size == 152 and fit.beats_sparse_form() == is_shorter
}

test "a size that saves nothing is reported" {
  needed = shrink.size_for(0.2, 4)
  expect shrink.fit(examples_with(needed + 1, 5), 1, 0.2) succeeds
  expect shrink.fit(examples_with(needed, 5), 1, 0.2) fails :saves_nothing(size, input_size)
    and size == needed
    and input_size == needed
  expect shrink.fit(examples_with(1 << 56, 5), 1, 1e-300) fails :saves_nothing(_, _)
}

test "examples that show nothing are refused" {
  none_at_all = List<Vector<Int>>()
  expect shrink.fit(none_at_all, 1, 0.2, vector_count: each(0, 9)) fails :nothing_to_measure
  expect shrink.fit(examples_with(10_000, 0), 1, 0.2) fails :nothing_to_measure
  expect shrink.fit(examples_with(9, 1) + examples_with(10_000, 1), 1, 0.2) fails :wrong_size(
    9,
    10_000,
  )
  expect shrink.fit(examples_with(10_000, 1), 1, 10.0) fails :bad_tolerance(_)
}

test "a fit checks its tolerance, its risk, the sizes, the saving and the zeros, in that order" {
  uneven = [Vector.sparse(5, [(0, 1)]), Vector.sparse(6, [(0, 1)])]
  expect shrink.fit(uneven, 1, 2.0, risk: 2.0) fails :bad_tolerance(_)
  expect shrink.fit(uneven, 1, 0.1, risk: 2.0) fails :bad_risk(_)
  expect shrink.fit(uneven, 1, 0.1) fails :wrong_size(5, 6)
  expect shrink.fit([Vector<Int>.sparse(5, [])], 1, 0.1) fails :saves_nothing(673, 5)
  expect shrink.fit([Vector<Int>.sparse(10_000, [])], 1, 0.1) fails :nothing_to_measure
}
