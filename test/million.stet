// Fits each method to vectors of a million coordinates, and checks the package's promises on two
// vectors that weren't among the examples.

import random
import shrink { Method, Vector }
import ./helpers/checks { ensure }

const size = 1_000_000

fn random_values(edit rng: random.Rng, draws: Size) -> List<Int> {
  var values = List.filled(size, 0)
  for _ in 0..draws { values[rng.below(size)] += rng.between(-1000, 1000) }
  values
}

fn sparse_form(values: [Int]) -> Vector<Int> {
  Vector.sparse(
    size,
    List.filled_by(size, index => (index, values[index])).filter(entry => entry.1 != 0),
  )
}

fn try_density(draws: Size, method: Method) {
  var rng = random.new(draws)
  examples = List.filled_by(8, _ => Vector.dense(random_values(edit rng, draws)))
  start = Clock.monotonic()
  fit = shrink.fit(examples, seed: 1, tolerance: 0.1, vector_count: 1000)
  Console.print(
    "{fit.mapping.method}: off by {fit.distortion.worst()}, in {Clock.monotonic() - start}"
  )
  mapping = fit.mapping
  ensure(mapping.method == method and mapping.output_size == 2338, "the choice follows the data")

  a = random_values(edit rng, draws)
  b = random_values(edit rng, draws)
  (vector_a, vector_b) = (Vector.dense(a), sparse_form(b))
  (sketch_a, sketch_b) = (mapping.project(vector_a), mapping.project(vector_b))
  ratio = sketch_a.distance(sketch_b) / vector_a.distance(vector_b)
  ensure(0.9 <= ratio <= 1.1, "a new distance is within the tolerance")

  sum = mapping.project(Vector.dense(List.filled_by(size, index => a[index] + b[index])))
  ensure(sketch_a.plus(sketch_b).unscaled() == sum.unscaled(), "projections add up")
  ensure(mapping.project(sparse_form(a)).unscaled() == sketch_a.unscaled(), "the forms agree")

  var updated = sketch_a, changed = a
  for _ in 0..1000 {
    index = rng.below(size)
    changed[index] += 3
    mapping.update(edit updated, index, 3)
  }

  ensure(updated.unscaled() == mapping.project(Vector.dense(changed)).unscaled(), "updates agree")
}

fn main() {
  try_density(20, :signs)
  try_density(5000, :hashing)
  try_density(2_000_000, :shuffled_hadamard)
}
