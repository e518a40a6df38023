// Shrinks three kinds of made-up data, each with 100,000 coordinates, and then follows a vector
// through its updates without ever storing it.

import random
import shrink { Vector }

const size = 100_000

// Counts, such as those of the words in a document, where most of them may be zero.
fn random_counts(edit rng: random.Rng, draws: Size) -> Vector<Int> {
  var counts = List.filled(size, 0)
  for _ in 0..draws { counts[rng.below(size)] += 1 }
  Vector.dense(counts)
}

fn percent(fraction: F64) -> Text { "{(100.0 * fraction).to_fixed(1)}%" }

fn show_choice(edit rng: random.Rng, name: Str, draws: Size) {
  examples = List.filled_by(10, _ => random_counts(edit rng, draws))
  fit = shrink.fit(examples, seed: 7, tolerance: 0.1, vector_count: 1000)
  mapping = fit.mapping
  Console.print(
    "{name}: {mapping.method} to {mapping.output_size} numbers, off by at most {percent(fit.distortion.worst())}"
  )

  // These two weren't among the examples.
  a = random_counts(edit rng, draws)
  b = random_counts(edit rng, draws)
  estimate = mapping.project(a).distance(mapping.project(b))
  Console.print(
    "  a new distance of {a.distance(b).to_fixed(1)} is estimated as {estimate.to_fixed(1)}"
  )
  if not fit.beats_sparse_form() { Console.print("  but the sparse form takes less room") }
}

fn show_updates() {
  mapping = shrink.Mapping(:hashing, 7, size, shrink.size_for(0.1, 1000))
  var sketch = mapping.zero<Int>()
  for (index, change) in [(12, 5), (99_000, 4), (12, -2)] {
    mapping.update(edit sketch, index, change)
  }

  Console.print("After three updates, a length of 5 is estimated as {sketch.length().to_fixed(1)}")

  other = shrink.Mapping(:hashing, 8, size, mapping.output_size).zero<Int>()
  _ = sketch.distance(other) catch problem { Console.print("With another seed: {problem}") }
}

fn main() {
  var rng = random.new(1)
  show_choice(edit rng, "Tags", 10)
  show_choice(edit rng, "Documents", 1500)
  show_choice(edit rng, "Histograms", 200_000)
  show_updates()

  short = [Vector<Int>.dense([3, 1, 4, 1, 5])]
  _ = shrink.fit(short, seed: 7, tolerance: 0.1) catch problem {
    Console.print("Short vectors: {problem}")
  }
}
