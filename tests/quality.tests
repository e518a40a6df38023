// A matrix could be linear and still useless. These check, over many fixed seeds, that each method
// keeps distances as a random matrix should.

import shrink { Mapping, Method, Vector }

const size = 1024
const seed_count = 300

// Flat vectors and short aligned runs are the Hadamard transform's hard cases, and a pair is
// hashing's.
type Pattern = pair | run | strided | flat | decaying

fn vector_of(pattern: Pattern) -> Vector<F64> {
  Vector.dense(List.filled_by(size, index => match pattern {
    :pair => F64(Int(index == 5 or index == 700))
    :run => F64(Int(index < 8))
    :strided => F64(Int(index % 64 == 0))
    :flat => 1.0
    :decaying => 1.0 / F64(index + 1)
  }))
}

test "squared lengths are right on average, and vary no more than theory says" {
  set_time_limit(120s)
  (method, vector) = (each(Method.all), vector_of(each(Pattern.all)))
  errors = List.filled_by(
    seed_count,
    seed => (Mapping(method, seed, size, 50).project(vector).length() / vector.length()).powi(2)
      - 1.0,
  )

  // The variance is at most 2 / 50. Both limits allow about four standard errors of 300 samples.
  expect (errors.sum() / F64(seed_count)).abs() < 0.05
  expect errors.sum(error => error * error) / F64(seed_count) < 1.5 * 2.0 / 50.0
}

test "at the planned size, no more seeds miss the tolerance than the risk allows" {
  set_time_limit(120s)
  (method, vector) = (each(Method.all), vector_of(each(Pattern.all)))
  output_size = shrink.size_for(0.2, 1, 0.05)
  distortions = List.filled_by(
    seed_count,
    seed => shrink.measure(Mapping(method, seed, size, output_size), [vector]).worst(),
  )
  expect distortions.count(worst => worst > 0.2) <= seed_count / 20
}

// One vector says little about the rare misses that add up over many pairs. `:hadamard` is
// left out because it's known to miss, as README.md says.
test "the methods that a fit chooses keep to the risk over all the distances among many vectors" {
  set_time_limit(120s)
  (method, run) = (each(Method.signs, Method.hashing, Method.shuffled_hadamard), each(1, 4, 8))
  vectors = List.filled_by(
    100,
    n => Vector.sparse(1 << 16, List.filled_by(run, at => (n * 997 % 8192 * run + at, 1.0))),
  )
  output_size = shrink.size_for(0.2, vectors.size, 0.01)
  distortions = List.filled_by(
    100,
    seed => shrink.measure(Mapping(method, seed, 1 << 16, output_size), vectors).worst(),
  )
  expect distortions.count(worst => worst > 0.2) <= 1
}

// slow/pictures.stet does this with a larger picture, a thousand versions and a tolerance of 0.1.
test "a fit to versions of a picture keeps to the risk on its other versions" {
  set_time_limit(120s)
  (rows, columns) = each((1, 8), (8, 1), (4, 4))
  patches = List.filled_by(
    256,
    n => List.filled_by(
      rows * columns,
      at => ((8 * (n / 16) + at / columns) * 128 + 8 * (n % 16) + at % columns, 1),
    ),
  )
  examples = patches[..2].map(patch => {
    var pixels = List.filled_by(128 * 128, index => index % 251 + 1)
    for (index, change) in patch { pixels[index] += change }
    Vector.dense(pixels)
  })

  // The picture cancels in each distance, so the patches are measured alone.
  differences = patches.map(patch => Vector.sparse(128 * 128, patch))
  distortions = List.filled_by(25, seed => {
    mapping = shrink.fit(examples, seed, 0.2, vector_count: patches.size).mapping
    shrink.measure(mapping, differences).worst()
  })

  expect distortions.count(worst => worst > 0.2) == 0
}

type Side = Int where 1 <= it <= 8
type Power = Int where 0 <= it <= 11

// Some of the pixels in a box, anywhere in a picture of any width.
data Patch { rows: Side, columns: Side, holes: u64, width_power: Power, margin: u8, corner: u16 }

fn Patch.entries(self) -> List<(Int, Int)> {
  width = (8 << @width_power) + Int(@margin)
  List.filled_by(
    @rows * @columns,
    at => (
      Int(@corner) + at / @columns * width + at % @columns,
      Int(at == 0 or (@holes >> at) & 1 == 0),
    ),
  )
}

// A miss is too rare to look for in each drawn case, but its cause isn't. An estimate is the mean
// of the outputs' squares, so it's unsteady if a few outputs hold most of the length. The mean
// fourth power shows that. With random signs it's at most 3 times the squared mean square, give or
// take 0.1 at this size.
test "the mapping for dense data spreads any small patch over its outputs as random signs do" (
  patch: Patch,
  first_seed: Int,
) {
  dense = Vector.dense(List.filled(4000, 1))
  method = shrink.fit([dense], 1, 0.1, vector_count: 1000).mapping.method
  vector = Vector.sparse(1 << 18, patch.entries())
  fourth_powers = List.filled_by(24, n => {
    sketch = Mapping(method, first_seed ^ n, 1 << 18, 2338).project(vector)
    squares = sketch.unscaled().map(value => F64(value * value))
    2338.0 * squares.sum(square => square * square) / squares.sum().powi(2)
  })

  expect fourth_powers.count(power => power > 3.75) <= 1
}
