// Fits ten versions of a picture of a million pixels, and counts the seeds that leave any distance
// among a thousand versions outside the tolerance. It takes minutes, so it isn't in test/.

import shrink { Vector }
import ../test/helpers/checks { ensure }

const side = 1024
const version_count = 1000

// What a version adds to the picture.
fn patch(version: Size, rows: Size, columns: Size) -> List<(Int, Int)> {
  corner = 16 * (version / 64) * side + 16 * (version % 64)
  List.filled_by(rows * columns, at => (corner + at / columns * side + at % columns, 1))
}

fn picture_with(patch: [(Int, Int)]) -> Vector<Int> {
  var pixels = List.filled_by(side * side, index => index % 251 + 1)
  for (index, change) in patch { pixels[index] += change }
  Vector.dense(pixels)
}

fn try_patches(rows: Size, columns: Size) {
  examples = List.filled_by(10, version => picture_with(patch(version, rows, columns)))

  // The picture cancels in each distance, so the patches are measured alone.
  patches = List.filled_by(
    version_count,
    version => Vector.sparse(side * side, patch(version, rows, columns)),
  )

  var miss_count = 0, worst = 0.0
  for seed in 0..100 {
    mapping = shrink.fit(examples, seed, 0.1, vector_count: version_count, risk: 0.01).mapping
    ensure(mapping.output_size == 2338, "the size is the planned one")
    error = shrink.measure(mapping, patches).worst()
    miss_count += Int(error > 0.1)
    worst = max(worst, error)
  }

  Console.print(
    "{rows} by {columns}: {miss_count} seeds miss, and the worst is {worst.to_fixed(3)}"
  )
  ensure(miss_count <= 3, "few seeds miss the tolerance")
}

fn main() {
  for (rows, columns) in [(1, 8), (8, 1), (4, 4)] { try_patches(rows, columns) }
}
