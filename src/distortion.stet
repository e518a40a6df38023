// Measures how well a mapping keeps the distances among some vectors.

import ./coordinate { Coordinate }
import ./mapping { Mapping }
import ./problem { Problem }
import ./vector { Vector }

// Each ratio is an estimated distance divided by the true one, so 1 is perfect.
pub data Distortion { lowest_ratio: F64, highest_ratio: F64, distance_count: Int }

// The largest relative error, in either direction.
pub fn Distortion.worst(self) -> F64 { max(1.0 - @lowest_ratio, @highest_ratio - 1.0) }

// Measures the distance between every two examples, and from each one to zero, so the time grows
// with the square of their number.
pub fn measure<T: Coordinate>(mapping: Mapping, examples: [Vector<T>]) -> Distortion fails Problem {
  sketches = examples.map(example => mapping.project(example))
  var seen = Distortion { lowest_ratio: F64.infinity(), highest_ratio: 0.0, distance_count: 0 }
  for at, example in examples {
    seen.record(sketches[at].length(), example.length())
    for other in 0..at {
      seen.record(sketches[at].distance(sketches[other]), example.distance(examples[other]))
    }
  }

  if seen.distance_count == 0 { fail :nothing_to_measure }
  seen
}

fn Distortion.record(edit self, estimate: F64, distance: F64) {
  // Equal vectors have equal sketches, and no ratio.
  if distance == 0.0 { return }

  ratio = estimate / distance
  @lowest_ratio = min(@lowest_ratio, ratio)
  @highest_ratio = max(@highest_ratio, ratio)
  @distance_count += 1
}
