// Measures how well a mapping keeps the distances among some vectors.

part proofs/distortion

import ./coordinate { Coordinate }
import ./mapping { Mapping }
import ./problem { Problem }
import ./vector { Vector }

// Each ratio is an estimated distance divided by the true one, so 1 is perfect.
pub data Distortion { lowest_ratio: F64, highest_ratio: F64, distance_count: Int }

// A distortion, and what it says nothing about: the pairs that differ, yet count as equal.
internal data Survey { distortion: Distortion, skipped_count: Int, skipped_pair: (Int, Int) }

// The largest relative error, in either direction.
pub fn Distortion.worst(self) -> F64 {
  claim is_same(result, 1.0 - @lowest_ratio) or is_same(result, @highest_ratio - 1.0)
  claim every ratio: F64 {
    if @covers(ratio) {
      result.is_nan() or (1.0 - ratio <= result and ratio - 1.0 <= result)
    }
  }

  max(1.0 - @lowest_ratio, @highest_ratio - 1.0)
}

// The distance between examples `a` and `b`, or from `a` to zero if they're the same one.
pub spec fn true_distance<T: Coordinate>(examples: [Vector<T>], a: Int, b: Int) -> F64 {
  require 0 <= b <= a < examples.size

  if a == b { return examples[a].length() }
  examples[a].distance(examples[b]) catch _ { 0.0 }
}

// Whether that distance is measured. It isn't if it's 0, or if it's between two float examples and
// is at most 1e-12 times the length of the longer one.
pub spec fn is_measured<T: Coordinate>(examples: [Vector<T>], a: Int, b: Int) -> Bool {
  require 0 <= b <= a < examples.size

  distance = true_distance(examples, a, b)
  if T.is_whole or a == b { return distance != 0.0 }
  distance != 0.0 and not (distance * 1e12 <= max(examples[a].length(), examples[b].length()))
}

// Whether the two examples differ, yet count as equal.
pub spec fn is_skipped<T: Coordinate>(examples: [Vector<T>], a: Int, b: Int) -> Bool {
  0 <= b < a < examples.size
    and true_distance(examples, a, b) != 0.0
    and not is_measured(examples, a, b)
}

// How many distances are measured, those to zero included.
pub spec fn measured_count<T: Coordinate>(examples: [Vector<T>]) -> Int {
  range_list(0, examples.size).sum(a => measured_from(examples, a, a + 1))
}

pub spec fn skipped_count<T: Coordinate>(examples: [Vector<T>]) -> Int {
  range_list(0, examples.size).sum(a => skipped_from(examples, a, a))
}

// These two count from example `a` to those before `end`.
spec fn measured_from<T: Coordinate>(examples: [Vector<T>], a: Int, end: Int) -> Int {
  range_list(0, end).count(b => 0 <= b <= a < examples.size and is_measured(examples, a, b))
}

spec fn skipped_from<T: Coordinate>(examples: [Vector<T>], a: Int, end: Int) -> Int {
  range_list(0, end).count(b => is_skipped(examples, a, b))
}

// The estimate of a distance that a user would get from their sketches, divided by it.
pub spec fn ratio_of<T: Coordinate>(
  mapping: Mapping,
  examples: [Vector<T>],
  a: Int,
  b: Int,
) -> F64 {
  require 0 <= b <= a < examples.size

  estimate = {
    sketch = mapping.project(examples[a])
    if a == b { sketch.length() } else { sketch.distance(mapping.project(examples[b])) }
  } catch _ {
    0.0
  }

  estimate / true_distance(examples, a, b)
}

// Whether a ratio is between the lowest and the highest. One that's a NaN makes both of those NaNs.
pub spec fn Distortion.covers(self, ratio: F64) -> Bool {
  (@lowest_ratio <= ratio or @lowest_ratio.is_nan())
    and (ratio <= @highest_ratio or @highest_ratio.is_nan())
}

// Whether one of the measured distances among the examples and zero has this ratio.
pub spec fn has_ratio<T: Coordinate>(mapping: Mapping, examples: [Vector<T>], ratio: F64) -> Bool {
  any a in 0..examples.size {
    any b in 0..=a {
      is_measured(examples, a, b) and is_same(ratio_of(mapping, examples, a, b), ratio)
    }
  }
}

pub spec fn is_same(a: F64, b: F64) -> Bool { a == b or (a.is_nan() and b.is_nan()) }

// Whether no measured distance among the examples and zero is off by more than the tolerance.
pub spec fn keeps_distances<T: Coordinate>(
  mapping: Mapping,
  examples: [Vector<T>],
  tolerance: F64,
) -> Bool {
  every a in 0..examples.size {
    every b in 0..=a {
      not is_measured(examples, a, b)
        or (1.0 - ratio_of(mapping, examples, a, b) <= tolerance
          and ratio_of(mapping, examples, a, b) - 1.0 <= tolerance)
    }
  }
}

// Whether the examples all have this size, and a distance among them and zero is measured.
pub spec fn can_measure<T: Coordinate>(examples: [Vector<T>], size: Int) -> Bool {
  (every example in examples { example.size == size }) and any a in 0..examples.size {
    any b in 0..=a { is_measured(examples, a, b) }
  }
}

// Measures the distance between every two examples, and from each one to zero, so the time grows
// with the square of their number. Two examples that count as equal aren't measured against each
// other.
pub fn measure<T: Coordinate>(mapping: Mapping, examples: [Vector<T>]) -> Distortion fails Problem {
  claim succeeds == can_measure(examples, mapping.input_size)

  // No measured distance is distorted more than the result says.
  claim if succeeds {
    every a in 0..examples.size {
      every b in 0..=a {
        not is_measured(examples, a, b) or result.covers(ratio_of(mapping, examples, a, b))
      }
    }
  }

  // Nor does it say more than it found.
  claim if succeeds { has_ratio(mapping, examples, result.lowest_ratio) }
  claim if succeeds {
    result.highest_ratio == 0.0 or has_ratio(mapping, examples, result.highest_ratio)
  }

  claim if succeeds { result.distance_count == measured_count(examples) }

  survey(mapping, examples).distortion
}

// Does the work of `measure`, and also counts the pairs that it skips, and gives the last of them.
internal fn survey<T: Coordinate>(mapping: Mapping, examples: [Vector<T>]) -> Survey fails Problem {
  claim succeeds == can_measure(examples, mapping.input_size)
  claim if succeeds {
    result.distortion.has_recorded(mapping, examples, examples.size, 0)
  }

  claim if succeeds { result.distortion.distance_count == measured_count(examples) }
  claim if succeeds { result.skipped_count == skipped_count(examples) }
  claim if succeeds and result.skipped_count > 0 {
    is_skipped(examples, result.skipped_pair.1, result.skipped_pair.0)
  }

  sketches = examples.map(example => mapping.project(example))
  lengths = examples.map(example => example.length())
  var seen = Distortion { lowest_ratio: F64.infinity(), highest_ratio: 0.0, distance_count: 0 }
  var skipped = 0, skipped_pair = (0, 0)

  for at, example in examples {
    invariant seen.has_recorded(mapping, examples, at, 0)
    invariant seen.distance_count == range_list(0, at).sum(a => measured_from(examples, a, a + 1))
    invariant skipped == range_list(0, at).sum(a => skipped_from(examples, a, a))
    invariant skipped == 0 or is_skipped(examples, skipped_pair.1, skipped_pair.0)

    spec (measured_before, skipped_before) = (seen.distance_count, skipped)
    for other in 0..at {
      invariant seen.has_recorded(mapping, examples, at, other)
      invariant seen.distance_count == measured_before + measured_from(examples, at, other)
      invariant skipped == skipped_before + skipped_from(examples, at, other)
      invariant skipped == 0 or is_skipped(examples, skipped_pair.1, skipped_pair.0)

      (estimate, distance) =
        (sketches[at].distance(sketches[other]), example.distance(examples[other]))
      prove identical(estimate / distance, ratio_of(mapping, examples, at, other))
      is_close = is_only_rounding<T>(distance, max(lengths[at], lengths[other]))

      // So the pairs that are recorded are those that the claims call measured.
      prove is_measured(examples, at, other) == (distance != 0.0 and not is_close)
      if not is_close {
        seen.record(estimate, distance)
      } else if distance != 0.0 {
        skipped += 1
        skipped_pair = (other, at)
      }
    }

    (estimate, length) = (sketches[at].length(), lengths[at])
    prove identical(estimate / length, ratio_of(mapping, examples, at, at))
    seen.record(estimate, length)
  }

  if seen.distance_count == 0 { fail :nothing_to_measure }
  Survey { distortion: seen, skipped_count: skipped, skipped_pair }
}

// A sketch of floats is rounded in proportion to its vector's length, so no size would keep a
// distance that's far smaller. Multiplying the length by 1e-12 instead could underflow.
fn is_only_rounding<T: Coordinate>(distance: F64, longer_length: F64) -> Bool {
  not T.is_whole and distance * 1e12 <= longer_length
}

fn Distortion.record(edit self, estimate: F64, distance: F64) {
  claim if distance == 0.0 { identical(self, old self) } else { @covers(estimate / distance) }
  claim every ratio: F64 {
    if (old self).covers(ratio) { @covers(ratio) }
  }

  claim is_same(@lowest_ratio, old @lowest_ratio) or is_same(@lowest_ratio, estimate / distance)
  claim is_same(@highest_ratio, old @highest_ratio) or is_same(@highest_ratio, estimate / distance)
  claim @distance_count == old @distance_count + Int(distance != 0.0)

  // Equal vectors have equal sketches, and no ratio.
  if distance == 0.0 { return }

  ratio = estimate / distance
  @lowest_ratio = min(@lowest_ratio, ratio)
  @highest_ratio = max(@highest_ratio, ratio)
  @distance_count += 1
}
