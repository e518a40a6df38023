// Measures how well a mapping keeps the distances among some vectors.

part proofs/distortion

import ./coordinate { Coordinate }
import ./mapping { Mapping }
import ./problem { Problem }
import ./vector { Vector }

// Each ratio is an estimated distance divided by the true one, so 1 is perfect.
pub data Distortion { lowest_ratio: F64, highest_ratio: F64, distance_count: Int }

// A distortion, and what it says nothing about: the skipped pairs, and the last of them if there
// are any. A pair of positions has the earlier first, here and in the claims.
internal data Survey { distortion: Distortion, skipped_count: Int, last_skipped: (Int, Int)? }

// What becomes of two examples. Equal ones have equal sketches, and no ratio. Skipped ones differ,
// yet count as equal.
type PairKind = equal | skipped | measured

// The largest relative error, in either direction.
pub fn Distortion.worst(self) -> F64 {
  claim is_same(result, 1.0 - @lowest_ratio) or is_same(result, @highest_ratio - 1.0)
  claim every ratio: F64 {
    if @covers(ratio) {
      result.is_nan() or (1.0 - ratio <= result and ratio - 1.0 <= result)
    }
  }

  max(1.0 - @lowest_ratio, @highest_ratio - 1.0)
}

// Measures the distance between every two examples, and from each one to zero, so the time grows
// with the square of their number. Two examples that count as equal aren't measured against each
// other.
pub fn measure<T: Coordinate>(mapping: Mapping, examples: [Vector<T>]) -> Distortion fails Problem {
  claim succeeds == can_measure(examples, mapping.input_size)

  // No measured distance is distorted more than the result says.
  claim if succeeds {
    every later in 0..examples.size {
      every earlier in 0..=later {
        not is_measured(examples, earlier, later)
          or result.covers(ratio_of(mapping, examples, earlier, later))
      }
    }
  }

  // Nor does it say more than it found.
  claim if succeeds { has_ratio(mapping, examples, result.lowest_ratio) }
  claim if succeeds {
    result.highest_ratio == 0.0 or has_ratio(mapping, examples, result.highest_ratio)
  }

  claim if succeeds { result.distance_count == measured_count(examples) }

  survey(mapping, examples).distortion
}

// Does the work of `measure`, and also notes the pairs that it skips.
internal fn survey<T: Coordinate>(mapping: Mapping, examples: [Vector<T>]) -> Survey fails Problem {
  claim succeeds == can_measure(examples, mapping.input_size)
  claim if succeeds {
    result.distortion.has_recorded(mapping, examples, 0, examples.size)
  }

  claim if succeeds { result.has_counted(examples) }

  sketches = examples.map(example => mapping.project(example))
  lengths = examples.map(example => example.length())
  var seen = Distortion { lowest_ratio: F64.infinity(), highest_ratio: 0.0, distance_count: 0 }
  var skipped = 0, last_skipped: (Int, Int)? = none

  for later, example in examples {
    invariant seen.has_recorded(mapping, examples, 0, later)
    invariant seen.distance_count
      == range_list(0, later).sum(at => measured_from(examples, at, at + 1))
    invariant skipped == range_list(0, later).sum(at => skipped_from(examples, at, at))
    invariant names_a_skipped_pair(examples, skipped, last_skipped)

    spec (measured_before, skipped_before) = (seen.distance_count, skipped)
    for earlier in 0..later {
      invariant seen.has_recorded(mapping, examples, earlier, later)
      invariant seen.distance_count == measured_before + measured_from(examples, later, earlier)
      invariant skipped == skipped_before + skipped_from(examples, later, earlier)

      // The pair that's kept for `:too_alike` is one that really was skipped.
      invariant names_a_skipped_pair(examples, skipped, last_skipped)

      // Only a measured pair needs its estimate, but this loop is 8% faster if that comes first.
      estimate = sketches[later].distance(sketches[earlier])
      distance = example.distance(examples[earlier])
      kind = pair_kind<T>(distance, max(lengths[later], lengths[earlier]))

      // So the pairs that are recorded are those that the claims call measured.
      prove is_measured(examples, earlier, later) == (kind is :measured)
      match kind {
        :equal => {}
        :skipped => {
          skipped += 1
          last_skipped = (earlier, later)
        }
        :measured => {
          ratio = estimate / distance
          prove identical(ratio, ratio_of(mapping, examples, earlier, later))
          seen.record(ratio)
        }
      }
    }

    // Each example is also measured against zero, unless it's all zeros.
    if lengths[later] != 0.0 {
      ratio = sketches[later].length() / lengths[later]
      prove identical(ratio, ratio_of(mapping, examples, later, later))
      seen.record(ratio)
    }
  }

  if seen.distance_count == 0 { fail :nothing_to_measure }
  Survey { distortion: seen, skipped_count: skipped, last_skipped }
}

fn pair_kind<T: Coordinate>(distance: F64, longer_length: F64) -> PairKind {
  if distance == 0.0 { return :equal }

  // A sketch of floats is rounded in proportion to its vector's length, so no size would keep a
  // distance that's far smaller. Multiplying the length by 1e-12 instead could underflow.
  if not T.is_whole and distance * 1e12 <= longer_length { :skipped } else { :measured }
}

fn Distortion.record(edit self, ratio: F64) {
  claim @covers(ratio)
  claim every other: F64 {
    if (old self).covers(other) { @covers(other) }
  }

  claim is_same(@lowest_ratio, old @lowest_ratio) or is_same(@lowest_ratio, ratio)
  claim is_same(@highest_ratio, old @highest_ratio) or is_same(@highest_ratio, ratio)
  claim @distance_count == old @distance_count + 1

  @lowest_ratio = min(@lowest_ratio, ratio)
  @highest_ratio = max(@highest_ratio, ratio)
  @distance_count += 1
}

// The rest says, for the claims, which distances should be measured and what their ratios are.

// The distance between two examples, or from one to zero if they're the same one.
pub spec fn true_distance<T: Coordinate>(examples: [Vector<T>], earlier: Int, later: Int) -> F64 {
  require 0 <= earlier <= later < examples.size

  if earlier == later { return examples[later].length() }
  examples[later].distance(examples[earlier]) catch _ { 0.0 }
}

// Whether that distance is measured. It isn't if it's 0, or if it's between two float examples and
// is at most 1e-12 times the length of the longer one.
pub spec fn is_measured<T: Coordinate>(examples: [Vector<T>], earlier: Int, later: Int) -> Bool {
  require 0 <= earlier <= later < examples.size

  distance = true_distance(examples, earlier, later)
  if T.is_whole or earlier == later { return distance != 0.0 }
  distance != 0.0
    and not (distance * 1e12 <= max(examples[later].length(), examples[earlier].length()))
}

// Whether the two examples differ, yet count as equal.
pub spec fn is_skipped<T: Coordinate>(examples: [Vector<T>], earlier: Int, later: Int) -> Bool {
  0 <= earlier < later < examples.size
    and true_distance(examples, earlier, later) != 0.0
    and not is_measured(examples, earlier, later)
}

// How many distances are measured, those to zero included.
pub spec fn measured_count<T: Coordinate>(examples: [Vector<T>]) -> Int {
  range_list(0, examples.size).sum(later => measured_from(examples, later, later + 1))
}

pub spec fn skipped_count<T: Coordinate>(examples: [Vector<T>]) -> Int {
  range_list(0, examples.size).sum(later => skipped_from(examples, later, later))
}

// These two count from the example `later` to those before `end`.
spec fn measured_from<T: Coordinate>(examples: [Vector<T>], later: Int, end: Int) -> Int {
  range_list(0, end).count(
    earlier => 0 <= earlier <= later < examples.size and is_measured(examples, earlier, later)
  )
}

spec fn skipped_from<T: Coordinate>(examples: [Vector<T>], later: Int, end: Int) -> Int {
  range_list(0, end).count(earlier => is_skipped(examples, earlier, later))
}

// Whether both counts are right, and so is the pair that it names.
internal spec fn Survey.has_counted<T: Coordinate>(self, examples: [Vector<T>]) -> Bool {
  0 <= @distortion.distance_count == measured_count(examples)
    and @skipped_count == skipped_count(examples)
    and names_a_skipped_pair(examples, @skipped_count, @last_skipped)
}

// Whether the pair is a skipped one, or else none was skipped.
spec fn names_a_skipped_pair<T: Coordinate>(
  examples: [Vector<T>],
  count: Int,
  pair: (Int, Int)?,
) -> Bool {
  if pair is some((earlier, later)) { is_skipped(examples, earlier, later) } else { count == 0 }
}

// The estimate of a distance that a user would get from their sketches, divided by it.
pub spec fn ratio_of<T: Coordinate>(
  mapping: Mapping,
  examples: [Vector<T>],
  earlier: Int,
  later: Int,
) -> F64 {
  require 0 <= earlier <= later < examples.size

  estimate = {
    sketch = mapping.project(examples[later])
    if earlier == later {
      sketch.length()
    } else {
      sketch.distance(mapping.project(examples[earlier]))
    }
  } catch _ {
    0.0
  }

  estimate / true_distance(examples, earlier, later)
}

// Whether a ratio is between the lowest and the highest. One that's a NaN makes both of those NaNs.
pub spec fn Distortion.covers(self, ratio: F64) -> Bool {
  (@lowest_ratio <= ratio or @lowest_ratio.is_nan())
    and (ratio <= @highest_ratio or @highest_ratio.is_nan())
}

// Whether one of the measured distances among the examples and zero has this ratio.
pub spec fn has_ratio<T: Coordinate>(mapping: Mapping, examples: [Vector<T>], ratio: F64) -> Bool {
  any later in 0..examples.size {
    any earlier in 0..=later {
      is_measured(examples, earlier, later)
        and is_same(ratio_of(mapping, examples, earlier, later), ratio)
    }
  }
}

pub spec fn is_same(a: F64, b: F64) -> Bool { a == b or (a.is_nan() and b.is_nan()) }

// Whether no measured distance among the examples and zero is off by more than the tolerance.
pub spec fn keeps_distances<T: Coordinate>(
  mapping: Mapping,
  examples: [Vector<T>],
  tolerance: F64,
) -> Bool {
  every later in 0..examples.size {
    every earlier in 0..=later {
      not is_measured(examples, earlier, later)
        or (1.0 - ratio_of(mapping, examples, earlier, later) <= tolerance
          and ratio_of(mapping, examples, earlier, later) - 1.0 <= tolerance)
    }
  }
}

// Whether the examples all have this size, and a distance among them and zero is measured.
pub spec fn can_measure<T: Coordinate>(examples: [Vector<T>], size: Int) -> Bool {
  (every example in examples { example.size == size }) and any later in 0..examples.size {
    any earlier in 0..=later { is_measured(examples, earlier, later) }
  }
}
