// Maps long vectors to short ones by a random projection that roughly keeps their distances.

pub module

import ./src/collection
import ./src/collisions
import ./src/coordinate
import ./src/distortion
import ./src/fitting
import ./src/mapping
import ./src/planning { Goal }
import ./src/problem
import ./src/search
import ./src/sketch
import ./src/vector

pub trait Coordinate = coordinate.Coordinate
pub type Problem = problem.Problem
pub type Vector<T: Coordinate> = vector.Vector<T>
pub type Method = mapping.Method
pub type Mapping = mapping.Mapping
pub type Sketch<T: Coordinate> = sketch.Sketch<T>
pub type Distortion = distortion.Distortion
pub type Fit = fitting.Fit
pub type Collection<T: Coordinate> = collection.Collection<T>
pub type Neighbor = search.Neighbor
pub type Pair = search.Pair

pub const default_risk = 0.01

// Chooses a mapping that keeps the distances among the examples, and their lengths, within
// `tolerance`: 0.1 allows 90% to 110%. It leaves out the pairs that `measure` does, and fails if
// more of those differ than it measures distances. If the examples are a sample, give
// `vector_count`, the number of vectors that you'll compare in all. The method follows how sparse
// they are, unless you give one. `risk` is the chance that those other vectors miss the tolerance.
// That's a theorem for `:signs`, and `:hadamard` can miss far more often. README.md says what's
// known of each method, and when `:hashing` gets more outputs than `size_for` gives.
pub fn fit<T: Coordinate>(
  examples: [Vector<T>],
  seed: Int,
  tolerance: F64,
  vector_count: Size = 0,
  risk: F64 = default_risk,
  method: Method? = none,
) -> Fit fails Problem {
  claim if succeeds {
    identical(result.distortion, measure(result.mapping, examples))
  }

  claim if succeeds {
    1.0 - result.distortion.lowest_ratio <= tolerance
      and result.distortion.highest_ratio - 1.0 <= tolerance
  }

  claim if succeeds {
    distortion.keeps_distances(result.mapping, examples, tolerance)
  }

  claim if succeeds {
    distortion.skipped_count(examples) <= distortion.measured_count(examples)
  }

  // Hashing keeps to the risk on vectors that differ only in where a single 1 is.
  spec goal = Goal { tolerance, vector_count: max(vector_count, examples.size), risk }
  claim if succeeds and result.mapping.method is :hashing {
    collisions.keeps_risk(goal, result.mapping.output_size)
  }

  // It gives the first of four sizes that's enough, and fails only if there's none, or if it
  // skips too many pairs.
  spec request = fitting.Request { goal, seed, method }
  claim if size_for(tolerance, max(vector_count, examples.size), risk) returns planned {
    succeeds
        == (fitting.has_a_fit(examples, request, planned)
          and distortion.skipped_count(examples) <= distortion.measured_count(examples))
      and if succeeds {
        fitting.is_first_fit(examples, request, planned, result.mapping)
      }
  }

  claim if succeeds {
    result.mapping.seed == seed and (method is none or method == result.mapping.method)
  }

  claim if succeeds {
    every example in examples { result.mapping.output_size < example.size }
  }

  // The examples are among the vectors, however few the caller counts.
  wanted = Goal { tolerance, vector_count: max(vector_count, examples.size), risk }
  fitting.fit(examples, fitting.Request { goal: wanted, seed, method })
}

// The size at which, with random signs, every distance among `vector_count` vectors is within
// `tolerance`, for all but the fraction `risk` of seeds. It doesn't depend on how long they are.
pub fn size_for(tolerance: F64, vector_count: Size, risk: F64 = default_risk) -> Int fails Problem {
  Goal { tolerance, vector_count, risk }.usual_size()
}

// Measures how a mapping distorts the distance between every two examples, and from each to zero.
// It leaves out two that count as equal, which floats do if their distance is at most 1e-12 times
// the length of the longer one.
pub fn measure<T: Coordinate>(mapping: Mapping, examples: [Vector<T>]) -> Distortion fails Problem {
  distortion.measure(mapping, examples)
}
