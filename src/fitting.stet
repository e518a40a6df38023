// Finds a mapping that's within a tolerance on some examples.

import ./collisions
import ./coordinate { Coordinate }
import ./distortion {
  Distortion, Survey, can_measure, is_skipped, keeps_distances, measure, measured_count,
  skipped_count, survey,
}
import ./mapping { Mapping, Method }
import ./planning { Goal }
import ./problem { Problem }
import ./vector { Vector }

pub data Fit { mapping: Mapping, distortion: Distortion, mean_nonzeros: F64 }

// Whether a sketch also takes less room than the average example does in sparse form, at two
// numbers for each nonzero. If it doesn't, the mapping only gives you a short, fixed size.
pub fn Fit.beats_sparse_form(self) -> Bool { F64(@mapping.output_size) < 2.0 * @mean_nonzeros }

// Bad luck seldom outlasts one larger size. Rounding can, when floats are only just too far apart
// to count as equal, and then growing further would only fill the memory.
const attempt_count = 4

// What the user asked for. The goal's count of vectors includes the examples.
pub data Request { goal: Goal, seed: Int, method: Method? }

// All that planning needs to know about the examples.
type Profile { input_size: Size, mean_nonzeros: F64 }

pub fn fit<T: Coordinate>(examples: [Vector<T>], request: Request) -> Fit fails Problem {
  fit_from(request.goal.usual_size(), examples, request)
}

// Fits from a size of `first_size` up, and refuses a fit that checked too little.
fn fit_from<T: Coordinate>(first_size: Int, examples: [Vector<T>], request: Request) -> Fit
    fails Problem {
  require first_size >= 1
  claim succeeds
    == (has_a_fit(examples, request, first_size)
      and skipped_count(examples) <= measured_count(examples))
  claim if has_a_fit(examples, request, first_size) and fails {
    fails Problem.too_alike(first, second) and is_skipped(examples, first, second)
  }

  profile = profile_of(examples)
  (mapping, found) = first_within_tolerance(first_size, examples, profile, request)

  // Every size skips the same pairs, so a larger one wouldn't help.
  if found.last_skipped is some((first, second))
      and found.skipped_count > found.distortion.distance_count {
    fail :too_alike(first, second)
  }

  Fit { mapping, distortion: found.distortion, mean_nonzeros: profile.mean_nonzeros }
}

fn profile_of<T: Coordinate>(examples: [Vector<T>]) -> Profile fails Problem {
  input_size = examples.first()?.size else fail :nothing_to_measure
  if examples.first_where(example => example.size != input_size) is some(other) {
    fail :wrong_size(input_size, other.size)
  }

  mean_nonzeros = examples.sum(example => F64(example.nonzero_count)) / F64(examples.size)
  Profile { input_size, mean_nonzeros }
}

// Checks a mapping on the examples, and grows it by half for as long as it distorts them too much.
fn first_within_tolerance<T: Coordinate>(
  first_size: Int,
  examples: [Vector<T>],
  profile: Profile,
  request: Request,
) -> (Mapping, Survey) fails Problem {
  require first_size >= 1
  proved require profile.describes(examples)
  claim succeeds == has_a_fit(examples, request, first_size)
  claim if succeeds { is_first_fit(examples, request, first_size, result.0) }
  claim if succeeds { result.1.has_counted(examples) }
  claim if succeeds {
    1.0 - result.1.distortion.lowest_ratio <= request.goal.tolerance
      and result.1.distortion.highest_ratio - 1.0 <= request.goal.tolerance
  }

  claim if succeeds and result.0.method is :hashing {
    collisions.keeps_risk(request.goal, result.0.output_size)
  }

  claim if succeeds { keeps_distances(result.0, examples, request.goal.tolerance) }

  claim if succeeds { identical(result.1.distortion, measure(result.0, examples)) }

  var least = first_size, worst = 0.0
  for misses in 0..attempt_count {
    invariant least >= 1
    invariant raised(examples, request, least) == size_after(examples, request, first_size, misses)
    invariant every earlier in 0..misses {
      not is_enough(examples, request, size_after(examples, request, first_size, earlier))
    }

    // The sizes only grow, so if `plan` refuses this one as too large, no later one would do.
    prove every later in misses..4 {
      size_after(examples, request, first_size, later) >= raised(examples, request, least)
    }

    mapping = plan(least, profile, request)
    found = survey(mapping, examples)
    worst = found.distortion.worst()
    if worst <= request.goal.tolerance { return (mapping, found) }

    least = mapping.output_size + mapping.output_size.ceil_div(2)
  }

  fail :too_distorted(worst)
}

// The mapping to try, with at least `least` outputs. It fails if that many would save nothing, or
// be beyond the limit.
fn plan(least: Int, profile: Profile, request: Request) -> Mapping fails Problem {
  require least >= 1

  // A tiny tolerance can ask for more outputs than any vector has coordinates, which isn't a Size.
  usual = Size.of(least) else fail :saves_nothing(least, profile.input_size)

  // The method is chosen twice, since it and the size depend on each other. Hashing may need more
  // outputs than usual to keep the risk, and with more it may no longer be the quickest method.
  is_hashed = request.method_for(profile, usual) is :hashing
  size = if is_hashed { collisions.size_from(request.goal, usual) } else { usual }
  Mapping(request.method_for(profile, size), request.seed, profile.input_size, size)
}

fn Request.method_for(self, profile: Profile, output_size: Size) -> Method {
  @method else planning.method_for(profile.mean_nonzeros, profile.input_size, output_size)
}

// The rest says, for the claims, which mapping a fit should give.

// Whether the examples all have the profile's size, and it has their mean number of nonzeros.
spec fn Profile.describes<T: Coordinate>(self, examples: [Vector<T>]) -> Bool {
  examples.size >= 1
    and (every example in examples { example.size == @input_size })
    and identical(
      @mean_nonzeros,
      examples.sum(example => F64(example.nonzero_count)) / F64(examples.size),
    )
}

// The method that's used at a size. A proof's numbers and lists have no limits, so it tests those.
spec fn method_at<T: Coordinate>(examples: [Vector<T>], request: Request, size: Int) -> Method? {
  input_size = (try examples.first()).size
  if not (1 <= size <= 1 << 56 and examples.size <= Size.max_items()) { return none }

  mean = examples.sum(example => F64(example.nonzero_count)) / F64(examples.size)
  request.method else planning.method_for(mean, input_size, size)
}

// A size, with as many more outputs as hashing needs, if that's its method.
spec fn raised<T: Coordinate>(examples: [Vector<T>], request: Request, size: Int) -> Int {
  if method_at(examples, request, size) != some(Method.hashing) { return size }
  collisions.size_from(request.goal, size)
}

// The size that's tried after `misses` smaller ones have missed the tolerance.
pub spec fn size_after<T: Coordinate>(
  examples: [Vector<T>],
  request: Request,
  first_size: Int,
  misses: Int,
) -> Int {
  claim if first_size >= 0 { result >= first_size }

  if misses <= 0 { return raised(examples, request, first_size) }
  size = size_after(examples, request, first_size, misses - 1)
  raised(examples, request, size + size.ceil_div(2))
}

// The mapping that's tried at a size, if that size saves something and is within the limit.
pub spec fn candidate<T: Coordinate>(
  examples: [Vector<T>],
  request: Request,
  size: Int,
) -> Mapping? {
  input_size = (try examples.first()).size
  if not (1 <= size < input_size) { return none }

  method = try method_at(examples, request, size)
  Mapping(method, request.seed, input_size, size) catch _ { return none }
}

// Whether there's such a mapping, and it keeps the examples within the tolerance.
pub spec fn is_enough<T: Coordinate>(examples: [Vector<T>], request: Request, size: Int) -> Bool {
  mapping = candidate(examples, request, size) else return false
  can_measure(examples, mapping.input_size)
    and ((measure(mapping, examples).worst() <= request.goal.tolerance) catch _ { false })
}

// Whether one of the four sizes from `first_size` on is enough.
pub spec fn has_a_fit<T: Coordinate>(
  examples: [Vector<T>],
  request: Request,
  first_size: Int,
) -> Bool {
  any misses in 0..4 {
    is_enough(examples, request, size_after(examples, request, first_size, misses))
  }
}

// Whether this is the mapping for one of those sizes, and none before it is enough.
pub spec fn is_first_fit<T: Coordinate>(
  examples: [Vector<T>],
  request: Request,
  first_size: Int,
  mapping: Mapping,
) -> Bool {
  any misses in 0..4 {
    candidate(examples, request, size_after(examples, request, first_size, misses)) == mapping
      and every earlier in 0..misses {
        not is_enough(examples, request, size_after(examples, request, first_size, earlier))
      }
  }
}
