// Chooses a size and a method before anything is projected.

import ./hashing
import ./mapping { Method }
import ./problem { Problem }

// What a size is planned for. The chance that any distance among `vector_count` vectors misses the
// tolerance should be at most `risk`.
pub data Goal { tolerance: F64, vector_count: Size, risk: F64 }

// Achlioptas (2003) shows that a squared distance is too long by the fraction e, and likewise too
// short, with a chance of at most exp(-size * (e^2 / 4 - e^3 / 6)). Those chances are added up
// for every two vectors, and for each vector and zero. A size too large for an Int is given as the
// largest Int.
pub fn Goal.usual_size(self) -> Int fails Problem {
  claim succeeds == (0.0 < @tolerance < 1.0 and 0.0 < @risk < 1.0 and @vector_count > 0)
  claim if succeeds { result >= 1 }

  check_tolerance(@tolerance)
  if not (0.0 < @risk < 1.0) { fail :bad_risk(@risk) }
  if @vector_count == 0 { fail :nothing_to_measure }

  // A distance may shrink to 1 - tolerance, which leaves its square less room than growing does.
  error = @tolerance * (2.0 - @tolerance)
  ways_to_miss = F64(@vector_count) * (F64(@vector_count) + 1.0)
  size = (ways_to_miss.ln() - @risk.ln()) / (error * error * (0.25 - error / 6.0))
  size.ceil().to_int_clamped(1, Int.max_value())
}

internal fn check_tolerance(tolerance: F64) fails Problem {
  if not (0.0 < tolerance < 1.0) { fail :bad_tolerance(tolerance) }
}

// Up to this many nonzeros, random signs take only microseconds. They're also the safest choice
// there, since the other two methods do worst on a vector whose length is in a few coordinates.
const few_nonzeros = 32.0

// Hashing takes a step for each band of each nonzero. The Hadamard transform takes about as long
// for each coordinate, whether or not it's zero.
internal fn method_for(mean_nonzeros: F64, input_size: Size, output_size: Size) -> Method {
  if mean_nonzeros <= few_nonzeros { return :signs }
  hashing_steps = mean_nonzeros * F64(hashing.band_count(output_size))
  if hashing_steps < F64(input_size) { :hashing } else { :shuffled_hadamard }
}
