// Generated mappings and vectors, for the other tests.

import random
import shrink { Mapping, Method }

pub type OutputSize = Int where 1 <= it <= 140
pub type Saving = Int where 1 <= it <= 700
pub type Density = empty | thin | half | full

pub data Shape { method: Method, seed: Int, output_size: OutputSize, saving: Saving }

pub fn Shape.input_size(self) -> Int { @output_size + @saving }

pub fn Shape.mapping(self) -> Mapping { Mapping(@method, @seed, @input_size(), @output_size) }

table share_of_nonzeros(density: Density) -> F64 {
  :empty => 0.0
  :thin  => 0.03
  :half  => 0.5
  :full  => 1.0
}

// The numbers are too large for a float to hold exactly, and small enough to add a few vectors.
pub fn whole_numbers(size: Size, density: Density, seed: Int) -> List<Int> {
  var rng = random.new(seed)
  most = Int.max_value() / 4 / size
  List.filled_by(size, _ => if rng.chance(share_of_nonzeros(density)) {
    rng.between(-most, most)
  } else {
    0
  })
}

// Their magnitudes vary widely, so that adding them in another order would round differently.
pub fn floats(size: Size, density: Density, seed: Int) -> List<F64> {
  var rng = random.new(seed)
  List.filled_by(size, _ => if rng.chance(share_of_nonzeros(density)) {
    rng.normal().ldexp(rng.below(20))
  } else {
    0.0
  })
}

// The coordinates that aren't zero, from last to first.
pub fn entries_of<T: Number>(values: [T]) -> List<(Int, T)> {
  List
    .filled_by(values.size, index => (index, values[index]))
    .filter(entry => entry.1 != 0)
    .reversed()
}
