// A random matrix of 1s, -1s and 0s, which is worked out from its seed as it's needed.

part proofs/mapping

import bytes { Bytes }
import json { Json }
import ./coordinate {
  Coordinate, add_magnitude, are_far_from_overflow, are_within_limit, fits, has_negation,
}
import ./draw
import ./hadamard
import ./hashing
import ./problem { Problem }
import ./shuffle { Shuffle, shuffle_of }
import ./signs
import ./sketch { Sketch }
import ./vector { Vector, total_fits }

// `:hadamard` can miss the risk by far on dense data, so a fit only uses it if it's asked to. It's
// kept for the sketches that were made with it.
pub type Method = signs | hashing | hadamard | shuffled_hadamard

// A sketch of this size takes 128 MiB. Without a limit, a tiny tolerance or a damaged save could
// ask for more memory than there is, which would end the caller's program.
pub const max_output_size = 16_777_216

// Two mappings are the same if these four fields are.
pub type Mapping {
  pub readonly method: Method,
  pub readonly seed: Int,
  pub readonly input_size: Size,
  pub readonly output_size: Size,
} where 1 <= output_size < input_size and output_size <= max_output_size

Mapping is Equal
pub Mapping is Json, Bytes

Mapping is Shown {
  fn text(self) -> Text {
    "{@method} from {@input_size} to {@output_size}, with seed {@seed}"
  }
}

// Makes a mapping of a size that you choose, which is checked against no examples.
pub fn Mapping.new(method: Method, seed: Int, input_size: Size, output_size: Int) -> Mapping
    fails Problem {
  claim succeeds == (1 <= output_size < input_size and output_size <= 16_777_216)
  claim if output_size >= max(input_size, 1) { fails Problem.saves_nothing(_, _) }
  claim if 16_777_216 < output_size < input_size { fails Problem.too_many_outputs(_, _) }
  claim if succeeds {
    (result.method, result.seed) == (method, seed)
      and (result.input_size, result.output_size) == (input_size, output_size)
  }

  if output_size < 1 { fail :empty_output }
  if output_size >= input_size { fail :saves_nothing(output_size, input_size) }
  if output_size > max_output_size { fail :too_many_outputs(output_size, max_output_size) }
  Mapping { method, seed, input_size, output_size }
}

// The entry of the matrix that a coordinate is multiplied by, for one output.
pub spec fn Mapping.entry(self, row: Size, column: Size) -> Int {
  require column < 1 << 56
  claim -1 <= result <= 1

  key = draw.nth_word(u64.wrap(@seed), 0)
  match @method {
    :signs => signs.entry(key, row, column)
    :hashing => hashing.entry(key, @output_size, row, column)
    :hadamard => hadamard.entry(key, row, column)
    :shuffled_hadamard => hadamard.entry(key, row, shuffle_of(key, @output_size).place_of(column))
  }
}

// One output of the matrix times a vector of whole numbers, or times its first `count` coordinates.
pub spec fn Mapping.product<T: Coordinate>(self, vector: Vector<T>, row: Size, count: Size) -> Int {
  claim result.abs() <= vector.total(count)

  if count == 0 { return 0 }
  @product(vector, row, count - 1) + @entry(row, count - 1) * vector.at(count - 1)
}

// The number of entries in each column that aren't zero. On average, the matrix multiplies a
// squared distance by this.
internal fn Mapping.column_weight(self) -> Size {
  match @method {
    :signs | :hadamard | :shuffled_hadamard => @output_size
    :hashing => hashing.band_count(@output_size)
  }
}

// Multiply an unscaled projection by this to get one whose distances match the original ones.
pub fn Mapping.scale(self) -> F64 { 1.0 / F64(@column_weight()).sqrt() }

// Shrinks a vector, which has to have `input_size` coordinates.
pub fn Mapping.project<T: Coordinate>(self, vector: Vector<T>) -> Sketch<T> fails Problem {
  claim never panics
  claim terminates
  claim succeeds == (vector.size == @input_size)
  claim if succeeds { result.made_by == self }
  claim if succeeds and T.is_whole {
    every row, value in result.values { value.whole() == @product(vector, row, vector.size) }
  }

  if vector.size != @input_size { fail :wrong_size(@input_size, vector.size) }

  var values = List<T>.filled(@output_size, 0)
  key = draw.key_of_seed(@seed)
  match @method {
    :signs | :hashing => @add_columns(edit values, vector)
    :hadamard => hadamard.add_product(edit values, key, none, vector)
    :shuffled_hadamard => hadamard.add_product(edit values, key, Shuffle(key, @output_size), vector)
  }

  Sketch { made_by: self, values }
}

// The sketch of a vector of zeros, from which updates can build any other.
pub fn Mapping.zero<T: Coordinate>(self) -> Sketch<T> {
  claim result.made_by == self and every value in result.values { value == 0 }

  Sketch { made_by: self, values: List<T>.filled(@output_size, 0) }
}

// Changes a sketch as if `change` had been added to one coordinate of its vector, which you needn't
// have kept. If this fails, the sketch is as it was.
pub fn Mapping.update<T: Coordinate>(self, edit sketch: Sketch<T>, index: Int, change: T)
    fails Problem {
  claim never panics
  claim if old sketch.made_by != self { fails Problem.different_mappings }
  claim if succeeds { 0 <= index < @input_size and are_within_limit([change]) }

  // Nothing else is refused, unless an output would overflow.
  claim if old sketch.made_by == self and 0 <= index < @input_size and are_within_limit([change]) {
    if T.is_whole {
      succeeds == every row, value in old sketch.values {
        fits(value.whole() + @entry(row, index) * change.whole())
      }
    } else if are_far_from_overflow(old sketch.values, change) {
      succeeds
    }
  }

  claim if fails { identical(sketch, old sketch) }
  claim sketch.made_by == old sketch.made_by
  claim if succeeds and T.is_whole {
    every row, value in sketch.values {
      value.whole() == (old sketch.values)[row].whole() + @entry(row, index) * change.whole()
    }
  }

  if sketch.made_by != self { fail :different_mappings }
  if not (0 <= index < @input_size) { fail :index_out_of_range(index, @input_size) }
  _ = add_magnitude(0, index, change)  // A change has the same limits as a coordinate.

  if not @can_add_column(sketch.values, index, change) { fail :too_large }
  @add_column(edit sketch.values, index, change)
}

// Adds the matrix times a vector to `out`, a column at a time.
fn Mapping.add_columns<T: Coordinate>(self, edit out: [T], vector: Vector<T>) {
  require out.size == @output_size
  proved require vector.size == @input_size and every total in out { total.whole() == 0 }
  claim never panics
  claim if T.is_whole { @has_added(old out, out, vector, vector.size) }

  match vector.storage {
    :dense(values) => for column, value in values {
      invariant if T.is_whole { @has_added(old out, out, vector, column) }

      proof column_fits(self, vector, column)
      if value != 0 { @add_column(edit out, column, value) }
    }
    :sparse(entries) => {
      spec var done: Size = 0
      for at, (column, value) in entries {
        invariant done == if at == 0 { 0 } else { entries[at - 1].0 + 1 }
        invariant if T.is_whole { @has_added(old out, out, vector, done) }

        prove every index in done..column { vector.at(index) == 0 }
        prove vector.at(column) == value.whole()
        proof column_fits(self, vector, column)
        @add_column(edit out, column, value)
        spec done = column + 1
      }

      prove every index in done..vector.size { vector.at(index) == 0 }
    }
  }
}

fn Mapping.add_column<T: Coordinate>(self, edit out: [T], column: Size, value: T) {
  require out.size == @output_size
  proved require column < @input_size
  proved require has_negation(value)
    and if T.is_whole {
      every row, total in out { fits(total.whole() + @entry(row, column) * value.whole()) }
    }

  claim never panics
  claim if T.is_whole {
    every row in 0..out.size {
      out[row].whole() == (old out)[row].whole() + @entry(row, column) * value.whole()
    }
  }

  key = draw.key_of_seed(@seed)
  match @method {
    :signs => signs.add_column(edit out, key, column, value)
    :hashing => hashing.add_column(edit out, key, column, value)
    :hadamard => hadamard.add_column(edit out, key, column, value)
    :shuffled_hadamard =>
      hadamard.add_column(edit out, key, Shuffle(key, @output_size).place(column), value)
  }
}

fn Mapping.can_add_column<T: Coordinate>(self, out: [T], column: Size, value: T) -> Bool {
  require out.size == @output_size
  proved require column < @input_size and has_negation(value)
  claim if T.is_whole {
    result == every row, total in out { fits(total.whole() + @entry(row, column) * value.whole()) }
  } else if are_far_from_overflow(out, value) {
    result
  }

  key = draw.key_of_seed(@seed)
  match @method {
    :signs => signs.can_add_column(out, key, column, value)
    :hashing => hashing.can_add_column(out, key, column, value)
    :hadamard => hadamard.can_add_column(out, key, column, value)
    :shuffled_hadamard =>
      hadamard.can_add_column(out, key, Shuffle(key, @output_size).place(column), value)
  }
}
