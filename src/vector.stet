// The long vectors that go into a mapping.

part proofs/vector

import ./coordinate {
  Coordinate, add_magnitude, are_within_limit, magnitude, rounded_total, stays_over_limit,
}
import ./euclid
import ./problem { Problem }

// A vector whose numbers have been checked. How it's stored depends only on its coordinates, and
// not on the form that they came in, so nothing that reads it can tell the two forms apart.
pub type Vector<T: Coordinate> {
  pub readonly size: Size,
  pub readonly nonzero_count: Size,
  internal readonly storage: Storage<T>,
}
  claim match @storage {
    :dense(values) => values.size == @size
    :sparse(entries) => are_in_order(entries, @size)
  }
  // This is why a projection of whole numbers can't overflow.
  claim match @storage {
    :dense(values) => values.sum(value => magnitude(value)) <= Int.max_value()
    :sparse(entries) => entries.sum(entry => magnitude(entry.1)) <= Int.max_value()
  }

Vector is Equal

// Sparse entries are in order of index, and none is zero.
internal type Storage<T: Coordinate> = dense(List<T>) | sparse(List<(Int, T)>)

pub spec fn are_in_order<T: Coordinate>(entries: [(Int, T)], size: Int) -> Bool {
  every at, entry in entries {
    0 <= entry.0 < size and every before in 0..at { entries[before].0 < entry.0 }
  }
}

// Whether each entry's index is in range, and no other entry has it.
pub spec fn has_distinct_indexes<T: Coordinate>(entries: [(Int, T)], size: Int) -> Bool {
  every at, entry in entries {
    0 <= entry.0 < size and every before in 0..at { entries[before].0 != entry.0 }
  }
}

// A coordinate of a vector of whole numbers. It's 0 beyond the end.
pub spec fn Vector.at(self, index: Int) -> Int {
  match @storage {
    :dense(values) => if 0 <= index < values.size { values[index].whole() } else { 0 }
    :sparse(entries) => value_at(entries, index)
  }
}

// The magnitudes of the first `count` coordinates of a vector of whole numbers, added up.
pub spec fn Vector.total(self, count: Size) -> Int {
  claim result >= 0

  if count == 0 { return 0 }
  @total(count - 1) + @at(count - 1).abs()
}

pub spec fn value_at<T: Coordinate>(entries: [(Int, T)], index: Int) -> Int {
  entries.sum(entry => if entry.0 == index { entry.1.whole() } else { 0 })
}

// Makes a vector from all of its coordinates.
pub fn Vector.dense(take values: List<T>) -> Vector<T> fails Problem {
  claim succeeds == are_within_limit(old values)
  claim if succeeds {
    result.nonzero_count == (old values).count(value => value != 0)
  }

  claim if succeeds { result.size == old values.size }
  claim if succeeds and T.is_whole {
    every index, value in old values { result.at(index) == value.whole() }
  }

  var total: T = 0, nonzero_count: Size = 0
  for index, value in values {
    invariant if T.is_whole {
      total.whole() == values[..index].sum(each => magnitude(each))
    }

    invariant if not T.is_whole {
      F64(total) == rounded_total(values[..index]) and 0.0 <= F64(total) <= 1e307
    }

    proof stays_over_limit(values, index + 1)
    total = add_magnitude(total, index, value)
    nonzero_count += Int(value != 0)
  }

  size = values.size
  if is_kept_sparse(nonzero_count, size) {
    return Vector { size, nonzero_count, storage: :sparse(nonzero_entries(values)) }
  }

  Vector { size, nonzero_count, storage: :dense(values) }
}

// Makes a vector of `size` coordinates from (index, value) pairs, in any order. The rest are zero.
pub fn Vector.sparse(size: Size, take entries: List<(Int, T)>) -> Vector<T> fails Problem {
  claim if succeeds {
    has_distinct_indexes(old entries, size) and every entry in old entries { entry.1.is_valid() }
  }

  // How a total of floats rounds depends on its order, which is that of the indexes.
  claim if T.is_whole and has_distinct_indexes(old entries, size) {
    succeeds == ((old entries).sum(entry => magnitude(entry.1)) <= Int.max_value())
  } else if are_in_order(old entries, size) {
    succeeds == are_within_limit((old entries).map(entry => entry.1))
  }

  claim if succeeds {
    result.nonzero_count == (old entries).count(entry => entry.1 != 0)
  }

  claim if succeeds { result.size == size }
  claim if succeeds and T.is_whole {
    every index in 0..size { result.at(index) == value_at(old entries, index) }
  }

  var sorted = entries, total: T = 0
  sorted.sort_by_int(entry => entry.0)
  for at, (index, value) in sorted {
    invariant are_in_order(sorted[..at], size)
    invariant if T.is_whole {
      total.whole() == sorted[..at].sum(entry => magnitude(entry.1))
    }

    invariant if not T.is_whole {
      F64(total) == rounded_total(sorted.map(entry => entry.1)[..at]) and 0.0 <= F64(total) <= 1e307
    }

    proof stays_over_limit(sorted.map(entry => entry.1), at + 1)
    if not (0 <= index < size) { fail :index_out_of_range(index, size) }

    // Some formats add up such entries and others keep the last, so either guess could be wrong.
    if at > 0 and sorted[at - 1].0 == index { fail :repeated_index(index) }
    total = add_magnitude(total, index, value)
  }

  sorted.retain(entry => entry.1 != 0)
  nonzero_count = sorted.size
  if is_kept_sparse(nonzero_count, size) {
    return Vector { size, nonzero_count, storage: :sparse(sorted) }
  }

  values = spread(size, sorted)
  proof same_total(values, sorted)
  Vector { size, nonzero_count, storage: :dense(values) }
}

// The Euclidean distance from zero.
pub fn Vector.length(self) -> F64 {
  match @storage {
    :dense(values) => euclid.length(values)
    :sparse(entries) => euclid.length(entries.map(entry => entry.1))
  }
}

// The Euclidean distance, which a mapping roughly keeps.
pub fn Vector.distance(self, other: Vector<T>) -> F64 fails Problem {
  claim succeeds == (other.size == @size)

  if other.size != @size { fail :wrong_size(@size, other.size) }

  match (@storage, other.storage) {
    (:dense(a), :dense(b)) => euclid.distance(a, b)
    (:dense(a), :sparse(b)) => euclid.distance(a, spread(@size, b))
    (:sparse(a), :dense(b)) => euclid.distance(spread(@size, a), b)
    (:sparse(a), :sparse(b)) => euclid.length(gaps(a, b))
  }
}

// How many coordinates in a row are zero, from `from` on.
internal fn Vector.zeros_from(self, from: Size) -> Size {
  require from <= @size
  claim from + result <= @size
  claim every index in from..from + result { @at(index) == 0 }

  match @storage {
    :dense(values) => values[from..].find_where(value => value != 0) else values.size - from
    :sparse(entries) => (entries.get(first_from(entries, from))?.0 else @size) - from
  }
}

// Fills `block` with the coordinates from `start` on, and with zeros beyond the last.
internal fn Vector.copy_block(self, start: Size, edit block: [T]) {
  require start <= @size
  claim every at, value in block { value.whole() == @at(start + at) }

  match @storage {
    :dense(values) => {
      count = min(block.size, values.size - start)
      block[..count].copy_from(values[start..start + count])
      block[count..].fill(0)
    }
    :sparse(entries) => {
      block.fill(0)
      for next in first_from(entries, start)..first_from(entries, start + block.size) {
        invariant every at, value in block {
          value.whole() == value_at(entries[..next], start + at)
        }

        (index, value) = entries[next]
        block[index - start] = value
      }
    }
  }
}

// The position of the first entry whose index is at least `from`.
fn first_from<T: Coordinate>(entries: [(Int, T)], from: Int) -> Size {
  entries.partition_point(entry => entry.0 < from)
}

// Walking a list of entries takes several times as long for each as walking plain numbers does.
fn is_kept_sparse(nonzero_count: Size, size: Size) -> Bool { nonzero_count <= size / 8 }

fn nonzero_entries<T: Coordinate>(values: [T]) -> List<(Int, T)> {
  claim are_in_order(result, values.size)
  claim result.sum(entry => magnitude(entry.1)) == values.sum(value => magnitude(value))
  claim every index, value in values { value_at(result, index) == value.whole() }

  var entries = List<(Int, T)>()
  for index, value in values {
    if value != 0 { entries.push((index, value)) }
  }

  entries
}

fn spread<T: Coordinate>(size: Size, entries: [(Int, T)]) -> List<T> {
  proved require are_in_order(entries, size)
  claim result.size == size
  claim every index, value in result { value.whole() == value_at(entries, index) }

  var values = List<T>.filled(size, 0)
  for (index, value) in entries { values[index] = value }

  values
}

// The gap at each index that either list has.
fn gaps<T: Coordinate>(a: [(Int, T)], b: [(Int, T)]) -> List<F64> {
  var found = List<F64>(), next: Size = 0
  for (index, value) in a {
    while next < b.size and b[next].0 < index {
      decreases b.size - next

      found.push(F64(b[next].1))
      next += 1
    }

    if next < b.size and b[next].0 == index {
      found.push(value.gap(b[next].1))
      next += 1
    } else {
      found.push(F64(value))
    }
  }

  for (_, value) in b[next..] { found.push(F64(value)) }
  found
}
