// Adds one collection to another.

part of collection

// Adds each of another collection's sketches to the one under its id, or keeps a copy of it if
// there's none. If any sum is too large, nothing is merged.
pub fn Collection.merge(edit self, other: Collection<T>) fails Problem {
  claim if other.made_by != old @made_by { fails Problem.different_mappings }
  claim succeeds
    == (other.made_by == old @made_by and every id: Int { (old self).can_merge(id, other) })
  claim if succeeds {
    @made_by == old @made_by and every id: Int { @has_merged(id, old self, other) }
  }

  claim if fails { identical(self, old self) }

  if other.made_by != @made_by { fail :different_mappings }

  // The sums are all tried before any is stored. Keeping them would take a second copy, and a
  // float's can't be undone.
  for at in 0..other.count() {
    invariant every id: Int {
      if other.position(id) is some(place) and place < at { @can_merge(id, other) }
    }

    _ = @merged(other, at)
  }

  for at in 0..other.count() {
    invariant @made_by == old @made_by
    invariant every id: Int {
      if other.position(id) is some(place) and place < at {
        @has_merged(id, old self, other)
      } else {
        @keeps(id, old self)
      }
    }

    @put(other.id_at(at), @merged(other, at))
  }
}

// What a merge stores for the sketch at one position of the other collection.
fn Collection.merged(self, other: Collection<T>, at: Size) -> Sketch<T> fails Problem {
  require other.made_by == @made_by, at < other.count()
  spec id = other.id_at(at)
  claim succeeds == @can_merge(id, other)
  claim if succeeds { result.made_by == @made_by }
  claim if succeeds {
    every row, value in result.values {
      if @has(id) {
        @number(id, row).plus(other.number(id, row)) is some(sum) and identical(value, sum)
      } else {
        identical(value, other.number(id, row))
      }
    }
  }

  own = @position(other.id_at(at)) else return other.sketch_at(at)
  @sketch_at(own).plus(other.sketch_at(at))
}

// The rest says, for the claims, what a merge should store.

// Whether none of the id's sums is too large, if it's in both.
pub spec fn Collection.can_merge(self, id: Int, other: Collection<T>) -> Bool {
  if @has(id) and other.has(id) {
    every row in 0..@made_by.output_size {
      @number(id, row).plus(other.number(id, row)) is not none
    }
  }
}

// Whether the id has the sums of its numbers in `a` and `b`, or its only numbers, or else none.
pub spec fn Collection.has_merged(self, id: Int, a: Collection<T>, b: Collection<T>) -> Bool {
  if not b.has(id) { return @keeps(id, a) }
  if not a.has(id) { return @keeps(id, b) }
  @has(id) and every row in 0..@made_by.output_size {
    a.number(id, row).plus(b.number(id, row)) is some(sum) and identical(@number(id, row), sum)
  }
}
