# shrink

Long vectors are costly to store and compare. This Stet package maps them to short ones, called *sketches*, and roughly keeps the distances between them. You give it a seed, a tolerance and some example vectors. It chooses a random projection, checks it on the examples, and returns a *mapping* that you can reuse.

Add it with `stet add DIR you/shrink`, where DIR is this folder. If you already use an older version, read [Upgrading](#upgrading).

## Fit, project and compare

```stet
import you/shrink { Vector }

fn main() {
  size = 1_000_000
  a = Vector.sparse(size, [(7, 3), (52_000, -4)])
  b = Vector.sparse(size, [(7, 3), (999_999, 3)])

  // Keep the distances among 1,000 vectors like these within 10%.
  fit = shrink.fit([a, b], seed: 42, tolerance: 0.1, vector_count: 1000)
  mapping = fit.mapping
  Console.print("{mapping.method}, {mapping.output_size} numbers")  // signs, 2338 numbers
  Console.print("off by {fit.distortion.worst().to_fixed(3)}")  // off by 0.011

  var sketch = mapping.project(a)
  Console.print(sketch.distance(mapping.project(b)).to_fixed(1))  // 5.0

  // Turn a into b, one coordinate at a time.
  mapping.update(edit sketch, 52_000, 4)
  mapping.update(edit sketch, 999_999, 3)
  Console.print("{sketch.distance(mapping.project(b))}")  // 0
}
```

**Make vectors** of `Int` or `F64`. `Vector.dense(values)` takes every coordinate, and `Vector.sparse(size, entries)` takes (index, value) pairs in any order. A vector's `length()` and `distance(other)` are the true ones.

**Fit a mapping** with `shrink.fit`. A tolerance of 0.1 allows estimates from 90% to 110% of the truth. Set `vector_count` to the number of vectors that you'll compare in all, or the mapping will only allow for the examples. A fit can't check those other vectors, so it plans for a `risk` that any of their distances misses, which is 0.01 by default. **That risk is a theorem for only one of the four [methods](#methods-and-their-risks).** `shrink.measure(mapping, vectors)` reports the distortion on any vectors that you have.

**Project** a vector with `mapping.project`, or start from `mapping.zero<Int>()`. `mapping.update` adds a change to one coordinate of a sketch's vector, which you needn't have kept. A sketch's `plus` and `minus` give the sketch of a sum or a difference.

**Compare** sketches by `distance`, which like `length` estimates that of the original vectors. Sketches have no `==`. `unscaled()` gives their numbers as plain sums, and `scaled()` gives floats that keep distances. Sketches of different mappings fail with `:different_mappings`. Like every refusal, that's a `shrink.Problem`, which prints as a message.

**With floats, one huge number can wipe out a total for good,** since every coordinate shares a sketch's rounding. Adding 1e17 by an update, a sum or a merge wipes out coordinates near 1, and taking it back turns a length of 1 into 0. Nothing is refused, and only the original vector can mend the sketch. So if you keep only running totals, use `Int`, which is exact, in a unit as small as you need, such as cents.

demo/main.stet is a longer example, which `stet build demo/main.stet -o tmp/demo` builds.

## What's proved

The rules for [collections](#whats-proved-of-a-collection) are in their own section.

**For whole numbers,** with every method:
- The unscaled projection of a sum equals the sum of the projections, exactly.
- The sparse and dense forms of a vector are accepted alike, and have the same projection.
- An update gives the projection of the changed vector. Given the mapping's own sketch and an index in range, it's refused just when an output wouldn't fit, or the change is -2^63.
- A vector is accepted just when its magnitudes add up to at most 2^63 - 1, and any indexes are in range and distinct. A mapping projects every vector of its size.
- A projection is the vector times a matrix that depends only on the method, the seed and the sizes. The proof has its own definition of that matrix, and the shuffle in it sends no two coordinates to one place.
- Adding or subtracting two sketches of one mapping is exact, and is refused only if a number wouldn't fit.

**For floats:**
- A dense vector is accepted just when its magnitudes add up, in order, to at most 1e307. So is a sparse one whose indexes are in range and in order.
- Given the mapping's own sketch and an index in range, an update is accepted if the change and the sketch's numbers are within 1e50 of zero.
- Two sketches of one mapping are added or subtracted number by number, and that's refused only if one would be infinite.

**For both:**
- `distance`, `plus`, `minus` and `update` refuse another mapping's sketch. A refused update changes nothing.
- `scaled()` is each unscaled number times the mapping's `scale()`.
- Making a mapping fails just when it would have no outputs, save nothing or have more than 16,777,216 outputs. No mapping or sketch has more, which is checked on every read of a save.
- `measure` reports the lowest and highest ratio of estimated to true distance, over every two examples and each one and zero. It leaves out just the distances of 0 and those between floats that [count as equal](#examples-that-count-as-equal), and counts the rest. It fails only if none is left, or an example has another size.
- A fit reports what `measure` gives for its mapping, and none of those distances is off by more than the tolerance, which it checks on every call. The mapping is shorter than the examples, and has your seed, and your method if you gave one.
- A fit gives the first of its [four sizes](#how-a-fit-chooses-its-size) that passes that check, and tries no other. Given a valid tolerance and risk, it fails only if none will do, or if it skips more pairs than it measures distances. It never succeeds after skipping that many, and if that's all that stops it, it names a pair that it skipped.
- A fit by hashing only gives a size whose calculated risk is at most yours, which it checks for each size that it tries. It takes no more outputs where the usual size will do.
- Projecting and updating never panic, so whole numbers never overflow in them. No other index or sum in the package can fail either, short of measuring 2^63 distances, and every loop ends. `stet add` doesn't look at claims, so it still lists about 90 of these as "unproved guards", and they stay in your program as checks.

The proofs suppose that memory doesn't run out, and `stet prove deps` repeats them. **None says that distances are kept among vectors that weren't a fit's examples.**

## What's only tested

- The proofs about `measure`, fits and searches take lengths, distances and estimates as the package works them out. Only tests show that those are the Euclidean ones, and that only equal vectors are at a distance of 0.
- The matrices agree with a slow model, and keep one vector's length over hundreds of seeds. All but `:hadamard` keep the distances among 100 vectors, and the method for dense data keeps them on patches of drawn shapes and places.
- A fit's planned size, its choice of method, its `mean_nonzeros`, `beats_sparse_form()` and `scale()` are right.
- Hashing's calculated risk agrees with a slow model and with 50-digit decimals, and that model agrees with the misses of small mappings. When hashing gets more outputs, they're the fewest that will do.
- Projections and updates of floats are finite, and the two forms of a vector give the same bits. Their sums and updates are right only up to rounding. Sparse floats out of order, and updates above 1e50, are accepted or refused as they should be.
- A seed gives the numbers that it always has, and what's saved, then or now, reads back.
- Refusals give the right reasons (a few of which are proved), and `==` on sketches doesn't compile.
- The scripts in test/ try a million coordinates, the limit on outputs, and the memory of large collections and merges. They also check that a merge's time doesn't follow the size of your collection, and run this page's examples in a new project. Other timings were measured by hand.

## Collections

A collection keeps the sketches of one mapping under ids, and searches them.

```stet
import you/shrink { Collection, Mapping, Vector }

fn main() {
  // So few outputs make the errors easy to see. For real data, get the mapping from `shrink.fit`.
  mapping = Mapping(:signs, 1, 1000, 100)
  var collection = Collection<Int>(mapping)
  collection.put(1, mapping.project(Vector.sparse(1000, [(0, 30), (8, 40)])))
  collection.put(2, mapping.project(Vector.sparse(1000, [(0, 51)])))
  collection.put(3, mapping.project(Vector.sparse(1000, [(0, 90)])))

  // Id 1 is truly 50 from zero, but it's estimated at 53.7, so a plain search loses it.
  query = mapping.zero<Int>()
  Console.print("{collection.within(query, 50.0).map(found => found.id)}")  // []

  // With a tolerance, a search gives all that could be within the radius.
  near = collection.within(query, 50.0, tolerance: 0.1)
  Console.print("{near.map(found => found.id)}")  // [2, 1]
  Console.print("{near[1].low.to_fixed(1)} to {near[1].high.to_fixed(1)}")  // 48.8 to 59.7

  // Move id 3 next to id 2.
  collection.update(3, 0, -38)
  pair = collection.pairs_within(5.0, tolerance: 0.1)[0]
  Console.print("{pair.first_id} and {pair.second_id} at {pair.distance}")  // 2 and 3 at 1

  // Add a day's activity, for one known id and one new one.
  var today = Collection<Int>(mapping)
  today.put(2, mapping.project(Vector.sparse(1000, [(0, 9)])))
  today.put(4, mapping.project(Vector.sparse(1000, [(0, 5)])))
  collection.merge(today)
  Console.print("{collection.ids()}")  // [1, 2, 3, 4]
  Console.print("{collection.get(2).length()}")  // 60
}
```

**Store** a sketch with `put(id, sketch)`, under any `Int`, in place of one that's there. `get`, `remove` and `update` fail with `:unknown_id` if the id is absent. `mapping()`, `count()` and `ids()` say what the collection holds.

**Merge** in another collection with `merge(other)`, which adds its sketches to yours under the same ids, and copies in the rest. An id stays even if its sum is all zeros. If any sum wouldn't fit or would be infinite, it fails with `:too_large` and merges nothing, so you can try again without counting anything twice. If both collections are in one list or map, [use `edit_two`](#merging-within-one-list-or-map).

**Search** in one of three ways. `nearest(query, count)` finds the `count` nearest to a sketch, or all if there are fewer. `within(query, radius)` finds all within a radius, the edge included. Both give `Neighbor`s. `pairs_within(radius)` gives each `Pair` that's so close, with its lower id first. A radius may be 0 or infinite, and one that's negative or NaN fails with `:bad_radius`.

**Give a search a `tolerance`,** t, so that it allows for the error of its estimates. An estimate e then has a `low` end of e / (1 + t) and a `high` end of e / (1 − t). Without one, both are e.

**Such a search leaves out nothing that's truly near, but only if the mapping keeps the distances concerned within that tolerance,** and apart from rounding at the very edge. For `nearest`, those include the distances to the ones that only seem nearest. A search can't check this, so fit with the same tolerance, and a `vector_count` that covers both the stored vectors and the queries. A fit doesn't cover floats that differ only by rounding.

**The list can be long.** When all the distances are alike, as among unrelated vectors with many coordinates, nearly every sketch could be the nearest, and is returned. Check them against the original vectors, or fit a tighter tolerance.

### What's proved of a collection

- `get` gives exactly the numbers that were put in. A change to one id leaves the others as they were, and a refused call changes nothing.
- `ids()` lists just the stored ids, in rising order, and `count()` is their number. An absent id is refused.
- `put`, `merge`, `nearest` and `within` refuse another mapping, even if a collection is empty. Otherwise `put` never fails, a merge fails just when a sum is too large, and a search fails only for a bad radius or tolerance.
- After a merge, each id has exactly the numbers that `plus` gives for its two sketches, or those of its only sketch, and there are no other ids. The compiler rules out any change to the other collection.
- Each result of a search is a stored sketch or pair, with its estimate and both ends. It comes once, with the nearest first. Ties go to the lower id, and then to the lower second id.
- `within` and `pairs_within` give just those whose low end is at most the radius.
- Without a tolerance, `nearest` gives at most `count`. With one, it gives just those whose low end is at most the high end of the `count`-th nearest, which may be more.
- If an estimate is within the tolerance, the true distance is between its ends, give or take one part in 1e12. That's for distances from 1e-25 to 1e25, and tolerances up to 0.99.

**The rest is only tested.** `update` stores and refuses just what `mapping.update` would. `nearest` finds the `count`-th nearest, and without a tolerance gives that many, which are the nearest. A search's estimates are exactly those of `sketch.distance`, it agrees with a loop over plain sketches, and it leaves out no vector that's truly near.

## Saving

Mappings, sketches and collections can be saved with `json` or `bytes`. A mapping is just its method, its seed and its two sizes. A saved sketch includes its mapping, and a collection has it once. One whose mapping is beyond the limit on outputs fails to read, whichever version wrote it. A collection also fails if it repeats an id, or has a sketch or a mapping that wouldn't read by itself.

**Saves have no checksum.** Damage that leaves one well formed goes unnoticed, so add your own if that matters.

**Whole numbers saved as JSON also read as floats, rounded,** so 2^60 − 3 comes back as 2^60. With `bytes`, the wrong kind of number is refused.

## More about fitting

### Methods and their risks

Unless you give a `method`, a fit chooses one by the examples' mean number of nonzeros. Where a risk is a theorem or a calculation, it takes the seed's bits as random.

- **`:signs`** is chosen for up to 32 nonzeros. Its risk is a theorem, for any vectors.
- **`:hashing`** is chosen for fewer nonzeros than coordinates / √outputs, which is 2% at 2,338 outputs. Its risk is calculated for vectors that differ only in where a single 1 is, on which it does badly. On others it's only measured, and was kept on 100 vectors with short runs of nonzeros.
- **`:shuffled_hadamard`** is chosen for anything denser. It shuffles the coordinates a block at a time, and then applies a fast Hadamard transform. Its risk is only measured. Among 1,000 versions of a picture that each differ in a patch of 1 by 8, 8 by 1 or 4 by 4, no seed of 100 missed a tolerance of 10%. `stet build slow/pictures.stet -o tmp/pictures && tmp/pictures` repeats that in five minutes.
- **`:hadamard`** has no shuffle, and is used only if you ask for it. **It's known to miss the risk.** On those pictures, up to 92 seeds of 100 missed, by up to 19%.

### How a fit chooses its size

A fit starts from the usual size, which is Achlioptas's bound for random signs. A tenth of the tolerance takes about 100 times the outputs. If an example's distance misses the tolerance, the size grows by half, and after four sizes the fit fails with `:too_distorted`. That check takes time in proportion to the square of the number of examples.

Hashing may get more outputs. Its calculated risk is one pair's chance of missing, times the number of pairs among `vector_count` vectors. Wherever a fit would use hashing, it takes the fewest outputs that keep the risk, counting from the usual size up, or from the size that it has grown to. It then chooses the method again, unless you gave one.

With no examples, `shrink.size_for(tolerance, vector_count)` gives the usual size, and `Mapping(method, seed, input_size, output_size)` makes a mapping. **`size_for` doesn't allow for hashing,** so get a hashing mapping from `fit` if the risk matters. It also gives sizes that are beyond the limit on outputs.

A size that isn't below the number of coordinates fails with `:saves_nothing`, and any other beyond 16,777,216 fails with `:too_many_outputs`. A very sparse vector may still take less room than its sketch does, and `fit.beats_sparse_form()` is then false.

### Examples that count as equal

Two float examples count as equal when their distance is at most 1e-12 times the length of the longer one, as with 0.1 + 0.2 and 0.3. Whole numbers count as equal only when they are, and `distance` makes no such allowance. `fit` and `measure` don't measure such a pair, so it's left out of their `lowest_ratio`, `highest_ratio`, `worst()` and `distance_count`.

A pair is *skipped* if its examples differ, yet count as equal. A fit that skips more pairs than it measures distances, those to zero included, fails with `:too_alike` and the positions of one such pair, counting from 0. `measure` never fails for this. A huge coordinate that the examples share, such as 1e20 for missing data, can cause it, so take that out of all your vectors. **A fit that skips fewer, or just as many, still passes, and says nothing about those pairs,** whose estimates may be far off, or 0.

## Time and memory

These times are for a million coordinates and 2,338 outputs, on one core.

| Method | A projection takes | An update takes |
|-|-|-|
| `:signs` | 0.4 µs for each nonzero | 1 to 3 µs |
| `:hashing` | 0.12 µs for each nonzero | 0.3 µs |
| `:shuffled_hadamard` | 2 to 3 ms | 4 to 7 µs |
| `:hadamard` | 2 ms | 4 to 7 µs |

**A sketch** takes 8 bytes for each output, which is 128 MiB at the limit, and `fit` and `measure` hold one for each example. While it runs, a projection at the limit needs 1,152 MiB more with `:shuffled_hadamard`, and 640 MiB more with `:hadamard`.

**A collection** takes 2 bytes an output for each sketch of whole numbers that are now all within 32,767 of zero, and 8 for any other. Each id adds about 30 bytes, and the allocator a few percent, so 50,000 small sketches of 2,338 outputs peak at about 240 MiB. Saving holds a second copy in that compact form, and so may reading. `put`, `get` and `update` each go through one sketch's numbers, and a new id now and then makes the table of ids grow.

**A search has no index.** A query goes through every sketch, needs up to 16 bytes for each, and then sorts its results. On small whole numbers, from 100 outputs up, that's 2 to 5 times as fast as a loop over plain sketches, and on other numbers it's about the same. Among those 50,000, a query takes 12 ms. `pairs_within` goes through every pair, and would take about five minutes.

**A merge** goes through the other collection's sketches, and needs room for only a few plain ones. It tries every sum before it stores any, so it takes up to twice as long as a loop of `get`, `plus` and `put`. That's 0.2 s for 25,000 small sketches.

### Merging within one list or map

Stet copies the other collection before a merge whenever it can't tell that the two are apart. It does so for two in one map, for two in one list as in `days[0].merge(days[day])`, and for `totals.merge(totals)`, which doubles each sketch. It doesn't if their indexes differ by a constant, as in `days[i].merge(days[i + 1])`, or if they're in different variables, lists, maps or fields.

Naming the other first, or passing both to a function of your own, is no way around it, and `stet check FILE FUNCTION --copies` shows each such copy. `edit_two` makes none, but panics unless both are there, at different indexes or keys.

```stet
import you/shrink { Collection, Mapping, Vector }

fn one_visit() -> Collection<Int> {
  mapping = Mapping(:signs, 1, 1000, 100)
  var collection = Collection<Int>(mapping)
  collection.put(7, mapping.project(Vector.sparse(1000, [(0, 1)])))
  collection
}

fn main() {
  var days = List.filled_by(3, _ => one_visit())
  for day in 1..days.size {
    days.edit_two(0, day, (first, other) => first.merge(other))
  }

  Console.print("{days.map(day => day.get(7).length())}")  // [3, 1, 1]

  var named = Map<Text, Collection<Int>>()
  named["totals"] = one_visit()
  named["today"] = one_visit()
  named.edit_two("totals", "today", (totals, today) => totals.merge(today))
  Console.print("{named.map((_, day) => day.get(7).length())}")  // [2, 1]
}
```

## Upgrading

### Sketches from an older fit

Two kinds of fit now give another mapping, whose sketches refuse to be compared with your old ones. To be sure of yours, compare the two mappings by `==`.

- A fit to dense data used to choose `:hadamard`.
- A fit that starts with `:hashing`, chosen or asked for, used to start at the usual size even where that misses the risk. Just those fits now get more outputs, at which they may choose `:shuffled_hadamard`, save nothing or exceed the limit. At the default risk, that begins at about 600,000 vectors for a tolerance of 0.1, 85,000 for 0.05, and 10,000 for 0.02 or 0.01. It takes fewer with a smaller risk. For example, 100,000 vectors at 0.02 had 72,392 outputs, and now have 77,284.

Every mapping gives the numbers that it always has. So to go on using old sketches, don't fit again, but use the mapping that you saved, or `old_sketch.mapping()`. If you kept only the numbers, make the same `Mapping` from the old method, your seed, the input size and the number of outputs in an old sketch. A fit with the old arguments and `method: :hadamard` also works, but check its `output_size`, which can differ if the old fit had to grow. Asking for `:hashing` doesn't bring back its old size.

The old mapping still misses the risk. A sketch can't be converted, so to be rid of that, fit again and project the original vectors.

### Saves from before the limit on outputs

If your program ran `stet accept` with a version that had no limit on outputs, `stet release` now fails with `old-bytes`. Run the command that the error gives, commit saved/, and release again. If there are errors for several types, name them all in one command. `:same` is refused here. For a record `State` in src/main.stet, the command is:

```sh
stet accept src/main.stet src/main.State:lost
```

**Despite the word `:lost`, nothing is deleted, and every save within the limit still reads, with the numbers that it had.** A save that holds a larger mapping, or a sketch of one, fails to read as a whole, so take those out with your old release first.

`:lost` also stops Stet from checking this release against that type's old data, so make no other change to the type in the same step. This was tried on records saved with `bytes` and `json`. A server's store may refuse to start on data that was given up (`stet doc SCHEMAS.confirm`), so try that on a copy.
