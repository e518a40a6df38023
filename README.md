# shrink

A Stet package that maps long vectors to short ones, and roughly keeps the distances between them. You give it a seed, a tolerance and some examples. It chooses a random projection and a size, checks them on the examples, and returns a mapping that you can reuse. A collection keeps the short vectors, and searches them for the nearest.

Add it with `stet add DIR you/shrink`, where DIR is this folder.

```stet
import you/shrink { Vector }

fn main() {
  size = 1_000_000
  a = Vector.sparse(size, [(7, 3), (52_000, -4)])
  b = Vector.sparse(size, [(7, 3), (999_999, 3)])

  // Keep the distances among 1,000 vectors like these within 10%.
  fit = shrink.fit([a, b], seed: 42, tolerance: 0.1, vector_count: 1000)
  mapping = fit.mapping
  Console.print("{mapping.method}, {mapping.output_size} numbers")  // signs, 2338 numbers
  Console.print("off by {fit.distortion.worst().to_fixed(3)}")  // off by 0.011

  var sketch = mapping.project(a)
  Console.print(sketch.distance(mapping.project(b)).to_fixed(1))  // 5.0

  // Turn a into b, one coordinate at a time.
  mapping.update(edit sketch, 52_000, 4)
  mapping.update(edit sketch, 999_999, 3)
  Console.print("{sketch.distance(mapping.project(b))}")  // 0
}
```

demo/main.stet is a longer example, which `stet build demo/main.stet -o tmp/demo` builds.

## Calls

Coordinates are `Int` or `F64`. A *sketch* is a projected vector. Every refusal is a `shrink.Problem`, which prints as a message.

| Call | What it does |
|-|-|
| `Vector.dense(values)`, `Vector.sparse(size, entries)` | Checks a vector, given whole or as (index, value) pairs in any order. It has a `length()` and a true `distance(other)` |
| `shrink.fit(examples, seed, tolerance)` | Returns a `mapping` and its `distortion` on the examples. It also takes `vector_count`, `risk` and `method` |
| `shrink.measure(mapping, vectors)` | Returns the distortion on other vectors: `lowest_ratio`, `highest_ratio`, `distance_count` and `worst()` |
| `shrink.size_for(tolerance, vector_count)`, `Mapping(method, seed, input_size, output_size)` | Plans a size and makes a mapping, with no examples |
| `mapping.project(vector)`, `mapping.zero<Int>()` | Makes a sketch |
| `mapping.update(edit sketch, index, change)` | Adds `change` to one coordinate of the sketch's vector |
| `sketch.distance(other)`, `sketch.length()` | Estimates those of the original vectors |
| `sketch.plus(other)`, `sketch.minus(other)` | Returns the sketch of the sum or the difference |
| `sketch.unscaled()`, `sketch.scaled()` | Returns its numbers, as exact sums or as floats that keep distances |

Mappings and sketches can be saved with `json` or `bytes`. A mapping is just its method, seed and two sizes, and a saved sketch includes them. Sketches of different mappings fail with `:different_mappings`.

**With floats, one huge number can wipe out a total for good,** since every coordinate shares a sketch's rounding. Adding 1e17 by an update, a sum (`plus` or `minus`) or a merge wipes out coordinates near 1, and taking it back doesn't restore them: a length of 1 becomes 0. Nothing is refused, and the sketch can't be mended without the original vector. **Whole numbers keep running totals exact,** and refuse a sum that doesn't fit. So if you keep only totals, use `Int`, in a unit as small as you need, such as cents.

## Collections and searches

```stet
import you/shrink { Collection, Mapping, Vector }

fn main() {
  // So few outputs make the errors easy to see. For real data, get the mapping from `shrink.fit`.
  mapping = Mapping(:signs, 1, 1000, 100)
  var collection = Collection<Int>(mapping)
  collection.put(1, mapping.project(Vector.sparse(1000, [(0, 30), (8, 40)])))
  collection.put(2, mapping.project(Vector.sparse(1000, [(0, 51)])))
  collection.put(3, mapping.project(Vector.sparse(1000, [(0, 90)])))

  // Id 1 is truly 50 from zero, but it's estimated at 53.7, so a plain search loses it.
  query = mapping.zero<Int>()
  Console.print("{collection.within(query, 50.0).map(found => found.id)}")  // []

  // With a tolerance, a search gives all that could be within the radius.
  near = collection.within(query, 50.0, tolerance: 0.1)
  Console.print("{near.map(found => found.id)}")  // [2, 1]
  Console.print("{near[1].low.to_fixed(1)} to {near[1].high.to_fixed(1)}")  // 48.8 to 59.7

  // Move id 3 next to id 2.
  collection.update(3, 0, -38)
  pair = collection.pairs_within(5.0, tolerance: 0.1)[0]
  Console.print("{pair.first_id} and {pair.second_id} at {pair.distance}")  // 2 and 3 at 1

  // Add a day's activity, for one known id and one new one.
  var today = Collection<Int>(mapping)
  today.put(2, mapping.project(Vector.sparse(1000, [(0, 9)])))
  today.put(4, mapping.project(Vector.sparse(1000, [(0, 5)])))
  collection.merge(today)
  Console.print("{collection.ids()}")  // [1, 2, 3, 4]
  Console.print("{collection.get(2).length()}")  // 60
}
```

| Call | What it does |
|-|-|
| `Collection<Int>(mapping)`, `Collection<F64>(mapping)` | Makes an empty collection |
| `put(id, sketch)` | Keeps a sketch under any `Int`, in place of one that's there |
| `get(id)`, `remove(id)`, `update(id, index, change)` | Returns, removes or updates a stored sketch. An absent id fails with `:unknown_id` |
| `merge(other)` | Adds another collection's sketches to those under the same ids, and copies in the rest |
| `mapping()`, `count()`, `ids()` | Says what it holds. The ids are in rising order |
| `nearest(query, count)` | Finds the `count` nearest to a sketch, or all if there are fewer |
| `within(query, radius)` | Finds all within the radius, the edge included |
| `pairs_within(radius)` | Finds each pair within the radius once, with its lower id first |

A result is a `Neighbor`, with an `id`, or a `Pair`, with a `first_id` and a `second_id`. Its `distance` is exactly what `sketch.distance` gives. The nearest come first, and ties go to the lower id, and then to the lower second id. A radius may be 0 or infinite, and one that's negative or NaN fails with `:bad_radius`. Another mapping's sketch fails with `:different_mappings`, and a refused call changes nothing.

**Each search also takes a `tolerance`,** t. An estimate e then has a `low` end of e / (1 + t) and a `high` end of e / (1 − t). Without one, both are e. A search by radius gives all whose low end is at most the radius. `nearest` gives all whose low end is at most the high end of the `count`-th nearest, which may be more than `count`.

**Such a search leaves out nothing that's truly near, if the mapping keeps the distances concerned within that tolerance,** apart from rounding at the very edge. For `nearest`, those include the distances to the ones that only seem nearest. A search can't check this, since it never sees your vectors. It rests on the mapping's risk, which is described below, so fit with the same tolerance and a `vector_count` that covers both the stored vectors and the queries. Floats that differ only by rounding aren't covered by a fit.

**The list can be long.** When all the distances are alike, as they are among unrelated vectors with many coordinates, nearly every sketch could be the nearest, and nearly all are returned. Check them against the original vectors, or fit a tighter tolerance.

**A merge** changes your collection in place, and leaves the other as it was. An id stays even if its sum is all zeros. It fails with `:different_mappings` if the mappings differ, even if a collection is empty, and with `:too_large` if any sum wouldn't fit or would be infinite. Then nothing is merged, so you can deal with the cause and merge again without counting anything twice. With floats, merging a huge number wipes out the small ones in that id's total, as any sum does. It needs room for a few plain sketches, and makes no copy of either collection itself.

**Within one list or map, merge by `edit_two`.** Stet copies the other collection before the call whenever it can't tell that the two are apart, and the package can't prevent that.

| The two collections are | Is the other copied? |
|-|-|
| In different variables, lists or maps, or different fields of a record | No |
| In one list, at indexes in the call that differ by a constant, as in `days[0].merge(days[1])` or `days[i].merge(days[i + 1])` | No |
| In one list, at any other indexes, as in `days[0].merge(days[day])` | Yes |
| In one map, whatever the keys | Yes |
| The same one, as in `totals.merge(totals)`, which doubles each sketch | Yes |

Naming the other first, or passing both to a function of your own, is no way around it, and `stet check FILE FUNCTION --copies` shows each such copy. `edit_two` makes none, and leaves the other where it was. It panics unless both are there, at different indexes or keys.

```stet
import you/shrink { Collection, Mapping, Vector }

fn one_visit() -> Collection<Int> {
  mapping = Mapping(:signs, 1, 1000, 100)
  var collection = Collection<Int>(mapping)
  collection.put(7, mapping.project(Vector.sparse(1000, [(0, 1)])))
  collection
}

fn main() {
  var days = List.filled_by(3, _ => one_visit())
  for day in 1..days.size {
    days.edit_two(0, day, (first, other) => first.merge(other))
  }

  Console.print("{days.map(day => day.get(7).length())}")  // [3, 1, 1]

  var named = Map<Text, Collection<Int>>()
  named["totals"] = one_visit()
  named["today"] = one_visit()
  named.edit_two("totals", "today", (totals, today) => totals.merge(today))
  Console.print("{named.map((_, day) => day.get(7).length())}")  // [2, 1]
}
```

**Time.** There's no index. `nearest` and `within` take time in proportion to the number of sketches times the outputs, and `pairs_within` to the square of that number times the outputs. Each then sorts what it found. On small whole numbers, a search by a query is 2 to 5 times as fast as a loop over plain sketches, from 100 outputs up. On larger numbers and floats it does the loop's own arithmetic, and takes about as long. For 50,000 small sketches of 2,338 outputs, a query takes 12 ms, and all the pairs would take about five minutes. `put`, `get` and `update` each go through all of one sketch's numbers. `merge` takes time in proportion to the other collection's sketches times the outputs. It tries every sum before it stores any, so it takes up to twice as long as a loop of `get`, `plus` and `put`: 0.2 s for 25,000 small sketches of 2,338 outputs. As with `put`, a new id now and then makes the table of ids grow.

**Memory.** A sketch of whole numbers that are all within 32,767 of zero takes 2 bytes an output, whatever it or the others once held, and any other takes 8. Each also takes about 30 bytes for its id, and the allocator adds a few percent. Those 50,000 peak at about 240 MiB. A search by a query needs up to 16 bytes for each sketch, beside its results.

**Saving.** A collection is saved with `json` or `bytes`, with its mapping written once. Saving holds a second copy of its numbers while it runs, in the same compact form, and so may reading. A save fails to read if it repeats an id, or has a sketch or a mapping that wouldn't read by itself.

## How it chooses

**The size** comes from Achlioptas's bound. With random signs, all the distances among `vector_count` vectors are within the tolerance, except for the fraction `risk` of seeds, which is 0.01 by default. If you leave out `vector_count`, the size only allows for the examples.

**Hashing may get more.** It does badly on vectors that differ only in where a single 1 is, so a fit works out one such pair's chance of missing, and multiplies that by the number of pairs among `vector_count` vectors. If that's above the risk at a size where it would use hashing, it takes the next size at which it isn't. It then chooses the method again, unless you gave one, and that size too has to save something and be within the limit. `size_for` doesn't allow for this, so get a hashing mapping from `fit` if the risk matters.

**The risk is a theorem for any vectors only with `:signs`.** A fit checks its examples, so this is about your other vectors.

| Method | The risk is |
|-|-|
| `:signs` | A theorem, for any vectors, if the seed's bits are taken as random |
| `:shuffled_hadamard` | Only measured. Among 1,000 versions of a picture that each differ in a small patch, no seed of 100 missed a tolerance of 10%, for patches of 1 by 8, 8 by 1 or 4 by 4 |
| `:hashing` | Kept by calculation on vectors that differ only in where a single 1 is, if the seed's bits are taken as random. On other vectors it's still only measured, and was kept on 100 vectors with short runs of nonzeros |
| `:hadamard` | Known to be missed. On those pictures, up to 92 seeds of 100 missed, by up to 19% |

**The method** follows the examples' mean number of nonzeros. These times are for a million coordinates and 2,338 outputs, on one core.

| Method | Chosen for | A projection takes | An update takes |
|-|-|-|-|
| `:signs` | Up to 32 nonzeros | 0.4 µs for each nonzero | 1 to 3 µs |
| `:hashing` | Fewer nonzeros than coordinates / √outputs, which here is 2% | 0.12 µs for each nonzero | 0.3 µs |
| `:shuffled_hadamard` | Anything denser | 2 to 3 ms | 4 to 7 µs |
| `:hadamard` | Nothing, unless you ask for it | 2 ms | 4 to 7 µs |

`:shuffled_hadamard` is the same fast Hadamard transform, after the coordinates are put in a random order, a block at a time.

**The check** measures the distance between every two examples, and from each to zero, so its time grows with the square of their number. If one misses the tolerance, the size grows by half. After four sizes, the fit fails with `:too_distorted`.

**Two examples that count as equal** aren't measured against each other by `fit` or `measure`, and aren't in `distance_count`. Each is still measured against zero and the other examples. Floats count as equal when their distance is at most 1e-12 times the length of the longer one, as with 0.1 + 0.2 and 0.3. Whole numbers count as equal only when they are. `distance` makes no such allowance.

**A fit that checks too little** fails with `:too_alike`. A pair is *skipped* if its two examples differ, yet count as equal, and a fit that would otherwise succeed fails if it skips more pairs than it measures distances, those to zero included. The problem has the positions of one skipped pair, counting from 0. A huge coordinate that the examples share, such as 1e20 for missing data, can cause this, so take it out of all your vectors. **A fit that skips fewer, or just as many, still passes, and says nothing about those pairs,** whose estimates may be far off, or 0. `measure` never fails for this.

**A size that saves nothing,** because it isn't below the number of coordinates, fails with `:saves_nothing`. A very sparse vector may still take less room than its sketch does, and `fit.beats_sparse_form()` is then false.

**A mapping has at most 16,777,216 outputs.** A sketch takes 8 bytes for each, which is 128 MiB at the limit, and `fit` and `measure` hold one for each example. While it runs, a projection there needs 1,152 MiB more with `:shuffled_hadamard`, and 640 MiB more with `:hadamard`. Making a larger mapping fails with `:too_many_outputs`, and so does a fit that reaches such a size, unless it also saves nothing. A saved mapping or sketch beyond the limit fails to read, whichever version wrote it. A tenth of the tolerance takes about 100 times the outputs, and `size_for` gives the size even if it's beyond the limit.

## Sketches from an older fit

Two kinds of fit now give another mapping than they used to, whose sketches refuse to be compared with your old ones.

- **A fit to dense data** used to choose `:hadamard`.
- **A fit that starts with `:hashing`,** chosen or asked for, used to start at `size_for`'s size even where that misses the risk on vectors that differ in where a single 1 is. Just those fits now get more outputs, at which they may choose `:shuffled_hadamard`, save nothing or exceed the limit. At the default risk, the first to change have about 600,000 vectors at a tolerance of 0.1, 85,000 at 0.05, and 10,000 at 0.02 or 0.01. It takes fewer with a smaller risk. A million vectors at 0.1 had 4,090 outputs and now have 4,096, and 100,000 at 0.02 had 72,392 and now have 77,284. To be sure, compare the new mapping with your old one by `==`.

Every mapping gives the numbers that it always has. To go on using its sketches, project new vectors with the mapping that you saved, or with `old_sketch.mapping()`, and don't fit again. If you kept only the numbers, `Mapping(method, seed, input_size, output_size)` is the same mapping, given the old method and the number of outputs in an old sketch. For `:hadamard`, so is a fit with the old arguments and `method: :hadamard`, but check its `output_size`, which can differ if the old fit had to grow. Asking for `:hashing` doesn't bring back its old size.

The old mapping still misses the risk. A sketch can't be converted, so to be rid of that, fit again and project the original vectors.

## Saves from before the limit on outputs

If your program ran `stet accept` with a version of this package that had no limit on outputs, `stet release` now fails with `old-bytes`, since an old mapping might be beyond the limit. Run the command that the error gives, commit saved/, and release again. For a record `State` in src/main.stet, that's:

```sh
stet accept src/main.stet src/main.State:lost
```

If there's an error for each of several types, name them all in one command. `:same` is refused here.

**Despite the word `:lost`, nothing is deleted, and every save whose mappings have at most 16,777,216 outputs still reads, with the numbers that it had.** A save that holds a larger mapping, or a sketch of one, fails to read as a whole, so take those out with your old release first.

`:lost` also stops Stet from checking this release against that type's old data, so make no other change to the type in the same step. This was tried on records saved with `bytes` and `json`. A server's store may refuse to start on data that was given up (`stet doc SCHEMAS.confirm`), so try that on a copy.

## What's proved

**For whole numbers,** with all four methods:
- A vector is accepted just when its magnitudes add up to at most 2^63 - 1, and any indexes are in range and distinct. A mapping projects every vector of its size.
- The unscaled projection of a sum equals the sum of the projections, exactly.
- The sparse and dense forms of a vector are accepted alike, and have the same projection.
- A projection is the vector times a matrix that depends only on the method, the seed and the sizes. The proof has its own definition of that matrix.
- The shuffle of `:shuffled_hadamard` sends no two coordinates to one place.
- An update gives the projection of the changed vector. Given the mapping's own sketch and an index in range, it's refused just when an output wouldn't fit, or the change is -2^63.
- Adding or subtracting two sketches of one mapping is exact, and is refused only if a number wouldn't fit.

**For floats:**
- A dense vector is accepted just when its magnitudes add up, in order, to at most 1e307. So is a sparse one whose indexes are in range and in order.
- Given the mapping's own sketch and an index in range, an update is accepted if the change and the sketch's numbers are within 1e50 of zero.
- Two sketches of one mapping are added or subtracted number by number, and that's refused only if one would be infinite.

**For both:**
- `distance`, `plus` and `minus` refuse sketches of different mappings, and a mapping won't update another's sketch.
- A refused update changes nothing.
- `scaled()` is each unscaled number times the mapping's `scale()`.
- No mapping or sketch has more than 16,777,216 outputs. For one that's read from a save, that's checked on every read.
- Making a mapping fails just when it would have no outputs, save nothing or exceed that limit, and a fitted one is always shorter than the examples.
- `measure` reports the lowest and the highest ratio of estimated to true distance, over every two examples and each one and zero. It leaves out just the distances of 0 and those between floats that count as equal, and `distance_count` is the number of the rest. It fails only if that's all of them, or an example has another size.
- A fit reports what `measure` gives for its mapping, and none of those distances is off by more than the tolerance. That holds because the fit checks it on every call.
- A fit never succeeds after skipping more pairs than it measured distances. If that's all that stops it, it fails with `:too_alike`, and names a pair that it skipped.
- A fit by hashing only gives a size at which the risk that it works out, for vectors that differ in where a single 1 is, is at most yours. That holds because it checks each size that it tries. It takes no more outputs where the usual size will do. The calculation itself, and that a larger size is the next that will do, are only tested.
- A fit gives the first of its four sizes that passes that check. It uses your seed, and your method if you gave one. Given a valid tolerance and risk, it fails only for skipping too many pairs, or if each of the four saves nothing, is beyond the limit or fails the check. It tries no other size, though one might pass.
- Projecting and updating never panic, so whole numbers never overflow in them. Nor can any other index or sum in the package's own code fail, short of measuring 2^63 distances, and every loop ends.

**For a collection** of either kind:
- `get` gives exactly the numbers that were put in. A change to one id leaves the others as they were, and a refused call changes nothing.
- `update` should change a stored sketch as `mapping.update` would, and be refused just when that would be. It's proved to leave the other ids alone, but the numbers that it stores, and when it refuses, are only tested.
- After a `merge`, each id has exactly the numbers that `plus` gives for its two sketches, or those of its only sketch, and there are no other ids. It's refused just when the mappings differ or a sum is too large, and then changes nothing. The compiler rules out any change to the other collection.
- `ids()` lists just the stored ids, in rising order, and `count()` is their number. An absent id is refused.
- `put`, `nearest` and `within` refuse another mapping's sketch, even if the collection is empty. Otherwise `put` never fails, and a search fails only for a bad radius or tolerance.
- Each result of a search is a stored sketch or pair, with its estimate and both ends. It comes once, with the nearest first and ties by id.
- `within` and `pairs_within` give just those whose low end is at most the radius.
- Without a tolerance, `nearest` gives at most `count`. That it gives that many, and that they're the nearest, is only tested.
- With a tolerance, `nearest` gives just those whose low end is at most the high end of the `count`-th nearest. Finding the `count`-th nearest is only tested.
- If an estimate is within the tolerance, the true distance is between its ends, give or take one part in 1e12. That's for distances from 1e-25 to 1e25, and tolerances up to 0.99.

**Where the proofs stop.** They're about `Int` and `F64`, and suppose that memory doesn't run out. None of them says that distances are kept among vectors that weren't a fit's examples, which is a matter of the risk. The rules about `measure`, `fit` and searches are proved for the lengths, distances and estimates that the package works out. That it works those out correctly is only tested, as are a fit's planned size and its choice of method.

`stet add` still lists about 90 "unproved guards", because it doesn't look at claims. They're the indexes and sums that are proved above never to fail, and they also stay in your program as checks. `stet prove deps` repeats the proofs.

## What's only tested

- That the matrices agree with a slow model, and keep one vector's length over hundreds of seeds. All but `:hadamard` are also tried on all the distances among 100 vectors, and the method for dense data on patches of drawn shapes and places. slow/pictures.stet has the 1,000 versions of a picture, and takes five minutes: `stet build slow/pictures.stet -o tmp/pictures && tmp/pictures`. The size formula, the choice of method and `scale()` are only tested too.
- Hashing's calculated risk, against a slow model and 50-digit decimals, and that model against the misses of small mappings.
- That `length()` and `distance()` are the Euclidean ones, for vectors and sketches, and that only equal vectors are at a distance of 0.
- The `mean_nonzeros` that a fit reports, and `beats_sparse_form()`.
- What projecting and updating floats gives: that it's finite, and that the two forms give the same bits. Their sums and updates are only right up to rounding.
- Which floats are accepted in the other cases: sparse entries that are out of order, and updates above 1e50.
- Most of the reasons that refusals give, and that sketches have no `==`.
- That a seed gives the numbers that it always has, and that what's saved, then or now, reads back.
- That a search's estimates are exactly those of `distance`, that searches agree with a loop over plain sketches, and that they leave out no vector that's truly near. Saving a collection is only tested too, and its speed was measured by hand.
- The memory of 50,000 stored sketches, in test/fifty_thousand.stet.
- A merge's memory, and that its time doesn't follow the size of your collection, in test/nightly.stet. Its memory within a list and within a map, in test/gathering.stet.
- A million coordinates, in test/million.stet, sketches at the limit on outputs, in test/largest.stet, and the three examples above in a new project, in test/user.sh.
