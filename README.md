# shrink

A Stet package that maps long vectors to short ones, and roughly keeps the distances between them. You give it a seed, a tolerance and some examples. It chooses a random projection and a size, checks them on the examples, and returns a mapping that you can reuse.

Add it with `stet add DIR you/shrink`, where DIR is this folder.

```stet
import you/shrink { Vector }

fn main() {
  size = 1_000_000
  a = Vector.sparse(size, [(7, 3), (52_000, -4)])
  b = Vector.sparse(size, [(7, 3), (999_999, 3)])

  // Keep the distances among 1,000 vectors like these within 10%.
  fit = shrink.fit([a, b], seed: 42, tolerance: 0.1, vector_count: 1000)
  mapping = fit.mapping
  Console.print("{mapping.method}, {mapping.output_size} numbers")  // signs, 2338 numbers
  Console.print("off by {fit.distortion.worst().to_fixed(3)}")  // off by 0.011

  var sketch = mapping.project(a)
  Console.print(sketch.distance(mapping.project(b)).to_fixed(1))  // 5.0

  // Turn a into b, one coordinate at a time.
  mapping.update(edit sketch, 52_000, 4)
  mapping.update(edit sketch, 999_999, 3)
  Console.print("{sketch.distance(mapping.project(b))}")  // 0
}
```

demo/main.stet is a longer example, which `stet build demo/main.stet -o tmp/demo` builds.

## Calls

Coordinates are `Int` or `F64`. A *sketch* is a projected vector. Every refusal is a `shrink.Problem`, which prints as a message.

| Call | What it does |
|-|-|
| `Vector.dense(values)`, `Vector.sparse(size, entries)` | Checks a vector, given whole or as (index, value) pairs in any order. It has a `length()` and an exact `distance(other)` |
| `shrink.fit(examples, seed, tolerance)` | Returns a `mapping` and its `distortion` on the examples. It also takes `vector_count`, `risk` and `method` |
| `shrink.measure(mapping, vectors)` | Returns the distortion on other vectors: `lowest_ratio`, `highest_ratio` and `worst()` |
| `shrink.size_for(tolerance, vector_count)`, `Mapping(method, seed, input_size, output_size)` | Plans a size and makes a mapping, with no examples |
| `mapping.project(vector)`, `mapping.zero<Int>()` | Makes a sketch |
| `mapping.update(edit sketch, index, change)` | Adds `change` to one coordinate of the sketch's vector |
| `sketch.distance(other)`, `sketch.length()` | Estimates those of the original vectors |
| `sketch.plus(other)`, `sketch.minus(other)` | Returns the sketch of the sum or the difference |
| `sketch.unscaled()`, `sketch.scaled()` | Returns its numbers, as exact sums or as floats that keep distances |

Mappings and sketches can be saved with `json` or `bytes`. A mapping is just its method, seed and two sizes, and a saved sketch includes them. Sketches of different mappings fail with `:different_mappings`.

## How it chooses

**The size** comes from Achlioptas's bound. With random signs, all the distances among `vector_count` vectors are within the tolerance, except for the fraction `risk` of seeds, which is 0.01 by default. If you leave out `vector_count`, the size only allows for the examples. The other two methods use the same size, for which no such bound is claimed.

**The method** follows the examples' mean number of nonzeros. These times are for a million coordinates and 2,338 outputs, on one core.

| Method | Chosen for | A projection takes | An update takes |
|-|-|-|-|
| `:signs` | Up to 32 nonzeros | 0.4 µs for each nonzero | 1 to 3 µs |
| `:hashing` | Fewer nonzeros than coordinates / √outputs, which here is 2% | 0.12 µs for each nonzero | 0.3 µs |
| `:hadamard` | Anything denser | 2 ms | 5 to 7 µs |

**The check** measures the distance between every two examples, and from each to zero, so its time grows with the square of their number. If one misses the tolerance, the size grows by half. After four sizes, the fit fails with `:too_distorted`.

**A size that saves nothing,** because it isn't below the number of coordinates, fails with `:saves_nothing`. A very sparse vector may still take less room than its sketch does, and `fit.beats_sparse_form()` is then false. A sketch takes 8 bytes for each output, and a tenth of the tolerance takes about 100 times the outputs, so look at `size_for` before you ask for a tiny one.

## What's proved

For whole numbers, with all three methods:
- The unscaled projection of a sum equals the sum of the projections, exactly.
- The sparse and dense forms of a vector have the same projection.
- An update that's accepted gives the projection of the changed vector.
- Adding or subtracting two sketches of one mapping is exact, and is refused only if a number wouldn't fit.

For floats too:
- Sketches of different mappings can't be compared, added or subtracted, and a mapping won't update another's sketch.
- A refused update changes nothing.
- Making a mapping fails just when it would have no outputs or save nothing, and a fitted one is always shorter than the examples.
- A fit reports what `measure` gives for its mapping, and that's within the tolerance. This is checked on every call. That `measure` itself is right is only tested.

The proofs are about calls that return. An overflow inside a projection would panic and not wrap, and that the limits on a vector rule it out is only tested.

## What's only tested

- That the matrices are the intended random ones and keep distances, against a slow model and over hundreds of seeds. The same goes for the size formula and the choice of method.
- Which vectors and updates are accepted.
- Arithmetic on floats, including that the two forms give the same bits. Their sums and updates are only right up to rounding.
- That a seed always gives the same mapping, and that what's saved reads back.
- A million coordinates, in test/million.stet.
