# Notes

## Open questions about the spec
- Hashing is to plan "more outputs, at most a tenth above the fewest that would do". A few more outputs can be less safe, so now and then a size below `size_for`'s would do, while the next above it is over a tenth larger than that. I count the fewest from `size_for`'s size up, and plan exactly that many.

## Rules that must always hold
1. For whole numbers, the unscaled projection of a sum is exactly the sum of the projections. A number that doesn't fit is refused, and never wraps.
2. A vector gives the same result whether I pass it in sparse or dense form.
3. Outputs of different mappings are never compared, added or updated together.
4. I'm never given a mapping that saves nothing. I'm told instead.
5. A mapping that's chosen for me keeps my examples' distances within my tolerance, except between two float examples that count as equal: those whose distance is at most 1e-12 times the length of the longer one. The distortion that I'm shown is the one that it really has on the rest.
6. Updating a coordinate gives what projecting the changed vector would (up to rounding, for floats), and a refused update changes nothing.
7. The same seed, sizes and method give the same mapping on every run, so what I stored stays comparable. Every saved mapping, sketch and collection within the limit reads back.
8. No mapping, however I came by it, has more than 16,777,216 outputs.
9. A fit that chooses the method for dense data keeps to my risk, at the planned size, on vectors that differ in a small patch of any shape and place.
10. If the mapping keeps the distances concerned within my tolerance, a search with that tolerance never leaves out a vector or pair that's truly within the radius, or a vector truly among the n nearest, apart from rounding at the very edge.
11. A collection gives back exactly what plain sketches would after the same changes, and a search gives exactly the estimates that they would. A refused call leaves the collection as it was.
12. A collection, even an empty one, never takes in or is searched by a sketch of another mapping.
13. After a merge, each id has exactly the numbers that adding its two plain sketches gives, or those of its only sketch, and there are no other ids.
14. The collection that's merged in is never changed.
15. A fit never succeeds after skipping more pairs than it measured distances. A pair is skipped if its two examples differ, yet count as equal.
16. A fit by hashing keeps to my risk on vectors that differ only in where a single 1 is: one pair's chance of missing, times the number of pairs, is at most the risk.

## Other rules that a user would notice
- The magnitudes of a vector's coordinates may add up to at most 2^63 - 1 for Ints, or 1e307 for floats. Beyond that it's refused as `:too_large`, even if its projection would happen to fit. One update's change has the same limit.
- NaN and the infinities are refused, in vectors, updates and saved sketches.
- A sparse vector may list zeros, but may not list an index twice.
- A tolerance and a risk are above 0 and below 1.
- A fit needs an example that isn't all zeros.
- A `vector_count` below the number of examples counts as that number.
- A fit always uses the seed that it's given. When it tries a larger size, it chooses the method again, unless one was given.
- In hashing's risk, an estimate that's exactly at the tolerance is a miss if `measure`'s rounding would make it one.
- `:too_alike` names the last skipped pair, with its lower position first.
- Rounding can still distort two float examples that are just too far apart to count as equal, if they differ in a great many coordinates. They're measured, so the fit may grow or fail.
- A sketch's length or distance is infinite if the estimate is beyond the largest float, which takes sums or updates.
- Sketches have no `==` outside the package. Compare their `unscaled()` numbers, or use `distance`.
- A search for fewer than 0 nearest finds nothing, as one for 0 does. A radius of -0.0 counts as 0.
- A search checks its query, radius and tolerance, in that order, even if it could find nothing. An update checks its id first.
- An infinite estimate has infinite ends, so only an infinite radius reaches it, whatever the tolerance.
- A collection is saved in rising order of id, however it was filled. A save in another order still reads.
