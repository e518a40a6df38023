# Notes

## Rules that must always hold
1. For whole numbers, the unscaled projection of a sum is exactly the sum of the projections. A number that doesn't fit is refused, and never wraps.
2. A vector gives the same result whether I pass it in sparse or dense form.
3. Sketches of different mappings are never compared, added or updated together. So a collection, even an empty one, never takes in or is searched by a sketch of another mapping.
4. No mapping, however I came by it, saves nothing or has more than 16,777,216 outputs. I'm told instead.
5. A mapping that's chosen for me keeps my examples' distances within my tolerance, and the distortion that I'm shown is the one that it really has on them. The exception is two float examples that count as equal: those whose distance is at most 1e-12 times the length of the longer one. If they differ, the pair is skipped, and a fit never succeeds after skipping more pairs than it measured distances.
6. Updating a coordinate gives what projecting the changed vector would (up to rounding, for floats), and a refused update changes nothing.
7. The same seed, sizes and method give the same mapping on every run, so what I stored stays comparable. Every saved mapping, sketch and collection within the limit reads back.
8. A fit keeps to my risk on the vectors that are hardest for its method. When it chooses the method for dense data, at the planned size, those differ in a small patch of any shape and place. For hashing they differ only in where a single 1 is, and one pair's chance of missing, times the number of pairs, is at most the risk.
9. If the mapping keeps the distances concerned within my tolerance, a search with that tolerance never leaves out a vector or pair that's truly within the radius, or a vector truly among the n nearest, apart from rounding at the very edge.
10. A collection gives back exactly what plain sketches would after the same changes, and a search gives exactly the estimates that they would. So after a merge, each id has the sum of its two sketches, or its only sketch, and there are no other ids. The collection that's merged in is never changed, and nor is one whose call is refused.

## Other rules that a user would notice
- A vector whose magnitudes add up to more than the limit is refused as `:too_large`, even if its projection would happen to fit. One update's change has the same limit.
- NaN and the infinities are refused, in vectors, updates and saved sketches.
- A sparse vector may list zeros.
- A tolerance and a risk are above 0 and below 1.
- A fit needs an example that isn't all zeros.
- A `vector_count` below the number of examples counts as that number.
- When a fit grows after a miss, it chooses the method again, unless one was given.
- In hashing's risk, an estimate that's exactly at the tolerance is a miss if `measure`'s rounding would make it one.
- The pair that `:too_alike` names is the last one skipped, with its lower position first.
- Rounding can still distort two float examples that are just too far apart to count as equal, if they differ in a great many coordinates. They're measured, so the fit may grow or fail.
- A sketch's length or distance is infinite if the estimate is beyond the largest float, which takes sums or updates. Such an estimate has infinite ends, so only an infinite radius reaches it, whatever the tolerance.
- A search for fewer than 0 nearest finds nothing, as one for 0 does. A radius of -0.0 counts as 0.
- A search checks its query, radius and tolerance, in that order, even if it could find nothing. An update checks its id first.
- A collection is saved in rising order of id, however it was filled. A save in another order still reads.
