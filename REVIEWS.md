# Reviews

## 2027-01-09, at 3e0c515

One bug, which costs memory. I saw no wrong number, lost sketch or panic.

### Bug: a merge copies the other collection when both are kept in one list or map

**Input.** The mapping is `Mapping(:hashing, 1, 1_000_000, 2338)`. Two collections of whole numbers each have 25,000 sketches. For each n from 0 to 24,999, the first has {n: 1} under id n, and the second has {n + 1: 1}. They're the two items of `var days: List<Collection<Int>>`, and the first gathers the rest:

```stet
for day in 1..days.size { days[0].merge(days[day]) }
```

Or they're the two values of `var named: Map<Text, Collection<Int>>`:

```stet
today = named.get("today") else panic("it's there")
edit totals = named.get("totals") else panic("it's there")
totals.merge(today)
```

**The right answer** is a peak of about 236 MiB, which is what the two collections take. The ticket says that a merge "never holds a second copy of either collection", and its case 7 allows 300 MiB at these sizes. README.md says that there's "no copy of either collection", and that "Only for `totals.merge(totals)` … does Stet copy the argument first". These are two different collections.

**What it did.** The peak rose from 236 to 352 MiB during the merge, which is a whole copy of the other collection. `stet check` and `stet build` gave no warning. `days[i].merge(days[j])` does the same. The peak stays at 236 MiB for two variables, two fields of a record, `days[0].merge(days[1])` and `days.edit_two(i, j, (a, b) => a.merge(b))`.

### For the owner to decide

None of these breaks a rule, but each could hurt a user without warning. README.md names the first three.

1. **A fit can choose `:hashing` where it misses the risk.** README.md calculates this, and I saw it. Take a million vectors of 1,000,040 coordinates, where vector n has a 1 at n and at each of the last 40. Fit the first ten with a tolerance of 0.1 and a `vector_count` of 1,000,000. At least 3 of the seeds 0 to 101 miss, where the risk is 1%. With seed 66, vectors 195,516 and 646,639 are estimated at 1.2724 and are truly 1.4142 apart. That's 10.03% off, and seeds 88 and 96 miss by the same small margin. Should a fit plan a larger size for hashing?
2. **One huge float wipes out a total for good, and a merge is a new way to do it.** Under `Mapping(:signs, 1, 1000, 100)`, start with {0: 1.0} under an id, merge {5: 1e17} there, and then merge {5: -1e17}. Its length is then 0, and not 1. README.md's remedy is to project the vector again, which someone who keeps only running totals can't do. It also mentions only updates. Is a warning enough?
3. **`:hadamard` can still be asked for, and misses the risk by far.** On 1,000 patches of 1 by 8 in a picture of 1,024 by 1,024, with 2,338 outputs, 8 of the seeds 0 to 9 missed a tolerance of 10%, by up to 19%. Should a fit go on accepting it?
4. **A save isn't checked for damage that leaves it well formed.** Of the 19,380 ways to change one byte in a small collection's bytes, 10,891 still read. Every save that was cut short was refused. Is a checksum the caller's job?
5. **Whole numbers saved as JSON also read as floats.** An output of 2^60 - 3 then comes back as 2^60. With `bytes`, the wrong kind is refused. Should JSON refuse it too?

### What I tried

All of it was through callers that aren't committed.

- **Collections against plain sketches:** 3,000 runs of 120 random puts, removals, updates, merges and saves in both forms, with all three searches after each step. They covered every method, 1 to 1,025 outputs, up to 2^56 coordinates, the least and greatest ids, numbers at the edges of two and eight bytes, floats from 5e-324 to 1e307, many ties, merges into itself and 21,665 refused merges. All agreed exactly.
- **Time:** a million ids in seven patterns, with tied, rising and falling distances. Filling, merging, searching and replacing them each took under a second.
- **Memory:** 21 widths from 1 to 530,000 outputs, and saving and reading 50,000 sketches. It was as README.md says, apart from the bug.
- **The risk:** patches of six shapes at tolerances from 0.3 to 0.9, with 500 seeds each, for the methods that a fit chooses for dense and for sparse data. No seed missed.
- **Floats:** fits to examples of a million coordinates that differ by 5e-13 to 1e-7 of their length, and to examples in units from 5e-324 to 1e300. All passed at the planned size.
- **The proofs,** by slips in a scratch copy. Four unsafe indexes and sums, in saving, reading and `beats_sparse_form`, were all refused. But with a collection's `update` sent to the wrong coordinate, all 241 claims were still proved, and a test caught it. README.md called that proved.

## 2027-01-09, at a2f11a2

A second review, of what the first left out. I found no new bug. The code hasn't changed since, so the merge's copy above is still open.

### For the owner to decide

None of these breaks a rule. The first two give wrong answers without warning.

1. **One huge coordinate that all the examples share makes a fit look perfect, while it checks no pair.** A marker for missing data, such as 1e20, is enough. Take 20 float vectors of 100,000 coordinates, where vector n has ((i × (n + 1)) mod 101) / 100 at i, except for the marker at 0. They're truly 92 to 139 apart. Fit them with seed 1 and a tolerance of 0.1.
   - With 1e20, the fit passes with a worst error of 2e-16, and all 190 pairs are then estimated at 0.
   - With 1e17, it passes just as well, but vectors 0 and 1 are estimated at 102.19 and are truly 92.19 apart. A search from one, with a radius of 92.28 and that tolerance, loses the other.

   The pairs count as equal, as rule 5 allows, and the only sign is a `distance_count` of 20 in place of 210. README.md warns that a fit doesn't cover "floats that differ only by rounding", but these differ in nearly every coordinate. Should a fit fail, or say so, when it leaves out such pairs?
2. **`:hashing` misses the risk with far fewer than a million vectors, if the tolerance is tight.** This adds to the first review's first point. Take 100,000 vectors of 100,040 coordinates, where vector n has a 1 at n and at each of the last 40. Fit the first ten with a tolerance of 0.02 and a `vector_count` of 100,000. At least 3 of the seeds 0 to 64 miss, where the risk is 1%. With seed 16, vectors 25,721 and 94,280 are estimated at 1.3850 and are truly 1.4142 apart, which is 2.07% off. Seeds 63 and 64 miss by the same small margin. By calculation, at that tolerance 2% of seeds miss for 20,000 vectors, 4% for 100,000 and 15% for a million. README.md gives only the 3% for a million at 0.1. Should a fit plan a larger size for hashing, or README.md give these?
3. **A program that saved sketches before the limit on outputs can't be released with today's package, until it declares its old data lost.** I added the package at 9236284 to a program that saves a record of a mapping and sketches as `bytes`, ran `stet accept`, and then added today's. `stet release` fails with `old-bytes`, since an old mapping might be beyond the limit, and suggests `stet accept src/main.stet src/main.State:lost`. After that it's released, and nothing is in fact lost: all 15 old saves read back. Should README.md say that this step is safe for mappings within the limit?

### What I tried

All of it was through callers that aren't committed.

- **Other builds:** 360 mappings, over every method, 1 to 2,338 outputs, the extreme seeds and up to 2^56 coordinates. Projections, updates, merges, searches and both forms of save gave the same bits in an optimized build, a development build, JavaScript and Wasm. So did `size_for`.
- **An older version:** its whole and float sketches, by all three of its methods, are at a distance of 0 from today's.
- **Large saves:** float collections of 4.6 GB as JSON and 4.5 GB as bytes read back with their counts. So did a million short sketches under ids at both ends of `Int`.
- **The wrong save:** a sketch read as a collection and the reverse, missing, null and repeated fields, NaN, infinities, and fractions or 2^63 as whole numbers. All were refused.
- **Known answers:** 60,000 float lengths and distances, of vectors and sketches from 5e-324 to 1e302 with mixed magnitudes, against 60-digit decimals. All were right to 1e-15, or to the least float.
- **The risk on other data:** word counts, Walsh functions, sine waves, stripes and steps, at tolerances of 0.1 and 0.4, with 300 seeds each. I also shrank their sketches again with the same seed. No seed missed.
- **Time:** `nearest` for counts from 10 to the greatest `Int`, among a million sketches in five orders, took under 0.2 s. Fits to 40 examples of a million coordinates took at most 1.5 s at densities from 1% to 50%, and up to 9 s where the numbers or their squares are subnormal.
- **Memory and tasks:** searches from 16 tasks copied nothing. The room that sketches gave back after they'd been large was used again. 400 tasks that merged into, updated and searched one shared collection left exact totals.
