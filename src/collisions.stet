// Works out hashing's risk on vectors that differ only in where a single 1 is.
//
// The sketches of two such vectors differ by two columns, which collide in a band if they have the
// same row there. A collision is as likely to lower the squared ratio of estimated to true distance
// by 1 / bands as to raise it. Many one way are far likelier than the size formula allows for.

import ./hashing { Bands }
import ./planning { Goal }

// Whether one pair's chance of missing, times the number of pairs, is at most the risk.
pub fn keeps_risk(goal: Goal, size: Size) -> Bool {
  require size >= 1

  bands = Bands(size)
  (too_short, too_long) = leads_that_miss(goal.tolerance, bands.count)
  pair_count = F64(goal.vector_count) * F64(goal.vector_count - 1) / 2.0
  ln_weight = pair_count.ln() - goal.risk.ln()
  lead_chance(bands, too_short, ln_weight) + lead_chance(bands, too_long, ln_weight) <= 1.0
}

// No vector has more coordinates than this, so this many outputs never save anything.
const max_size = 1 << 56
const max_band_count = 1 << 28

// The fewest outputs, from `least` up, that keep the risk, or else the largest Size.
//
// More outputs aren't always safer. Wider bands are, but another band only adds to the collisions,
// until there are so many that it takes a larger lead to miss.
pub fn size_from(goal: Goal, least: Size) -> Size {
  require least >= 1
  claim result >= least and (result == max_size or keeps_risk(goal, result))
  claim if keeps_risk(goal, least) { result == least }

  if keeps_risk(goal, least) { return least }

  var count = hashing.band_count(least)
  while count < max_band_count {
    decreases max_band_count - count

    widest = (count + 1) * (count + 1) - 1
    if keeps_risk(goal, widest) {
      return first_where(max(least, count * count), widest, size => keeps_risk(goal, size))
    }

    leads = leads_that_miss(goal.tolerance, count)
    count =
      first_where(count + 1, max_band_count, more => leads_that_miss(goal.tolerance, more) != leads)
  }

  max_size
}

// By how many the collisions of one kind have to outnumber the others to make a distance too short,
// and too long. It's more than the bands if they can't. This rounds as `measure` does, which
// decides an estimate at the very edge of the tolerance.
fn leads_that_miss(tolerance: F64, band_count: Int) -> (Int, Int) {
  require 1 <= band_count <= max_band_count

  (
    first_where(1, band_count + 1, lead => 1.0 - ratio(band_count, -F64(lead)) > tolerance),
    first_where(1, band_count + 1, lead => ratio(band_count, F64(lead)) - 1.0 > tolerance),
  )
}

fn ratio(band_count: Int, lead: F64) -> F64 {
  (2.0 * (F64(band_count) + lead) / F64(band_count)).sqrt() / F64(2.0).sqrt()
}

// More collisions than this, beyond the fewest that could miss, add less than rounding does.
const spare_collisions = 20

// The chance that one kind of collision leads by at least `lead`, times a weight. The chance alone
// can be too small for a float, and the weight too large, so their logarithms are added.
fn lead_chance(bands: Bands, lead: Int, ln_weight: F64) -> F64 {
  require 1 <= lead <= 1 << 29

  var total = 0.0
  for collisions in lead..=min(lead + spare_collisions, bands.count) {
    var colliding = 0.0, leading = 0.0
    for in_wide in 0..=collisions {
      ln_wide = ln_binomial(in_wide, bands.wide_count, 1.0 / F64(bands.width + 1))
      ln_narrow =
        ln_binomial(collisions - in_wide, bands.count - bands.wide_count, 1.0 / F64(bands.width))
      colliding += (ln_weight + ln_wide + ln_narrow).exp()
    }

    for against in 0..=(collisions - lead) / 2 {
      leading += ln_binomial(against, collisions, 0.5).exp()
    }

    total += colliding * leading
  }

  total
}

// The logarithm of the chance that just `hits` of the trials succeed.
fn ln_binomial(hits: Int, trials: Int, chance: F64) -> F64 {
  if hits > trials { return -F64.infinity() }

  misses = F64(trials) - F64(hits)
  ln_ways =
    (F64(trials) + 1.0).ln_gamma() - (F64(hits) + 1.0).ln_gamma() - (misses + 1.0).ln_gamma()
  ln_ways + F64(hits) * chance.ln() + misses * (-chance).log1p()
}

// The first number in `from..to` that passes, or else `to`. Those that pass have to come last.
inline fn first_where(from: Size, to: Size, passes: pure fn(Size) -> Bool) -> Size {
  require from <= to

  var low = from, high = to
  while low < high {
    invariant from <= low <= high <= to
    decreases high - low

    middle = (low + high) / 2
    if passes(middle) { high = middle } else { low = middle + 1 }
  }

  high
}
