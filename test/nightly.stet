// Merges into large totals, and checks the memory and the time that it takes.

import shrink { Collection, Mapping, Vector }
import ./helpers/checks { ensure, ensure_peak_below, processor_time }

const size = 1_000_000

// Each collection takes 115 MiB, so there's no room for a copy of either.
fn try_busy_day() {
  count = 25_000
  mapping = Mapping(:hashing, 1, size, 2338)
  var totals = Collection<Int>(mapping), today = Collection<Int>(mapping)
  for id in 0..count {
    totals.put(id, mapping.project(Vector.sparse(size, [(id, 1)])))
    today.put(id, mapping.project(Vector.sparse(size, [(999_999, 3)])))
  }

  totals.merge(today)
  query = mapping.project(Vector.sparse(size, [(123, 1), (999_999, 3)]))
  found = totals.nearest(query, 1).map(neighbor => (neighbor.id, neighbor.distance))
  ensure(totals.count() == count and today.count() == count, "the ids are the same")
  ensure(found == [(123, 0.0)], "the nearest is found")

  // A sum that's small again has to give back the room that it took while it was large.
  for id in 0..count {
    for change in [1 << 40, -(1 << 40)] {
      var swing = Collection<Int>(mapping)
      swing.put(id, mapping.project(Vector.sparse(size, [(5, change)])))
      totals.merge(swing)
    }
  }

  ensure_peak_below(300, "a busy day")
  ensure(today.get(0).length() == 3.0, "the day's sketches are still there")
}

// These take a few milliseconds in all. Even a glance at each of the totals would take seconds.
fn try_quiet_days() {
  (count, days) = (1_000_000, 20_000)
  mapping = Mapping(:signs, 1, size, 4)
  one = mapping.project(Vector.sparse(size, [(0, 1)]))
  var totals = Collection<Int>(mapping), today = Collection<Int>(mapping)
  for id in 0..count { totals.put(id, one) }
  today.put(7, one)

  start = processor_time()
  for _ in 0..days { totals.merge(today) }
  end = processor_time()
  Console.print("{days} quiet days took {end - start}")
  ensure(totals.get(7).length() == F64(days + 1), "every day is added")
  ensure(end - start < 1s, "a quiet day is quick")
}

fn main() {
  try_busy_day()
  try_quiet_days()
}
