// What the scripts in test/ and slow/ use to check a promise, and to measure themselves.

import unix { Process }

pub data Broken { promise: Text }

pub fn ensure(is_kept: Bool, promise: Str) {
  if not is_kept { fail Broken { promise } }
}

// Prints the most memory that the script has taken so far, and checks it.
pub fn ensure_peak_below(mebibytes: u16, label: Str) {
  (_, peak) = usage()
  Console.print("{label}: peaked at {peak >> 20} MiB")
  ensure(peak < Int(mebibytes) << 20, "the peak is below {mebibytes} MiB")
}

// The processor time so far, which other programs don't add to.
pub fn processor_time() -> Duration { usage().0 }

fn usage() -> (Duration, Int) {
  :ok(user, system, peak) = Process.resource_usage() else fail Broken { promise: "it's measured" }
  (Duration.from_ms((user + system) / 1000), peak)
}
