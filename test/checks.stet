// What the scripts in this folder share.
import cowspace { Fault }

pub fn insist(holds: Bool, rule: Str) {
  if not holds { panic("broken: {rule}") }
}

// The best of many short batches, which a busy machine hardly changes.
pub fn best_time(batches: Int, calls_per_batch: Int, call: fn() fails Fault) -> Duration {
  var best = 1h
  for _ in 0..batches {
    start = Clock.monotonic()
    for _ in 0..calls_per_batch { call() }
    best = min(best, Clock.monotonic() - start)
  }

  best
}
