// Checks and times the work of the scripts in test/.

// A long job takes about a second. It would take minutes if each change shifted a list, and hours
// if each short page did work for the whole of a huge page size.
pub const long_job_limit = 10s

pub data Wrong { what: Text }

pub Wrong is Shown {
  fn text(self) -> Text { "wrong: {@what}" }
}

pub fn confirm(holds: Bool, what: Str) {
  if not holds { fail Wrong { what } }
}

// Prints and returns the shortest time of so many runs, since a busy machine only ever adds time.
pub fn best_time(what: Str, runs: Int, work: fn() fails Wrong) -> Duration {
  require runs >= 1

  var best = time_of(work)
  for _ in 1..runs { best = min(best, time_of(work)) }
  Console.print("{what}: {best}")
  best
}

fn time_of(work: fn() fails Wrong) -> Duration {
  start = Clock.monotonic()
  work()
  Clock.monotonic() - start
}

pub fn confirm_in_time(what: Str, limit: Duration, runs: Int, work: fn() fails Wrong) {
  confirm(best_time(what, runs, work) < limit, "{what} was too slow")
}
