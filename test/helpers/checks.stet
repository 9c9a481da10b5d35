// Checks for the scripts, which can't use `expect`.

import error

pub const million = 1_000_000

pub fn check(is_true: Bool, problem: LogLine) {
  if not is_true { fail error.other(problem) }
}

// Returns the job's result, and fails if it took too long.
pub fn timed<R: Owned, E>(name: Str, limit: Duration, job: fn() -> R fails E) -> R {
  began = Clock.monotonic()
  result = job()
  time = Clock.monotonic() - began
  check(time < limit, "{name} took {time}")
  result
}
