// How the scripts in test/ and slow/ time their work, and how they fail.

data WrongAnswer { what: Text }
data TooSlow { what: Text, taken: Duration, limit: Duration }

// Returns the work's result, and how long it took.
pub fn timed<Outcome: Owned>(work: fn() -> Outcome) -> (Outcome, Duration) {
  start = Clock.monotonic()
  outcome = work()
  (outcome, Clock.monotonic() - start)
}

pub fn check_answer(what: Str, is_right: Bool) {
  if not is_right { fail WrongAnswer { what } }
}

pub fn check_time(what: Str, taken: Duration, limit: Duration) {
  if taken >= limit { fail TooSlow { what, taken, limit } }
}
