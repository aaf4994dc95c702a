// What an audit found.

import ./call { Field, Lifetime }
import ./conflicts { Conflict }
import ./replay { Replay }
import ./unexplained { Unexplained }

// Everything here is about the recording. Calls that it doesn't have may behave differently.
pub data Report {
  call_count: Size,
  lifetime: Lifetime,
  // The parts of the current key, and what a cache would have done with it.
  key_parts: List<Field>,
  current: Replay,
  // One for each key and cause, with the harmful causes first.
  conflicts: List<Conflict>,
  // One for each set of identical inputs whose results conflict.
  unexplained: List<Unexplained>,
}
