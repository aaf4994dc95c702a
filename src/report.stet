// What an audit found.

import ./call { Field, Lifetime }
import ./conflicts { Conflict }
import ./proposals { Proposal }
import ./replay { Replay }
import ./search { SearchEnd }
import ./unexplained { Unexplained }
import ./waste { Waste }

// Everything here is about the recording. Calls that it doesn't have may behave differently.
pub data Report {
  call_count: Size,
  lifetime: Lifetime,
  // The parts of the current key, and what a cache would have done with it.
  key_parts: List<Field>,
  current: Replay,
  // One for each key and cause, with the harmful causes first.
  conflicts: List<Conflict>,
  // One for each set of identical inputs whose results conflict.
  unexplained: List<Unexplained>,
  // Sets of inputs and context, the likeliest first. Adding any one set to the key resolves every
  // conflict that's caused by a missing input, and needs all of its fields to do so.
  explanations: List<List<Field>>,
  // Alternative sets of key parts that only cost hits, with the largest gain first.
  waste: List<Waste>,
  // Revised keys, with the most hits first. There are none exactly when a conflict's cause is
  // :unexplained, since no key can keep those two calls apart.
  proposals: List<Proposal>,
  // How far the least complete of the searches got.
  search_end: SearchEnd,
}
