// Finds the keys that map to different results, and says why they do.

import ./call { Field, differences }
import ./groups { Groups }
import ./recording { Recording }
import ./replay { Pair }

// Why two calls with the same key had different results. Only the first two can make a cache give
// a wrong answer.
pub type Cause =
  // They're less than a lifetime apart, and differ in an input or in context.
  | missing_input
  // They're less than a lifetime apart, and have identical inputs and context.
  | unexplained
  // They're at least a lifetime apart, and have identical inputs and context.
  | expiry
  // They're at least a lifetime apart, and also differ in an input or in context, so the recording
  // can't say which mattered. It's only reported for a key that has no other cause.
  | undecided

// A key that maps to different results, with the two calls that show it.
pub data Conflict {
  key: Map<Text, Text>,
  cause: Cause,
  // Indexes into the recording.
  earlier: Size,
  later: Size,
  // The inputs and context on which the two calls disagree.
  differing: List<Field>,
}

// Returns one conflict for each key and cause, in order of cause and then of time.
pub fn find_conflicts(recording: Recording) -> List<Conflict> {
  keys = recording.labels(recording.key_parts)
  by_key = Groups(keys)
  var examples = Map<(Size, Cause), Pair>()
  for pair in recording.separable_conflicts(by_key, recording.inputs) {
    _ = examples.get_or_insert((keys.of[pair.later], :missing_input), pair)
  }

  by_key.split(recording.inputs).each_neighbor((earlier, later) => {
    if not recording.results_differ(earlier, later) { return }
    cause: Cause = if recording.is_within_lifetime(earlier, later) { :unexplained } else { :expiry }
    _ = examples.get_or_insert((keys.of[later], cause), Pair { earlier, later })
  })

  by_key.each_neighbor((earlier, later) => {
    key = keys.of[later]
    if recording.results_differ(earlier, later)
        and not Cause.all.any(cause => examples.has((key, cause))) {
      examples[(key, :undecided)] = Pair { earlier, later }
    }
  })

  examples.into_list()
    .sorted_by((((_, cause), pair)) => (Int(cause), pair.later))
    .map((((_, cause), pair)) => describe(recording, cause, pair))
}

fn describe(recording: Recording, cause: Cause, pair: Pair) -> Conflict {
  later = recording.call_at(pair.later)
  Conflict {
    key: later.key,
    cause,
    earlier: recording.indexes[pair.earlier],
    later: recording.indexes[pair.later],
    differing: differences(recording.call_at(pair.earlier), later),
  }
}
