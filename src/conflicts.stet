// Finds the keys that map to different results, and says why they do.

import ./call { Call, Field, differences }
import ./groups { Groups }
import ./labels { Labels }
import ./purge { Purge }
import ./recording { PositionPair, Recording }
import ./rules {
  Policy, are_in_conflict, are_within, have_same_inputs, is_safe, joins, key_parts_make_the_key,
}

// Why two calls with the same key had different results. Only the first two can make a cache give
// a wrong answer.
pub type Cause =
  // They're less than a lifetime apart with no purge between them, and differ in an input or in
  // context.
  | missing_input
  // They're less than a lifetime apart with no purge between them, and have identical inputs and
  // context.
  | unexplained
  // They're at least a lifetime apart, and have identical inputs and context.
  | expiry
  // They're less than a lifetime apart and have identical inputs and context, but their key was
  // purged between them.
  | purged
  // A lifetime or a purge separates them, and they also differ in an input or in context, so the
  // recording can't say which mattered. It's only reported for a key that has no other cause.
  | undecided

// A key that maps to different results, with the two calls that show it.
pub data Conflict {
  key: Map<Text, Text>,
  cause: Cause,
  // Indexes into the recording.
  earlier: Size,
  later: Size,
  // The inputs and context on which the two calls disagree.
  differing: List<Field>,
}

// Everything that it says is true of these calls.
pub spec fn Conflict.is_true_with(
  self,
  calls: [Call],
  lifetime: Duration,
  purges: [Purge],
) -> Bool {
  policy = Policy { lifetime, purges }
  a = calls.get(@earlier) else return false
  b = calls.get(@later) else return false
  a.key == @key
    and b.key == @key
    and a.result != b.result
    and a.at <= b.at
    and @cause == cause_of(a, b, policy)
    and every field: Field {
      @differing.has(field) == (a.value_of(field) != b.value_of(field))
    }
}

// The same with no purges, for importers' claims.
pub spec fn Conflict.is_true_of(self, calls: [Call], lifetime: Duration) -> Bool {
  @is_true_with(calls, lifetime, [])
}

// Takes two calls with different results.
pub spec fn cause_of(a: Call, b: Call, policy: Policy) -> Cause {
  if are_in_conflict(a, b, policy) {
    if have_same_inputs(a, b) { :unexplained } else { :missing_input }
  } else if have_same_inputs(a, b) {
    if are_within(a, b, policy.lifetime) { :purged } else { :expiry }
  } else {
    :undecided
  }
}

// Every key that maps to different results is listed, and with each harmful cause that it has.
pub spec fn lists_every_conflict(found: [Conflict], calls: [Call], policy: Policy) -> Bool {
  every a in calls {
    every b in calls { is_listed(found, a, b, policy) }
  }
}

spec fn is_listed(found: [Conflict], a: Call, b: Call, policy: Policy) -> Bool {
  a.key != b.key or a.result == b.result or any each in found {
    each.key == a.key
      and (not are_in_conflict(a, b, policy) or each.cause == cause_of(a, b, policy))
  }
}

pub spec fn has_unexplained(found: [Conflict]) -> Bool {
  any each in found { each.cause is :unexplained }
}

// Two calls conflict that have the same key, inputs and context.
pub spec fn has_identical_conflict(calls: [Call], policy: Policy) -> Bool {
  any a in calls {
    any b in calls {
      a.key == b.key and have_same_inputs(a, b) and are_in_conflict(a, b, policy)
    }
  }
}

pub proof fn identical_conflict_leaves_no_safe_key(calls: [Call], policy: Policy) {
  claim if has_identical_conflict(calls, policy) {
    every key: List<Field> { not is_safe(calls, key, policy) }
  }
}

pub proof fn identical_conflict_is_unexplained(found: [Conflict], calls: [Call], policy: Policy) {
  require every each in found { each.is_true_with(calls, policy.lifetime, policy.purges) }
  require lists_every_conflict(found, calls, policy)
  claim has_unexplained(found) == has_identical_conflict(calls, policy)
}

// Two calls that show each cause of each key, by the key's label.
type Examples = Map<(Size, Cause), PositionPair>

// Returns one conflict for each key and cause, in order of cause and then of time.
pub fn find_conflicts(recording: Recording) -> List<Conflict> {
  claim never panics
  claim every each in result {
    each.is_true_with(recording.calls, recording.lifetime, recording.purges)
  }

  claim lists_every_conflict(result, recording.calls, recording.policy())

  keys = recording.labels_across_purges(recording.key_parts)
  proof key_parts_make_the_key(recording.calls, recording.key_parts)
  prove are_keys(recording, keys)
  proof purges_divide_keys(recording, keys)
  examples = find_examples(recording, keys)
  sorted = examples
    .map((entry, pair) => (entry.1, pair))
    .sorted_by(((cause, pair)) => (Int(cause), pair.later))

  // With a `map` here, an importer couldn't rely on what `describe` claims.
  var found = List<Conflict>()
  for at, (cause, pair) in sorted {
    invariant found.size == at and every done, each in found {
      each.is_true_with(recording.calls, recording.lifetime, recording.purges)
        and each.cause == sorted[done].0
        and each.key == recording.call_at(sorted[done].1.later).key
    }

    found.push(describe(recording, cause, pair))
  }

  prove are_described(recording, examples, found)
  proof examples_list_every_conflict(recording, keys, examples, found)
  found
}

// Calls have the same label exactly if their recorded keys are equal.
spec fn are_keys(recording: Recording, keys: Labels) -> Bool {
  keys.of.size == recording.calls.size and every a, first in recording.indexes {
    every b, second in recording.indexes {
      (keys.of[a] == keys.of[b]) == (recording.calls[first].key == recording.calls[second].key)
    }
  }
}

// Each example's key is listed with its cause.
spec fn are_described(recording: Recording, examples: Examples, found: [Conflict]) -> Bool {
  every entry, pair in examples {
    pair.later < recording.calls.size and any each in found {
      each.cause == entry.1 and each.key == recording.calls[recording.indexes[pair.later]].key
    }
  }
}

// This and the lemmas that it calls each take a small step. An importer has to prove them again,
// and without the long searches that are saved in proofs/.
proof fn examples_list_every_conflict(
  recording: Recording,
  keys: Labels,
  examples: Examples,
  found: [Conflict],
) {
  spec calls = recording.calls

  require are_keys(recording, keys), are_described(recording, examples, found)
  require are_examples(recording, keys, examples), covers(recording, keys, examples, Cause.all)

  claim lists_every_conflict(found, calls, recording.policy())

  prove every b, second in recording.indexes {
    every a in 0..b {
      is_listed(found, calls[recording.indexes[a]], calls[second], recording.policy())
    }
  } by {
    pair_is_listed(recording, keys, examples, found, a, b)
  }

  positions_cover_calls(found, recording)
}

proof fn pair_is_listed(
  recording: Recording,
  keys: Labels,
  examples: Examples,
  found: [Conflict],
  a: Size,
  b: Size,
) {
  require are_keys(recording, keys), are_described(recording, examples, found)
  require are_examples(recording, keys, examples), covers(recording, keys, examples, Cause.all)
  require a < b < recording.calls.size

  spec first = recording.calls[recording.indexes[a]]
  spec second = recording.calls[recording.indexes[b]]
  claim is_listed(found, first, second, recording.policy())

  if first.key == second.key and first.result != second.result {
    // Their key has an example, and it's of their own cause if they conflict.
    causes_by_position(recording, a, b)
    prove is_change(recording, keys, a, b)
    spec key = keys.of[a]
    spec cause = if recording.conflict_despite_purges(a, b) {
      cause_at(recording, a, b)
    } else {
      Cause.all.first_where(each => examples.has((key, each))) else :undecided
    }

    prove examples.has((key, cause))
    example_is_listed(recording, keys, examples, found, a, cause)
  }
}

proof fn example_is_listed(
  recording: Recording,
  keys: Labels,
  examples: Examples,
  found: [Conflict],
  position: Size,
  cause: Cause,
) {
  require are_keys(recording, keys), are_described(recording, examples, found)
  require are_examples(recording, keys, examples), position < recording.calls.size
  require examples.has((keys.of[position], cause))
  claim any each in found {
    each.cause == cause and each.key == recording.calls[recording.indexes[position]].key
  }
}

proof fn causes_by_position(recording: Recording, a: Size, b: Size) {
  require a < b < recording.calls.size

  spec first = recording.calls[recording.indexes[a]]
  spec second = recording.calls[recording.indexes[b]]
  claim recording.conflict_despite_purges(a, b)
    == are_in_conflict(first, second, recording.policy())
  claim if first.result != second.result {
    cause_at(recording, a, b) == cause_of(first, second, recording.policy())
  }
}

proof fn positions_cover_calls(found: [Conflict], recording: Recording) {
  spec calls = recording.calls

  require every b, second in recording.indexes {
    every a in 0..b {
      is_listed(found, calls[recording.indexes[a]], calls[second], recording.policy())
    }
  }

  claim lists_every_conflict(found, calls, recording.policy())

  prove every first in recording.indexes {
    every second in recording.indexes {
      is_listed(found, calls[first], calls[second], recording.policy())
    }
  } by {
    listed_either_way(found, calls[first], calls[second], recording.policy())
  }
}

proof fn listed_either_way(found: [Conflict], a: Call, b: Call, policy: Policy) {
  claim if is_listed(found, b, a, policy) { is_listed(found, a, b, policy) }
}

// Calls with one key only conflict within a span, which is an unbroken run of that key's calls.
spec fn are_divided_by_spans(recording: Recording, keys: Labels) -> Bool {
  every a, key in keys.of {
    every b, other in keys.of {
      if key == other {
        recording.conflict_despite_purges(a, b)
            == (recording.conflict_unless_purged(a, b) and recording.share_a_span(a, b))
          and every between in a..=b {
            if keys.of[between] == key and recording.share_a_span(a, b) {
              recording.share_a_span(a, between)
            }
          }
      }
    }
  }
}

proof fn purges_divide_keys(recording: Recording, keys: Labels) {
  require keys.of.size == recording.calls.size
  require every a, first in recording.indexes {
    every b, second in recording.indexes {
      (keys.of[a] == keys.of[b])
        == joins(recording.key_parts, recording.calls[first], recording.calls[second])
    }
  }

  claim are_divided_by_spans(recording, keys)

  recording.spans_end_at_purges()
  prove every a, key in keys.of {
    every b in 0..keys.of.size {
      every between in a..=b {
        if keys.of[between] == key and recording.share_a_span(a, b) {
          recording.share_a_span(a, between)
        }
      }
    }
  } by {
    recording.span_is_unbroken(a, between, b)
  }
}

fn find_examples(recording: Recording, keys: Labels) -> Examples {
  proved require keys.of.size == recording.calls.size and are_divided_by_spans(recording, keys)
  claim are_examples(recording, keys, result)
  claim covers(recording, keys, result, Cause.all)

  by_key = Groups(keys)
  var examples = Examples()
  missing = recording.separable_conflicts(by_key.split(recording.spans), recording.inputs)
  for at, pair in missing {
    invariant are_examples(recording, keys, examples)
    invariant every done in missing[..at] { examples.has((keys.of[done.later], :missing_input)) }

    _ = examples.get_or_insert((keys.of[pair.later], :missing_input), pair)
  }

  prove covers(recording, keys, examples, [:missing_input])
  identical_changes = recording.changes(by_key.split(recording.inputs))
  for at, pair in identical_changes {
    invariant are_examples(recording, keys, examples)
    invariant covers(recording, keys, examples, [:missing_input])
    invariant every done in identical_changes[..at] {
      examples.has((keys.of[done.later], cause_at(recording, done.earlier, done.later)))
    }

    prove recording.conflict_despite_purges(pair.earlier, pair.later)
      == (recording.conflict_unless_purged(pair.earlier, pair.later)
        and not recording.is_purged(pair.earlier, pair.later))
    cause: Cause = if not recording.is_within_lifetime(pair.earlier, pair.later) {
      :expiry
    } else if recording.is_purged(pair.earlier, pair.later) {
      :purged
    } else {
      :unexplained
    }

    _ = examples.get_or_insert((keys.of[pair.later], cause), pair)
  }

  prove every a, key in keys.of {
    every b in 0..keys.of.size {
      if is_change(recording, keys, a, b) and cause_at(recording, a, b) is :unexplained {
        examples.has((key, :unexplained))
      }
    }
  } by {
    prove if is_change(recording, keys, a, b) and cause_at(recording, a, b) is :unexplained {
      any pair in identical_changes {
        a <= pair.earlier
          and pair.later <= b
          and keys.of[pair.later] == key
          and recording.inputs.of[pair.earlier] == recording.inputs.of[pair.later]
      }
    }

    prove every pair in identical_changes {
      if is_change(recording, keys, a, b)
          and recording.conflict_despite_purges(a, b)
          and a <= pair.earlier
          and pair.later <= b
          and keys.of[pair.later] == key {
        recording.share_a_span(a, pair.earlier)
          and recording.share_a_span(a, pair.later)
          and recording.conflict_despite_purges(pair.earlier, pair.later)
      }
    }
  }

  changes = recording.changes(by_key)
  for at, pair in changes {
    invariant are_examples(recording, keys, examples)
    invariant covers(recording, keys, examples, [:missing_input, :unexplained, :expiry, :purged])
    invariant every done in changes[..at] { has_key(examples, keys.of[done.later]) }

    key = keys.of[pair.later]
    if not Cause.all.any(cause => examples.has((key, cause))) { examples[(key, :undecided)] = pair }
  }

  examples
}

// Takes the positions of two calls with different results.
spec fn cause_at(recording: Recording, a: Int, b: Int) -> Cause {
  is_identical = recording.inputs.of.get(a) == recording.inputs.of.get(b)
  if recording.conflict_despite_purges(a, b) {
    if is_identical { :unexplained } else { :missing_input }
  } else if is_identical {
    if recording.conflict_unless_purged(a, b) { :purged } else { :expiry }
  } else {
    :undecided
  }
}

spec fn is_change(recording: Recording, keys: Labels, a: Int, b: Int) -> Bool {
  0 <= a < b < recording.calls.size
    and keys.of.get(a) == keys.of.get(b)
    and recording.results.of[a] != recording.results.of[b]
}

spec fn are_examples(recording: Recording, keys: Labels, examples: Examples) -> Bool {
  every entry, pair in examples {
    is_change(recording, keys, pair.earlier, pair.later)
      and keys.of.get(pair.later) == entry.0
      and cause_at(recording, pair.earlier, pair.later) == entry.1
  }
}

spec fn has_key(examples: Examples, key: Size) -> Bool {
  examples.has((key, :missing_input))
    or examples.has((key, :unexplained))
    or examples.has((key, :expiry))
    or examples.has((key, :purged))
    or examples.has((key, :undecided))
}

// Each change with one of these causes has an example for its key, and a harmful one has an example
// of its own cause.
spec fn covers(recording: Recording, keys: Labels, examples: Examples, causes: [Cause]) -> Bool {
  every a, key in keys.of {
    every b in 0..keys.of.size {
      cause = cause_at(recording, a, b)
      if is_change(recording, keys, a, b) and causes.has(cause) {
        if recording.conflict_despite_purges(a, b) {
          examples.has((key, cause))
        } else {
          has_key(examples, key)
        }
      }
    }
  }
}

fn describe(recording: Recording, cause: Cause, pair: PositionPair) -> Conflict {
  proved require pair.earlier < pair.later < recording.calls.size
  proved require recording.call_at(pair.earlier).key == recording.call_at(pair.later).key
  proved require recording.results_differ(pair.earlier, pair.later)
  proved require cause == cause_at(recording, pair.earlier, pair.later)
  claim result.cause == cause and result.key == recording.call_at(pair.later).key
  claim result.is_true_with(recording.calls, recording.lifetime, recording.purges)

  // The cause was found by position, and is claimed of the calls themselves.
  proof causes_by_position(recording, pair.earlier, pair.later)
  later = recording.call_at(pair.later)
  Conflict {
    key: later.key,
    cause,
    earlier: recording.indexes[pair.earlier],
    later: recording.indexes[pair.later],
    differing: differences(recording.call_at(pair.earlier), later),
  }
}
