// Finds the calls that conflict although nothing that was recorded about their inputs differs.

import ./call { Call }
import ./groups { Groups }
import ./purge { Purge }
import ./recording { PositionPair, Recording }
import ./rules { Policy, are_in_conflict, have_same_inputs, is_stable }

// Calls with identical inputs and context, two of which had different results less than a lifetime
// apart, with no purge of the earlier one between them. The result is random, or changes too often,
// or depends on something that wasn't recorded.
pub data Unexplained {
  // The indexes of the two conflicting calls that are closest in time.
  earlier: Size,
  later: Size,
  // The time between them, which is the longest lifetime at which none of these calls conflict.
  gap: Duration,
  // The indexes of all the calls with these inputs and context, in time order.
  calls: List<Size>,
}

// Everything that it says is true of these calls.
pub spec fn Unexplained.is_true_with(
  self,
  calls: [Call],
  lifetime: Duration,
  purges: [Purge],
) -> Bool {
  policy = Policy { lifetime, purges }
  @earlier < calls.size
    and @later < calls.size
    and have_same_inputs(calls[@earlier], calls[@later])
    and are_in_conflict(calls[@earlier], calls[@later], policy)
    and 0s <= @gap
    and @gap == calls[@later].at - calls[@earlier].at
    and (every index in @calls { index < calls.size })
    and (every index, call in calls {
      @calls.has(index) == have_same_inputs(call, calls[@earlier])
    })
    and every a in @calls {
      every b in @calls {
        not are_in_conflict(calls[a], calls[b], Policy { ..policy, lifetime: @gap })
      }
    }
}

// The same with no purges, for importers' claims.
pub spec fn Unexplained.is_true_of(self, calls: [Call], lifetime: Duration) -> Bool {
  @is_true_with(calls, lifetime, [])
}

// Any two calls that conflict with identical inputs and context are listed together.
pub spec fn lists_every_unexplained(found: [Unexplained], calls: [Call], policy: Policy) -> Bool {
  every i, a in calls {
    every j, b in calls {
      if have_same_inputs(a, b) and are_in_conflict(a, b, policy) {
        any each in found { each.calls.has(i) and each.calls.has(j) }
      }
    }
  }
}

// Returns one for each set of inputs, whatever keys its calls had, in order of their first calls.
pub fn find_unexplained(recording: Recording) -> List<Unexplained> {
  claim every each in result {
    each.is_true_with(recording.calls, recording.lifetime, recording.purges)
  }

  claim lists_every_unexplained(result, recording.calls, recording.policy())

  groups = Groups(recording.inputs)
  var found = List<Unexplained>()
  for number in 0..groups.count() {
    invariant every each in found {
      each.is_true_with(recording.calls, recording.lifetime, recording.purges)
    }

    invariant every done in 0..number {
      every a in groups.group(done) {
        every b in groups.group(done) {
          if recording.conflict_despite_purges(a, b) {
            any each in found {
              each.calls.has(recording.indexes[a]) and each.calls.has(recording.indexes[b])
            }
          }
        }
      }
    }

    if unexplained_in(recording, groups.at(number)) is some(each) { found.push(each) }
  }

  prove every a in 0..recording.calls.size {
    every b in 0..recording.calls.size {
      if groups.joins(a, b) and recording.conflict_despite_purges(a, b) {
        any each in found {
          each.calls.has(recording.indexes[a]) and each.calls.has(recording.indexes[b])
        }
      }
    }
  } by {
    groups.share_a_group(a, b)
  }

  found
}

// Takes all the calls that have some set of inputs.
fn unexplained_in(recording: Recording, group: [Size]) -> Unexplained? {
  proved require recording.is_in_time_order(group) and group.size > 0
  proved require every position, label in recording.inputs.of {
    group.has(position) == (label == recording.inputs.of[group[0]])
  }

  claim if result is some(found) {
    found.is_true_with(recording.calls, recording.lifetime, recording.purges)
      and every position in group { found.calls.has(recording.indexes[position]) }
  }

  claim if result is none {
    every a in group {
      every b in group { not recording.conflict_despite_purges(a, b) }
    }
  }

  pair = try closest_change(recording, group)
  if not recording.is_within_lifetime(pair.earlier, pair.later) { return none }
  calls = group.map(position => recording.indexes[position])
  prove every position, index in recording.indexes { calls.has(index) == group.has(position) }
  Unexplained {
    earlier: recording.indexes[pair.earlier],
    later: recording.indexes[pair.later],
    gap: recording.gap(pair.earlier, pair.later),
    calls,
  }
}

// Returns the two calls with different results and no purge between them that are closest in time.
// They needn't be neighbors, since the calls' keys may differ, and a purge may only cover some.
fn closest_change(recording: Recording, group: [Size]) -> PositionPair? {
  proved require recording.is_in_time_order(group)
  claim is_closest_change(recording, group, group.size, result)

  // The calls from run_start on all have one result.
  var closest: PositionPair? = none, run_start: Size = 0
  for at in 1..group.size {
    // It's the closest of all the pairs so far, and not just of the neighbors.
    invariant is_closest_change(recording, group, min(at, group.size), closest)
    invariant run_start < at and every each in run_start..min(at, group.size) {
      not recording.results_differ(group[run_start], group[each])
    }

    invariant run_start == 0
      or (run_start < group.size
        and recording.results_differ(group[run_start - 1], group[run_start]))

    later = group[at]
    if not recording.results_differ(group[at - 1], later) { continue }
    run = group[run_start..at]
    run_start = at
    earlier = run.last_where(each => not recording.is_purged(each, later)) else continue
    if closest is some(pair)
        and recording.gap(pair.earlier, pair.later) <= recording.gap(earlier, later) {
      continue
    }

    closest = PositionPair { earlier, later }
  }

  closest
}

spec fn is_closest_change(
  recording: Recording,
  group: [Size],
  count: Int,
  closest: PositionPair?,
) -> Bool {
  require recording.is_in_time_order(group) and count <= group.size

  (if closest is some(pair) {
    group.has(pair.earlier)
      and group.has(pair.later)
      and pair.earlier < pair.later
      and recording.results_differ(pair.earlier, pair.later)
      and not recording.is_purged(pair.earlier, pair.later)
  })
    and every b in 0..count {
      every a in 0..b {
        if recording.results_differ(group[a], group[b])
            and not recording.is_purged(group[a], group[b]) {
          closest is some(pair)
            and recording.gap(pair.earlier, pair.later) <= recording.gap(group[a], group[b])
        }
      }
    }
}

pub proof fn lists_the_unstable(found: [Unexplained], calls: [Call], policy: Policy, index: Size) {
  require index < calls.size
  require every each in found { each.is_true_with(calls, policy.lifetime, policy.purges) }
  require lists_every_unexplained(found, calls, policy)
  claim (any each in found { each.calls.has(index) }) == not is_stable(calls, calls[index], policy)

  prove every i, a in calls {
    every each in found {
      if each.calls.has(i) and have_same_inputs(calls[index], a) { each.calls.has(index) }
    }
  } by {
    same_inputs_carry_over(calls[index], a, calls[each.earlier])
  }
}

proof fn same_inputs_carry_over(a: Call, b: Call, c: Call) {
  claim if have_same_inputs(a, b) and have_same_inputs(b, c) { have_same_inputs(a, c) }
}
