// Audits a cache key against a recording of uncached calls.
//
// In src/, a function that has a `proved require` is never `pub`. If one were, every program that
// imports this package would have to prove most of it again. And a count that needs a claim to
// bound it is written `n = 1 + n`, since `stet add` would call `n += 1` an unproved guard.

pub module
must not panic
must terminate

import ./src/advice { advise }
import ./src/call
import ./src/conflicts
import ./src/explanations
import ./src/limits
import ./src/proposals
import ./src/purge
import ./src/recording { Recording }
import ./src/replay as replays
import ./src/report
import ./src/rules {
  Policy, are_key_parts, are_purged_parts, avoids, has_all, have_same_inputs, is_joined_conflict,
  is_purged_between, is_safe, is_stable, joins, keeps_purges_working, key_parts_make_the_key,
  purged_parts_keep_purges_working, recorded_hits, recorded_removals, recorded_wrong_hits,
}
import ./src/unexplained
import ./src/waste

pub type Call = call.Call
pub type Field = call.Field
pub type Lifetime = call.Lifetime
pub type Purge = purge.Purge
pub type Pair = replays.Pair
pub type Replay = replays.Replay
pub type Cause = conflicts.Cause
pub type Conflict = conflicts.Conflict
pub type Unexplained = unexplained.Unexplained
pub type Waste = waste.Waste
pub type Proposal = proposals.Proposal
pub type Options = limits.Options
pub type ResultCount = limits.ResultCount
pub type SearchEnd = limits.SearchEnd
pub type Report = report.Report

// Audits the key that the calls were recorded with, for a cache that serves each result for the
// given lifetime, or until a purge removes it. The calls and the purges can be in any order.
// Rule out any inputs and context that the cache can't key on, and they'll never be suggested.
pub fn audit(
  calls: [Call],
  lifetime: Lifetime,
  options: Options = Options {},
  purges: [Purge] = [],
  ruled_out: [Field] = [],
) -> Report {
  spec policy = Policy { lifetime, purges }
  claim never panics
  claim terminates
  claim result.call_count == calls.size and result.lifetime == lifetime

  claim every each in result.proposals {
    each.is_true_with(calls, result.key_parts, lifetime, purges)
  }

  spec needs_ruled_out = explanations.needs_ruled_out(calls, ruled_out, policy)
  claim if ruled_out.is_empty() { not needs_ruled_out }

  // There's a proposal unless no key is safe without a ruled-out field.
  claim result.proposals.is_empty()
    == (conflicts.has_unexplained(result.conflicts) or needs_ruled_out)
  claim if result.proposals.is_empty() {
    every key: List<Field> { not (avoids(key, ruled_out) and is_safe(calls, key, policy)) }
  }

  claim if conflicts.has_unexplained(result.conflicts) {
    every key: List<Field> { not is_safe(calls, key, policy) }
  }

  claim every each in result.conflicts { each.is_true_with(calls, lifetime, purges) }
  claim conflicts.lists_every_conflict(result.conflicts, calls, policy)

  // Nobody is sent to look for a missing input when a result only expired, or when no input
  // differs.
  claim every each in result.conflicts {
    if each.cause is :missing_input {
      calls[each.later].at - calls[each.earlier].at < lifetime
        and not have_same_inputs(calls[each.earlier], calls[each.later])
    }
  }

  claim every each in result.unexplained { each.is_true_with(calls, lifetime, purges) }
  claim unexplained.lists_every_unexplained(result.unexplained, calls, policy)

  claim every fields in result.explanations { explanations.is_explanation(calls, fields, policy) }
  claim result.explanations.is_empty()
    == (explanations.supplies_missing(calls, [], policy) or needs_ruled_out)

  // A part is only called waste once the missing inputs are in the key.
  claim result.waste.is_empty()
    or explanations.supplies_missing(calls, result.explanations.first() else [], policy)

  claim are_key_parts(calls, result.key_parts)
  claim every a in calls {
    every b in calls { joins(result.key_parts, a, b) == (a.key == b.key) }
  }

  claim result.current.is_exact_with(calls, result.key_parts, lifetime, purges)
  claim every each in result.waste {
    each.is_true_with(
      calls,
      result.key_parts,
      result.explanations.first() else [],
      lifetime,
      purges,
    )
  }

  // No revised key breaks a purge.
  claim are_purged_parts(calls, purges, result.kept_for_purges)
  claim every each in result.proposals { keeps_purges_working(calls, purges, each.fields) }
  claim every each in result.waste { keeps_purges_working(calls, purges, each.revised_key) }

  // Nobody is sent to look for a fault when the cache would have dropped the old result in time.
  claim every each in result.conflicts {
    if each.cause is :missing_input | :unexplained {
      not is_purged_between(purges, calls[each.earlier], calls[each.later])
    }
  }

  claim every each in result.unexplained {
    not is_purged_between(purges, calls[each.earlier], calls[each.later])
  }

  claim result.removed_by_purges.size == purges.size
  claim every index, count in result.removed_by_purges {
    count == recorded_removals(calls, result.key_parts, policy, index)
  }

  // Nobody is told to key on a field that their cache can't see.
  claim every fields in result.explanations { avoids(fields, ruled_out) }
  claim every each in result.waste { avoids(each.revised_key, ruled_out) }
  claim every each in result.proposals { avoids(each.fields, ruled_out) }
  claim every field: Field {
    result.ruled_out.has(field)
      == (ruled_out.has(field)
        and field is not :key(_)
        and any each in calls { each.value_of(field) is not none })
  }

  // However few trials there are, no single field that would make the current key safe earns more.
  claim if result.proposals.first() is some(best) {
    every field: Field {
      if avoids([field], ruled_out) and is_safe(calls, result.key_parts + [field], policy) {
        recorded_hits(calls, result.key_parts + [field], policy) <= best.recorded_hits
      }
    }
  }

  // A report that doesn't say it was cut short has left out nothing better.
  claim if result.search_end is not :cut_short and result.proposals.first() is some(best) {
    proposals.no_safe_key_earns_more(
      calls, result.kept_for_purges, ruled_out, policy, best.recorded_hits,
    )
  }

  claim if result.search_end is not :cut_short and not needs_ruled_out {
    waste.misses_no_waste(
      result.waste,
      calls,
      result.key_parts,
      result.kept_for_purges,
      result.explanations.first() else [],
      policy,
    )
  }

  recorded = Recording(calls, lifetime, purges)
  advice = advise(recorded, ruled_out, options)
  found = conflicts.find_conflicts(recorded)
  proof key_parts_make_the_key(calls, recorded.key_parts)
  proof conflicts.identical_conflict_is_unexplained(found, calls, policy)
  proof conflicts.identical_conflict_leaves_no_safe_key(calls, policy)
  proof explanations.ruling_out_leaves_no_safe_key(calls, ruled_out, policy)
  proof purged_parts_keep_purges_working(calls, purges, recorded.purged_parts)
  Report {
    call_count: calls.size,
    lifetime,
    key_parts: recorded.key_parts,
    current: replays.replay(recorded, recorded.key_parts),
    conflicts: found,
    unexplained: unexplained.find_unexplained(recorded),
    explanations: advice.explanations,
    waste: advice.waste,
    proposals: advice.proposals,
    search_end: advice.search_end,
    kept_for_purges: recorded.purged_parts,
    removed_by_purges: recorded.removed_by_purges(),
    ruled_out: call.among(recorded.input_fields, ruled_out),
  }
}

// Returns what a cache would have done with these calls if its keys were made of these fields. Use
// it to try a proposal on a recording that the audit hasn't seen. A purge does nothing if it names
// a key part that isn't among the fields.
pub fn replay(calls: [Call], fields: [Field], lifetime: Lifetime, purges: [Purge] = []) -> Replay {
  spec policy = Policy { lifetime, purges }.under(fields)
  claim never panics
  claim terminates
  claim result.hits == recorded_hits(calls, fields, policy)
  claim result.wrong_hits == recorded_wrong_hits(calls, fields, policy)
  claim (result.conflict is none) == is_safe(calls, fields, policy)
  claim if result.conflict is none { result.wrong_hits == 0 }
  claim if result.conflict is some(pair) {
    is_joined_conflict(calls, fields, policy, pair.earlier, pair.later)
  }

  working = purge.working_under(fields, purges)
  recorded = Recording(calls, lifetime, working)
  prove has_all(fields, recorded.purged_parts)
  replays.replay(recorded, fields)
}

// Returns the calls that are left once all those with the inputs of an unexplained conflict are
// removed. Audit these if you've decided not to cache the others.
pub fn without_unexplained(calls: [Call], lifetime: Lifetime, purges: [Purge] = []) -> List<Call> {
  spec policy = Policy { lifetime, purges }
  claim never panics
  claim terminates
  claim result == calls.filter(each => is_stable(calls, each, policy))

  found = unexplained.find_unexplained(Recording(calls, lifetime, purges))
  removed = Set.of(found.flat_map(each => each.calls))
  var kept = List<Call>()
  prove every index, each in calls { removed.has(index) == not is_stable(calls, each, policy) } by {
    unexplained.lists_the_unstable(found, calls, policy, index)
  }

  for index, each in calls {
    invariant kept == calls[..index].filter(other => is_stable(calls, other, policy))

    if not removed.has(index) { kept.push(each) }
  }

  kept
}
