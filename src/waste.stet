// Finds the parts of the current key that only cost hits.

import ./call { Call, Field, in_order, without }
import ./limits { Options, least_complete }
import ./purge { Purge }
import ./recording { Recording }
import ./replay { Replay, replay }
import ./restoring { Restoration, is_restored }
import ./rules { Policy, are_in_conflict, has_all, joins, recorded_hits }
import ./search { Answers, CountedHits, Search }

// Key parts that can be dropped together for more hits, without adding a conflict. It's judged with
// the report's first explanation added to the key, if there is one. Otherwise a missing input would
// make almost every part look needed, since each keeps some conflicts apart by chance.
pub data Waste {
  parts: List<Field>,
  // The key without these parts and with that explanation, and what it would have done.
  revised_key: List<Field>,
  replay: Replay,
}

// Everything that it says is true of these calls, once `missing` is added to their key.
pub spec fn Waste.is_true_with(
  self,
  calls: [Call],
  key_parts: [Field],
  missing: [Field],
  lifetime: Duration,
  purges: [Purge],
) -> Bool {
  policy = Policy { lifetime, purges }
  repaired = key_parts + missing
  has_all(repaired, @revised_key)
    and has_all(@revised_key, missing)
    and @parts == key_parts.filter(part => not @revised_key.has(part))
    and @replay.is_exact_with(calls, @revised_key, lifetime, purges)
    and adds_no_conflict(calls, @revised_key, repaired, policy)
    and @replay.hits > recorded_hits(calls, repaired, policy)
    and every part in @parts {
      recorded_hits(calls, @revised_key + [part], policy) < @replay.hits
    }
}

// The same with no purges, for importers' claims.
pub spec fn Waste.is_true_of(
  self,
  calls: [Call],
  key_parts: [Field],
  missing: [Field],
  lifetime: Duration,
) -> Bool {
  @is_true_with(calls, key_parts, missing, lifetime, [])
}

// No choice of parts that has those that purges need, and adds no conflict, earns more than the
// first entry, or than the whole key if there's no entry.
pub spec fn misses_no_waste(
  found: [Waste],
  calls: [Call],
  key_parts: [Field],
  purged_parts: [Field],
  missing: [Field],
  policy: Policy,
) -> Bool {
  most = found.first()?.replay.hits else recorded_hits(calls, key_parts + missing, policy)
  every kept: List<Field> {
    if has_all(key_parts, kept)
        and has_all(kept, purged_parts)
        and adds_no_conflict(calls, kept + missing, key_parts + missing, policy) {
      recorded_hits(calls, kept + missing, policy) <= most
    }
  }
}

// Any conflict that the revised key joins was joined before.
pub spec fn adds_no_conflict(
  calls: [Call],
  revised: [Field],
  before: [Field],
  policy: Policy,
) -> Bool {
  every a in calls {
    every b in calls {
      if are_in_conflict(a, b, policy) and joins(revised, a, b) { joins(before, a, b) }
    }
  }
}

// The same, within each span.
spec fn adds_none_in_spans(recording: Recording, revised: [Field], before: [Field]) -> Bool {
  every a in 0..recording.calls.size {
    every b in 0..recording.calls.size {
      if recording.conflict_unless_purged(a, b) and recording.joins_in_span(revised, a, b) {
        recording.joins_in_span(before, a, b)
      }
    }
  }
}

proof fn spans_hold_the_conflicts(recording: Recording, revised: [Field], before: [Field]) {
  require has_all(revised, recording.purged_parts)
  claim adds_none_in_spans(recording, revised, before)
    == adds_no_conflict(recording.calls, revised, before, recording.policy())

  recording.conflicts_by_position()
  prove every a, first in recording.indexes {
    every b, second in recording.indexes {
      (recording.conflict_unless_purged(a, b)
          and recording.joins_in_span(revised, a, b)
          and not recording.joins_in_span(before, a, b))
        == (are_in_conflict(recording.calls[first], recording.calls[second], recording.policy())
          and joins(revised, recording.calls[first], recording.calls[second])
          and not joins(before, recording.calls[first], recording.calls[second]))
    }
  }
}

// Returns alternatives, with the most hits first. Of those with the most, the first drops the
// fewest parts. Two of them can't always be combined, since each may rely on a part that the other
// drops.
pub fn find_waste(recording: Recording, missing: [Field], options: Options) -> Answers<Waste> {
  claim every each in result.items { has_all(each.revised_key, recording.purged_parts) }
  claim every each in result.items {
    each.is_true_with(
      recording.calls, recording.key_parts, missing, recording.lifetime, recording.purges,
    )
  }

  claim if result.end is not :cut_short {
    misses_no_waste(
      result.items,
      recording.calls,
      recording.key_parts,
      recording.purged_parts,
      missing,
      recording.policy(),
    )
  }

  // A key that joins a conflict may have hits among different results, so then they all have to
  // count.
  is_unsafe = recording.joins_a_conflict(recording.key_parts + missing)
  counted: CountedHits = if is_unsafe { :all } else { :among_equal_results }
  search = Search(recording, missing, recording.key_parts, counted)
  prove search.counts_all_hits()
  needed = search.run(options.max_trials)
  restoration = Restoration(recording, missing, needed.items, options.max_trials)
  var found = List<Waste>()
  spec before = recording.hits_with(recording.key_parts + missing)
  proof recording.more_fields_earn_no_more(missing + needed.items[0], needed.items[0] + missing)
  for done, at in restoration.fewest_dropped_first() {
    invariant done == 0
      or search.hits_with(needed.items[0]) <= (found.first()?.replay.hits else before)

    if found.size == options.max_results { break }
    spec fields = needed.items[at]
    proof goal_is_to_add_no_conflict(search, fields)
    restored = restoration.key(at)
    waste =
      waste_outside(recording, restored, proof_only(fields), proof_only(missing)) else continue
    if not found.any(other => other.parts == waste.parts) { found.push(waste) }
  }

  prove every kept: List<Field> {
    if needed.end is not :cut_short
        and has_all(recording.key_parts, kept)
        and has_all(kept, recording.purged_parts)
        and adds_no_conflict(
          recording.calls,
          kept + missing,
          recording.key_parts + missing,
          recording.policy(),
        ) {
      recording.hits_with(kept + missing) <= search.hits_with(needed.items[0])
    }
  } by {
    goal_is_to_add_no_conflict(search, kept)
    spans_hold_the_conflicts(recording, kept + missing, recording.key_parts + missing)
    recording.more_fields_earn_no_more(kept + missing, missing + kept)
  }

  end = least_complete(needed.end, restoration.end(found.first()?.parts.size else 0))
  Answers { items: found, end }
}

proof fn goal_is_to_add_no_conflict(search: Search, fields: [Field]) {
  spec recording = search.recording

  require every field: Field {
    search.candidates.has(field) == recording.key_parts.has(field)
  }

  claim search.meets_goal(fields)
    == adds_none_in_spans(recording, fields + search.fixed, recording.key_parts + search.fixed)

  prove every a in 0..recording.calls.size {
    every b in 0..recording.calls.size {
      (search.must_separate(a, b) and recording.joins_in_span(fields, a, b))
        == (recording.conflict_unless_purged(a, b)
          and recording.joins_in_span(fields + search.fixed, a, b)
          and not recording.joins_in_span(recording.key_parts + search.fixed, a, b))
    }
  }
}

// Takes the parts that are needed with the free ones put back, and returns the rest, if any.
fn waste_outside(
  recording: Recording,
  restored: [Field],
  needed: ProofOnly<List<Field>>,
  missing: ProofOnly<List<Field>>,
) -> Waste? {
  spec repaired = recording.key_parts + missing
  proved require has_all(recording.key_parts, needed)
    and is_restored(recording, restored, needed + missing)
  proved require adds_none_in_spans(recording, needed + missing, repaired)
  claim if result is some(waste) { has_all(waste.revised_key, recording.purged_parts) }
  claim if result is some(waste) {
    waste.is_true_with(
      recording.calls, recording.key_parts, missing, recording.lifetime, recording.purges,
    )
  }

  claim recording.hits_with(needed + missing)
    <= (result?.replay.hits else recording.hits_with(repaired))

  kept = in_order(restored)
  parts = without(recording.key_parts, kept)
  proof recording.more_fields_earn_no_more(restored, kept)
  if parts.is_empty() {
    proof recording.more_fields_earn_no_more(restored, repaired)
    return none
  }

  proof recording.more_fields_lack_only_costly(kept, restored, recording.key_parts)
  proof recording.purged_parts_are_free(kept)
  prove adds_none_in_spans(recording, kept, repaired)
  proof spans_hold_the_conflicts(recording, kept, repaired)
  proof recording.more_fields_earn_no_more(repaired, kept + [parts[0]])
  Waste { parts, replay: replay(recording, kept), revised_key: kept }
}
