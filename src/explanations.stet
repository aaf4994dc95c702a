// Finds the inputs and context that the current key wrongly ignores.

import ./call { Call, Field, without }
import ./conflicts { has_identical_conflict }
import ./groups { Groups }
import ./limits { Options }
import ./recording { Recording }
import ./rules {
  Policy, are_in_conflict, avoids, differ_only_in, has_all, have_same_inputs,
  input_fields_make_the_inputs, is_safe, joins, key_parts_make_the_key,
}
import ./search { Answers, Search }

spec fn is_missing_input(a: Call, b: Call, policy: Policy) -> Bool {
  a.key == b.key and are_in_conflict(a, b, policy) and not have_same_inputs(a, b)
}

// With these fields added, the key joins no two conflicting calls whose inputs or context differ.
pub spec fn supplies_missing(calls: [Call], fields: [Field], policy: Policy) -> Bool {
  every a in calls {
    every b in calls { not (is_missing_input(a, b, policy) and joins(fields, a, b)) }
  }
}

// The fields are inputs and context that supply what's missing, and each of them is needed.
pub spec fn is_explanation(calls: [Call], fields: [Field], policy: Policy) -> Bool {
  supplies_missing(calls, fields, policy) and every field in fields {
    field is not :key(_)
      and not supplies_missing(calls, fields.filter(other => other != field), policy)
  }
}

// Two calls show a missing input, and differ only in ruled-out fields.
pub spec fn needs_ruled_out(calls: [Call], ruled_out: [Field], policy: Policy) -> Bool {
  any a in calls {
    any b in calls {
      is_missing_input(a, b, policy) and differ_only_in(ruled_out, a, b)
    }
  }
}

pub proof fn ruling_out_leaves_no_safe_key(calls: [Call], ruled_out: [Field], policy: Policy) {
  claim if needs_ruled_out(calls, ruled_out, policy) {
    every key: List<Field> { not (avoids(key, ruled_out) and is_safe(calls, key, policy)) }
  }
}

// Whether the fields that aren't ruled out keep apart all the calls that show a missing input.
pub fn can_supply_missing(recording: Recording, ruled_out: [Field]) -> Bool {
  claim result == not needs_ruled_out(recording.calls, ruled_out, recording.policy())
  claim if ruled_out.is_empty() { result }

  proof needs_something_ruled_out(recording.calls, ruled_out, recording.policy())
  if ruled_out.is_empty() { return true }
  allowed = without(recording.input_fields, ruled_out)
  spec added = allowed
  proof allowed_fields_decide(recording, ruled_out, added)
  groups = recording.groups_in_spans(recording.key_parts + allowed)
  proof separable_conflicts_are_missing(recording, groups, added)
  recording.separable_conflicts(groups, recording.inputs).is_empty()
}

// Returns the likeliest first. There are none if the key misses nothing.
internal fn find_explanations(
  recording: Recording,
  ruled_out: [Field],
  options: Options,
) -> Answers<List<Field>> {
  spec calls = recording.calls
  spec policy = recording.policy()
  proved require not needs_ruled_out(calls, ruled_out, policy)
  claim result.items.is_empty() == supplies_missing(calls, [], policy)
  claim every fields in result.items { avoids(fields, ruled_out) }
  claim every fields in result.items { is_explanation(calls, fields, policy) }
  claim every field: Field {
    if avoids([field], ruled_out) and recording.is_safe(recording.key_parts + [field]) {
      recording.hits_with(recording.key_parts + [field])
        <= recording.hits_with(recording.key_parts + (result.items.first() else []))
    }
  }

  allowed = without(recording.input_fields, ruled_out)
  search = Search(recording, recording.key_parts, allowed, :among_equal_results)
  proof allowed_fields_decide(recording, ruled_out, allowed)
  proof more_fields_still_supply(calls, allowed, search.candidates.keys(), policy)
  found = search.run(options.max_trials, tries_singles: true)
  prove every fields in found.items {
    is_explanation(calls, fields, policy)
      and fields.is_empty() == supplies_missing(calls, [], policy)
  } by {
    answer_explains(search, fields)
  }

  prove every field: Field {
    if avoids([field], ruled_out) and recording.is_safe(recording.key_parts + [field]) {
      recording.hits_with(recording.key_parts + [field]) <= search.hits_with(found.items[0])
    }
  } by {
    single_earns_no_more(search, ruled_out, found.items[0], field)
  }

  // If the search needed no field, then there's nothing to explain.
  if found.items[0].is_empty() { return Answers { items: [], end: found.end } }
  Answers { items: copy found.items.first_items(options.max_results), end: found.end }
}

proof fn more_fields_still_supply(calls: [Call], fields: [Field], more: [Field], policy: Policy) {
  require supplies_missing(calls, fields, policy), has_all(more, fields)
  claim supplies_missing(calls, more, policy)
}

proof fn separable_conflicts_are_missing(recording: Recording, groups: Groups, fields: [Field]) {
  require recording.are_groups_of(groups, recording.key_parts + fields)
  claim supplies_missing(recording.calls, fields, recording.policy())
    == every a in 0..recording.calls.size {
      every b in 0..recording.calls.size {
        not recording.is_separable(groups, recording.inputs, a, b)
      }
    }

  prove every a, first in recording.indexes {
    every b, second in recording.indexes {
      recording.is_separable(groups, recording.inputs, a, b)
        == (is_missing_input(recording.calls[first], recording.calls[second], recording.policy())
          and joins(fields, recording.calls[first], recording.calls[second]))
    }
  } by {
    missing_input_by_position(recording, a, b)
  }
}

proof fn needs_something_ruled_out(calls: [Call], ruled_out: [Field], policy: Policy) {
  claim if ruled_out.is_empty() { not needs_ruled_out(calls, ruled_out, policy) }

  prove every a in calls {
    every b in calls {
      if differ_only_in([], a, b) { have_same_inputs(a, b) }
    }
  } by {
    prove every name: Text { a.value_of(:input(name)) == b.value_of(:input(name)) }
    prove every name: Text { a.value_of(:context(name)) == b.value_of(:context(name)) }
  }
}

proof fn allowed_fields_decide(recording: Recording, ruled_out: [Field], allowed: [Field]) {
  spec calls = recording.calls

  require every field: Field {
    allowed.has(field) == (recording.input_fields.has(field) and not ruled_out.has(field))
  }

  claim supplies_missing(calls, allowed, recording.policy())
    == not needs_ruled_out(calls, ruled_out, recording.policy())

  prove every a in calls {
    every b in calls {
      if a.key == b.key { joins(allowed, a, b) == differ_only_in(ruled_out, a, b) }
    }
  }
}

proof fn missing_input_by_position(recording: Recording, a: Int, b: Int) {
  require 0 <= a < recording.calls.size, 0 <= b < recording.calls.size

  spec first = recording.calls[recording.indexes[a]]
  spec second = recording.calls[recording.indexes[b]]
  claim is_missing_input(first, second, recording.policy())
    == (recording.conflict_unless_purged(a, b)
      and recording.joins_in_span(recording.key_parts, a, b)
      and recording.inputs.of[a] != recording.inputs.of[b])

  key_parts_make_the_key(recording.calls, recording.key_parts)
  recording.conflicts_by_position()
  prove (recording.conflict_unless_purged(a, b)
      and recording.joins_in_span(recording.key_parts, a, b))
    == (are_in_conflict(first, second, recording.policy()) and first.key == second.key)
}

// Where no conflict is unexplained, a missing input is all that can make the key unsafe.
pub proof fn makes_the_key_safe(recording: Recording, missing: [Field]) {
  spec calls = recording.calls
  spec policy = recording.policy()
  spec repaired = recording.key_parts + missing

  require supplies_missing(calls, missing, policy)

  claim recording.is_safe(repaired) == not has_identical_conflict(calls, policy)

  key_parts_make_the_key(calls, recording.key_parts)
  prove has_identical_conflict(calls, policy) or is_safe(calls, repaired, policy)
  prove if has_identical_conflict(calls, policy) { not is_safe(calls, repaired, policy) }
  recording.safe_by_position(repaired)
}

spec fn is_for_missing_inputs(search: Search) -> Bool {
  search.fixed == search.recording.key_parts
    and has_all(search.recording.input_fields, search.candidates.keys())
    and supplies_missing(
      search.recording.calls,
      search.candidates.keys(),
      search.recording.policy(),
    )
}

proof fn must_separate_missing_inputs(search: Search, a: Int, b: Int) {
  spec recording = search.recording

  require is_for_missing_inputs(search),
    0 <= a < recording.calls.size,
    0 <= b < recording.calls.size

  spec first = recording.calls[recording.indexes[a]]
  spec second = recording.calls[recording.indexes[b]]
  claim search.must_separate(a, b) == is_missing_input(first, second, recording.policy())

  missing_input_by_position(recording, a, b)
  input_fields_make_the_inputs(recording.calls, recording.input_fields)
  prove joins(recording.input_fields, first, second) == have_same_inputs(first, second)
  prove joins(search.candidates.keys(), first, second)
    == every field in search.candidates { recording.agree(field, a, b) }
}

proof fn goal_is_to_supply_missing(search: Search, fields: [Field]) {
  spec recording = search.recording

  require is_for_missing_inputs(search)

  claim search.meets_goal(fields) == supplies_missing(recording.calls, fields, recording.policy())

  prove every a, first in recording.indexes {
    every b, second in recording.indexes {
      (search.must_separate(a, b) and recording.joins_in_span(fields, a, b))
        == (is_missing_input(recording.calls[first], recording.calls[second], recording.policy())
          and joins(fields, recording.calls[first], recording.calls[second]))
    }
  } by {
    must_separate_missing_inputs(search, a, b)
  }
}

// A field that isn't a candidate keeps no calls apart that the current key doesn't.
proof fn single_earns_no_more(search: Search, ruled_out: [Field], best: [Field], field: Field) {
  spec recording = search.recording
  spec key = recording.key_parts + [field]

  require is_for_missing_inputs(search), search.is_answer(best)
  require every each in recording.input_fields {
    search.candidates.has(each) or ruled_out.has(each)
  }

  require search.beats_singles(best), avoids([field], ruled_out), recording.is_safe(key)

  claim recording.hits_with(key) <= search.hits_with(best)

  if search.candidates.has(field) {
    prove search.counts_all_hits() and search.meets_goal([field])
  } else {
    prove recording.is_safe(recording.key_parts)
    prove if best.size > 0 { search.needs(best, best[0]) }
    recording.more_fields_earn_no_more(key, recording.key_parts + best)
  }
}

proof fn answer_explains(search: Search, fields: [Field]) {
  spec calls = search.recording.calls
  spec policy = search.recording.policy()

  require is_for_missing_inputs(search), search.is_answer(fields)

  claim is_explanation(calls, fields, policy)
  claim fields.is_empty() == supplies_missing(calls, [], policy)

  goal_is_to_supply_missing(search, fields)
  goal_is_to_supply_missing(search, [])
  prove if fields.size > 0 { search.needs(fields, fields[0]) }
  prove every field in fields {
    not supplies_missing(calls, fields.filter(other => other != field), policy)
  } by {
    spec fewer = fields.filter(other => other != field)
    search.misses_goal_without(fields, field, fewer)
  }
}
