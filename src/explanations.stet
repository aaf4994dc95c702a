// Finds the inputs and context that the current key wrongly ignores.

import ./call { Call, Field, without }
import ./conflicts {
  Conflict, has_unexplained, lists_every_conflict, unexplained_leaves_no_safe_key,
}
import ./recording { Recording }
import ./rules {
  Policy, are_in_conflict, have_same_inputs, input_fields_make_the_inputs, is_safe, joins,
  key_parts_make_the_key,
}
import ./search { Answers, Options, Search }

spec fn is_missing_input(a: Call, b: Call, policy: Policy) -> Bool {
  a.key == b.key and are_in_conflict(a, b, policy) and not have_same_inputs(a, b)
}

// With these fields added, the key joins no two conflicting calls whose inputs or context differ.
pub spec fn supplies_missing(calls: [Call], fields: [Field], policy: Policy) -> Bool {
  every a in calls {
    every b in calls { not (is_missing_input(a, b, policy) and joins(fields, a, b)) }
  }
}

// The fields are inputs and context that supply what's missing, and each of them is needed.
pub spec fn is_explanation(calls: [Call], fields: [Field], policy: Policy) -> Bool {
  supplies_missing(calls, fields, policy) and every field in fields {
    field is not :key(_)
      and not supplies_missing(calls, fields.filter(other => other != field), policy)
  }
}

// Returns just the empty set if the key misses nothing, and no set at all if it takes a ruled-out
// field to supply what's missing.
pub fn find_explanations(
  recording: Recording,
  ruled_out: [Field],
  options: Options,
) -> Answers<List<Field>> {
  claim result.items.size > 0
  claim every fields in result.items { is_explanation(recording.calls, fields, recording.policy()) }
  claim every fields in result.items {
    fields.is_empty() == supplies_missing(recording.calls, [], recording.policy())
  }

  allowed = without(recording.input_fields, ruled_out)
  if not ruled_out.is_empty() and not can_supply_missing(recording, allowed) {
    return Answers { items: [], end: :complete }
  }

  search = Search(recording, recording.key_parts, allowed, :among_equal_results)
  found = search.run(options)
  prove every fields in found.items {
    is_explanation(recording.calls, fields, recording.policy())
      and fields.is_empty() == supplies_missing(recording.calls, [], recording.policy())
  } by {
    answer_explains(search, fields)
  }

  Answers { items: copy found.items.first_items(options.max_results), end: found.end }
}

fn can_supply_missing(recording: Recording, fields: [Field]) -> Bool {
  groups = recording.groups(recording.key_parts + fields)
  recording.separable_conflicts(groups, recording.inputs).is_empty()
}

// Where no conflict is unexplained, a missing input is all that can make the key unsafe.
pub proof fn makes_the_key_safe(recording: Recording, missing: [Field], found: [Conflict]) {
  spec calls = recording.calls

  require supplies_missing(calls, missing, recording.policy())
  require lists_every_conflict(found, calls, recording.policy())

  spec repaired = recording.key_parts + missing

  require every each in found {
    each.is_true_with(calls, recording.lifetime, recording.purges)
  }

  claim recording.is_safe(repaired) == not has_unexplained(found)

  key_parts_make_the_key(calls, recording.key_parts)
  prove has_unexplained(found) or is_safe(calls, repaired, recording.policy())
  unexplained_leaves_no_safe_key(found, calls, recording.policy(), repaired)
  recording.safe_by_position(repaired)
}

spec fn is_for_missing_inputs(search: Search) -> Bool {
  search.fixed == search.recording.key_parts and every field: Field {
    search.candidates.has(field) == search.recording.input_fields.has(field)
  }
}

proof fn must_separate_missing_inputs(search: Search, a: Int, b: Int) {
  spec recording = search.recording

  require is_for_missing_inputs(search),
    0 <= a < recording.calls.size,
    0 <= b < recording.calls.size

  spec first = recording.calls[recording.indexes[a]]
  spec second = recording.calls[recording.indexes[b]]
  claim search.must_separate(a, b) == is_missing_input(first, second, recording.policy())

  key_parts_make_the_key(recording.calls, recording.key_parts)
  input_fields_make_the_inputs(recording.calls, recording.input_fields)
  recording.conflicts_by_position()
  prove (recording.would_conflict(a, b) and recording.joins(search.fixed, a, b))
    == (are_in_conflict(first, second, recording.policy()) and first.key == second.key)
  prove joins(recording.input_fields, first, second) == have_same_inputs(first, second)
  prove joins(recording.input_fields, first, second)
    == every field in search.candidates { recording.agree(field, a, b) }
}

proof fn goal_is_to_supply_missing(search: Search, fields: [Field]) {
  spec recording = search.recording

  require is_for_missing_inputs(search)

  claim search.meets_goal(fields) == supplies_missing(recording.calls, fields, recording.policy())

  prove every a, first in recording.indexes {
    every b, second in recording.indexes {
      search.must_separate(a, b)
        == is_missing_input(recording.calls[first], recording.calls[second], recording.policy())
    }
  } by {
    must_separate_missing_inputs(search, a, b)
  }
}

proof fn answer_explains(search: Search, fields: [Field]) {
  spec calls = search.recording.calls
  spec policy = search.recording.policy()

  require is_for_missing_inputs(search), search.is_answer(fields)

  claim is_explanation(calls, fields, policy)
  claim fields.is_empty() == supplies_missing(calls, [], policy)

  goal_is_to_supply_missing(search, fields)
  goal_is_to_supply_missing(search, [])
  prove if fields.size > 0 { search.needs(fields, fields[0]) }
  prove every field in fields {
    not supplies_missing(calls, fields.filter(other => other != field), policy)
  } by {
    spec fewer = fields.filter(other => other != field)
    search.misses_goal_without(fields, field, fewer)
  }
}
