// Works out what to change: first the inputs that the key is missing, and then, with those added,
// its waste and the keys to propose.

import ./call { Field }
import ./conflicts { has_identical_conflict }
import ./explanations {
  can_supply_missing, find_explanations, is_explanation, makes_the_key_safe, needs_ruled_out,
  supplies_missing,
}
import ./limits { Options, SearchEnd, least_complete }
import ./proposals { Proposal, no_safe_key_earns_more, no_single_field_earns_more, propose }
import ./recording { Recording }
import ./rules { avoids, has_all, is_safe }
import ./waste { Waste, find_waste, misses_no_waste }

// The fields of a Report that ruling fields out can change.
pub data Advice {
  explanations: List<List<Field>>,
  waste: List<Waste>,
  proposals: List<Proposal>,
  search_end: SearchEnd,
}

pub fn advise(recording: Recording, ruled_out: [Field], options: Options) -> Advice {
  spec calls = recording.calls
  spec policy = recording.policy()
  spec parts = recording.key_parts
  spec kept = recording.purged_parts
  spec is_blocked = needs_ruled_out(calls, ruled_out, policy)
  claim if ruled_out.is_empty() { not is_blocked }

  claim result.explanations.is_empty() == (is_blocked or supplies_missing(calls, [], policy))
  claim every fields in result.explanations {
    is_explanation(calls, fields, policy) and avoids(fields, ruled_out)
  }

  claim result.waste.is_empty()
    or supplies_missing(calls, result.explanations.first() else [], policy)
  claim every each in result.waste {
    each.is_true_with(
      calls,
      parts,
      result.explanations.first() else [],
      policy.lifetime,
      policy.purges,
    )
  }

  claim every each in result.waste {
    has_all(each.revised_key, kept) and avoids(each.revised_key, ruled_out)
  }

  claim if result.search_end is not :cut_short and not is_blocked {
    misses_no_waste(result.waste, calls, parts, kept, result.explanations.first() else [], policy)
  }

  claim result.proposals.is_empty() == (is_blocked or has_identical_conflict(calls, policy))
  claim every each in result.proposals {
    each.is_true_with(calls, parts, policy.lifetime, policy.purges)
  }

  claim every each in result.proposals {
    has_all(each.fields, kept) and avoids(each.fields, ruled_out)
  }

  claim if result.proposals.first() is some(best) {
    no_single_field_earns_more(calls, parts, ruled_out, policy, best.recorded_hits)
  }

  claim if result.search_end is not :cut_short and result.proposals.first() is some(best) {
    no_safe_key_earns_more(calls, kept, ruled_out, policy, best.recorded_hits)
  }

  // Waste is judged once the missing inputs are in the key, and no key is safe without them.
  if not can_supply_missing(recording, ruled_out) {
    return Advice { explanations: [], waste: [], proposals: [], search_end: :complete }
  }

  explained = find_explanations(recording, ruled_out, options)
  missing = explained.items.first() else []
  wasted = find_waste(recording, missing, options)
  proposed = propose(recording, missing, ruled_out, options)
  proof makes_the_key_safe(recording, missing)
  prove if proposed.items.size > 0 {
    no_single_field_earns_more(calls, parts, ruled_out, policy, proposed.items[0].recorded_hits)
  } by {
    single_fields_by_position(recording, ruled_out, proposed.items[0].recorded_hits)
  }

  Advice {
    explanations: explained.items,
    waste: wasted.items,
    proposals: proposed.items,
    search_end: least_complete(least_complete(explained.end, wasted.end), proposed.end),
  }
}

proof fn single_fields_by_position(recording: Recording, ruled_out: [Field], hits: Int) {
  spec parts = recording.key_parts

  require every field: Field {
    if avoids([field], ruled_out) and recording.is_safe(parts + [field]) {
      recording.hits_with(parts + [field]) <= hits
    }
  }

  claim no_single_field_earns_more(recording.calls, parts, ruled_out, recording.policy(), hits)

  prove every field: Field {
    recording.is_safe(parts + [field])
      == is_safe(recording.calls, parts + [field], recording.policy())
  } by {
    recording.safe_by_position(parts + [field])
  }
}
