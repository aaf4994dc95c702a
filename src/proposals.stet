// Proposes keys that join no conflicting calls, and that stay close to the current one.

import ./call { Call, Field, in_order, without }
import ./limits { Options, ResultCount, least_complete }
import ./purge { Purge }
import ./recording { Recording }
import ./restoring { Restoration, is_restored, restore_in_turn }
import ./rules { Policy, avoids, has_all, is_safe, recorded_hits }
import ./search { Answers, Search }

// A key that joins no two recorded calls with different results less than a lifetime apart, unless
// a purge comes between them. That says nothing about calls that weren't recorded.
pub data Proposal {
  // The whole key.
  fields: List<Field>,
  // How it differs from the current key. Both are empty if that's as good as any.
  added: List<Field>,
  dropped: List<Field>,
  // Exactly the hits that it would have earned on the recording.
  recorded_hits: Size,
}

// Everything that it says is true of these calls.
pub spec fn Proposal.is_true_with(
  self,
  calls: [Call],
  key_parts: [Field],
  lifetime: Duration,
  purges: [Purge],
) -> Bool {
  policy = Policy { lifetime, purges }
  is_safe(calls, @fields, policy)
    and @recorded_hits == recorded_hits(calls, @fields, policy)
    and @added == @fields.filter(field => not key_parts.has(field))
    and @dropped == key_parts.filter(part => not @fields.has(part))
    and every part in @dropped {
      recorded_hits(calls, @fields + [part], policy) < @recorded_hits
    }
}

// The same with no purges, for importers' claims.
pub spec fn Proposal.is_true_of(
  self,
  calls: [Call],
  key_parts: [Field],
  lifetime: Duration,
) -> Bool {
  @is_true_with(calls, key_parts, lifetime, [])
}

// It's about the keys that have all of the kept parts, and no ruled-out field.
pub spec fn no_safe_key_earns_more(
  calls: [Call],
  kept: [Field],
  ruled_out: [Field],
  policy: Policy,
  hits: Int,
) -> Bool {
  every key: List<Field> {
    if has_all(key, kept) and avoids(key, ruled_out) and is_safe(calls, key, policy) {
      recorded_hits(calls, key, policy) <= hits
    }
  }
}

// It's about the safe keys that are the current one plus a field that isn't ruled out.
pub spec fn no_single_field_earns_more(
  calls: [Call],
  key_parts: [Field],
  ruled_out: [Field],
  policy: Policy,
  hits: Int,
) -> Bool {
  every field: Field {
    if avoids([field], ruled_out) and is_safe(calls, key_parts + [field], policy) {
      recorded_hits(calls, key_parts + [field], policy) <= hits
    }
  }
}

// Returns the proposals with the most hits first, and then the fewest changes. There are none if
// the current key is unsafe even with `missing` added.
internal fn propose(
  recording: Recording,
  missing: [Field],
  ruled_out: [Field],
  options: Options,
) -> Answers<Proposal> {
  proved require avoids(missing, ruled_out)
  claim result.items.is_empty() == not recording.is_safe(recording.key_parts + missing)
  claim if result.items.first() is some(best) {
    recording.hits_with(recording.key_parts + missing) <= best.recorded_hits
  }

  claim every each in result.items { avoids(each.fields, ruled_out) }
  claim every each in result.items { has_all(each.fields, recording.purged_parts) }
  claim every each in result.items {
    each.is_true_with(recording.calls, recording.key_parts, recording.lifetime, recording.purges)
  }

  claim if result.end is not :cut_short and result.items.first() is some(best) {
    no_safe_key_earns_more(
      recording.calls,
      recording.purged_parts,
      ruled_out,
      recording.policy(),
      best.recorded_hits,
    )
  }

  repaired = recording.key_parts + missing
  if recording.joins_a_conflict(repaired) { return Answers { items: [], end: :complete } }
  search = safe_key_search(recording, ruled_out, proof_only(repaired))
  smallest = search.run(options.max_trials)
  restoration = Restoration(recording, [], smallest.items, options.max_trials)
  var drafts: List<Proposal> = [draft(recording, repaired)]
  for at, fields in smallest.items {
    invariant at == 0 or search.hits_with(smallest.items[0]) <= drafts[1].recorded_hits
    invariant drafts.size == at + 1 and recording.hits_with(repaired) <= drafts[0].recorded_hits
    invariant every each in drafts { avoids(each.fields, ruled_out) }
    invariant every each in drafts { has_all(each.fields, recording.purged_parts) }
    invariant every each in drafts {
      each.is_true_with(recording.calls, recording.key_parts, recording.lifetime, recording.purges)
    }

    next = draft(recording, closest_key(search, fields, restoration.key(at)))
    prove avoids(next.fields, ruled_out)
    drafts.push(next)
  }

  spec reached = drafts[1].recorded_hits
  drafts.sort_by(each => (-each.recorded_hits, each.change_count()))
  prove reached <= drafts[0].recorded_hits
  prove every key: List<Field> {
    if smallest.end is not :cut_short
        and has_all(key, recording.purged_parts)
        and avoids(key, ruled_out)
        and is_safe(recording.calls, key, recording.policy()) {
      recording.hits_with(key) <= reached
    }
  } by {
    safe_key_is_within_limit(search, ruled_out, key, search.hits_with(smallest.items[0]))
  }

  end = least_complete(smallest.end, restoration.end(drafts[0].change_count()))
  Answers { items: worth_listing(drafts, options.max_results), end }
}

// Its goal is to keep every conflict apart, which is possible since one key does.
fn safe_key_search(
  recording: Recording,
  ruled_out: [Field],
  safe_key: ProofOnly<List<Field>>,
) -> Search {
  from recording
  proved require recording.is_safe(safe_key) and avoids(safe_key, ruled_out)
  claim identical(result.recording, recording) and is_for_safe_keys(result)
  claim stand_for_all(recording, result.candidates.keys(), ruled_out)
  claim every field in result.candidates { field is :key(_) or not ruled_out.has(field) }

  fields = candidates(recording, ruled_out)
  prove recording.is_safe(stand_ins(recording, fields, ruled_out, safe_key))
  prove recording.is_safe(fields)
  search = Search(recording, [], fields, :among_equal_results)
  prove has_all(search.candidates.keys(), fields)
  search
}

spec fn is_for_safe_keys(search: Search) -> Bool {
  search.fixed.is_empty() and every a in 0..search.recording.calls.size {
    every b in 0..search.recording.calls.size {
      search.must_separate(a, b)
        == (search.recording.conflict_unless_purged(a, b) and search.recording.share_a_span(a, b))
    }
  }
}

// Any safe key with no ruled-out field groups the calls just as some set of candidates does.
proof fn safe_key_is_within_limit(search: Search, ruled_out: [Field], key: [Field], limit: Int) {
  spec recording = search.recording

  require is_for_safe_keys(search), search.is_hit_limit([], limit)
  require stand_for_all(recording, search.candidates.keys(), ruled_out), avoids(key, ruled_out)
  require is_safe(recording.calls, key, recording.policy()), has_all(key, recording.purged_parts)

  claim recording.hits_with(key) <= limit

  spec goal = stand_ins(recording, search.candidates.keys(), ruled_out, key)
  recording.safe_by_position(key)
  recording.finer_key_earns_no_more(key, search.fixed + goal)
  prove search.counts_all_hits() and search.is_enough(goal)
}

// Every field, except inputs and context that are ruled out, or that group the calls just as a key
// part does. A key part is often a copy of an input, and nothing is gained by swapping the two.
fn candidates(recording: Recording, ruled_out: [Field]) -> List<Field> {
  claim stand_for_all(recording, result, ruled_out) and avoids(result, ruled_out)

  parts = recording.key_parts
  by_digest = parts.group_by(part => recording.digest(part))
  prove every _, rivals in by_digest { has_all(parts, rivals) }
  allowed = without(recording.input_fields, ruled_out)
  var fields = copy parts
  for at, field in allowed {
    invariant has_all(fields, parts) and avoids(fields, ruled_out)
    invariant every done in allowed[..at] {
      fields.has(done) or any part in parts { recording.are_alike(part, done) }
    }

    has_twin = by_digest.get(recording.digest(field)) is some(rivals)
      and rivals.any(part => recording.are_twins(part, field))
    if not has_twin { fields.push(field) }
  }

  fields
}

spec fn stand_for_all(recording: Recording, fields: [Field], ruled_out: [Field]) -> Bool {
  every field in recording.key_parts + recording.input_fields {
    if field is :key(_) or not ruled_out.has(field) {
      fields.has(field) or any each in fields { recording.are_alike(each, field) }
    }
  }
}

// The fields among these that make the same key.
spec fn stand_ins(
  recording: Recording,
  fields: [Field],
  ruled_out: [Field],
  key: [Field],
) -> [Field] {
  opaque

  require stand_for_all(recording, fields, ruled_out), avoids(key, ruled_out)
  claim has_all(fields, result)
  claim every a in 0..recording.calls.size {
    every b in 0..recording.calls.size {
      recording.joins_in_span(result, a, b) == recording.joins_in_span(key, a, b)
    }
  } by {
    prove every field in key {
      recording.agree(field, a, b) or (recording.key_parts + recording.input_fields).has(field)
    }

    prove every field in key {
      recording.agree(field, a, b) or any each in result { not recording.agree(each, a, b) }
    }
  }

  fields.filter(each => key.has(each) or any field in key { recording.are_alike(each, field) })
}

// Moves a safe key toward the current one, as far as it can go without losing hits. It starts with
// its free parts put back.
fn closest_key(search: Search, fields: [Field], start: [Field]) -> List<Field> {
  proved require is_for_safe_keys(search) and search.is_enough(fields)
  proved require is_restored(search.recording, start, fields)
  spec recording = search.recording
  claim recording.is_safe(result) and recording.lacks_only_costly(result, recording.key_parts)
  claim recording.hits_with(fields) <= recording.hits_with(result)
  claim every field in result { fields.has(field) or field is :key(_) }

  var restored = copy start, added = fields.filter(field => field is not :key(_))
  loop {
    invariant search.meets_goal(restored)
      and recording.lacks_only_costly(restored, recording.key_parts)
    invariant recording.hits_with(fields) <= recording.hits_with(restored)
    invariant every field in restored { fields.has(field) or field is :key(_) }
    decreases added.size

    // Putting parts back can make an added field needless, and removing that can free more parts.
    key = search.without_needless(restored, added)
    proof recording.more_fields_earn_no_more(restored, key)
    proof recording.more_fields_lack_only_costly(key, restored, recording.key_parts)
    removed = without(added, key)
    still_added = without(added, removed)
    if still_added.size == added.size { return key }
    added = still_added
    restored = restore_in_turn(search.recording, key, search.recording.key_parts)
  }
}

fn draft(recording: Recording, key: [Field]) -> Proposal {
  proved require recording.is_safe(key) and recording.lacks_only_costly(key, recording.key_parts)
  claim recording.hits_with(key) <= result.recorded_hits
  claim has_all(result.fields, recording.purged_parts) and has_all(key, result.fields)
  claim result.is_true_with(
    recording.calls, recording.key_parts, recording.lifetime, recording.purges,
  )

  fields = in_order(key)
  groups = recording.groups_in_spans(fields)
  proof recording.hits_are_exact(groups, fields)
  proof recording.safe_by_position(fields)
  proof recording.more_fields_earn_no_more(key, fields)
  proof recording.more_fields_lack_only_costly(fields, key, recording.key_parts)
  proof recording.purged_parts_are_free(fields)
  Proposal {
    added: without(fields, recording.key_parts),
    dropped: without(recording.key_parts, fields),
    recorded_hits: recording.hits(groups),
    fields,
  }
}

// Takes proposals from best to worst.
fn worth_listing(drafts: [Proposal], max_results: ResultCount) -> List<Proposal> {
  claim result.first() == drafts.first() and every each in result { drafts.has(each) }

  var listed = List<Proposal>()
  for next in drafts {
    if listed.size < max_results and next.is_worth_listing_after(listed) { listed.push(next) }
  }

  listed
}

fn Proposal.change_count(self) -> Int { @added.size + @dropped.size }

// Takes the proposals that rank above this one.
fn Proposal.is_worth_listing_after(self, better: [Proposal]) -> Bool {
  best = better.first() else return true
  if @recorded_hits < best.recorded_hits and (@recorded_hits == 0 or @change_count() == 0) {
    return false
  }

  not better.any(other => {
    without(other.added, @added).is_empty() and without(other.dropped, @dropped).is_empty()
  })
}
