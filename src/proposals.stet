// Proposes keys that join no conflicting calls, and that stay close to the current one.

import ./call { Call, Field, in_order }
import ./recording { Recording }
import ./rules { is_safe, recorded_hits }
import ./search { Answers, Options, ResultCount, Search }
import ./waste { with_free_parts }

// A key that joins no two recorded calls with different results less than a lifetime apart. That
// says nothing about calls that weren't recorded.
pub data Proposal {
  // The whole key.
  fields: List<Field>,
  // How it differs from the current key. Both are empty if that's as good as any.
  added: List<Field>,
  dropped: List<Field>,
  // Exactly the hits that it would have earned on the recording.
  recorded_hits: Size,
}

// Everything that it says is true of these calls.
pub spec fn Proposal.is_true_of(
  self,
  calls: [Call],
  key_parts: [Field],
  lifetime: Duration,
) -> Bool {
  is_safe(calls, @fields, lifetime)
    and @recorded_hits == recorded_hits(calls, @fields, lifetime)
    and @added == @fields.filter(field => not key_parts.has(field))
    and @dropped == key_parts.filter(part => not @fields.has(part))
}

// Returns the proposals with the most hits first, and then the fewest changes. There are none if
// the current key is unsafe even with `missing` added.
pub fn propose(recording: Recording, missing: [Field], options: Options) -> Answers<Proposal> {
  claim result.items.is_empty() == not recording.is_safe(recording.key_parts + missing)
  claim every each in result.items {
    each.is_true_of(recording.calls, recording.key_parts, recording.lifetime)
  }

  repaired = recording.key_parts + missing
  if recording.joins_a_conflict(repaired) { return Answers { items: [], end: :complete } }
  search = safe_key_search(recording, proof_only(repaired))
  smallest = search.run(options)
  var drafts: List<Proposal> = [draft(recording, repaired)]
  for fields in smallest.items {
    invariant drafts.size > 0
    invariant every each in drafts {
      each.is_true_of(recording.calls, recording.key_parts, recording.lifetime)
    }

    drafts.push(draft(recording, closest_key(search, fields)))
  }

  drafts.sort_by(each => (-each.recorded_hits, each.change_count()))
  Answers { items: worth_listing(drafts, options.max_results), end: smallest.end }
}

// Its goal is to keep every conflict apart, which is possible since one key does.
fn safe_key_search(recording: Recording, safe_key: ProofOnly<List<Field>>) -> Search {
  from recording
  proved require recording.is_safe(safe_key)
  claim identical(result.recording, recording) and is_for_safe_keys(result)

  fields = candidates(recording)
  prove every a in 0..recording.calls.size {
    every b in 0..recording.calls.size {
      if recording.conflict(a, b) { not recording.joins(fields, a, b) }
    }
  } by {
    candidates_are_finest(recording, fields, safe_key, a, b)
  }

  Search(recording, [], fields, :among_equal_results)
}

spec fn is_for_safe_keys(search: Search) -> Bool {
  every a in 0..search.recording.calls.size {
    every b in 0..search.recording.calls.size {
      search.must_separate(a, b) == search.recording.conflict(a, b)
    }
  }
}

// Every field, except inputs and context that group the calls just as a key part does. A key part
// is often a copy of an input, and nothing is gained by swapping the two.
fn candidates(recording: Recording) -> List<Field> {
  claim stand_for_all(recording, result)

  parts = recording.key_parts
  parts + recording.input_fields.filter(
    field => not parts.any(part => recording.are_twins(part, field))
  )
}

spec fn stand_for_all(recording: Recording, fields: [Field]) -> Bool {
  every field in recording.key_parts + recording.input_fields {
    fields.has(field) or any each in fields { recording.are_alike(each, field) }
  }
}

proof fn candidates_are_finest(
  recording: Recording,
  fields: [Field],
  key: [Field],
  a: Int,
  b: Int,
) {
  require stand_for_all(recording, fields)
  claim if recording.joins(fields, a, b) { recording.joins(key, a, b) }

  prove every field in key {
    recording.agree(field, a, b)
      or not recording.joins(fields, a, b)
      or (recording.key_parts + recording.input_fields).has(field)
  }
}

// Moves a safe key toward the current one, as far as it can go without losing hits.
fn closest_key(search: Search, fields: [Field]) -> List<Field> {
  proved require is_for_safe_keys(search) and search.is_enough(fields)
  claim search.recording.is_safe(result)

  var key = copy fields, added = fields.filter(field => field is not :key(_))
  loop {
    invariant search.meets_goal(key)
    decreases added.size

    // Putting parts back can make an added field needless, and removing that can free more parts.
    key = search.without_needless(with_free_parts(search.recording, key), added)
    still_added = added.filter(field => key.has(field))
    if still_added.size == added.size { return key }
    added = still_added
  }
}

fn draft(recording: Recording, key: [Field]) -> Proposal {
  proved require recording.is_safe(key)
  claim result.is_true_of(recording.calls, recording.key_parts, recording.lifetime)

  fields = in_order(key)
  groups = recording.groups(fields)
  proof recording.hits_are_exact(groups, fields)
  proof recording.safe_by_position(fields)
  Proposal {
    added: fields.filter(field => not recording.key_parts.has(field)),
    dropped: recording.key_parts.filter(part => not fields.has(part)),
    recorded_hits: recording.hits(groups),
    fields,
  }
}

// Takes proposals from best to worst.
fn worth_listing(drafts: [Proposal], max_results: ResultCount) -> List<Proposal> {
  claim result.first() == drafts.first() and every each in result { drafts.has(each) }

  var listed = List<Proposal>()
  for at, next in drafts {
    invariant listed.first() == drafts[..at].first() and every each in listed { drafts.has(each) }

    if listed.size < max_results and next.is_worth_listing_after(listed) { listed.push(next) }
  }

  listed
}

fn Proposal.change_count(self) -> Int { @added.size + @dropped.size }

// Takes the proposals that rank above this one.
fn Proposal.is_worth_listing_after(self, better: [Proposal]) -> Bool {
  best = better.first() else return true
  if @recorded_hits < best.recorded_hits and (@recorded_hits == 0 or @change_count() == 0) {
    return false
  }

  not better.any(other => {
    other.added.all(field => @added.has(field)) and other.dropped.all(part => @dropped.has(part))
  })
}
