// Proposes keys that join no conflicting calls, and that stay close to the current one.

import ./call { Call, Field, Lifetime, in_order }
import ./recording { Recording }
import ./replay { replay }
import ./rules { is_safe }
import ./search { Answers, Options, Search }
import ./waste { with_free_parts }

// A key that joins no two recorded calls with different results less than a lifetime apart. That
// says nothing about calls that weren't recorded.
pub data Proposal {
  // The whole key.
  fields: List<Field>,
  // How it differs from the current key. Both are empty if that's as good as any.
  added: List<Field>,
  dropped: List<Field>,
  // Exactly the hits that it would have earned on the recording.
  recorded_hits: Size,
}

// Returns the proposals with the most hits first, and then the fewest changes. Adding `missing` has
// to make the current key safe, so there's always at least one.
pub fn propose(recording: Recording, missing: [Field], options: Options) -> Answers<Proposal> {
  claim every each in result.items { each.recorded_hits == recording.hits_with(each.fields) }

  search = Search(recording, [], candidates(recording), :among_equal_results)
  smallest = search.run(options)
  var drafts: List<Proposal> = [draft(recording, recording.key_parts + missing)]
  for fields in smallest.items {
    drafts.push(draft(recording, closest_key(recording, search, fields)))
  }

  drafts.sort_by(each => (-each.recorded_hits, each.change_count()))
  var listed = List<Proposal>()
  for next in drafts {
    if listed.size < options.max_results and next.is_worth_listing_after(listed) {
      listed.push(next)
    }
  }

  Answers { items: listed, end: smallest.end }
}

// Every field, except inputs and context that group the calls just as a key part does. A key part
// is often a copy of an input, and nothing is gained by swapping the two.
fn candidates(recording: Recording) -> List<Field> {
  parts = recording.key_parts
  parts + recording.input_fields.filter(
    field => not parts.any(part => recording.are_twins(part, field))
  )
}

// Moves a safe key toward the current one, as far as it can go without losing hits.
fn closest_key(recording: Recording, search: Search, fields: [Field]) -> List<Field> {
  var key = copy fields
  loop {
    // Putting parts back can make an added field needless, and removing that can free more parts.
    restored = with_free_parts(recording, key)
    key = search.without_needless(restored, restored.filter(field => field is not :key(_)))
    if key.size == restored.size { return key }
  }
}

fn draft(recording: Recording, key: [Field]) -> Proposal {
  claim result.recorded_hits == recording.hits_with(result.fields)

  fields = in_order(key)
  groups = recording.groups(fields)
  proof recording.hits_are_exact(groups, fields)
  Proposal {
    added: fields.filter(field => field is not :key(_)),
    dropped: recording.key_parts.filter(part => not fields.has(part)),
    recorded_hits: recording.hits(groups),
    fields,
  }
}

fn Proposal.change_count(self) -> Int { @added.size + @dropped.size }

// Takes the proposals that rank above this one.
fn Proposal.is_worth_listing_after(self, better: [Proposal]) -> Bool {
  best = better.first() else return true
  if @recorded_hits < best.recorded_hits and (@recorded_hits == 0 or @change_count() == 0) {
    return false
  }

  not better.any(other => {
    other.added.all(field => @added.has(field)) and other.dropped.all(part => @dropped.has(part))
  })
}

// The search works on numbered values, and isn't proved. So each proposal is replayed on the calls
// themselves before anyone sees it.
pub fn confirm(calls: [Call], lifetime: Lifetime, proposal: Proposal) {
  claim is_safe(calls, proposal.fields, lifetime)

  outcome = replay(calls, proposal.fields, lifetime)
  if outcome.conflict is not none { panic("a proposed key joins two conflicting calls") }
}
