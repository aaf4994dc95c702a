// What an audit found, as data and in words.

import ./call { Field, Lifetime }
import ./conflicts { Cause, Conflict }
import ./limits { SearchEnd }
import ./printing { printable_json }
import ./proposals { Proposal }
import ./replay { Replay }
import ./unexplained { Unexplained }
import ./waste { Waste }

// Everything here is about the recording. Calls that it doesn't have may behave differently.
pub data Report {
  call_count: Size,
  lifetime: Lifetime,
  // The parts of the current key, and what a cache would have done with it.
  key_parts: List<Field>,
  current: Replay,
  // One for each key and cause, with the harmful causes first.
  conflicts: List<Conflict>,
  // One for each set of identical inputs whose results conflict.
  unexplained: List<Unexplained>,
  // Sets of inputs and context, the likeliest first. Adding any one set to the key resolves every
  // conflict that's caused by a missing input, and needs all of its fields to do so. There are none
  // if that can't be done without a ruled-out field, and then there's no waste or proposal either.
  explanations: List<List<Field>>,
  // Alternative sets of key parts that only cost hits, with the largest gain first. If the search
  // was complete, no smaller set gains as much as the first.
  waste: List<Waste>,
  // Revised keys, with the most hits first, and then the fewest changes. There are none exactly
  // when two conflicting calls with one key differ only in ruled-out fields, or not at all, since
  // no key can then keep them apart.
  proposals: List<Proposal>,
  // How far the least complete of the searches got.
  search_end: SearchEnd,
  // The parts of the current key that any purge names. Every revised key keeps them, since a purge
  // finds results by their key.
  kept_for_purges: List<Field> = [],
  // For each purge, in the order given, how many unexpired results it removed under the current
  // key.
  removed_by_purges: List<Size> = [],
  // The ruled-out inputs and context that any call has. No explanation or revised key uses them.
  ruled_out: List<Field> = [],
}

// Describes the report for a person, with at most max_examples of each kind of conflict. It shows
// the values of those keys, but no other values and no results.
pub fn Report.summary(self, max_examples: Size = 3) -> Text {
  var lines: List<Text> = [
    "Audited {@call_count.with_noun("call")} with a lifetime of {@lifetime}.",
    "The current key {listed(@key_parts)} earns {hits_text(@current)}.",
  ]

  if not @ruled_out.is_empty() {
    lines.push("Fields that are ruled out: {listed(@ruled_out)}")
  }

  has_purges = not @removed_by_purges.is_empty()
  if has_purges { lines += @purge_lines() }
  for cause in Cause.all {
    found = @conflicts.filter(conflict => conflict.cause == cause)
    heading = "{cause_heading(cause, has_purges)} ({found.size.with_noun("key")}):"
    lines += section(heading, found.map(conflict_line), max_examples)
  }

  lines += section(
    "Unexplained, under any key ({@unexplained.size.with_noun("set")} of identical inputs):",
    @unexplained.map(each => "calls {each.earlier} and {each.later}, {each.gap} apart"),
    max_examples,
  )

  lines += section(
    "Any one of these would supply what's missing:",
    @explanations.map(each => listed(each)),
  )
  lines += section("Key parts that only waste hits:", @waste.map(waste_line))
  lines += section("Proposed keys:", @proposals.map(proposal_line))
  lines.push("")
  if @proposals.is_empty() { lines += @obstacle_lines() }
  match @search_end {
    :complete => {}
    :best_only =>
      lines.push("A search reached max_trials, so some ties and runners-up may be missing.")
    :cut_short =>
      lines.push("A search reached max_trials, so there may be better answers than these.")
  }

  lines.push("All of this holds for the recorded calls only, and isn't proven for any others.")
  lines.join("\n")
}

table cause_heading(cause: Cause, has_purges: Bool) -> Str {
  :missing_input | _     => "Missing input: different inputs had different results within the lifetime"
  :unexplained   | _     => "Unexplained: identical inputs had different results within the lifetime"
  :expiry        | _     => "Expiry: identical inputs had different results after the lifetime"
  :purged        | _     => "Purged: identical inputs had different results after a purge"
  :undecided     | false => "Undecided: different inputs had different results after the lifetime"
  :undecided     | true  => "Undecided: different inputs had different results after the lifetime or a purge"
}

// Says why there's no proposal. There are two reasons, and both can hold.
fn Report.obstacle_lines(self) -> List<Text> {
  var lines = List<Text>()
  if @has_cause(:missing_input) and @explanations.is_empty() {
    lines.push("Some conflicting calls have the same key, and differ only in ruled-out fields.")
    lines.push("So nothing supplies what's missing, waste isn't judged and no key can be proposed.")
  }

  if @has_cause(:unexplained) {
    lines.push(
      "No key can be proposed, since calls with the same inputs, context and key conflict."
    )
  }

  lines
}

fn Report.has_cause(self, cause: Cause) -> Bool { @conflicts.any(each => each.cause == cause) }

fn Report.purge_lines(self) -> List<Text> {
  idle = @removed_by_purges.count(removed => removed == 0)
  kept = if @kept_for_purges.is_empty() { "none" } else { listed(@kept_for_purges) }
  [
    "",
    "These findings assume that every purge is carried out.",
    "{idle.with_commas()} of the {@removed_by_purges.size.with_noun("purge")} removed nothing.",
    "Key parts that are kept for purges: {kept}",
  ]
}

fn section(heading: Str, items: [Text], max_items: Size? = none) -> List<Text> {
  if items.is_empty() { return [] }
  shown = items.first_items(max_items else items.size)
  var lines: List<Text> = ["", heading]
  for item in shown { lines.push("  {item}") }
  if shown.size < items.size {
    lines.push("  and {(items.size - shown.size).with_commas()} more")
  }

  lines
}

fn listed(fields: [Field]) -> Text { "[{fields.map(field => "{field}").join(", ")}]" }

fn hits_text(replay: Replay) -> Text {
  hits = replay.hits.with_noun("hit")
  if replay.wrong_hits == 0 {
    hits
  } else {
    "{hits}, {replay.wrong_hits.with_commas()} of them wrong"
  }
}

fn conflict_line(conflict: Conflict) -> Text {
  calls = "{printable_json(conflict.key)}: calls {conflict.earlier} and {conflict.later}"
  if conflict.differing.is_empty() {
    calls
  } else {
    "{calls} differ in {listed(conflict.differing)}"
  }
}

fn waste_line(waste: Waste) -> Text {
  "{listed(waste.parts)}, since {listed(waste.revised_key)} earns {hits_text(waste.replay)}"
}

fn proposal_line(proposal: Proposal) -> Text {
  var line = "{listed(proposal.fields)}: {proposal.recorded_hits.with_noun("hit")} on the recording"
  if not proposal.added.is_empty() { line += ", adds {listed(proposal.added)}" }
  if not proposal.dropped.is_empty() { line += ", drops {listed(proposal.dropped)}" }
  if proposal.added.is_empty() and proposal.dropped.is_empty() { line += ", unchanged" }
  line
}
