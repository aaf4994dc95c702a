// Puts back the parts of the current key that are *free*, which means that they cost no hits. A
// tenant or a version may never vary in the recording and still matter, so nothing is dropped
// unless there's something to gain.

import ./call { Call, Field, differences, without }
import ./recording { Recording }
import ./rules { has_all }

part restoring/in_turn, restoring/knots

// The key has the fields and some key parts, which cost it no hits. Any other part would.
pub spec fn is_restored(recording: Recording, key: [Field], fields: [Field]) -> Bool {
  has_all(key, fields)
    and (every field in key { fields.has(field) or recording.key_parts.has(field) })
    and recording.hits_with(key) == recording.hits_with(fields)
    and recording.lacks_only_costly(key, recording.key_parts)
}

pub data Restored {
  key: List<Field>,
  // No way of putting parts back leaves out fewer than this. The key leaves out just that many,
  // unless the trials didn't suffice to be sure.
  min_dropped: Size,
}

// Takes a search's answers. Puts back as many parts as it can in the first, and in those that tie
// with it, since any of them might make the fewest changes.
pub fn restore_best(
  recording: Recording,
  fixed: [Field],
  answers: [List<Field>],
  max_trials: Size,
) -> List<Restored> {
  claim min(answers.size, 1) <= result.size <= answers.size
  claim every at, each in result {
    is_restored(recording, each.key, answers[at] + fixed)
      and recording.hits_with(each.key) == recording.hits_with(answers[0] + fixed)
  }

  var best = List<Restored>(), most_hits: Size = 0, trials_left = max_trials
  for at, answer in answers {
    invariant best.size == at and (at == 0 or most_hits == recording.hits_with(answers[0] + fixed))

    groups = recording.groups_in_spans(answer + fixed)
    proof recording.hits_are_exact(groups, answer + fixed)
    hits = recording.hits(groups)
    if at > 0 and hits != most_hits { break }
    most_hits = hits
    best.push(restore_by_search(recording, answer + fixed, edit trials_left))
  }

  best
}

// Puts back as many parts as it can.
fn restore_by_search(recording: Recording, fields: [Field], edit trials_left: Size) -> Restored {
  claim is_restored(recording, result.key, fields)

  // A part that's costly alone has to go. If any other went, then at least one has to.
  parts = recording.key_parts
  in_turn = restore_in_turn(recording, fields, parts)
  dropped = without(parts, in_turn)
  costly = if dropped.size > 1 { costly_among(recording, fields, dropped) } else { [] }
  if dropped.size <= costly.size + 1 { return Restored { key: in_turn, min_dropped: dropped.size } }

  free = without(parts, fields + costly)
  choice = untangle(recording, fields, free, Set.of(in_turn), trials_left)
  trials_left -= choice.trials
  min_dropped = costly.size + choice.min_dropped
  if costly.size + choice.dropped.size == dropped.size {
    return Restored { key: in_turn, min_dropped }
  }

  preferred = restore_in_turn(recording, fields, without(free, choice.dropped))
  Restored { key: restore_in_turn(recording, preferred, parts), min_dropped }
}

// Returns the fields that would each cost hits, if it alone were added to the key.
fn costly_among(recording: Recording, key: [Field], fields: [Field]) -> List<Field> {
  groups = recording.groups_in_spans(key)
  hits = recording.hits(groups)
  var costly = fields.filter(
    field => not recording.is_rare(field) and recording.hits(recording.split(groups, field)) < hits
  )
  rare = fields.filter(field => recording.is_rare(field))
  if rare.is_empty() { return costly }
  labels = recording.labels_in_spans(key)
  baseline = recording.baseline(labels, proof_only(key))
  for field in rare {
    if recording.costs_hits(field, baseline, labels.of, proof_only(key)) { costly.push(field) }
  }

  costly
}
