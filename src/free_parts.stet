// Puts back the parts of the current key that cost no hits. A tenant or a version may never vary
// in the recording and still matter, so nothing is dropped unless there's something to gain.

import ./call { Field, without }
import ./knots { untangle }
import ./recording { Recording }
import ./rules { has_all }

// The key has the fields and some key parts, which cost it no hits. Any other part would.
pub spec fn is_restored(recording: Recording, key: [Field], fields: [Field]) -> Bool {
  has_all(key, fields)
    and (every field in key { fields.has(field) or recording.key_parts.has(field) })
    and recording.hits_with(key) == recording.hits_with(fields)
    and recording.lacks_only_costly(key, recording.key_parts)
}

// Puts back each part in turn, if it's free. One part can then keep out several others.
pub fn with_free_parts(recording: Recording, fields: [Field]) -> List<Field> {
  claim is_restored(recording, result, fields)

  with_free(recording, fields, recording.key_parts)
}

pub data Restored {
  key: List<Field>,
  // No way of putting parts back leaves out fewer than this. The key leaves out just that many,
  // unless the trials didn't suffice to be sure.
  min_dropped: Size,
}

// Takes a search's answers. Puts back as many parts as it can in the first, and in those that tie
// with it, since any of them might make the fewest changes.
pub fn restore_best(
  recording: Recording,
  fixed: [Field],
  answers: [List<Field>],
  max_trials: Size,
) -> List<Restored> {
  claim min(answers.size, 1) <= result.size <= answers.size
  claim every at, each in result {
    is_restored(recording, each.key, answers[at] + fixed)
      and recording.hits_with(each.key) == recording.hits_with(answers[0] + fixed)
  }

  var best = List<Restored>(), most_hits: Size = 0, trials_left = max_trials
  for at, answer in answers {
    invariant best.size == at and (at == 0 or most_hits == recording.hits_with(answers[0] + fixed))

    groups = recording.groups_in_spans(answer + fixed)
    proof recording.hits_are_exact(groups, answer + fixed)
    hits = recording.hits(groups)
    if at > 0 and hits != most_hits { break }
    most_hits = hits
    best.push(with_most_parts(recording, answer + fixed, edit trials_left))
  }

  best
}

fn with_most_parts(recording: Recording, fields: [Field], edit trials_left: Size) -> Restored {
  claim is_restored(recording, result.key, fields)

  // A part that's costly alone has to go. If any other went, then at least one has to.
  in_turn = with_free_parts(recording, fields)
  dropped = without(recording.key_parts, in_turn)
  costly = if dropped.size > 1 { recording.costly_among(fields, dropped) } else { [] }
  if dropped.size <= costly.size + 1 { return Restored { key: in_turn, min_dropped: dropped.size } }

  free = without(recording.key_parts, fields + costly)
  choice = untangle(recording, fields, free, Set.of(in_turn), trials_left)
  trials_left -= choice.trials
  min_dropped = costly.size + choice.unavoidable.size
  if costly.size + choice.dropped.size == dropped.size {
    return Restored { key: in_turn, min_dropped }
  }

  preferred = with_free(recording, fields, without(free, choice.dropped))
  Restored { key: with_free_parts(recording, preferred), min_dropped }
}

// Adds each of the parts in turn, unless it would cost hits.
fn with_free(recording: Recording, fields: [Field], parts: [Field]) -> List<Field> {
  claim has_all(result, fields)
  claim every field in result { fields.has(field) or parts.has(field) }
  claim recording.hits_with(result) == recording.hits_with(fields)
  claim recording.lacks_only_costly(result, parts)

  lacking = without(parts, fields)
  common = lacking.filter(part => not recording.is_rare(part))
  var kept = copy fields, groups = recording.groups_in_spans(fields)
  hits = recording.hits(groups)
  proof recording.hits_are_exact(groups, fields)
  for at, part in common {
    invariant has_all(kept, fields)
    invariant every field in kept { fields.has(field) or parts.has(field) }
    invariant recording.are_groups_of(groups, kept) and recording.hits_with(kept) == hits
    invariant recording.lacks_only_costly(kept, common[..at])

    finer = recording.split(groups, part)
    spec more = kept + [part]
    proof recording.hits_are_exact(finer, more)
    proof recording.more_fields_earn_no_more(more, kept)
    proof recording.more_fields_lack_only_costly(more, kept, common[..at])
    if recording.hits(finer) == hits {
      kept.push(part)
      groups = finer
    }
  }

  restored = recording.with_free_rare(kept, lacking.filter(part => recording.is_rare(part)))
  proof recording.more_fields_lack_only_costly(restored, kept, common)
  restored
}
