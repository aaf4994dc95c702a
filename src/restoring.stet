// Puts back the parts of the current key that are *free*, which means that they cost no hits. A
// tenant or a version may never vary in the recording and still matter, so nothing is dropped
// unless there's something to gain.

import ./call { Call, Field, differences, without }
import ./limits { SearchEnd }
import ./recording { Recording }
import ./rules { has_all }

part restoring/in_turn, restoring/knots

// The key has the fields and some key parts, which cost it no hits. Any other part would.
pub spec fn is_restored(recording: Recording, key: [Field], fields: [Field]) -> Bool {
  has_all(key, fields)
    and (every field in key { fields.has(field) or recording.key_parts.has(field) })
    and recording.hits_with(key) == recording.hits_with(fields)
    and recording.lacks_only_costly(key, recording.key_parts)
}

// A search's answers, each with the fixed fields and its free parts.
//
// Any answer that ties for the most hits might make the fewest changes, so those get back as many
// parts as they can. A runner-up only gets its parts in turn, and not until it's asked for.
pub type Restoration {
  pub readonly recording: read Recording,
  pub readonly fixed: [Field],
  pub readonly answers: [List<Field>],
  // One for each of the answers that tie for the most hits, which come first.
  best: List<Restored>,
}
  claim 0 < @best.size <= @answers.size
  claim every at, each in @best {
    is_restored(@recording, each.key, @answers[at] + @fixed)
      and @recording.hits_with(@answers[at] + @fixed) == @recording.hits_with(@answers[0] + @fixed)
  }

type Restored {
  key: List<Field>,
  // No way of putting parts back leaves out fewer than this. The key leaves out just that many,
  // unless the trials didn't suffice to be sure.
  min_dropped: Size,
}

// Takes the answers with the most hits first.
internal fn Restoration.new(
  recording: Recording,
  fixed: [Field],
  answers: [List<Field>],
  max_trials: Size,
) -> Restoration {
  proved require answers.size > 0
  claim identical(result.recording, recording) and result.fixed == fixed
  claim result.answers == answers

  var best = List<Restored>(), most_hits: Size = 0, trials_left = max_trials
  for at, answer in answers {
    invariant best.size == at and (at == 0 or most_hits == recording.hits_with(answers[0] + fixed))

    groups = recording.groups_in_spans(answer + fixed)
    proof recording.hits_are_exact(groups, answer + fixed)
    hits = recording.hits(groups)
    if at > 0 and hits != most_hits { break }
    most_hits = hits
    best.push(restore_by_search(recording, answer + fixed, edit trials_left))
  }

  Restoration { recording, fixed, answers, best }
}

// Returns the whole key for the answer at this index.
internal fn Restoration.key(self, at: Size) -> List<Field> {
  proved require at < @answers.size
  claim is_restored(@recording, result, @answers[at] + @fixed)

  @best.get(at)?.key else restore_in_turn(@recording, @answers[at] + @fixed, @recording.key_parts)
}

// Returns the answers' indexes, starting with the one that drops the fewest parts for the most
// hits. The search couldn't rank them by that, since it comes before any part is put back.
pub fn Restoration.fewest_dropped_first(self) -> List<Size> {
  claim result.size > 0 and every at in result { at < @answers.size }
  claim @recording.hits_with(@answers[result[0]] + @fixed)
    == @recording.hits_with(@answers[0] + @fixed)

  var order = List.filled_by(@answers.size, at => Size(at))
  if @best.find_min_by(each => without(@recording.key_parts, each.key).size) is some(fewest) {
    order.insert(0, order.remove(fewest))
  }

  order
}

// Takes how many changes the caller's first choice makes, besides adding the fixed fields. Returns
// :best_only if more trials might show that an answer with as many hits makes fewer.
pub fn Restoration.end(self, change_count: Int) -> SearchEnd {
  for at, each in @best {
    added = @answers[at].count(field => field is not :key(_))
    if added + each.min_dropped < change_count { return :best_only }
  }

  :complete
}

// Puts back as many parts as it can.
fn restore_by_search(recording: Recording, fields: [Field], edit trials_left: Size) -> Restored {
  claim is_restored(recording, result.key, fields)

  // A part that's costly alone has to go. If any other went, then at least one has to.
  parts = recording.key_parts
  in_turn = restore_in_turn(recording, fields, parts)
  dropped = without(parts, in_turn)
  costly = if dropped.size > 1 { costly_among(recording, fields, dropped) } else { [] }
  if dropped.size <= costly.size + 1 { return Restored { key: in_turn, min_dropped: dropped.size } }

  free = without(parts, fields + costly)
  choice = untangle(recording, fields, free, Set.of(in_turn), trials_left)
  trials_left -= choice.trials
  min_dropped = costly.size + choice.min_dropped
  if costly.size + choice.dropped.size == dropped.size {
    return Restored { key: in_turn, min_dropped }
  }

  preferred = restore_in_turn(recording, fields, without(free, choice.dropped))
  Restored { key: restore_in_turn(recording, preferred, parts), min_dropped }
}

// Returns the fields that would each cost hits, if it alone were added to the key.
fn costly_among(recording: Recording, key: [Field], fields: [Field]) -> List<Field> {
  groups = recording.groups_in_spans(key)
  hits = recording.hits(groups)
  var costly = fields.filter(
    field => not recording.is_rare(field) and recording.hits(recording.split(groups, field)) < hits
  )
  rare = fields.filter(field => recording.is_rare(field))
  if rare.is_empty() { return costly }
  labels = recording.labels_in_spans(key)
  baseline = recording.baseline(labels, proof_only(key))
  for field in rare {
    if recording.costs_hits(field, baseline, labels.of, proof_only(key)) { costly.push(field) }
  }

  costly
}
