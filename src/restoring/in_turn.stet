// Puts parts back one at a time. That's quick, but one part can then keep out several others.

part of restoring

// Adds each of the parts to the key in turn, unless it would cost hits. The common ones go first.
pub fn restore_in_turn(recording: Recording, key: [Field], parts: [Field]) -> List<Field> {
  claim has_all(result, key) and every field in result { key.has(field) or parts.has(field) }
  claim recording.hits_with(result) == recording.hits_with(key)
  claim recording.lacks_only_costly(result, parts)

  lacking = without(parts, key)
  common = lacking.filter(part => not recording.is_rare(part))
  kept = restore_common(recording, key, common)
  restored = restore_rare(recording, kept, lacking.filter(part => recording.is_rare(part)))
  proof recording.more_fields_lack_only_costly(restored, kept, common)
  restored
}

// Judges each part by a pass over the recording.
fn restore_common(recording: Recording, key: [Field], parts: [Field]) -> List<Field> {
  claim has_all(result, key) and every field in result { key.has(field) or parts.has(field) }
  claim recording.hits_with(result) == recording.hits_with(key)
  claim recording.lacks_only_costly(result, parts)

  var kept = copy key, groups = recording.groups_in_spans(key)
  hits = recording.hits(groups)
  proof recording.hits_are_exact(groups, key)
  for at, part in parts {
    invariant has_all(kept, key) and every field in kept { key.has(field) or parts.has(field) }
    invariant recording.are_groups_of(groups, kept) and recording.hits_with(kept) == hits
    invariant recording.lacks_only_costly(kept, parts[..at])

    finer = recording.split(groups, part)
    spec more = kept + [part]
    proof recording.hits_are_exact(finer, more)
    proof recording.more_fields_earn_no_more(more, kept)
    proof recording.more_fields_lack_only_costly(more, kept, parts[..at])
    if recording.hits(finer) == hits {
      kept.push(part)
      groups = finer
    }
  }

  kept
}

// Judges each part by just the bursts that have it, since there can be thousands.
fn restore_rare(recording: Recording, key: [Field], parts: [Field]) -> List<Field> {
  claim has_all(result, key) and every field in result { key.has(field) or parts.has(field) }
  claim recording.hits_with(result) == recording.hits_with(key)
  claim recording.lacks_only_costly(result, parts)

  if parts.is_empty() { return copy key }
  start = recording.labels_in_spans(key)
  baseline = recording.baseline(start, proof_only(key))
  var kept = copy key, labels = copy start.of, bound = start.count
  for at, part in parts {
    invariant has_all(kept, key) and every each in kept { key.has(each) or parts.has(each) }
    invariant recording.are_numbers_for(labels, kept) and every label in labels { label < bound }

    if not recording.costs_hits(part, baseline, labels, proof_only(kept)) {
      proof recording.more_fields_earn_no_more(kept + [part], kept)
      proof recording.more_fields_lack_only_costly(kept + [part], kept, parts[..at])
      bound = recording.refine_labels(edit labels, bound, proof_only(kept), part)
      kept.push(part)
    }
  }

  kept
}
