// Finds the parts of the current key that only cost hits.

import ./call { Field, in_order }
import ./recording { Recording }
import ./replay { Replay, replay }
import ./rules { has_all }
import ./search { Answers, Options, Search }

// Key parts that can be dropped together for more hits, without adding a conflict. It's judged with
// the report's first explanation added to the key, if there is one. Otherwise a missing input would
// make almost every part look needed, since each keeps some conflicts apart by chance.
pub data Waste {
  parts: List<Field>,
  // The key without these parts and with that explanation, and what it would have done.
  revised_key: List<Field>,
  replay: Replay,
}

// Returns alternatives, with the most hits first. Two of them can't always be combined, since each
// may rely on a part that the other drops.
pub fn find_waste(recording: Recording, missing: [Field], options: Options) -> Answers<Waste> {
  claim every waste in result.items {
    waste.replay.is_exact(recording.calls, waste.revised_key, recording.lifetime)
  }

  parts = recording.key_parts
  needed = Search(recording, missing, parts, :all).run(options)
  var found = List<Waste>()
  for fields in needed.items {
    kept = in_order(with_free_parts(recording, fields + missing))
    dropped = parts.filter(part => not kept.has(part))
    if dropped.is_empty() or found.any(waste => waste.parts == dropped) { continue }
    found.push(Waste {
      parts: dropped,
      revised_key: kept,
      replay: replay(recording.calls, kept, recording.lifetime),
    })
  }

  Answers { items: found, end: needed.end }
}

// Adds back each part of the current key that costs no hits. A tenant or a version may never vary
// in the recording and still matter, so nothing is dropped unless there's something to gain.
pub fn with_free_parts(recording: Recording, fields: [Field]) -> List<Field> {
  claim has_all(result, fields)
  claim every field in result { fields.has(field) or recording.key_parts.has(field) }

  var kept = copy fields, groups = recording.groups(fields)
  hits = recording.hits(groups)
  for part in recording.key_parts {
    invariant has_all(kept, fields)
    invariant every field in kept { fields.has(field) or recording.key_parts.has(field) }

    if kept.has(part) { continue }
    finer = recording.split(groups, part)
    if recording.hits(finer) == hits {
      kept.push(part)
      groups = finer
    }
  }

  kept
}
