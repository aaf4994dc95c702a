// Runs a recording through a cache, to see what a key would have earned and whether it's safe.

import ./call { Call, Field, Lifetime, time_order }

// Two calls, by their indexes in the recording.
pub data Pair { earlier: Size, later: Size }

// What a cache that starts empty and never runs out of room would have done with a recording.
pub data Replay {
  // The calls that it would have answered, rightly or wrongly.
  hits: Size,
  // The hits whose answer isn't the recorded result.
  wrong_hits: Size,
  // Two calls with one key and different results, less than a lifetime apart, if there are any.
  // There may be some even with no wrong hits, if an entry happened to expire between them.
  conflict: Pair?,
}

// The call whose result is in the cache under a key, and the latest call that had the key.
type Entry { stored: Size, latest: Size }

// Replays the calls in time order, with a key that's made of these fields.
pub fn replay(calls: [Call], fields: [Field], lifetime: Lifetime) -> Replay {
  var cache = Map<List<Text?>, Entry>(), outcome = Replay { hits: 0, wrong_hits: 0, conflict: none }
  for index in time_order(calls) {
    call = calls[index]
    key = call.key_from(fields)
    var stored = index
    if cache.get(key) is some(entry) {
      // Wherever two calls conflict, so do two neighbors between them.
      latest = calls[entry.latest]
      if outcome.conflict is none
          and call.at - latest.at < lifetime
          and call.result != latest.result {
        outcome.conflict = Pair { earlier: entry.latest, later: index }
      }

      if call.at - calls[entry.stored].at < lifetime {
        stored = entry.stored
        outcome.hits += 1
        if call.result != calls[stored].result { outcome.wrong_hits += 1 }
      }
    }

    cache.put(key, Entry { stored, latest: index })
  }

  outcome
}
