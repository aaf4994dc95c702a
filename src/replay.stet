// Runs a recording through a cache, to see what a key would have earned and whether it's safe.

import ./call { Call, Field, Lifetime, time_order }
import ./rules {
  are_in_conflict, hits_so_far, is_joined_conflict, is_safe, recorded_hits, recorded_wrong_hits,
  stored_so_far, wrong_hits_so_far,
}

// Two calls, by their indexes in the recording.
pub data Pair { earlier: Size, later: Size }

// What a cache that starts empty and never runs out of room would have done with a recording.
pub data Replay {
  // The calls that it would have answered, rightly or wrongly.
  hits: Size,
  // The hits whose answer isn't the recorded result.
  wrong_hits: Size,
  // Two calls with one key and different results, less than a lifetime apart, if there are any.
  // There may be some even with no wrong hits, if an entry happened to expire between them.
  conflict: Pair?,
}

// Everything in it is true of these calls, under a key that's made of these fields.
pub spec fn Replay.is_exact(self, calls: [Call], fields: [Field], lifetime: Duration) -> Bool {
  @hits == recorded_hits(calls, fields, lifetime)
    and @wrong_hits == recorded_wrong_hits(calls, fields, lifetime)
    and (@conflict is none) == is_safe(calls, fields, lifetime)
    and match @conflict {
      some(pair) => is_joined_conflict(calls, fields, lifetime, pair.earlier, pair.later)
      none => @wrong_hits == 0
    }
}

// The call whose result is in the cache under a key, and the latest call that had the key.
type Entry { stored: Size, latest: Size }

// Replays the calls in time order, with a key that's made of these fields.
pub fn replay(calls: [Call], fields: [Field], lifetime: Lifetime) -> Replay {
  claim result.is_exact(calls, fields, lifetime)

  var cache = Map<List<Text?>, Entry>(), outcome = Replay { hits: 0, wrong_hits: 0, conflict: none }
  order = time_order(calls)
  for position, index in order {
    invariant if outcome.conflict is some(pair) {
      is_joined_conflict(calls, fields, lifetime, pair.earlier, pair.later)
    }

    invariant every key, entry in cache {
      entry.stored < calls.size
        and entry.latest < calls.size
        and calls[entry.latest].key_from(fields) == key
        and every p in position..order.size { calls[entry.latest].at <= calls[order[p]].at }
    }

    invariant if outcome.conflict is none {
      every p in 0..position {
        cache.get(calls[order[p]].key_from(fields)) is some(entry)
          and calls[order[p]].at <= calls[entry.latest].at
          and not are_in_conflict(calls[order[p]], calls[entry.latest], lifetime)
      }
    }

    invariant if outcome.conflict is none {
      is_safe_so_far(calls, order, position, fields, lifetime)
    }

    invariant if outcome.conflict is none {
      outcome.wrong_hits == 0 and every _, entry in cache {
        calls[entry.stored].at <= calls[entry.latest].at
          and calls[entry.stored].result == calls[entry.latest].result
      }
    }

    invariant outcome.hits == hits_so_far(calls, order, position, fields, lifetime)
    invariant outcome.wrong_hits == wrong_hits_so_far(calls, order, position, fields, lifetime)
    invariant every key: List<Text?> {
      cache.get(key)?.stored == stored_so_far(calls, order, position, fields, lifetime, key)
    }

    call = calls[index]
    key = call.key_from(fields)
    var stored = index
    if cache.get(key) is some(entry) {
      // Wherever two calls conflict, so do two neighbors between them.
      latest = calls[entry.latest]
      if outcome.conflict is none
          and call.at - latest.at < lifetime
          and call.result != latest.result {
        outcome.conflict = Pair { earlier: entry.latest, later: index }
      }

      if call.at - calls[entry.stored].at < lifetime {
        stored = entry.stored
        outcome.hits += 1
        if call.result != calls[stored].result { outcome.wrong_hits += 1 }
      }
    }

    cache.put(key, Entry { stored, latest: index })
  }

  proof every_pair_is_covered(calls, order, fields, lifetime)
  outcome
}

spec fn is_safe_so_far(
  calls: [Call],
  order: [Size],
  count: Int,
  fields: [Field],
  lifetime: Duration,
) -> Bool {
  every p in 0..count {
    every q in 0..p {
      calls[order[p]].key_from(fields) != calls[order[q]].key_from(fields)
        or not are_in_conflict(calls[order[q]], calls[order[p]], lifetime)
    }
  }
}

proof fn every_pair_is_covered(calls: [Call], order: [Size], fields: [Field], lifetime: Duration) {
  require every index in order { index < calls.size }
  require every index in 0..calls.size { order.has(index) }
  claim if is_safe_so_far(calls, order, order.size, fields, lifetime) {
    is_safe(calls, fields, lifetime)
  }
}
