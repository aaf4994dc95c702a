// Runs a recording through a cache, to see what a key would have earned and whether it's safe.

import ./call { Call, Field }
import ./purge { Purge }
import ./recording { Recording }
import ./rules {
  Policy, has_all, hits_so_far, is_fresh, is_joined_conflict, is_purged_between, is_safe, key_of,
  recorded_hits, recorded_wrong_hits, stays_purged, stored_so_far, wrong_hits_so_far,
}

// Two calls, by their indexes in the caller's list.
pub data Pair { earlier: Size, later: Size }

// What a cache that starts empty and never runs out of room would have done with a recording.
pub data Replay {
  // The calls that it would have answered, rightly or wrongly.
  hits: Size,
  // The hits whose answer isn't the recorded result.
  wrong_hits: Size,
  // Two calls with one key and different results, less than a lifetime apart and with no purge of
  // the key between them, if there are any. There may be some even with no wrong hits, if an entry
  // happened to expire between them.
  conflict: Pair?,
}

// Everything in it is true of these calls, under a key that's made of these fields.
pub spec fn Replay.is_exact_with(
  self,
  calls: [Call],
  fields: [Field],
  lifetime: Duration,
  purges: [Purge],
) -> Bool {
  policy = Policy { lifetime, purges }
  @hits == recorded_hits(calls, fields, policy)
    and @wrong_hits == recorded_wrong_hits(calls, fields, policy)
    and (@conflict is none) == is_safe(calls, fields, policy)
    and match @conflict {
      some(pair) => is_joined_conflict(calls, fields, policy, pair.earlier, pair.later)
      none => @wrong_hits == 0
    }
}

// The same with no purges, for importers' claims.
pub spec fn Replay.is_exact(self, calls: [Call], fields: [Field], lifetime: Duration) -> Bool {
  @is_exact_with(calls, fields, lifetime, [])
}

// The positions of the call whose result is in the cache under a key, and of the latest call that
// had the key.
type Entry { stored: Size, latest: Size }

// Replays the calls in time order, with a key that's made of these fields. They have to include
// the parts that the recording's purges name.
pub fn replay(recording: Recording, fields: [Field]) -> Replay {
  spec calls = recording.calls
  spec policy = recording.policy()
  spec works = has_all(fields, recording.purged_parts)
  claim if works {
    result.is_exact_with(calls, fields, recording.lifetime, recording.purges)
  }

  order = recording.indexes
  keys = recording.labels_in_spans(fields)
  var cache = Map<Size, Entry>(), outcome = Replay { hits: 0, wrong_hits: 0, conflict: none }
  proof recording.joins_until_purged(fields)
  proof recording.conflicts_by_position()
  prove if works {
    every b, second in order {
      every a in 0..=b {
        (keys.of[a] == keys.of[b])
          == (key_of(calls[order[a]], fields) == key_of(calls[second], fields)
            and not is_purged_between(policy.purges, calls[order[a]], calls[second]))
      }
    }
  }

  for position, key in keys.of {
    invariant outcome.wrong_hits <= outcome.hits <= position
    invariant if outcome.conflict is some(pair) {
      is_joined_conflict(calls, fields, policy, pair.earlier, pair.later)
    }

    invariant every each, entry in cache {
      entry.stored <= entry.latest < position
        and keys.of[entry.latest] == each
        and keys.of[entry.stored] == each
    }

    invariant if outcome.conflict is none {
      every done in 0..position {
        cache.get(keys.of[done]) is some(entry)
          and done <= entry.latest
          and not recording.conflict_unless_purged(done, entry.latest)
      }
    }

    invariant if outcome.conflict is none {
      every b in 0..position {
        every a in 0..b {
          keys.of[a] != keys.of[b] or not recording.conflict_unless_purged(a, b)
        }
      }
    }

    invariant if outcome.conflict is none {
      outcome.wrong_hits == 0
        and every _, entry in cache { not recording.results_differ(entry.stored, entry.latest) }
    }

    invariant if works {
      outcome.hits == hits_so_far(calls, order, position, fields, policy)
    }

    invariant if works {
      outcome.wrong_hits == wrong_hits_so_far(calls, order, position, fields, policy)
    }

    invariant if works {
      every other in position..order.size {
        call = calls[order[other]]
        stored = stored_so_far(calls, order, position, fields, policy, key_of(call, fields))
        if cache.get(keys.of[other]) is some(entry) {
          stored == order[entry.stored]
        } else {
          not is_fresh(calls, stored, call, policy)
        }
      }
    }

    // If a later call has this one's key but is in another span, nothing is stored for that yet.
    prove every later in position..order.size {
      if works
          and key_of(calls[order[position]], fields) == key_of(calls[order[later]], fields)
          and cache.has(keys.of[later]) {
        keys.of[later] == key
      }
    } by {
      spec earlier = cache.get(keys.of[later])?.latest else position
      stays_purged(
        policy.purges,
        calls[order[earlier]],
        calls[order[position]],
        calls[order[later]],
      )
    }

    var stored: Size = position
    if cache.get(key) is some(entry) {
      // Wherever two calls conflict, so do two neighbors between them.
      if outcome.conflict is none
          and recording.is_within_lifetime(entry.latest, position)
          and recording.results_differ(entry.latest, position) {
        outcome.conflict = Pair { earlier: order[entry.latest], later: order[position] }
      }

      if recording.is_within_lifetime(entry.stored, position) {
        stored = entry.stored
        outcome.hits += 1
        if recording.results_differ(stored, position) { outcome.wrong_hits += 1 }
      }
    }

    cache.put(key, Entry { stored, latest: position })
  }

  proof recording.safe_by_position(fields)
  outcome
}
