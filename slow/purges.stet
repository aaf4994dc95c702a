// Checks that 100,000 purges by path don't double the time that a million calls take. The calls are
// as cheap to audit as any, so that the purges weigh the most. It needs an optimized build:
//
//     stet build slow/purges.stet -o tmp/purges && tmp/purges
import cachekey { Call, Purge }
import random
import /test/support/checks { check_time, timed }

fn shortest_audit(calls: [Call], purges: [Purge]) -> Duration {
  var shortest = 24h
  for _ in 0..3 {
    (_, taken) = timed(() => cachekey.audit(calls, 10m, purges: purges))
    shortest = min(shortest, taken)
  }

  shortest
}

fn main() {
  var rng = random.new(1)
  for path_count in [7, 2000, 100_000] {
    calls = List.filled_by(1_000_000, index => {
      path = "/{rng.below(path_count)}"
      key = Map<Text, Text>.of_pairs([("path", path)])
      Call { at: Moment.from_ms(index * 10), inputs: key, key, result: path }
    })

    purges = List.filled_by(100_000, _ => Purge {
      at: Moment.from_ms(rng.below(calls.size * 10)),
      key: calls[rng.below(calls.size)].key,
    })

    (plain, purged) = (shortest_audit(calls, []), shortest_audit(calls, purges))
    Console.print("{path_count} paths: {plain} without purges, and {purged} with them")
    check_time("purges among {path_count} paths", purged, plain * 2)
  }
}
