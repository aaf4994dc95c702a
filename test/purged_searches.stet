// A search page's keys have optional parts, and one call in ten is purged by its whole key. So the
// purges name thousands of different sets of parts, which mustn't slow an audit or a replay.
import cachekey { Call, Proposal, Purge, Report }
import ./support/checks { check_answer, check_time, timed }
import ./support/draws { Draws }

fn searches(call_count: Size) -> (List<Call>, List<Purge>) {
  var draws = Draws(), calls = List<Call>(), purges = List<Purge>()
  for index in 0..call_count {
    var key = Map<Text, Text>.of_pairs([("path", "{draws.below(50)}")])
    for filter in 0..16 {
      draw = draws.below(20)
      if draw < 6 { key["f{filter}"] = "{draw % 2}" }
    }

    at = Moment.from_ms(index * 100)
    calls.push(Call { at, inputs: key, key, result: "{key}" })
    if index % 10 == 0 { purges.push(Purge { at: at + 5s, key }) }
  }

  (calls, purges)
}

fn expect_unchanged(report: Report, hits: Size) {
  unchanged = Proposal { fields: report.key_parts, added: [], dropped: [], recorded_hits: hits }
  is_right =
    report.conflicts.is_empty() and report.waste.is_empty() and report.proposals == [unchanged]
  check_answer("{report.call_count} calls with {hits} hits", is_right)
}

fn main() {
  for call_count in [80_000, 160_000] {
    (calls, purges) = searches(call_count)
    (plain, plain_time) = timed(() => cachekey.audit(calls, 10m))
    (purged, purged_time) = timed(() => cachekey.audit(calls, 10m, purges: purges))
    (replay, replay_time) = timed(() => cachekey.replay(calls, purged.key_parts, 10m, purges))
    Console.print("{call_count} calls: {plain_time}, purged {purged_time}, replayed {replay_time}")
    check_time("{call_count} purged calls", max(purged_time, replay_time), plain_time * 3)
    expect_unchanged(purged, replay.hits)
    if call_count == 80_000 {
      expect_unchanged(plain, 351)
      expect_unchanged(purged, 316)
    }
  }
}
