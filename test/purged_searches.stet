// A search page's keys have optional parts, and one call in ten is purged by its whole key. So the
// purges name thousands of different sets of parts, which mustn't slow an audit or a replay.
import cachekey { Call, Proposal, Purge, Report }
import ./support/draws { Draws }

data WrongAnswer { hits: Size }
data TooSlow { call_count: Size }

fn searches(call_count: Size) -> (List<Call>, List<Purge>) {
  var draws = Draws(), calls = List<Call>(), purges = List<Purge>()
  for index in 0..call_count {
    var key = Map<Text, Text>.of_pairs([("path", "{draws.below(50)}")])
    for filter in 0..16 {
      draw = draws.below(20)
      if draw < 6 { key["f{filter}"] = "{draw % 2}" }
    }

    at = Moment.from_ms(index * 100)
    calls.push(Call { at, inputs: key, key, result: "{key}" })
    if index % 10 == 0 { purges.push(Purge { at: at + 5s, key }) }
  }

  (calls, purges)
}

fn expect_unchanged(report: Report, hits: Size) {
  unchanged = Proposal { fields: report.key_parts, added: [], dropped: [], recorded_hits: hits }
  if not (report.conflicts.is_empty()
      and report.waste.is_empty()
      and report.proposals == [unchanged]) {
    fail WrongAnswer { hits }
  }
}

fn main() {
  for call_count in [80_000, 160_000] {
    (calls, purges) = searches(call_count)
    start = Clock.monotonic()
    plain = cachekey.audit(calls, 10m)
    plain_end = Clock.monotonic()
    purged = cachekey.audit(calls, 10m, purges: purges)
    purged_end = Clock.monotonic()
    replay = cachekey.replay(calls, purged.key_parts, 10m, purges)
    (replay_time, purged_time) = (Clock.monotonic() - purged_end, purged_end - plain_end)
    plain_time = plain_end - start
    Console.print("{call_count} calls: {plain_time}, purged {purged_time}, replayed {replay_time}")
    if max(purged_time, replay_time) > plain_time * 3 { fail TooSlow { call_count } }
    expect_unchanged(purged, replay.hits)
    if call_count == 80_000 {
      expect_unchanged(plain, 351)
      expect_unchanged(purged, 316)
    }
  }
}
