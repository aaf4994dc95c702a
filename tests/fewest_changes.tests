import cachekey { Call, Field, Options, Report, audit }
import random
import ./model { Best }
import ./samples { call, purge, values }

fn call_with_parts(second: Int, parts: Str) -> Call {
  call(second, "path=/tea {parts}", "path=/tea {parts}", "Tea")
}

fn expect_just_dropped(report: Report, part: Field, hits: Size) {
  expect report.proposals.map(each => (each.added.size, each.dropped, each.recorded_hits))
    == [(0, [part], hits)]
  expect report.waste.map(each => (each.parts, each.replay.hits)) == [([part], hits)]
  expect report.search_end == :complete
}

fn competing_parts(name: Str) -> List<Call> {
  [
    call_with_parts(0, "{name}=mail region=a tenant=a"),
    call_with_parts(50, "{name}=mail region=b tenant=b"),
    call_with_parts(100, "{name}=radio region=b tenant=b"),
  ]
}

test "a region and a tenant aren't dropped where the campaign earns as much, whatever its name" {
  name = each("campaign", "utm_campaign")
  expect_just_dropped(audit(competing_parts(name), 1m), :key(name), 1)
}

test "a region and a tenant are dropped if the campaign is kept for purges" {
  report = audit(competing_parts("campaign"), 1m, purges: [purge(200, "campaign=poster")])
  dropped: List<Field> = [:key("region"), :key("tenant")]
  expect report.removed_by_purges == [0] and report.kept_for_purges == [:key("campaign")]
  expect report.proposals.map(each => (each.added.size, each.dropped, each.recorded_hits))
    == [(0, dropped, 1)]
  expect report.waste.map(each => (each.parts, each.replay.hits)) == [(dropped, 1)]
  expect report.search_end == :complete
}

test "just the campaign is dropped when a missing input has to be added too" {
  pot = "path=/pot campaign=mail region=a tenant=a"
  calls = competing_parts("campaign").map(each => Call { ..each, context: values("language=en") })
    + [call(0, pot, pot, "Pot", "language=en"), call(1, pot, pot, "Théière", "language=fr")]
  report = audit(calls, 1m)
  expect report.explanations == [[:context("language")]]
  expect report.waste.map(each => each.parts) == [[:key("campaign")]]
  expect report.proposals.map(each => (each.added, each.dropped, each.recorded_hits))
    == [([:context("language")], [:key("campaign")], 1)]
  expect report.search_end == :complete
}

test "one part is dropped in place of three that earn as much" {
  calls = [(0, 0, 1), (25, 1, 1), (50, 0, 1), (75, 1, 0)].map(
    ((second, a, b)) => call_with_parts(second, "a={a} b={b} c={b} d={b}")
  )
  report = audit(calls, 1m)
  expect report.current.hits == 1
  expect_just_dropped(report, :key("a"), 2)
}

test "ties may be missing if the trials don't suffice to find the fewest changes" {
  report = audit(competing_parts("campaign"), 1m, Options { max_trials: 0 })
  expect report.search_end == :best_only and report.proposals[0].recorded_hits == 1
}

test "hundreds of separate choices between cache busters are settled with a few trials" {
  calls = List.filled_by(600, index => {
    page = index / 3
    busters = ["b{page}= c{page}=", "", "a{page}="][index % 3]
    call(index % 3 * 50, "page={page} {busters}", "", "{page}")
  })

  report = audit(calls, 1m, Options { max_trials: 10 })
  last_ones = Set.of(List.filled_by(200, page => Field.key("a{page}")))
  expect report.search_end == :complete and report.proposals[0].recorded_hits == 200
  expect Set.of(report.proposals[0].dropped) == last_ones
    and Set.of(report.waste[0].parts) == last_ones
}

test "a complete search has the fewest changes for the most hits" (seed: u64, trials: u8) {
  calls = if each(true, false) { near_expiry(seed) } else { samples.generated(seed, :short) }
  purges = samples.purges_for(calls, seed)
  ruled_out = if seed % 2 == 1 { samples.ruled_out_for(seed, always: true) } else { [] }
  full = audit(calls, lifetime, Options {}, purges, ruled_out)
  expect full.search_end == :complete
  hurried = audit(calls, lifetime, Options { max_trials: trials % 16 }, purges, ruled_out)
  proposal = model.best_proposal(calls, lifetime, purges, ruled_out)
  waste = model.best_waste(calls, lifetime, purges, full.explanations.first() else [])
  for report in [full, hurried] {
    if report.search_end is not :complete { continue }
    expect report.proposals.first().map(each => Best {
      hits: each.recorded_hits,
      changes: each.added.size + each.dropped.size,
    }) == proposal

    if report.waste.first() is some(first) {
      expect Best { hits: first.replay.hits, changes: first.parts.size } == waste
    }
  }
}

const lifetime = 3s

// A few short runs of calls that outlast the lifetime. Most parts only set apart a run's first
// calls or its last, so they often cost no hits alone and do together.
fn near_expiry(seed: u64) -> List<Call> {
  var rng = random.new(seed), calls = List<Call>()
  for run in 0..rng.between(1, 3) {
    (size, gap, page) = (rng.between(3, 6), rng.between(1, 2), rng.below(2))
    cuts = ["a", "b", "c", "e", "f", "g"].map(
      name => (name, if rng.chance(0.6) { rng.below(size) } else { 0 })
    )
    for at in 0..size {
      parts = cuts.filter(cut => at < cut.1).map(cut => "{cut.0}=").join(" ")
      edition = if rng.chance(0.05) { 1 } else { 0 }
      calls.push(
        call(
          run * 10 + at * gap,
          "page={page} {parts}",
          "d={page}-{edition * rng.below(2)}",
          "{page}-{edition}",
        )
      )
    }
  }

  calls
}
