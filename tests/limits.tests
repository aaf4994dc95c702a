import cachekey { Call, Options, Purge, Report, audit }
import ./samples { Shape, call }

test "the likeliest explanation comes first, however many others keep as many hits" {
  calls = [(1, "en", 1), (1, "fr", 2), (2, "en", 3), (3, "fr", 4)].map(((session, lang, n)) => {
    others = "agent={n} cookie={n} device={n} etag={n} ip={n} port={n} referer={n} screen={n}"
    call(n, "session={session}", "", lang, "{others} lang={lang}")
  })

  report = audit(calls, 1m)
  expect report.explanations[0] == [:context("lang")]
  expect report.waste.map(waste => waste.parts) == [[:key("session")]]
}

test "key parts that say the same thing don't crowd out a runner-up" {
  calls = [(1, 1, "a"), (1, 2, "a"), (1, 4, "a"), (2, 1, "a"), (3, 3, "b")].map(
    ((user, zone, result)) => {
      key = "email={user} id={user} login={user} name={user} token={user} zone={zone}"
      call(0, key, "user={user} zone={zone}", result)
    }
  )

  report = audit(calls, 1m)
  expect report.search_end == :complete
  expect report.waste.map(waste => waste.replay.hits) == [2, 1]
  expect report.proposals.map(proposal => proposal.recorded_hits) == [2, 1]
}

test "asking for one result doesn't change the first ones, once the trials are used up" {
  rows = [("a", "x", "en", "Tea"), ("a", "y", "fr", "Thé"), ("b", "z", "fr", "Thé")]
  calls = List.filled_by(rows.size, second => {
    (campaign, agent, language, page) = rows[second]
    key = "path=/tea campaign={campaign}"
    call(second, key, key, page, "agent={agent} language={language}")
  })

  report = audit(calls, 1m, Options { max_results: each(1, 5), max_trials: 2 })
  expect report.explanations[0] == [:context("language")]
  expect report.waste.first()?.parts == [:key("campaign")]
  expect report.proposals[0].fields == [:key("path"), :context("language")]
  expect report.proposals[0].recorded_hits == 1
}

test "max_results only shortens the lists" (seed: u64) {
  expect_only_shortened(samples.generated(seed, each(Shape.all)))
}

test "max_results only shortens the lists, however few trials there are" (seed: u64, trials: u8) {
  (calls, purges) = samples.recording(seed)
  expect_only_shortened(calls, trials % 12, purges)
}

test "max_results only shortens the lists, when more answers tie than it allows" {
  calls = List.filled_by(4, second => {
    fields = List.filled_by(12, field => "f{field}={second % 2 + second / 3 * (field % 3) * 2}")
    call(second, "k=1", "", "{second % 2}", fields.join(" "))
  })

  expect_only_shortened(calls, each(0..30))
}

test "a runner-up is found that only gains its hits as it's moved toward the current key" {
  expect_only_shortened(samples.generated(14239587686771512567, :short))
}

fn expect_only_shortened(calls: [Call], max_trials: Size = 1000, purges: [Purge] = []) {
  for lifetime in [1s, 3s, 1h] {
    full = audit(calls, lifetime, Options { max_results: 1000, max_trials }, purges)
    if max_trials == 1000 { expect full.search_end == :complete }
    for max_results in 1..=3 {
      expect audit(calls, lifetime, Options { max_results, max_trials }, purges) == Report {
        ..full,
        explanations: copy full.explanations.first_items(max_results),
        waste: copy full.waste.first_items(max_results),
        proposals: copy full.proposals.first_items(max_results),
      }
    }
  }
}
