import cachekey { Call, Cause, Proposal, Purge, Report, Unexplained, audit }
import ./model
import ./samples { call, edited, purge }

fn reported_causes(report: Report) -> List<Cause> {
  report.conflicts.map(conflict => conflict.cause)
}

fn unchanged(report: Report, hits: Size) -> List<Proposal> {
  [Proposal { fields: report.key_parts, added: [], dropped: [], recorded_hits: hits }]
}

fn call_with_context(second: Int, result: Str, context: Str) -> Call {
  call(second, "path=/tea", "path=/tea", result, context)
}

test "a price that was purged isn't blamed on the browser" {
  calls = [(0, "$4", "A"), (10, "$4", "B"), (30, "$5", "C"), (40, "$5", "D")].map(
    ((second, price, browser)) => call_with_context(second, price, "browser={browser}")
  )
  report = audit(calls, 1m, purges: [purge(20, "path=/tea")])
  expect report.current.hits == 2 and report.current.wrong_hits == 0
  expect reported_causes(report) == [:undecided] and report.explanations.is_empty()
  expect report.proposals == unchanged(report, 2) and report.removed_by_purges == [1]

  unpurged = audit(calls, 1m)
  expect unpurged.current.hits == 3 and unpurged.current.wrong_hits == 2
  expect unpurged.explanations == [[:context("browser")]]
}

test "a purge comes before a call with the same time" {
  report = audit(edited(), 1m, purges: [purge(30, "path=/tea")])
  expect reported_causes(report) == [:purged] and report.unexplained.is_empty()
  expect report.proposals == unchanged(report, 0)
}

test "a purge that isn't between two calls doesn't account for their change" {
  (second, removed) = each((0, 0), (31, 1))
  report = audit(edited(), 1m, purges: [purge(second, "path=/tea")])
  expect report.removed_by_purges[0] == removed
  expect reported_causes(report) == [:unexplained] and report.proposals.is_empty()
  expect report.current.hits == 1 and report.current.wrong_hits == 1
}

test "a change after a lifetime is expiry, even across a purge" {
  expect reported_causes(audit(edited(60), 1m, purges: [purge(30, "path=/tea")])) == [:expiry]
}

test "a purge doesn't hide a missing input" {
  calls = [
    call_with_context(0, "Tea $4", "language=en"),
    call_with_context(5, "Thé $4", "language=fr"),
    call_with_context(30, "Tea $5", "language=en"),
    call_with_context(35, "Thé $5", "language=fr"),
    call_with_context(40, "Tea $5", "language=en"),
  ]

  report = audit(calls, 1m, purges: [purge(20, "path=/tea")])
  expect report.current.hits == 3 and report.current.wrong_hits == 2
  expect reported_causes(report) == [:missing_input, :purged]
  expect report.explanations == [[:context("language")]]
  expect report.proposals[0].fields == [:key("path"), :context("language")]
  expect report.proposals[0].recorded_hits == 1
}

fn alternating_campaigns() -> List<Call> {
  [(0, "a"), (1, "b"), (2, "a"), (3, "b")].map(((second, campaign)) => {
    key = "path=/tea campaign={campaign}"
    call(second, key, key, "Tea")
  })
}

test "a part that no purge names can still be waste" {
  report = audit(alternating_campaigns(), 1m, purges: [purge(2, "path=/tea")])
  expect report.current.hits == 0 and report.removed_by_purges == [2]
  expect report.waste.map(waste => (waste.parts, waste.revised_key, waste.replay.hits))
    == [([:key("campaign")], [:key("path")], 2)]
}

test "a part that a purge names is kept, even if that purge covers no call" {
  report = audit(alternating_campaigns(), 1m, purges: [
    purge(2, each("campaign=c", "campaign=a unknown=1")),
  ])
  expect report.current.hits == 2 and report.waste.is_empty()
  expect report.kept_for_purges == [:key("campaign")] and report.removed_by_purges == [0]
  expect report.proposals == unchanged(report, 2)
}

test "it's the earlier call that a purge has to cover" {
  calls = [call(0, "version=7", "path=/tea", "old"), call(30, "version=8", "path=/tea", "new")]
  expect audit(calls, 1m, purges: [purge(20, "version=7")]).unexplained.is_empty()
  expect audit(calls, 1m, purges: [purge(20, "version=8")]).unexplained
    == [Unexplained { earlier: 0, later: 1, gap: 30s, calls: [0, 1] }]
}

test "a purge of the call between two others doesn't hide their conflict" {
  calls = [(0, 7, "old"), (10, 8, "old"), (30, 9, "new")].map(
    ((second, version, result)) => call(second, "version={version}", "path=/tea", result)
  )
  expect audit(calls, 1m, purges: [purge(20, "version=8")]).unexplained
    == [Unexplained { earlier: 0, later: 2, gap: 30s, calls: [0, 1, 2] }]
}

test "each purge is credited with the unexpired results that it was the first to remove" {
  keys = ["path=/tea", "path=/tea q=", "path=/pot"]
  calls = [0, 15].flat_map(second => keys.map(key => call(second, key, key, "ok")))
    + [call(40, "path=/pot", "path=/pot", "ok")]
  purges = [purge(20, ""), purge(10, "q="), purge(10, "q="), purge(5, "Path=/tea"), purge(100, "")]
  report = audit(calls, 1m, purges: purges)
  expect report.removed_by_purges == [3, 1, 0, 0, 0]
  expect report.current.hits == 2 and report.kept_for_purges == [:key("q")]
  expect report.summary().contains("\n3 of the 5 purges removed nothing.\n")
}

test "what the purges removed agrees with the model" (seed: u64) {
  (calls, purges) = samples.recording(seed, always_purged: true)
  for lifetime in [0s, 1s, 3s, 1h] {
    report = audit(calls, lifetime, purges: purges)
    outcome = model.run(calls, samples.key_parts, lifetime, purges)
    expect report.removed_by_purges.map(count => Int(count)) == outcome.removed
    expect (report.current.hits, report.current.wrong_hits) == (outcome.hits, outcome.wrong_hits)
  }
}
