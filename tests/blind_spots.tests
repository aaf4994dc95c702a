// What a recording can't show, and so what README.md's limits warn of.

import cachekey { Pair, Proposal, Purge, Replay, audit, replay }
import ./samples { call, purge, values }

test "a part that only matters a lifetime apart is called waste" {
  calls = [(0, "a", "empty"), (1, "b", "empty"), (100, "c", "cart c"), (200, "d", "cart d")].map(
    ((second, user, cart)) => call(second, "user={user}", "user={user}", cart)
  )
  report = audit(calls, 1m)
  expect report.conflicts.is_empty() and report.current.hits == 0
  expect report.waste.map(waste => waste.parts) == [[:key("user")]]
  expect report.proposals
    == [Proposal { fields: [], added: [], dropped: [:key("user")], recorded_hits: 1 }]
}

test "waste can gain a wrong hit while a conflict is unexplained" {
  calls = [(0, "b", "x"), (50, "a", "x"), (65, "a", "x"), (111, "a", "y")].map(
    ((second, c, result)) => call(second, "c={c}", "", result)
  )
  report = audit(calls, 1m)
  expect report.current.hits == 1 and report.current.wrong_hits == 0
  expect report.unexplained.map(each => (each.earlier, each.later, each.gap)) == [(2, 3, 46s)]
  expect report.proposals.is_empty()
  expect report.waste.map(waste => (waste.parts, waste.replay.hits, waste.replay.wrong_hits))
    == [([:key("c")], 2, 1)]
}

test "a purge doesn't remove the result of a call with the same time" {
  calls = [
    call(20, "path=/tea", "path=/tea", "$4", "browser=a"),
    call(21, "path=/tea", "path=/tea", "$5", "browser=b"),
  ]

  coarse = audit(calls, 1m, purges: [purge(20, "path=/tea")])
  expect coarse.removed_by_purges == [0]
  expect coarse.conflicts.map(each => each.cause) == [:missing_input]
  expect coarse.proposals.map(each => (each.added, each.dropped.size))
    == [([:context("browser")], 0)]

  fine = audit(calls, 1m, purges: [Purge { at: Moment.from_ms(20_500), key: values("path=/tea") }])
  expect fine.removed_by_purges == [1] and fine.conflicts.map(each => each.cause) == [:undecided]
  expect fine.proposals
    == [Proposal { fields: [:key("path")], added: [], dropped: [], recorded_hits: 0 }]
}

test "an expiry hides an undecided change of the same key" {
  calls = [(0, "a"), (100, "b"), (200, "a")].map(
    ((second, user)) => call(second, "path=/tea", "path=/tea", "at {second}", "user={user}")
  )
  report = audit(calls, 1m)
  expect report.conflicts.map(each => (each.cause, each.earlier, each.later)) == [(:expiry, 0, 2)]
  expect report.explanations.is_empty()
  expect report.proposals
    == [Proposal { fields: [:key("path")], added: [], dropped: [], recorded_hits: 0 }]
}

test "an unchanged proposal has only the key parts that were recorded" {
  first_page = call(0, "path=/tea", "path=/tea", "Tea")
  proposals = audit([first_page, call(1, "path=/tea", "path=/tea", "Tea")], 1m).proposals
  expect proposals
    == [Proposal { fields: [:key("path")], added: [], dropped: [], recorded_hits: 1 }]

  another_day = [first_page, call(1, "path=/tea page=2", "path=/tea page=2", "More")]
  report = audit(another_day, 1m)
  expect report.current.hits == 0 and report.conflicts.is_empty()
  expect replay(another_day, proposals[0].fields, 1m)
    == Replay { hits: 1, wrong_hits: 1, conflict: Pair { earlier: 0, later: 1 } }
}
