import cachekey { Call, Field, Options, Report, audit }
import ./samples { call }

fn tea(second: Int, parts: Str) -> Call {
  call(second, "path=/tea {parts}", "path=/tea {parts}", "Tea")
}

fn expect_just_dropped(report: Report, part: Field, hits: Size) {
  expect report.proposals.map(each => (each.added.size, each.dropped, each.recorded_hits))
    == [(0, [part], hits)]
  expect report.waste.map(each => (each.parts, each.replay.hits)) == [([part], hits)]
  expect report.search_end == :complete
}

fn campaigns(name: Str) -> List<Call> {
  [
    tea(0, "{name}=mail region=a tenant=a"),
    tea(50, "{name}=mail region=b tenant=b"),
    tea(100, "{name}=radio region=b tenant=b"),
  ]
}

test "a region and a tenant aren't dropped where the campaign earns as much, whatever its name" {
  name = each("campaign", "utm_campaign")
  expect_just_dropped(audit(campaigns(name), 1m), :key(name), 1)
}

test "one part is dropped in place of three that earn as much" {
  calls = [(0, 0, 1), (25, 1, 1), (50, 0, 1), (75, 1, 0)].map(
    ((second, a, b)) => tea(second, "a={a} b={b} c={b} d={b}")
  )
  report = audit(calls, 1m)
  expect report.current.hits == 1
  expect_just_dropped(report, :key("a"), 2)
}
