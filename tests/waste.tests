import cachekey { Options, Replay, Waste, audit }
import ./model
import ./samples { call, key_parts }

test "two parts are found that only give up their hits together, and a constant part is kept" {
  calls = [
    call(0, "path=/a id=1 stamp=0 tenant=t", "", "a"),
    call(1, "path=/b id=2 stamp=1 tenant=t", "", "b"),
    call(2, "path=/a id=3 stamp=2 tenant=t", "", "a"),
  ]

  expect audit(calls, 1m).waste == [
    Waste {
      parts: [:key("id"), :key("stamp")],
      without: Replay { hits: 1, wrong_hits: 0, conflict: none },
    },
  ]
}

test "a part that costs hits isn't waste if it keeps a conflict apart" {
  calls = [call(0, "user=1", "", "a"), call(1, "user=2", "", "a"), call(2, "user=3", "", "b")]
  expect audit(calls, 1m).waste.is_empty()
}

test "two parts that can stand in for each other are never dropped together" {
  calls = [
    call(0, "city=1 zone=1", "", "a"),
    call(1, "city=1 zone=2", "", "a"),
    call(2, "city=2 zone=1", "", "a"),
    call(3, "city=3 zone=3", "", "b"),
  ]

  expect Set.of(audit(calls, 1m).waste.map(waste => waste.parts.map(part => "{part}").join(" ")))
    == Set.of<Text>(["key.city", "key.zone"])
}

test "the waste agrees with trying every set of key parts" (seed: u64, max_trials: u8) {
  calls = samples.generated(seed)
  for lifetime in [0s, 3s, 1h] {
    report = audit(calls, lifetime)
    hurried = audit(calls, lifetime, Options { max_trials: max_trials % 4 })
    for waste in report.waste + hurried.waste {
      kept = key_parts.filter(part => not waste.parts.has(part))
      expect model.separates_like(calls, kept, key_parts, lifetime)
      expect (waste.without.hits, waste.without.wrong_hits) == model.hits(calls, kept, lifetime)
      expect waste.without.hits > model.hits(calls, key_parts, lifetime).0
      expect waste.parts.all(
        part => model.hits(calls, kept + [part], lifetime).0 < waste.without.hits
      )
    }

    most_hits = samples.subsets(key_parts)
      .filter(set => model.separates_like(calls, set, key_parts, lifetime))
      .map(set => model.hits(calls, set, lifetime).0)
      .max()

    expect most_hits == (report.waste.first()?.without.hits else report.current.hits)
  }
}
