import cachekey { Options, Replay, Waste, audit }
import random
import ./model
import ./samples { all_fields, call, key_parts }

test "two parts are found that only give up their hits together, and a constant part is kept" {
  calls = [
    call(0, "path=/a id=1 stamp=0 tenant=t", "", "a"),
    call(1, "path=/b id=2 stamp=1 tenant=t", "", "b"),
    call(2, "path=/a id=3 stamp=2 tenant=t", "", "a"),
  ]

  expect audit(calls, 1m).waste == [
    Waste {
      parts: [:key("id"), :key("stamp")],
      revised_key: [:key("path"), :key("tenant")],
      replay: Replay { hits: 1, wrong_hits: 0, conflict: none },
    },
  ]
}

test "a part that costs hits isn't waste if it keeps a conflict apart" {
  calls = [call(0, "user=1", "", "a"), call(1, "user=2", "", "a"), call(2, "user=3", "", "b")]
  expect audit(calls, 1m).waste.is_empty()
}

test "two parts that can stand in for each other are never dropped together" {
  calls = [
    call(0, "city=1 zone=1", "", "a"),
    call(1, "city=1 zone=2", "", "a"),
    call(2, "city=2 zone=1", "", "a"),
    call(3, "city=3 zone=3", "", "b"),
  ]

  expect Set.of(audit(calls, 1m).waste.map(waste => waste.parts.map(part => "{part}").join(" ")))
    == Set.of<Text>(["key.city", "key.zone"])
}

test "a missing input doesn't hide a wasteful part" {
  calls = [
    call(0, "ad=1", "", "hello", "id=1 lang=en"),
    call(1, "ad=1", "", "bonjour", "id=2 lang=fr"),
    call(2, "ad=2", "", "hello", "id=3 lang=en"),
  ]

  expect audit(calls, 1m).waste == [
    Waste {
      parts: [:key("ad")],
      revised_key: [:context("lang")],
      replay: Replay { hits: 1, wrong_hits: 0, conflict: none },
    },
  ]
}

test "the waste agrees with trying every set of key parts" (seed: u64, max_trials: u8) {
  (calls, purges) = samples.recording(seed)
  ruled_out = samples.ruled_out_for(seed)
  allowed = model.allowed(all_fields, ruled_out)
  for lifetime in [0s, 3s, 1h] {
    for options in [Options {}, Options { max_trials: max_trials % 4 }] {
      report = audit(calls, lifetime, options, purges, ruled_out)
      if not model.separates_like(calls, allowed, all_fields, lifetime, purges) {
        expect report.waste.is_empty()
        continue
      }

      missing = report.explanations.first() else []
      repaired = key_parts + missing
      hits_before = model.hits(calls, repaired, lifetime, purges).0
      expect report.waste.map(waste => -waste.replay.hits).is_sorted()
      expect Set.of(report.waste.map(waste => waste.parts)).size == report.waste.size
      for waste in report.waste {
        kept = waste.revised_key
        expect model.kept_parts(calls, purges).all(part => kept.has(part))
        expect kept == report.key_parts.filter(part => not waste.parts.has(part)) + missing
        expect model.separates_like(calls, kept, repaired, lifetime, purges)
        expect (waste.replay.hits, waste.replay.wrong_hits)
          == model.hits(calls, kept, lifetime, purges)
        expect waste.replay.hits > hits_before
        expect waste.parts.all(
          part => model.hits(calls, kept + [part], lifetime, purges).0 < waste.replay.hits
        )
      }

      most_hits = model.best_waste(calls, lifetime, purges, missing).hits
      if options == Options {} { expect report.search_end == :complete }
      if report.search_end is not :cut_short {
        expect most_hits == (report.waste.first()?.replay.hits else hits_before)
      }
    }
  }
}

test "a part that few calls have is dropped exactly if it costs hits" (seed: u64) {
  var rng = random.new(seed)
  calls = List.filled_by(50, _ => {
    page = rng.below(3)
    buster = if rng.chance(0.4) { "n{rng.below(15)}={rng.below(2)}" } else { "" }
    call(rng.below(100), "page={page} {buster}", "page={page}", "{page}")
  })

  for lifetime in [3s, 10s, 1h] {
    report = audit(calls, lifetime)
    kept = report.waste.first()?.revised_key else report.key_parts
    most_hits = model.hits(calls, [:key("page")], lifetime).0
    for part in report.key_parts {
      expect (model.hits(calls, kept + [part], lifetime).0 == most_hits) == kept.has(part)
    }
  }
}

test "the cache busters are the waste, and not the page, when every call has one" {
  var rng = random.new(1)
  calls = List.filled_by(600, second => {
    page = rng.below(50)
    call(second, "page={page} {second}=", "page={page}", "{page}")
  })

  expect audit(calls, 1h).waste.first()?.revised_key == [:key("page")]
}

test "the parts that the results depend on are found among any amount of noise" (seed: u64) {
  var rng = random.new(seed)
  (noise_count, has_busters) = (rng.below(40), rng.chance(0.5))
  calls = List.filled_by(120, second => {
    causes = "language={rng.below(2)} page={rng.below(12)}"
    var others = List.filled_by(noise_count, noise => "noise{noise}={rng.below(2)}")
    if has_busters { others.push("{second}=") }
    call(second, "{causes} {others.join(" ")}", causes, causes)
  })

  report = audit(calls, 1h, Options { max_trials: 200 })
  expect report.search_end is not :cut_short
  expect (report.waste.first()?.replay.hits else report.current.hits)
    == model.hits(calls, [:key("language"), :key("page")], 1h).0
}
