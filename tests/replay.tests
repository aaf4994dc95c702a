import cachekey { Call, Field, Pair, Replay, replay }
import json
import ./model
import ./samples { call, edited, purge }

test "an entry is served until its lifetime is up, and a hit doesn't renew it" {
  calls = [0, 9, 10, 19, 20].map(second => call(second, "k=1", "", "r"))
  expect replay(calls, [:key("k")], 10s) == Replay { hits: 2, wrong_hits: 0, conflict: none }
  expect replay(calls, [:key("k")], 0s).hits == 0
}

test "calls are replayed in time order, and ties in the order given" {
  calls = [call(5, "k=1", "", "new"), call(0, "k=1", "", "old"), call(0, "k=1", "", "new")]
  expect replay(calls, [:key("k")], 10s)
    == Replay { hits: 2, wrong_hits: 2, conflict: Pair { earlier: 1, later: 2 } }
}

test "a conflict is found even if an entry happened to expire between its calls" {
  calls = [call(0, "k=1", "", "old"), call(9, "k=1", "", "old"), call(11, "k=1", "", "new")]
  expect replay(calls, [:key("k")], 10s)
    == Replay { hits: 1, wrong_hits: 0, conflict: Pair { earlier: 1, later: 2 } }
}

test "values don't run together, and a missing one isn't an empty one" {
  calls = ["a=xy b=", "a=x b=y", "a=xy"].map(inputs => call(0, "", inputs, "r"))
  expect replay(calls, [:input("a"), :input("b")], 10s).hits == 0
}

test "calls can be read from JSON" {
  text = `[{"at":"1970-01-01T00:00:07Z","inputs":{"id":"1"},"key":{"k":"1"},"result":"r"}]`
  expect json.decode<List<Call>>(text) == [call(7, "k=1", "id=1", "r")]
}

test "a purge only works under a key that has the parts that it names" {
  purges = [purge(30, "path=/tea")]
  expect replay(edited(), [:key("path")], 1m, purges)
    == Replay { hits: 0, wrong_hits: 0, conflict: none }
  for fields in [List<Field>(), [:input("path")]] {
    expect replay(edited(), fields, 1m, purges)
      == Replay { hits: 1, wrong_hits: 1, conflict: Pair { earlier: 0, later: 1 } }
  }
}

test "a result that's stored after a purge gets a whole lifetime" {
  calls = [0, 5, 14, 15].map(second => call(second, "k=1", "", "r"))
  expect replay(calls, [:key("k")], 10s, [purge(5, "")]).hits == 1
}

test "a replay agrees with the model" (seed: u64) {
  (calls, purges) = samples.recording(seed)
  for lifetime in [0s, 1s, 7s, 1h] {
    for bits in 0..1 << samples.all_fields.size by 5 {
      fields = samples.some_fields(bits)
      outcome = replay(calls, fields, lifetime, purges)
      expect (outcome.hits, outcome.wrong_hits) == model.hits(calls, fields, lifetime, purges)
      expect (outcome.conflict is none) == model.is_safe(calls, fields, lifetime, purges)
      if outcome.conflict is some(pair) {
        (a, b) = (calls[pair.earlier], calls[pair.later])
        expect a.at <= b.at and model.joins(fields, a, b)
        expect model.conflict(a, b, lifetime, model.working(purges, fields))
      }
    }
  }
}
