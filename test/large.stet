// Audits large recordings of awkward shapes, checks what's found and prints how long each took.
// An argument sets the number of calls.
import cachekey { Call, Field, Purge }
import random
import ./support/checks { check_answer, timed }

// Pages depend on the path, the language and the currency. The key lacks the last two and has a
// campaign instead, and the context has an id and ten fields of noise.
fn shop(call_count: Int) -> List<Call> {
  var rng = random.new(1)
  List.filled_by(call_count, index => {
    (path, language, currency) = ("/{rng.below(1 + rng.below(2000))}", rng.below(4), rng.below(3))
    var context = Map<Text, Text>.of_pairs([
      ("language", "{language}"),
      ("currency", "{currency}"),
      ("id", "{index}"),
    ])
    for noise in 0..10 { context["noise{noise}"] = "{rng.below(2 << noise)}" }
    Call {
      at: Moment.from_ms(rng.below(call_count * 10)),
      inputs: Map.of_pairs([("path", path)]),
      context,
      key: Map.of_pairs([("path", path), ("campaign", "{rng.below(5)}"), ("version", "7")]),
      result: "{path} {language} {currency}",
    }
  })
}

// All of the calls share one key and one moment, and one in ten has a parameter with a name of its
// own.
fn cache_busters(call_count: Int) -> List<Call> {
  List.filled_by(call_count, index => {
    var inputs = Map<Text, Text>.of_pairs([("page", "{index % 7}")])
    if index % 10 == 0 { inputs["{index}"] = "" }
    Call { at: Moment.epoch(), inputs, key: Map.of_pairs([("site", "a")]), result: "{index % 7}" }
  })
}

// The same, but the key takes in the whole query, so each of those names is a part of it.
fn busted_key(call_count: Int) -> List<Call> {
  cache_busters(call_count).map(call => Call { ..call, key: call.inputs })
}

// The shop again, but there's an edit of a page for every ten calls, and each is purged by its
// path.
fn edited_shop(call_count: Int) -> (List<Call>, List<Purge>) {
  var rng = random.new(2), calls = shop(call_count)
  purges = List.filled_by(call_count / 10, _ => Purge {
    at: Moment.from_ms(rng.below(call_count * 10)),
    key: Map.of_pairs([("path", "/{rng.below(2000)}")]),
  })

  edits = purges.group_by(purge => purge.key.get("path"))
  for edit call in calls {
    of_page = edits.get(call.key.get("path")) else continue
    call.result += " edition {of_page.count(purge => purge.at <= call.at)}"
  }

  (calls, purges)
}

// The shop again, with the header that each language was worked out from.
fn shop_with_headers(call_count: Int) -> List<Call> {
  var rng = random.new(3), calls = shop(call_count)
  for edit call in calls {
    language = call.context.get("language") else panic("each of the shop's calls has a language")
    call.context["header"] = "{language}-{rng.below(3)}"
  }

  calls
}

fn expect_best_key(
  shape: Str,
  calls: [Call],
  fields: [Field],
  purges: [Purge] = [],
  ruled_out: [Field] = [],
) {
  (report, taken) = timed(() => cachekey.audit(calls, 10m, purges: purges, ruled_out: ruled_out))
  Console.print("{shape}: {calls.size} calls in {taken}, {report.search_end}")
  check_answer(shape, report.search_end is not :cut_short and report.proposals[0].fields == fields)
}

fn main() {
  call_count = match Env.args() {
    [count] => count.to_int() else panic("the argument is a number of calls")
    else => 50_000
  }

  shop_key: List<Field> = [
    :key("path"),
    :key("version"),
    :context("currency"),
    :context("language"),
  ]
  expect_best_key("shop", shop(call_count), shop_key)
  (edited, purges) = edited_shop(call_count)
  expect_best_key("edited shop", edited, shop_key, purges)
  expect_best_key("cache busters", cache_busters(call_count), [:key("site"), :input("page")])
  expect_best_key("busted key", busted_key(call_count), [:key("page")])
  expect_best_key(
    "language ruled out",
    shop_with_headers(call_count),
    [:key("path"), :key("version"), :context("currency"), :context("header")],
    ruled_out: [:context("language")],
  )

  expect_best_key(
    "cache busters ruled out",
    cache_busters(call_count),
    [:key("site"), :input("page")],
    ruled_out: List.filled_by(call_count, index => Field.input("{index}")),
  )
}
