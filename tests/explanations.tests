import cachekey { Call, Field, Options, Purge, audit }
import random
import ./model
import ./samples { all_fields, call, key_parts }

test "a field that explains the conflicts and keeps the hits is preferred to a request's id" {
  calls = [
    call(0, "k=1", "", "hello", "id=1 lang=en"),
    call(1, "k=1", "", "bonjour", "id=2 lang=fr"),
    call(2, "k=1", "", "hello", "id=3 lang=en"),
  ]

  expect audit(calls, 1m).explanations == [[:context("lang")]]
}

test "fields that the recording can't choose between are each offered" {
  calls = [call(0, "k=1", "user=1", "a", "user=ann"), call(1, "k=1", "user=2", "b", "user=bo")]
  expect Set.of(audit(calls, 1m).explanations)
    == Set.of<List<Field>>([[:input("user")], [:context("user")]])

  expect audit(calls, 1m, Options { max_results: 1 }).explanations.size == 1
}

test "two fields are found that only matter together" {
  calls = [
    call(0, "k=1", "x=0 y=0", "even"),
    call(1, "k=1", "x=0 y=1", "odd"),
    call(2, "k=1", "x=1 y=0", "odd"),
    call(3, "k=1", "x=1 y=1", "even"),
  ]

  expect audit(calls, 1m).explanations == [[:input("x"), :input("y")]]
}

test "a field that only one call has can be the explanation" {
  calls = List.filled_by(20, second => call(second, "k=1", "", "page"))
    + [call(9, "k=1", "debug=", "trace")]
  expect audit(calls, 1m).explanations == [[:input("debug")]]
}

test "no field is blamed for expiry or for an unexplained conflict" {
  expect audit([call(0, "k=1", "x=1", "a"), call(60, "k=1", "x=2", "b")], 1m).explanations == []
  expect audit([call(0, "k=1", "x=1", "a"), call(1, "k=1", "x=1", "b")], 1m).explanations == []
}

test "four causes are found among 26 fields of noise, and the search says how far it got" {
  calls = samples.flags(200, 30, 4)
  causes = List.filled_by(4, flag => Field.context("f{flag}"))
  report = audit(calls, 1h, Options { max_trials: 100 })
  expect report.explanations[0] == causes and report.search_end == :best_only
  expect audit(calls, 1h, Options { max_trials: 100_000 }).search_end == :complete

  hurried = audit(calls, 1h, Options { max_trials: 0 })
  expect hurried.explanations == [causes] and hurried.search_end == :cut_short
}

test "the explanations agree with trying every set of fields" (seed: u64, max_trials: u8) {
  (calls, purges) = samples.recording(seed)
  ruled_out = samples.ruled_out_for(seed)
  for lifetime in [3s, 1h] {
    enough = model.subsets(model.allowed(all_fields[key_parts.size..], ruled_out))
      .filter(set => model.separates_like(calls, key_parts + set, all_fields, lifetime, purges))

    smallest = enough.filter(set => {
      not set.is_empty() and set.all(field => not enough.has(set.filter(other => other != field)))
    })

    report = audit(calls, lifetime, Options { max_results: 100 }, purges, ruled_out)
    hurried = audit(calls, lifetime, Options { max_trials: max_trials % 4 }, purges, ruled_out)
    for found in [report.explanations, hurried.explanations] {
      expect found.is_empty() == smallest.is_empty()
      expect found.map(set => explanation_rank(calls, set, lifetime, purges)).is_sorted()
      expect found.all(set => smallest.has(set)) and Set.of(found).size == found.size
    }

    only =
      audit(calls, lifetime, Options { max_results: 1 }, purges, ruled_out).explanations.first()
    expect only.map(set => explanation_rank(calls, set, lifetime, purges))
      == smallest.map(set => explanation_rank(calls, set, lifetime, purges)).min()

    for set in smallest.filter(each => not report.explanations.has(each)) {
      best = report.explanations[0]
      expect deserved_hits(calls, set, lifetime, purges) * 2
        < deserved_hits(calls, best, lifetime, purges)
    }
  }
}

test "a single field that supplies what's missing is never passed over" (seed: u64, trials: u8) {
  calls = if each(true, false) { among_flags(seed) } else { samples.generated(seed, :varied) }
  purges = samples.purges_for(calls, seed)
  ruled_out = samples.ruled_out_for(seed)
  report = audit(calls, 1m, Options { max_trials: trials % 40 }, purges, ruled_out)
  if model.separates_like(calls, key_parts, all_fields + flag_fields(), 1m, purges) { return }
  for field in model.allowed(all_fields[key_parts.size..] + flag_fields(), ruled_out) {
    key = key_parts + [field]
    if not model.separates_like(calls, key, all_fields + flag_fields(), 1m, purges) { continue }
    single = explanation_rank(calls, [field], 1m, purges)
    ranks = report.explanations.map(set => explanation_rank(calls, set, 1m, purges))
    expect ranks[0] <= single
    expect report.explanations.has([field]) or ranks.all(listed => listed <= single)
    if report.proposals.first() is some(best) {
      expect best.recorded_hits >= model.hits(calls, key, 1m, purges).0
    }
  }
}

fn flag_fields() -> List<Field> { List.filled_by(10, flag => Field.context("f{flag}")) }

// Either of two fields decides the result. They have more values than it needs, so at first any
// flag keeps more hits.
fn among_flags(seed: u64) -> List<Call> {
  var rng = random.new(seed)
  (value_count, result_count) = (rng.between(2, 16), rng.between(2, 4))
  List.filled_by(rng.below(40), _ => {
    value = rng.below(value_count)
    flags = List.filled_by(flag_fields().size, flag => "f{flag}={rng.below(2)}").join(" ")
    context = "e={value}-{rng.below(2)} {flags}"
    call(rng.below(100), "a={rng.below(2)}", "d={value}", "{value % result_count}", context)
  })
}

// The most hits come first, then the fewest distinct values, and then the fewest fields.
fn explanation_rank(
  calls: [Call],
  added: [Field],
  lifetime: Duration,
  purges: [Purge],
) -> (Int, Int, Int) {
  values = Set.of(calls.map(each => each.key_from(added)))
  (-deserved_hits(calls, added, lifetime, purges), values.size, added.size)
}

// The hits with these fields added to the key, among calls that have equal results.
fn deserved_hits(calls: [Call], added: [Field], lifetime: Duration, purges: [Purge]) -> Int {
  results = Set.of(calls.map(each => each.result)).keys()
  results.sum(result => {
    model.hits(calls.filter(each => each.result == result), key_parts + added, lifetime, purges).0
  })
}
