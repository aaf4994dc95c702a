import cachekey { Cause, Conflict, audit }
import ./model
import ./samples { call, values }

test "a key that ignores an input is reported with two calls that show it" {
  calls = [
    call(3, "path=/a", "path=/a", "bonjour", "lang=fr"),
    call(1, "path=/b", "path=/b", "b", "lang=en"),
    call(0, "path=/a", "path=/a", "hello", "lang=en"),
  ]

  report = audit(calls, 1m)
  expect report.current.hits == 1 and report.current.wrong_hits == 1
  expect report.conflicts == [
    Conflict {
      key: values("path=/a"),
      cause: :missing_input,
      earlier: 2,
      later: 0,
      differing: [:context("lang")],
    },
  ]
}

fn causes_of_change(second: Int, inputs: Str) -> List<Cause> {
  calls = [call(0, "k=1", "x=1", "old"), call(second, "k=1", inputs, "new")]
  audit(calls, 10s).conflicts.map(conflict => conflict.cause)
}

test causes_of_change {
  0, "x=2"  => [:missing_input]
  9, "x=2"  => [:missing_input]
  9, ""     => [:missing_input]
  9, "x=1"  => [:unexplained]
  10, "x=1" => [:expiry]
  10, "x=2" => [:undecided]
}

test "an unexplained conflict doesn't hide a missing input behind it" {
  calls = [call(0, "k=1", "x=1", "a"), call(1, "k=1", "x=1", "b"), call(2, "k=1", "x=2", "b")]
  found = audit(calls, 10s).conflicts.map(each => (each.cause, each.earlier, each.later))
  expect found == [(:missing_input, 0, 2), (:unexplained, 0, 1)]
}

test "an empty recording has nothing to report" {
  report = audit([], 1m)
  expect report.conflicts.is_empty() and report.current.hits == 0
}

test "the conflicts agree with the model" (seed: u64) {
  (calls, purges) = samples.recording(seed)
  for lifetime in [0s, 1s, 3s, 7s, 1h] {
    conflicts = audit(calls, lifetime, purges: purges).conflicts
    expect conflicts.map(found => (Int(found.cause), calls[found.later].at)).is_sorted()
    for found in conflicts {
      (a, b) = (calls[found.earlier], calls[found.later])
      expect a.key == found.key and b.key == found.key and a.result != b.result and a.at <= b.at
      expect found.cause == model.cause(a, b, lifetime, purges)
      expect found.differing == samples.all_fields.filter(field => not model.agree_on(a, b, field))
      expect conflicts.count(other => other.key == found.key and other.cause == found.cause) == 1
      if found.cause is :undecided { expect conflicts.count(other => other.key == found.key) == 1 }
    }

    // These three causes are given exactly where the result changed between successive calls.
    var changes = Set<(List<Text?>, Cause)>()
    in_order = calls.sorted_by(each => each.at)
    for at, b in in_order {
      a = in_order[..at].last_where(each => each.key == b.key and model.same_inputs(each, b))
        else continue
      if a.result != b.result {
        changes.add((b.key_from(samples.key_parts), model.cause(a, b, lifetime, purges)))
      }
    }

    expect changes == Set.of(
      conflicts
        .filter(found => found.differing.is_empty())
        .map(found => (calls[found.later].key_from(samples.key_parts), found.cause))
    )

    for a in calls {
      for b in calls {
        if a.key != b.key or a.result == b.result { continue }
        reported = conflicts.filter(found => found.key == a.key).map(found => found.cause)
        cause = model.cause(a, b, lifetime, purges)
        expect match cause {
          :missing_input | :unexplained => reported.has(cause)
          // Calls between these two may show that the result changed within a lifetime.
          :expiry => reported.has(:expiry) or reported.has(:unexplained) or reported.has(:purged)
          :purged => reported.has(:purged) or reported.has(:unexplained)
          :undecided => not reported.is_empty()
        }
      }
    }
  }
}
