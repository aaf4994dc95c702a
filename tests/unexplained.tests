import cachekey { Unexplained, audit, without_unexplained }
import ./model
import ./samples { call, edited, purge }

test "identical calls that conflict are reported with the closest two" {
  calls = [
    call(0, "k=1", "x=1", "a"),
    call(8, "k=1", "x=1", "b"),
    call(9, "k=2", "x=2", "z"),
    call(11, "k=1", "x=1", "c"),
  ]

  expect audit(calls, 10s).unexplained
    == [Unexplained { earlier: 1, later: 3, gap: 3s, calls: [0, 1, 3] }]

  expect audit(calls, 3s).unexplained.is_empty()
  expect without_unexplained(calls, 10s) == [calls[2]]
}

test "a nonce in the key doesn't explain a conflict" {
  report = audit([call(0, "nonce=1", "x=1", "a"), call(0, "nonce=2", "x=1", "b")], 10s)
  expect report.conflicts.is_empty()
  expect report.unexplained == [Unexplained { earlier: 0, later: 1, gap: 0s, calls: [0, 1] }]
}

test "the order in which inputs were recorded doesn't matter" {
  calls = [call(0, "k=1", "x=1 y=2", "a"), call(1, "k=1", "y=2 x=1", "b")]
  expect audit(calls, 10s).unexplained.size == 1
}

test "calls are kept if a purge of the earlier one comes between them" {
  expect without_unexplained(edited(), 1m, [purge(30, "path=/tea")]) == edited()
  expect without_unexplained(edited(), 1m, [purge(each(0, 31), "path=/tea")]).is_empty()
}

test "the calls that are kept agree with the model" (seed: u64) {
  (calls, purges) = samples.recording(seed, always_purged: true)
  for lifetime in [1s, 7s, 1h] {
    expect without_unexplained(calls, lifetime, purges)
      == calls.filter(each => model.is_stable(calls, each, lifetime, purges))
  }
}

test "the unexplained conflicts agree with the model" (seed: u64) {
  (calls, purges) = samples.recording(seed)
  for lifetime in [0s, 1s, 7s, 1h] {
    found = audit(calls, lifetime, purges: purges).unexplained
    for each in found {
      (a, b) = (calls[each.earlier], calls[each.later])
      expect model.same_inputs(a, b)
        and model.conflict(a, b, lifetime, purges)
        and each.gap == b.at - a.at
      same = calls.filter(other => model.same_inputs(a, other)).sorted_by(other => other.at)
      expect each.calls.map(index => calls[index]) == same
      expect model.is_stable(calls, a, each.gap, purges)
    }

    for index, a in calls {
      is_stable = model.is_stable(calls, a, lifetime, purges)
      expect found.count(each => each.calls.has(index)) == if is_stable { 0 } else { 1 }
    }

    rest = without_unexplained(calls, lifetime, purges)
    expect rest.size == calls.size - found.sum(each => each.calls.size)
    expect audit(rest, lifetime, purges: purges).unexplained.is_empty()
  }
}
