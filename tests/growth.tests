// Each pass over a recording allocates, so the bytes that an audit asks for also measure its work.

import cachekey { Call, Options, audit }
import random
import sim
import ./samples { call }

fn bytes_to_audit(calls: [Call], lifetime: Duration) -> Int {
  sim.bytes_allocated(() => { _ = audit(calls, lifetime, Options { max_trials: 10 }) })
}

test "cache busters in the key don't make an audit quadratic" {
  calls = List.filled_by(2000, second => {
    query = if second % 5 == 0 { "page={second % 7} {second}=" } else { "page={second % 7}" }
    call(second, query, query, "{second % 7}")
  })

  expect bytes_to_audit(calls, 10m) < 6 * bytes_to_audit(calls[..500], 10m)
}

test "cache busters don't make an audit quadratic when pages change within the lifetime" {
  calls = List.filled_by(2000, second => {
    query = if second % 5 == 0 { "page={second % 7} {second}=" } else { "page={second % 7}" }
    call(second, "page={second % 7}", query, "{second % 7} edition {second / 50}")
  })

  expect bytes_to_audit(calls, 1m) < 6 * bytes_to_audit(calls[..500], 1m)
}

// Where a recording has the names that only a few of its calls have.
type Place = key | inputs | context | everywhere

// What the results depend on, besides the page.
type Cause = nothing | time | name

test "work grows with the recording, and not with its size times its names" (seed: u64) {
  var rng = random.new(seed)
  (page_count, calls_per_name) = (rng.between(1, 30), rng.between(1, 3))
  (place, cause) = (Place.all[rng.below(Place.all.size)], Cause.all[rng.below(Cause.all.size)])
  calls = List.filled_by(2400, second => {
    (page, name) = ("{rng.below(page_count)}", "{second / (4 * calls_per_name)}")
    result = match cause {
      :nothing => page
      :time => "{page} edition {second / 20}"
      :name => if second % 4 == 1 { "{page} for {name}" } else { page }
    }

    var next = call(second, "page={page}", "page={page}", result)
    if second % 4 == 1 {
      if place is :key | :everywhere { next.key[name] = "" }
      if place is :inputs | :everywhere { next.inputs[name] = "" }
      if place is :context | :everywhere { next.context[name] = "" }
    }

    next
  })

  // The smaller recording still has more names than a greedy search adds one at a time.
  // Almost every call misses with the first lifetime, and hits with the second.
  for lifetime in [1s, 1h] {
    expect bytes_to_audit(calls, lifetime) < 6 * bytes_to_audit(calls[..600], lifetime)
  }
}
