// Each pass over a recording allocates, so the bytes that an audit asks for also measure its work.

import cachekey { Call, Options, Purge, audit }
import random
import sim
import ./samples { call, purge }

fn bytes_to_audit(calls: [Call], lifetime: Duration, purges: [Purge] = []) -> Int {
  sim.bytes_allocated(() => {
    _ = audit(calls, lifetime, Options { max_trials: 10 }, purges)
  })
}

test "cache busters in the key don't make an audit quadratic" {
  calls = List.filled_by(2000, second => {
    query = if second % 5 == 0 { "page={second % 7} {second}=" } else { "page={second % 7}" }
    call(second, query, query, "{second % 7}")
  })

  expect bytes_to_audit(calls, 10m) < 6 * bytes_to_audit(calls[..500], 10m)
}

test "cache busters don't make an audit quadratic when pages change within the lifetime" {
  calls = List.filled_by(2000, second => {
    query = if second % 5 == 0 { "page={second % 7} {second}=" } else { "page={second % 7}" }
    call(second, "page={second % 7}", query, "{second % 7} edition {second / 50}")
  })

  expect bytes_to_audit(calls, 1m) < 6 * bytes_to_audit(calls[..500], 1m)
}

test "a purge by path for every ten calls doesn't double an audit's work" {
  path_count = each(1, 50, 2000)
  calls = List.filled_by(2000, second => {
    path = "path={second % path_count}"
    call(second, path, path, path)
  })

  purges = List.filled_by(200, at => purge(at * 10, "path={at * 7 % path_count}"))
  expect bytes_to_audit(calls, 10m, purges) < 2 * bytes_to_audit(calls, 10m)
}

test "purges that name cache busters, or that cover everything, don't make an audit quadratic" {
  calls = List.filled_by(2000, second => {
    query = if second % 5 == 0 { "page={second % 7} x{second}=" } else { "page={second % 7}" }
    call(second, query, query, "{second % 7}")
  })

  is_by_key = each(true, false)
  purges =
    calls.map(each => Purge { at: each.at + 30s, key: if is_by_key { each.key } else { Map() } })
  expect bytes_to_audit(calls, 10m, purges) < 6 * bytes_to_audit(calls[..500], 10m, purges[..500])
}

// Where a recording has the names that only a few of its calls have.
type Place = key | inputs | context | everywhere

// What the results depend on, besides the page.
type Dependence = nothing | time | name

test "work grows with the recording, and not with its size times its names" (seed: u64) {
  var rng = random.new(seed)
  (page_count, calls_per_name) = (rng.between(1, 30), rng.between(1, 3))
  (place, dependence) =
    (Place.all[rng.below(Place.all.size)], Dependence.all[rng.below(Dependence.all.size)])
  calls = List.filled_by(2400, second => {
    (page, name) = ("{rng.below(page_count)}", "{second / (4 * calls_per_name)}")
    result = match dependence {
      :nothing => page
      :time => "{page} edition {second / 20}"
      :name => if second % 4 == 1 { "{page} for {name}" } else { page }
    }

    var next = call(second, "page={page}", "page={page}", result)
    if second % 4 == 1 {
      if place is :key | :everywhere { next.key[name] = "" }
      if place is :inputs | :everywhere { next.inputs[name] = "" }
      if place is :context | :everywhere { next.context[name] = "" }
    }

    next
  })

  // The smaller recording still has more names than a greedy search adds one at a time.
  // Almost every call misses with the first lifetime, and hits with the second.
  for lifetime in [1s, 1h] {
    expect bytes_to_audit(calls, lifetime) < 6 * bytes_to_audit(calls[..600], lifetime)
  }
}

test "work grows with the recording, however many sets of parts the purges name" (seed: u64) {
  var rng = random.new(seed)
  (path_count, filter_count, value_count) =
    (rng.between(1, 50), rng.between(8, 16), rng.between(1, 3))
  (filter_chance, naming_chance) = (0.1 + rng.float() * 0.2, 0.8 + rng.float() * 0.4)
  calls = List.filled_by(1600, second => {
    filters = List
      .filled_by(filter_count, filter => "f{filter}={rng.below(value_count)}")
      .filter(_ => rng.chance(filter_chance))
    call(second, "path={rng.below(path_count)} {filters.join(" ")}", "", "page")
  })

  purges = calls.map(each => {
    var key = copy each.key
    key.retain((_, _) => rng.float() < naming_chance)
    Purge { at: each.at + Duration.from_seconds(rng.below(10)), key }
  })

  expect bytes_to_audit(calls, 10m, purges) < 6 * bytes_to_audit(calls[..400], 10m, purges[..400])
}

// What a build cache's key does with the files that its results depend on.
type Files = has_all | has_none | gains_them | has_one_target

test "work grows with the fields recorded, however many of them the results depend on" (seed: u64) {
  var rng = random.new(seed)
  (files, max_changes) = (Files.all[rng.below(Files.all.size)], rng.between(1, 3))
  (lifetime, trials_per_four_builds) = ([10m, 24h][rng.below(2)], rng.below(5))
  [small, large] = [40, 120].map(count => {
    calls = builds(edit rng, count, files, max_changes)

    // With a fixed limit, it might be just the larger recording that used all of its trials.
    options = Options { max_trials: count / 4 * trials_per_four_builds }
    sim.bytes_allocated(() => { _ = audit(calls, lifetime, options) })
  }) else panic("there are two sizes")

  // The larger recording has nine times the fields.
  expect large < 14 * small
}

// There are as many files as builds, and a few change before every second build.
fn builds(edit rng: random.Rng, count: Size, files: Files, max_changes: Int) -> List<Call> {
  var targets = List.filled(if files is :has_one_target { 10 } else { 1 }, Map<Text, Text>())
  for number, edit versions in targets {
    if files is not :gains_them {
      for file in 0..count { versions["t{number}f{file}"] = "" }
    }
  }

  List.filled_by(count, build => {
    number = build / 4 % targets.size
    if build % 2 == 0 {
      for _ in 0..rng.between(1, max_changes) {
        targets[number]["t{number}f{rng.below(count)}"] = "{build}"
      }
    }

    Call {
      at: Moment.from_seconds(build * 60),
      inputs: targets[number],
      key: if files is :has_none { Map() } else { targets[number] },
      result: "{build / 2}",
    }
  })
}
