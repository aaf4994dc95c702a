// Counts a cache's hits without running it in time order, and compares the hits of two keys. None
// of this is compiled.
//
// Calls are named by their positions in time order, and two share a key if they're in one class.

import ./call { Call, Field }
import ./purge { Purge }
import ./rules {
  Policy, hits_so_far, is_fresh, is_purged_between, key_of, stays_purged, stored_so_far,
}

pub spec data Timeline { times: [Moment], lifetime: Duration }

pub spec fn Timeline.is_sorted(self) -> Bool {
  every b in 0..@times.size {
    every a in 0..b { @times[a] <= @times[b] }
  }
}

spec fn Timeline.is_fresh(self, stored: Int, position: Int) -> Bool {
  0 <= stored < position < @times.size and @times[position] - @times[stored] < @lifetime
}

// A call's source is the call whose result it's given, which is itself if it misses. A call that
// hits gets a fresh result from a miss in its class, and a call only misses if there isn't one.
pub spec fn Timeline.are_sources(self, sources: [Int], classes: [Int]) -> Bool {
  sources.size <= classes.size
    and (every position, source in sources {
      0 <= source <= position
        and sources[source] == source
        and classes[source] == classes[position]
        and (source == position or @is_fresh(source, position))
    })
    and every b in 0..sources.size {
      every a in 0..b {
        if classes[a] == classes[b] and sources[a] == a and sources[b] == b { not @is_fresh(a, b) }
      }
    }
}

pub spec fn Timeline.sources(self, classes: [Int]) -> [Int] {
  opaque

  claim result.size == classes.size and @are_sources(result, classes)

  if classes.size == 0 { return [] }
  last = classes.size - 1
  before = @sources(classes[..last])
  source = range_list(0, last)
    .find_where(a => before[a] == a and classes[a] == classes[last] and @is_fresh(a, last))

  before + [source else last]
}

pub spec fn count_hits(sources: [Int], count: Int) -> Int {
  range_list(0, count).count(position => sources.get(position) != position)
}

pub spec fn Timeline.hits(self, classes: [Int]) -> Int {
  count_hits(@sources(classes), classes.size)
}

pub proof fn counts_the_hits(is_hit: [Bool], sources: [Int], count: Int) {
  require 0 <= count <= is_hit.size, sources.size == is_hit.size
  require every position, source in sources { is_hit[position] == (source != position) }
  claim is_hit[..count].count(each => each) == count_hits(sources, count)

  if count > 0 { counts_the_hits(is_hit, sources, count - 1) }
}

// Splitting classes never earns more hits, and only calls within a lifetime matter. Each miss under
// the coarse classes has a source under the fine ones, which is a miss there, and no two share it.
pub proof fn Timeline.finer_earns_no_more(self, fine: [Int], coarse: [Int]) {
  require @is_sorted(), fine.size == @times.size, coarse.size == @times.size
  require every a in 0..fine.size {
    every b in 0..fine.size {
      if fine[a] == fine[b] and @is_fresh(a, b) { coarse[a] == coarse[b] }
    }
  }

  claim @hits(fine) <= @hits(coarse)

  spec fine_sources = @sources(fine)
  spec coarse_sources = @sources(coarse)
  spec fine_misses = misses(fine_sources)
  spec coarse_misses = misses(coarse_sources)
  prove every a in coarse_misses {
    every b in coarse_misses { a == b or fine_sources[a] != fine_sources[b] }
  }

  pigeonhole(coarse_misses, miss => fine_sources.get(miss) else 0, fine_misses)
}

// If a call's fine class has none of the coarse misses, it needs one more miss of its own.
pub proof fn Timeline.parting_hits_costs(self, fine: [Int], coarse: [Int], parted: Int) {
  require @is_sorted(), fine.size == @times.size, coarse.size == @times.size
  require every a in 0..fine.size {
    every b in 0..fine.size { fine[a] != fine[b] or coarse[a] == coarse[b] }
  }

  require 0 <= parted < fine.size
  require every a, source in @sources(coarse) { fine[a] != fine[parted] or source != a }
  claim @hits(fine) < @hits(coarse)

  spec fine_sources = @sources(fine)
  spec apart = misses(@sources(coarse)) + [parted]
  prove every a in apart {
    every b in apart { a == b or fine_sources[a] != fine_sources[b] }
  }

  pigeonhole(apart, each => fine_sources.get(each) else 0, misses(fine_sources))
}

// A call that isn't among these misses under both sets of classes, or under neither.
pub proof fn Timeline.others_miss_alike(
  self,
  fine: [Int],
  coarse: [Int],
  positions: [Int],
  count: Int,
) {
  require fine.size == @times.size, coarse.size == @times.size, 0 <= count <= @times.size
  require every b in 0..fine.size {
    every a in 0..b {
      if @is_fresh(a, b) and not positions.has(b) {
        (fine[a] == fine[b]) == (coarse[a] == coarse[b])
          and not (coarse[a] == coarse[b] and positions.has(a))
      }
    }
  }

  claim every a in 0..count {
    positions.has(a) or (@sources(fine)[a] == a) == (@sources(coarse)[a] == a)
  }

  if count > 0 { @others_miss_alike(fine, coarse, positions, count - 1) }
}

pub spec fn count_misses(sources: [Int], positions: [Size]) -> Int {
  positions.count(position => sources.get(position) == position)
}

pub proof fn only_these_count(first: [Int], second: [Int], positions: [Size], count: Int) {
  require 0 <= count <= first.size, count <= second.size
  require every b, position in positions {
    position < count and every a in 0..b { positions[a] < position }
  }

  require every a in 0..count { positions.has(a) or (first[a] == a) == (second[a] == a) }
  claim count_hits(first, count) + count_misses(first, positions)
    == count_hits(second, count) + count_misses(second, positions)

  if positions.last() == count - 1 {
    only_these_count(first, second, positions[..positions.size - 1], count - 1)
  } else if count > 0 {
    only_these_count(first, second, positions, count - 1)
  }
}

spec fn misses(sources: [Int]) -> [Int] {
  opaque

  claim result.size == sources.size - count_hits(sources, sources.size)
  claim every miss in result { 0 <= miss < sources.size and sources[miss] == miss }
  claim every position, source in sources { source != position or result.has(position) }
  claim every b in 0..result.size {
    every a in 0..b { result[a] < result[b] }
  }

  range_list(0, sources.size).filter(position => sources.get(position) == position)
}

// The sources give the same hits as running the cache on the calls does.
pub proof fn Timeline.matches_the_cache(
  self,
  classes: [Int],
  calls: [Call],
  order: [Size],
  fields: [Field],
  purges: [Purge],
  count: Int,
) {
  require @is_sorted(), @times.size == order.size, classes.size == order.size
  require 0 <= count <= order.size
  require every position, index in order {
    index < calls.size and @times[position] == calls[index].at
  }

  require every b, second in order {
    every a in 0..=b {
      (classes[a] == classes[b])
        == (key_of(calls[order[a]], fields) == key_of(calls[second], fields)
          and not is_purged_between(purges, calls[order[a]], calls[second]))
    }
  }

  spec sources = @sources(classes)
  spec policy = Policy { lifetime: @lifetime, purges }
  claim hits_so_far(calls, order, count, fields, policy) == count_hits(sources, count)
  claim every position in count..order.size {
    call = calls[order[position]]
    stored = stored_so_far(calls, order, count, fields, policy, key_of(call, fields))
    match latest_miss(sources, classes, classes[position], count) {
      some(miss) => stored == order[miss]
      none => not is_fresh(calls, stored, call, policy)
    }
  }

  if count > 0 {
    @matches_the_cache(classes, calls, order, fields, purges, count - 1)
    last = count - 1
    prove (sources[last] != last)
      == (latest_miss(sources, classes, classes[last], last) is some(miss)
        and @is_fresh(miss, last))

    spec call = calls[order[last]]
    prove every later in count..order.size {
      every earlier in 0..last {
        if classes[earlier] == classes[later]
            and key_of(call, fields) == key_of(calls[order[later]], fields) {
          classes[last] == classes[later]
        }
      }
    }
  }
}

spec fn latest_miss(sources: [Int], classes: [Int], class: Int, count: Int) -> Int? {
  claim if result is some(miss) {
    0 <= miss < count and sources.get(miss) == miss and classes.get(miss) == class
  }

  claim every position in 0..count {
    if sources.get(position) == position and classes.get(position) == class {
      result is some(miss) and position <= miss
    }
  }

  if count <= 0 { return none }
  last = count - 1
  if sources.get(last) == last and classes.get(last) == class { return last }
  latest_miss(sources, classes, class, last)
}
