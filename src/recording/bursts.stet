// Judges what a field would cost by just the calls that it affects.
//
// A *burst* is a run of calls with one key that are each less than a lifetime after the last. No
// call affects a hit outside its burst.

part of recording

// Returns the calls of each of the key's bursts that would lose hits if all the fields were added.
pub fn Recording.bursts_that_lose(self, key: [Field], fields: [Field]) -> List<List<Size>> {
  claim every burst in result {
    every position in burst { position < @calls.size }
  }

  before = @baseline(@labels_in_spans(key), proof_only(key))
  more = key + fields
  after = Set.of(@misses(@labels_in_spans(more), proof_only(more)))
  before.by_burst.values().filter(burst => {
    burst.count(each => after.has(each)) > burst.count(each => before.misses.has(each))
  })
}

// What the cache did under the key, before any field was added.
internal type Baseline {
  key: ProofOnly<List<Field>>,
  misses: Set<Size>,
  // The number of each call's burst, and the calls that have each number.
  bursts: List<Size>,
  by_burst: Map<Size, List<Size>>,
}
  claim every position, burst in @bursts {
    @by_burst.get(burst) is some(members) and members.has(position)
  }
  claim every burst, members in @by_burst {
    every position in members { @bursts.get(position) == burst }
  }

internal fn Recording.baseline(self, labels: Labels, key: ProofOnly<List<Field>>) -> Baseline {
  proved require @are_labels_of(labels, key)
  claim @is_baseline(result) and result.key == key

  positions = @positions()
  prove every position in 0..@calls.size { positions.has(position) }
  bursts = @bursts(labels)
  Baseline {
    key,
    misses: Set.of(@misses(labels, key)),
    by_burst: positions.group_by(position => bursts[position]),
    bursts,
  }
}

internal spec fn Recording.is_baseline(self, baseline: Baseline) -> Bool {
  baseline.bursts.size == @calls.size
    and (every position in 0..@calls.size {
      baseline.misses.has(position) == (@sources(baseline.key)[position] == position)
    })
    and every b in 0..@calls.size {
      every a in 0..b {
        if @joins_in_span(baseline.key, a, b) and @is_within_lifetime(a, b) {
          baseline.bursts[a] == baseline.bursts[b]
        }
      }
    }
}

// Takes the labels of a key that has the baseline's fields, and earns as many hits.
internal fn Recording.costs_hits(
  self,
  field: Field,
  baseline: Baseline,
  labels: [Size],
  key: ProofOnly<List<Field>>,
) -> Bool {
  proved require @is_baseline(baseline) and @are_numbers_for(labels, key)
  proved require has_all(key, baseline.key) and @hits_with(key) == @hits_with(baseline.key)
  spec more = key + [field]
  claim result == (@hits_with(more) < @hits_with(key))

  values = @columns.values(field)
  having = values.keys()
  prove every a in 0..@calls.size {
    every b in 0..@calls.size {
      @joins_in_span(more, a, b) == (@joins_in_span(key, a, b) and values.get(a) == values.get(b))
    }
  }

  // If all of the field's calls were hits, the first of them would now miss.
  if not having.is_empty() and not having.any(position => baseline.misses.has(position)) {
    proof @parting_hits_costs(baseline.key, more, having[0])
    return true
  }

  affected = baseline.whole_bursts(having)
  prove @are_whole_bursts(affected, key)
  proof @only_these_change(key, more, affected)
  before = @misses_among(affected, labels, Map(), key)
  after = @misses_among(affected, labels, values, proof_only(more))
  after.size > before.size
}

// Returns the calls that share a burst with any of these, in time order.
fn Baseline.whole_bursts(self, positions: [Size]) -> List<Size> {
  proved require every position in positions { position < @bursts.size }
  claim every b, position in result {
    position < @bursts.size and every a in 0..b { result[a] < position }
  }

  claim every position in positions { result.has(position) }
  claim every a, first in @bursts {
    every b, second in @bursts { first != second or result.has(a) == result.has(b) }
  }

  touched = Set.of(positions.map(position => @bursts[position]))
  var members = touched.keys().flat_map(burst => @by_burst.get(burst) else [])
  prove every position in members { position < @bursts.size }
  prove every position, burst in @bursts { members.has(position) == touched.has(burst) }
  members.sort()
  members.dedup()
  members
}

// Takes a key's labels, and numbers each call by its burst.
fn Recording.bursts(self, labels: Labels) -> List<Size> {
  proved require labels.of.size == @calls.size
  claim result.size == @calls.size and every b in 0..@calls.size {
    every a in 0..b {
      if labels.of[a] == labels.of[b] and @is_within_lifetime(a, b) { result[a] == result[b] }
    }
  }

  var bursts = List<Size>(), latest = Map<Size, Size>()
  for position, label in labels.of {
    invariant bursts.size == position
    invariant every each, last in latest { last < position and labels.of[last] == each }
    invariant every done in 0..position {
      latest.get(labels.of[done]) is some(last) and done <= last
    }

    invariant every b in 0..position {
      every a in 0..b {
        if labels.of[a] == labels.of[b] and @is_within_lifetime(a, b) { bursts[a] == bursts[b] }
      }
    }

    if latest.get(label) is some(last) and @is_within_lifetime(last, position) {
      bursts.push(bursts[last])
    } else {
      bursts.push(position)
    }

    latest[label] = position
  }

  bursts
}

// The finer key parts this call from every call that missed.
proof fn Recording.parting_hits_costs(self, key: [Field], finer: [Field], position: Size) {
  require has_all(finer, key), position < @calls.size
  require every other in 0..@calls.size {
    not @joins_in_span(finer, position, other) or @sources(key)[other] != other
  }

  claim @hits_with(finer) < @hits_with(key)

  // Each key's hits are those of its classes, and the classes can be compared.
  @classes_give_the_hits(@classes(key), key)
  @classes_give_the_hits(@classes(finer), finer)
  @timeline().parting_hits_costs(@classes(finer), @classes(key), position)
}

// The finer key only parts calls that are among these, so it's only their hits that can change.
proof fn Recording.only_these_change(self, key: [Field], finer: [Field], positions: [Size]) {
  require has_all(finer, key), @are_whole_bursts(positions, key)
  require every b in 0..@calls.size {
    every a in 0..b {
      positions.has(a)
        or positions.has(b)
        or @joins_in_span(finer, a, b) == @joins_in_span(key, a, b)
    }
  }

  claim @hits_with(finer) + count_misses(@sources(finer), positions)
    == @hits_with(key) + count_misses(@sources(key), positions)

  @classes_give_the_hits(@classes(key), key)
  @classes_give_the_hits(@classes(finer), finer)
  spec fine = @classes(finer)
  spec coarse = @classes(key)
  prove every b in 0..@calls.size {
    every a in 0..b {
      if @is_within_lifetime(a, b) and not positions.has(b) {
        (fine[a] == fine[b]) == (coarse[a] == coarse[b])
          and not (coarse[a] == coarse[b] and positions.has(a))
      }
    }
  } by {
    cases @joins_in_span(key, a, b)
  }

  @timeline().others_miss_alike(@classes(finer), @classes(key), positions, @calls.size)
  only_these_count(@sources(finer), @sources(key), positions, @calls.size)
}
