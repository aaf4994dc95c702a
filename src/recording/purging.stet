// Relates spans to purges, and counts the results that each purge removes.

part of recording

spec fn are_spans(
  spans: Labels,
  next_purges: [Size?],
  calls: [Call],
  indexes: [Size],
  purges: [Purge],
  parts: [Field],
) -> Bool {
  opaque
  spans.of.size == indexes.size
    and next_purges.size == indexes.size
    and (every index in indexes { index < calls.size })
    and (every position, index in indexes {
      is_next_purge(purges, calls[index], next_purges[position])
    })
    and every b, second in indexes {
      every a in 0..=b {
        (spans.of[a] == spans.of[b])
          == (joins(parts, calls[indexes[a]], calls[second])
            and not is_purged_between(purges, calls[indexes[a]], calls[second]))
      }
    }
}

fn find_spans(
  calls: [Call],
  indexes: [Size],
  times: [Moment],
  purges: [Purge],
  parts: ProofOnly<List<Field>>,
  keys: Labels,
) -> Spans {
  proved require indexes == time_order(calls)
    and times.size == indexes.size
    and keys.of.size == indexes.size
  proved require every position, index in indexes { times[position] == calls[index].at }
  proved require are_purged_parts(calls, purges, parts)
  proved require every a, first in indexes {
    every b, second in indexes {
      (keys.of[a] == keys.of[b]) == joins(parts, calls[first], calls[second])
    }
  }

  claim result.labels.of.size == indexes.size and result.next_purges.size == indexes.size
  claim are_spans(result.labels, result.next_purges, calls, indexes, purges, parts)

  prove every a, first in indexes {
    every b, second in indexes {
      if keys.of[a] == keys.of[b] { are_covered_alike(purges, calls[first], calls[second]) }
    }
  } by {
    purged_parts_decide_cover(calls, purges, parts, first, second)
  }

  Spans(calls, indexes, times, purges, keys)
}

pub proof fn Recording.spans_end_at_purges(self) {
  claim every a, first in @indexes {
    every b, second in @indexes {
      (@spans.of[a] == @spans.of[b])
        == (joins(@purged_parts, @calls[first], @calls[second])
          and not is_purged_between(@purges, @calls[first], @calls[second])
          and not is_purged_between(@purges, @calls[second], @calls[first]))
    }
  }
}

pub proof fn Recording.conflicts_by_position(self) {
  claim every a, first in @indexes {
    every b, second in @indexes {
      (@conflict_unless_purged(a, b) and @share_a_span(a, b))
        == (are_in_conflict(@calls[first], @calls[second], @policy())
          and joins(@purged_parts, @calls[first], @calls[second]))
    }
  }

  @spans_end_at_purges()
}

// Under a key that has the parts which purges name, it's only a purge that ends a span.
pub proof fn Recording.joins_until_purged(self, fields: [Field]) {
  claim if has_all(fields, @purged_parts) {
    every b, second in @indexes {
      every a in 0..=b {
        @joins_in_span(fields, a, b)
          == (key_of(@calls[@indexes[a]], fields) == key_of(@calls[second], fields)
            and not is_purged_between(@purges, @calls[@indexes[a]], @calls[second]))
      }
    }
  }
}

// A span has every call between two of its own that agrees with them on the parts that purges name.
pub proof fn Recording.span_is_unbroken(self, a: Size, between: Size, b: Size) {
  claim if a <= between <= b
      and @share_a_span(a, b)
      and joins(@purged_parts, @calls[@indexes[a]], @calls[@indexes[between]]) {
    @share_a_span(a, between)
  }
}

// A part that purges name costs no hits, since spans already keep its values apart.
pub proof fn Recording.purged_parts_are_free(self, key: [Field]) {
  claim if @lacks_only_costly(key, @key_parts) { has_all(key, @purged_parts) }

  @spans_end_at_purges()
  prove every part in @purged_parts { @hits_with(key) <= @hits_with(key + [part]) } by {
    @finer_key_earns_no_more(key, key + [part])
  }
}

// Returns how many unexpired results each purge removes under the current key.
pub fn Recording.removed_by_purges(self) -> List<Size> {
  claim result.size == @purges.size and every purge, count in result {
    count == recorded_removals(@calls, @key_parts, @policy(), purge)
  }

  if @purges.is_empty() { return [] }
  stored = @misses(@labels_in_spans(@key_parts), proof_only(@key_parts))
  var removed = List<Size>.filled(@purges.size, 0)
  for at, position in stored {
    invariant removed.size == @purges.size and every purge, count in removed {
      count <= at and count == stored[..at].count(done => @remover(done) == purge)
    }

    if @remover(position) is some(purge) { removed[purge] = 1 + removed[purge] }
  }

  prove every purge, count in removed {
    count == recorded_removals(@calls, @key_parts, @policy(), purge)
  } by {
    @misses_give_the_removals(purge, @calls.size)
  }

  removed
}

// Returns the purge that would remove this call's result before it expired.
fn Recording.remover(self, position: Size) -> Size? {
  require position < @calls.size
  claim if result is some(purge) { purge < @purges.size }

  next = try @next_purges[position]
  if @purges[next].at - @times[position] < @lifetime { next } else { none }
}

proof fn Recording.misses_give_the_removals(self, purge: Size, count: Int) {
  require 0 <= count <= @calls.size

  spec sources = @sources(@key_parts)
  claim range_list(0, count)
      .filter(position => sources.get(position) == position)
      .count(done => @remover(done) == purge)
    == range_list(0, count)
      .count(position => is_removed(@calls, @indexes, position, @key_parts, @policy(), purge))

  if count > 0 {
    @misses_give_the_removals(purge, count - 1)
    @removes_a_miss(count - 1, purge)
  }
}

proof fn Recording.removes_a_miss(self, position: Size, purge: Size) {
  require position < @calls.size
  claim is_removed(@calls, @indexes, position, @key_parts, @policy(), purge)
    == (@sources(@key_parts)[position] == position and @remover(position) == purge)

  // When this call comes, the cache holds the latest miss in its span, if there was one.
  spec classes = @classes(@key_parts)
  @joins_until_purged(@key_parts)
  @timeline().matches_the_cache(classes, @calls, @indexes, @key_parts, @purges, position)
  spec call = @calls[@indexes[position]]
  prove is_next_purge(@purges, call, @next_purges[position])
}
