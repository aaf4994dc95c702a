// Divides a recording at its purges.
//
// A *span* is the calls that agree on every part that purges name, from one purge that covers them
// to the next. Calls are named by their positions in time order.

import ./call { Call }
import ./labels { Labels }
import ./purge { Purge, Schedule, Turn, is_next_turn }
import ./rules { are_covered_alike, is_next_purge, is_purged_between, purge_falls_on_one_side }

pub data Spans {
  labels: Labels,
  // For each call, the index of the first purge that covers it and comes after it.
  next_purges: List<Size?>,
}

// Takes the calls' indexes and times in time order, and their labels by the parts that purges name.
internal fn Spans.new(
  calls: [Call],
  indexes: [Size],
  times: [Moment],
  purges: [Purge],
  keys: Labels,
) -> Spans {
  proved require are_keys(calls, indexes, purges, keys) and times.size == indexes.size
  proved require every position, index in indexes { times[position] == calls[index].at }
  claim result.labels.of.size == indexes.size and result.next_purges.size == indexes.size
  claim every position, index in indexes {
    is_next_purge(purges, calls[index], result.next_purges[position])
  }

  claim every b, second in indexes {
    every a in 0..=b {
      (result.labels.of[a] == result.labels.of[b])
        == (keys.of[a] == keys.of[b]
          and not is_purged_between(purges, calls[indexes[a]], calls[second]))
    }
  }

  schedule = Schedule(purges)
  var starts = List<Size>(), next_purges = List<Size?>()
  starts.reserve(keys.of.size)
  next_purges.reserve(keys.of.size)
  var latest = List<Span?>.filled(keys.count, none)
  for position, key in keys.of {
    invariant starts.size == position and next_purges.size == position and latest.size == keys.count
    invariant every done, start in starts { is_start_of(calls, indexes, purges, keys, start, done) }
    invariant every each, last in latest {
      if last is some(span) {
        span.start < position
          and keys.of[span.start] == each
          and starts[span.start] == span.start
          and is_next_turn(purges, calls[indexes[span.start]], span.end)
      }
    }

    invariant every done in 0..position {
      latest[keys.of[done]] is some(span)
        and not is_purged_between(purges, calls[indexes[span.start]], calls[indexes[done]])
    }

    spec call = calls[indexes[position]]
    spec previous = latest[key] else Span { start: position, end: none }
    spec opener = calls[indexes[previous.start]]
    proof lasts_until_its_end(purges, opener, previous, call)
    prove every done in 0..position {
      if keys.of[done] == key and previous.has_ended(call.at) {
        is_purged_between(purges, calls[indexes[done]], call)
      }
    } by {
      purge_falls_on_one_side(purges, opener, calls[indexes[done]], call)
    }

    span = if latest[key] is some(open) and not open.has_ended(times[position]) {
      open
    } else {
      // Only a span's first call needs a look at the purges.
      Span { start: position, end: schedule.next_turn(calls[indexes[position]]) }
    }

    latest[key] = span
    starts.push(span.start)
    next_purges.push(span.end.map(turn => turn.1))
  }

  Spans { labels: Labels(starts, keys.of.size), next_purges }
}

// The position of a span's first call, and the purge that ends it.
type Span { start: Size, end: Turn? }

fn Span.has_ended(self, now: Moment) -> Bool { @end is some(turn) and turn.0 <= now }

// The calls are in time order, and the same purges cover any two with one key.
spec fn are_keys(calls: [Call], indexes: [Size], purges: [Purge], keys: Labels) -> Bool {
  keys.of.size == indexes.size
    and (every index in indexes { index < calls.size })
    and every a, first in indexes {
      every b, second in indexes {
        (if a <= b { calls[first].at <= calls[second].at })
          and if keys.of[a] == keys.of[b] { are_covered_alike(purges, calls[first], calls[second]) }
      }
    }
}

// It's the first call with this one's key that no purge separates from it.
spec fn is_start_of(
  calls: [Call],
  indexes: [Size],
  purges: [Purge],
  keys: Labels,
  start: Int,
  position: Int,
) -> Bool {
  require keys.of.size == indexes.size, every index in indexes { index < calls.size }

  0 <= start <= position < indexes.size
    and keys.of[start] == keys.of[position]
    and not is_purged_between(purges, calls[indexes[start]], calls[indexes[position]])
    and every earlier in 0..start {
      keys.of[earlier] != keys.of[start]
        or is_purged_between(purges, calls[indexes[earlier]], calls[indexes[start]])
    }
}

proof fn lasts_until_its_end(purges: [Purge], first: Call, span: Span, later: Call) {
  claim if is_next_turn(purges, first, span.end)
      and are_covered_alike(purges, first, later)
      and first.at <= later.at {
    span.has_ended(later.at) == is_purged_between(purges, first, later)
      and (span.has_ended(later.at) or is_next_turn(purges, later, span.end))
  }
}
