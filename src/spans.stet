// Divides a recording at its purges.
//
// A *span* is the calls that agree on every part that purges name, from one purge that covers them
// to the next. Calls are named by their positions in time order.

import ./call { Call }
import ./labels { Labels }
import ./purge { Purge, Schedule, Turn }

pub data Spans {
  labels: Labels,
  // For each call, the index of the first purge that covers it and comes after it.
  next_purges: List<Size?>,
}

// Takes the calls' indexes and times in time order, and their labels by the parts that purges name.
internal fn Spans.new(
  calls: [Call],
  indexes: [Size],
  times: [Moment],
  purges: [Purge],
  keys: Labels,
) -> Spans {
  schedule = Schedule(purges)
  var starts = List<Size>(), next_purges = List<Size?>()
  starts.reserve(keys.of.size)
  next_purges.reserve(keys.of.size)
  var latest = List<Span?>.filled(keys.count, none)
  for position, key in keys.of {
    span = if latest[key] is some(open) and not open.has_ended(times[position]) {
      open
    } else {
      // Only a span's first call needs a look at the purges.
      Span { start: position, end: schedule.next_turn(calls[indexes[position]]) }
    }

    latest[key] = span
    starts.push(span.start)
    next_purges.push(span.end.map(turn => turn.1))
  }

  Spans { labels: Labels(starts, keys.of.size), next_purges }
}

// The position of a span's first call, and the purge that ends it.
type Span { start: Size, end: Turn? }

fn Span.has_ended(self, now: Moment) -> Bool { @end is some(turn) and turn.0 <= now }
