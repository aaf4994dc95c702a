// Tells which fields few calls have. A cache buster is a field of its own, so there can be too many
// to give each a pass over the recording.
//
// A field is *common* or *rare* by how many calls have it. A rare one is also *local* if few calls
// are within a lifetime of those that have it.

part of recording

// A field is common if at least one call in this many has it. Each common field keeps a label for
// every call, so this bounds those labels by the size of the recording.
const calls_per_common_value = 8

// A pass over the recording does about as much work for each call as looking at this many calls in
// a window.
const window_calls_per_pass_call = 8

// Takes how many calls have a field, and how many there are.
fn is_common(count: Size, call_count: Size) -> Bool { count * calls_per_common_value >= call_count }

pub fn Recording.is_rare(self, field: Field) -> Bool { not @common_labels.has(field) }

// Whether it's cheaper to look at the window around each call that has the field than to make a
// pass over the recording.
pub fn Recording.is_local(self, field: Field) -> Bool {
  if not @is_rare(field) { return false }
  var left = window_calls_per_pass_call * @calls.size
  for position in @positions_with(field) {
    (from, to) = @window(position)
    left -= to - from
    if left < 0 { return false }
  }

  true
}

pub fn Recording.positions_with(self, field: Field) -> List<Size> {
  claim every position in result { position < @calls.size }
  claim every a in 0..@calls.size {
    every b in 0..@calls.size { @agree(field, a, b) or result.has(a) or result.has(b) }
  }

  @columns.values(field).keys()
}

// Returns the range of the calls that are less than a lifetime from this one, before it or after.
pub fn Recording.window(self, position: Size) -> (Size, Size) {
  require position < @calls.size
  claim result.0 <= result.1 <= @calls.size
  claim every other in 0..@calls.size {
    @conflict_unless_purged(position, other)
      == (result.0 <= other < result.1 and @results.of[position] != @results.of[other])
  }

  now = @times[position]
  from = @times.partition_point(time => now - time >= @lifetime)
  to = @times.partition_point(time => time - now < @lifetime)
  (from, max(from, to))
}
