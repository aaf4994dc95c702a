// Finds the calls that conflict although nothing that was recorded about their inputs differs.

import ./groups { Groups }
import ./recording { Recording }
import ./replay { Pair }

// Calls with identical inputs and context, two of which had different results less than a lifetime
// apart. The result is random, or changes too often, or depends on something that wasn't recorded.
pub data Unexplained {
  // The indexes of the two conflicting calls that are closest in time.
  earlier: Size,
  later: Size,
  // The time between them, which is the longest lifetime at which none of these calls conflict.
  gap: Duration,
  // The indexes of all the calls with these inputs and context, in time order.
  calls: List<Size>,
}

// Returns one for each set of inputs, whatever keys its calls had, in order of their first calls.
pub fn find_unexplained(recording: Recording) -> List<Unexplained> {
  var found = List<Unexplained>()
  Groups(recording.inputs).each(group => {
    pair = closest_change(recording, group) else return
    if not recording.is_within_lifetime(pair.earlier, pair.later) { return }
    found.push(Unexplained {
      earlier: recording.indexes[pair.earlier],
      later: recording.indexes[pair.later],
      gap: recording.gap(pair.earlier, pair.later),
      calls: group.map(position => recording.indexes[position]),
    })
  })

  found
}

// Returns the two calls with different results that are closest in time, which are neighbors.
fn closest_change(recording: Recording, group: [Size]) -> Pair? {
  var changes = List<Pair>()
  for at in 1..group.size {
    (earlier, later) = (group[at - 1], group[at])
    if recording.results_differ(earlier, later) { changes.push(Pair { earlier, later }) }
  }

  changes.min_by(pair => recording.gap(pair.earlier, pair.later))
}
