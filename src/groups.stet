// Sorts numbered items into groups, and splits the groups further without hashing.

// A label for each item. Labels count up from 0 in order of first use, so two Labels are equal
// exactly when they group the items in the same way.
pub type Labels { pub readonly of: List<Size>, pub readonly count: Size }

// Renumbers labels that are all below the bound.
pub fn Labels.new(take labels: List<Size>, bound: Size) -> Labels {
  var renamed = List<Size?>.filled(bound, none), count: Size = 0
  for edit label in labels {
    new_label = renamed[label] else count
    if new_label == count {
      renamed[label] = count
      count += 1
    }

    label = new_label
  }

  Labels { of: labels, count }
}

// Each group is a run of members, in ascending order. An item that's alone is left out, since a
// call that shares its key with no other can neither hit nor conflict.
pub type Groups { members: List<Size>, ends: List<Size> }

// Puts the items that have the same label in the same group.
pub fn Groups.new(labels: Labels) -> Groups {
  size = labels.of.size
  Groups { members: List.filled_by(size, item => Size(item)), ends: [size] }.split(labels)
}

pub fn Groups.each(self, visit: fn([Size])) {
  var start = 0
  for end in @ends {
    visit(@members[start..end])
    start = end
  }
}

// Visits each member along with the one that comes next in its group.
pub fn Groups.each_neighbor(self, visit: fn(Size, Size)) {
  @each(group => {
    for at in 1..group.size { visit(group[at - 1], group[at]) }
  })
}

// Splits each group by label, with a counting sort.
pub fn Groups.split(self, labels: Labels) -> Groups {
  var members = List<Size>(), ends = List<Size>(), used = List<Size>()
  var counts = List.filled(labels.count, Size(0)), next_slots = List.filled(labels.count, Size(0))
  @each(group => {
    for item in group {
      label = labels.of[item]
      if counts[label] == 0 { used.push(label) }
      counts[label] += 1
    }

    for label in used {
      if counts[label] == 1 { continue }
      next_slots[label] = members.size
      members.grow_by(counts[label], 0)
      ends.push(members.size)
    }

    for item in group {
      label = labels.of[item]
      if counts[label] == 1 { continue }
      members[next_slots[label]] = item
      next_slots[label] += 1
    }

    for label in used { counts[label] = 0 }
    used.clear()
  })

  Groups { members, ends }
}
