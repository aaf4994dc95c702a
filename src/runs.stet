// Keeps many short lists of items end to end in one long one, and fills them by a counting sort.

import ./labels { Labels }
import ./rules { has_no_repeats }

pub type Runs { members: List<Size>, ends: List<Size> }
  claim are_ends(@ends, @members.size)

pub fn Runs.empty() -> Runs {
  claim result.count() == 0

  Runs { members: [], ends: [] }
}

// One run of all the items below a number.
pub fn Runs.all(item_count: Size) -> Runs {
  claim result.count() == 1 and result.run(0).size == item_count
  claim every item in 0..item_count { result.run(0)[item] == item }

  Runs { members: List.filled_by(item_count, item => Size(item)), ends: [item_count] }
}

pub fn Runs.count(self) -> Size { @ends.size }

pub fn Runs.at(self, number: Size) -> [Size] {
  require number < @count()
  claim result == @run(number)

  @members[if number == 0 { 0 } else { @ends[number - 1] }..@ends[number]]
}

pub spec fn Runs.run(self, number: Int) -> [Size] {
  opaque
  if 0 <= number < @ends.size { @members[start_of(@ends, number)..@ends[number]] } else { [] }
}

// The counting sort's room for each label, which is kept from one call to the next.
pub type Scratch { counts: List<Size>, next_slots: List<Size>, used: List<Size> }
  claim @next_slots.size == @counts.size and @used.is_empty()
  claim every count in @counts { count == 0 }

pub fn Scratch.new(label_count: Size) -> Scratch {
  claim result.label_count() == label_count

  Scratch { counts: List.filled(label_count, 0), next_slots: List.filled(label_count, 0), used: [] }
}

pub spec fn Scratch.label_count(self) -> Int { @counts.size }

pub spec fn with_label(items: [Size], labels: Labels, label: Int) -> [Size] {
  items.filter(item => item < labels.of.size and labels.of[item] == label)
}

// Adds a run for each label that several of the items have, and returns those labels to the proof.
internal fn Runs.add_by_label(
  edit self,
  items: [Size],
  labels: Labels,
  edit scratch: Scratch,
) -> ProofOnly<List<Size>> {
  proved require scratch.label_count() == labels.count
  proved require every item in items { item < labels.of.size }
  spec first = (old self).count()
  claim scratch.label_count() == labels.count
  claim @count() == first + result.size
  claim every number in 0..first { @run(number) == (old self).run(number) }
  claim every at, label in result { @run(first + at) == with_label(items, labels, label) }
  claim has_no_repeats(result)
  claim every label in result { with_label(items, labels, label).size > 1 }
  claim every label in 0..labels.count {
    if with_label(items, labels, label).size > 1 { result.has(label) }
  }

  count_labels(items, labels, edit scratch.counts, edit scratch.used)
  shared =
    make_room(scratch.used, scratch.counts, edit scratch.next_slots, edit @members, edit @ends)
  spec starts = scratch.next_slots
  spec base = (old @members).size
  prove every label in 0..labels.count {
    if scratch.counts[label] > 1 { shared.has(label) }
  }

  place(items, labels, scratch.counts, edit scratch.next_slots, edit @members, proof_only(base))
  for at, label in scratch.used {
    invariant scratch.counts.size == labels.count
    invariant every each in 0..labels.count {
      scratch.counts[each] == 0 or scratch.used[at..].has(each)
    }

    scratch.counts[label] = 0
  }

  scratch.used.clear()
  shared
}

fn count_labels(items: [Size], labels: Labels, edit counts: List<Size>, edit used: List<Size>) {
  proved require every item in items { item < labels.of.size }
  proved require counts.size == labels.count and used.is_empty()
  proved require every count in counts { count == 0 }
  claim counts.size == labels.count
  claim every label in 0..counts.size { counts[label] == with_label(items, labels, label).size }
  claim lists_used(used, counts)

  for at, item in items {
    invariant every each in 0..counts.size {
      counts[each] == with_label(items[..at], labels, each).size
    }

    label = labels.of[item]
    if counts[label] == 0 { used.push(label) }
    counts[label] = 1 + counts[label]
  }
}

// Adds a blank run for each label whose count is over one, and points its next slot there.
fn make_room(
  used: [Size],
  counts: [Size],
  edit next_slots: List<Size>,
  edit members: List<Size>,
  edit ends: List<Size>,
) -> ProofOnly<List<Size>> {
  proved require lists_used(used, counts) and next_slots.size == counts.size
  proved require are_ends(ends, members.size)
  spec first = (old ends).size
  claim next_slots.size == counts.size and are_ends(ends, members.size)
  claim (old members).is_prefix_of(members) and (old ends).is_prefix_of(ends)
  claim ends.size == first + result.size and has_no_repeats(result)
  claim every label in used { counts[label] == 1 or result.has(label) }
  claim every at, label in result {
    label < counts.size
      and counts[label] > 1
      and next_slots[label] == start_of(ends, first + at)
      and next_slots[label] + counts[label] == ends[first + at]
  }

  spec var shared = List<Size>()
  for done, label in used {
    invariant every each in shared {
      every at in done..used.size { used[at] != each }
    }

    // Each shared label points at the start of a run that's just long enough for its items.
    invariant every at, each in shared {
      each < counts.size
        and counts[each] > 1
        and next_slots[each] == start_of(ends, first + at)
        and next_slots[each] + counts[each] == ends[first + at]
    }

    if counts[label] == 1 { continue }
    next_slots[label] = members.size
    members.grow_by(counts[label], 0)
    ends.push(members.size)
    spec shared = shared + [label]
  }

  proof_only(shared)
}

// Writes each item in its label's next slot, unless it's the only one with that label.
fn place(
  items: [Size],
  labels: Labels,
  counts: [Size],
  edit next_slots: List<Size>,
  edit members: List<Size>,
  base: ProofOnly<Size>,
) {
  spec starts = old next_slots
  proved require every item in items { item < labels.of.size }
  proved require counts.size == labels.count and next_slots.size == counts.size
  proved require every label in 0..counts.size {
    counts[label] == with_label(items, labels, label).size
  }

  proved require base <= members.size
  proved require every a in 0..counts.size {
    if counts[a] > 1 {
      base <= next_slots[a] and next_slots[a] + counts[a] <= members.size
    }
  }

  proved require every a in 0..counts.size {
    every b in 0..counts.size {
      if a != b and counts[a] > 1 and counts[b] > 1 {
        next_slots[a] + counts[a] <= next_slots[b] or next_slots[b] + counts[b] <= next_slots[a]
      }
    }
  }

  claim next_slots.size == counts.size and members.size == (old members).size
  claim members[..base] == (old members)[..base]
  claim every label in 0..counts.size {
    if counts[label] > 1 {
      members[starts[label]..starts[label] + counts[label]] == with_label(items, labels, label)
    }
  }

  for at, item in items {
    invariant every each in 0..counts.size {
      if counts[each] > 1 {
        next_slots[each] == starts[each] + with_label(items[..at], labels, each).size
          and next_slots[each] <= starts[each] + counts[each]
      }
    }

    invariant every each in 0..counts.size {
      if counts[each] > 1 {
        members[starts[each]..next_slots[each]] == with_label(items[..at], labels, each)
      }
    }

    label = labels.of[item]
    if counts[label] == 1 { continue }
    members[next_slots[label]] = item
    next_slots[label] += 1
  }
}

spec fn start_of(ends: [Size], number: Int) -> Int {
  if 0 < number <= ends.size { ends[number - 1] } else { 0 }
}

spec fn are_ends(ends: [Size], member_count: Int) -> Bool {
  start_of(ends, ends.size) == member_count and every b in 0..ends.size {
    ends[b] <= member_count and every a in 0..b { ends[a] <= ends[b] }
  }
}

// The list has each label whose count isn't zero, once.
spec fn lists_used(used: [Size], counts: [Size]) -> Bool {
  has_no_repeats(used)
    and (every label in used { label < counts.size and counts[label] > 0 })
    and every label in 0..counts.size { counts[label] == 0 or used.has(label) }
}
