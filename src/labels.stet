// Gives numbered items small labels, which say which of them are alike.

// A label for each item. Labels count up from 0 in order of first use, so two Labels are equal
// exactly when they group the items in the same way.
pub type Labels { pub readonly of: List<Size>, pub readonly count: Size }
  claim @count <= @of.size and every label in @of { label < @count }

// Renumbers labels that are all below the bound.
internal fn Labels.new(take labels: List<Size>, bound: Size) -> Labels {
  proved require every label in labels { label < bound }
  claim result.of.size == (old labels).size
  claim every a in 0..result.of.size {
    every b in 0..result.of.size {
      (result.of[a] == result.of[b]) == ((old labels)[a] == (old labels)[b])
    }
  }

  spec given = labels
  var renamed = List<Size?>.filled(bound, none), count: Size = 0
  for item, edit label in labels {
    invariant every done in 0..item { renamed[given[done]] == labels[done] }
    invariant every a in 0..bound {
      if renamed[a] is some(new) {
        new < count and every b in 0..bound { a == b or renamed[b] != new }
      }
    }

    new_label = renamed[label] else count
    if new_label == count {
      renamed[label] = count
      count += 1
    }

    label = new_label
  }

  Labels { of: labels, count }
}
