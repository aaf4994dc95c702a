// Trims a set that may have thousands of fields, without grouping the calls by all the others for
// each of them.

part of search

// The groups of a base and of the fields from `start` on.
type Tail { start: Size, groups: Groups }

// Returns those of the fields that the base needs, if each is dropped in turn where it can be.
fn Search.needed_among(self, base: [Field], fields: [Field]) -> List<Field> {
  claim has_all(fields, result)
  claim if @meets_goal(base + fields) { @meets_goal(base + result) }
  claim every field in result { @needs(base + result, field) }

  if fields.is_empty() { return [] }
  var tails: List<Tail> = [Tail { start: fields.size, groups: @groups(base) }]
  var needed = List<Field>(), labels = @recording.labels_in_spans([])
  for at, field in fields {
    invariant at == fields.size or @are_tails(tails, base, fields, at + 1)
    invariant has_all(fields, needed) and @recording.are_labels_of(labels, needed)
    invariant if @meets_goal(base + fields) { @meets_goal(base + needed + fields[at..]) }
    invariant every each in needed { @needs(base + needed + fields[at..], each) }

    spec before = base + needed + fields[at..]
    spec others = base + needed + fields[at + 1..]
    groups = @pop_tail(edit tails, proof_only(base), fields, at + 1).split(labels)
    if not @conflicts(proof_only(others), groups).is_empty() {
      labels = @recording.split_labels(labels, proof_only(needed), field)
      needed.push(field)
    }

    spec after = base + needed + fields[at + 1..]
    prove has_all(before, after)
    prove every each in needed { @needs(after, each) } by { @still_needs(before, after, each) }
  }

  needed
}

// Returns the groups of the tail that begins at `start`. To keep every tail would take too much
// memory, so it keeps one halfway from there to the next that it has, and so on.
fn Search.pop_tail(
  self,
  edit tails: List<Tail>,
  base: ProofOnly<List<Field>>,
  fields: [Field],
  start: Size,
) -> Groups {
  proved require @are_tails(tails, base, fields, start)
  claim @are_groups_of(result, base + fields[start..])
  claim start == fields.size or @are_tails(tails, base, fields, start + 1)

  while tails[tails.size - 1].start > start {
    invariant @are_tails(tails, base, fields, start)
    decreases tails[tails.size - 1].start

    shorter = tails[tails.size - 1]
    middle = (start + shorter.start) / 2
    groups = @recording.split_by_all(shorter.groups, fields[middle..shorter.start])
    proof @makes_a_longer_tail(base, fields, shorter, middle, groups)
    tails.push(Tail { start: middle, groups })
  }

  tails.remove(tails.size - 1).groups
}

proof fn Search.makes_a_longer_tail(
  self,
  base: [Field],
  fields: [Field],
  shorter: Tail,
  start: Size,
  groups: Groups,
) {
  require start <= shorter.start <= fields.size, groups.item_count == @recording.calls.size
  require @are_groups_of(shorter.groups, base + fields[shorter.start..])

  spec added = fields[start..shorter.start]

  require every a in 0..groups.item_count {
    every b in 0..groups.item_count {
      groups.joins(a, b)
        == (shorter.groups.joins(a, b) and every field in added { @recording.agree(field, a, b) })
    }
  }

  claim @are_groups_of(groups, base + fields[start..])

  prove fields[start..] == added + fields[shorter.start..]
  prove every field: Field {
    (base + fields[start..]).has(field)
      == (added.has(field) or (base + fields[shorter.start..]).has(field))
  }
}

// The first is the empty tail, each is longer than the last, and none begins before `start`.
spec fn Search.are_tails(self, tails: [Tail], base: [Field], fields: [Field], start: Int) -> Bool {
  tails.size > 0
    and tails[0].start == fields.size
    and (every tail in tails {
      0 <= start <= tail.start <= fields.size
        and @are_groups_of(tail.groups, base + fields[tail.start..])
    })
    and every b in 0..tails.size {
      every a in 0..b { tails[a].start > tails[b].start }
    }
}
