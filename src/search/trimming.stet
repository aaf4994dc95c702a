// Removes the fields that a set can do without. It may have thousands.

part of search

// Makes an answer of a set that meets the goal.
fn Search.trim(self, fields: [Field]) -> Trial {
  proved require @is_enough(fields)
  claim @is_answer(result.fields) and @is_measured(result)
  claim if @counts_all_hits() { @hits_with(fields) <= result.hits }

  @try_set(@without_needless(fields, fields))
}

// Takes a set that meets the goal, and removes each optional field that it can do without. The
// local ones go first, since they can be judged without a pass over the recording.
pub fn Search.without_needless(self, fields: [Field], optional: [Field]) -> List<Field> {
  claim every field in result { fields.has(field) }
  claim every field in fields { result.has(field) or optional.has(field) }
  claim if @meets_goal(fields) { @meets_goal(result) }
  claim every field in optional { not result.has(field) or @needs(result, field) }

  local = optional.filter(field => @recording.is_local(field))
  others = without(optional, local)
  kept = @without_needless_local(fields, local)
  base = without(kept, others)
  needed = base + @needed_among(base, among(others, kept))
  prove every field in local { not needed.has(field) or @needs(needed, field) } by {
    @still_needs(kept, needed, field)
  }

  needed
}

// Removes each of the local fields that the set can do without (see recording/rarity.stet). An
// answer needs thousands of them if there are cache busters on a page that keeps changing.
fn Search.without_needless_local(self, fields: [Field], local: [Field]) -> List<Field> {
  claim has_all(fields, result) and every field in fields { result.has(field) or local.has(field) }
  claim if @meets_goal(fields) { @meets_goal(result) }
  claim every field in local { not result.has(field) or @needs(result, field) }

  others = without(fields, local)
  if others.size == fields.size { return others }
  spec rest = others
  shared = @recording.labels_in_spans(@fixed + others)
  var kept = Set.of(fields)
  for at, field in local {
    invariant (every each in kept { fields.has(each) }) and every each in rest { kept.has(each) }
    invariant if @meets_goal(fields) { @is_met_by(kept) }
    invariant every each in local[..at] { not kept.has(each) or @relies_on(kept, each) }

    if not @needs_nearby(kept, field, shared, proof_only(rest)) { kept.swap_remove(field) }
  }

  needed = kept.keys()
  prove every field: Field { needed.has(field) == kept.has(field) }
  needed
}

// Looks for a conflict that only this field keeps apart, among the calls near those that have it.
// The labels are those of the fixed fields and some others in the set.
fn Search.needs_nearby(
  self,
  kept: Set<Field>,
  field: Field,
  shared: Labels,
  others: ProofOnly<List<Field>>,
) -> Bool {
  proved require @recording.are_labels_of(shared, @fixed + others)
  proved require (every other in others { kept.has(other) }) and not others.has(field)
  claim if result { @relies_on(kept, field) }
  claim result or every a in 0..@recording.calls.size {
    every b in 0..@recording.calls.size {
      @recording.agree(field, a, b) or not @rests_on(kept, field, a, b)
    }
  }

  having = @recording.positions_with(field)
  for at, a in having {
    invariant every done in having[..at] {
      every b in 0..@recording.calls.size {
        @recording.agree(field, done, b) or not @rests_on(kept, field, done, b)
      }
    }

    (from, to) = @recording.window(a)
    for b in from..to {
      invariant every done in from..b {
        @recording.agree(field, a, done) or not @rests_on(kept, field, a, done)
      }

      if shared.of[a] != shared.of[b] or not @recording.results_differ(a, b) { continue }
      if @finest.of[a] == @finest.of[b] { continue }
      (first, second) = (@recording.call_at(a), @recording.call_at(b))
      if first.value_of(field) == second.value_of(field) { continue }
      if not differ_in_another(first, second, kept, field) {
        prove @rests_on(kept, field, a, b)
        return true
      }

      prove any other in kept { other != field and not @recording.agree(other, a, b) }
    }
  }

  prove every a in 0..@recording.calls.size {
    every b in 0..@recording.calls.size {
      @recording.agree(field, a, b) or not @rests_on(kept, field, a, b)
    }
  } by {
    prove @rests_on(kept, field, a, b) == @rests_on(kept, field, b, a)
  }

  false
}

spec fn Search.is_met_by(self, kept: Set<Field>) -> Bool {
  every a in 0..@recording.calls.size {
    every b in 0..@recording.calls.size {
      not @must_separate(a, b) or any field in kept { not @recording.agree(field, a, b) }
    }
  }
}

spec fn Search.relies_on(self, kept: Set<Field>, field: Field) -> Bool {
  any a in 0..@recording.calls.size {
    any b in 0..@recording.calls.size { @rests_on(kept, field, a, b) }
  }
}

// The two calls have to be kept apart, and no other field in the set does so.
spec fn Search.rests_on(self, kept: Set<Field>, field: Field, a: Int, b: Int) -> Bool {
  @must_separate(a, b) and every other in kept { other == field or @recording.agree(other, a, b) }
}

// The groups of a base and of the fields from `start` on.
type Tail { start: Size, groups: Groups }

// Returns those of the fields that the base needs, if each is dropped in turn where it can be. It
// works from tails, so as not to group the calls by all the other fields for each of them.
fn Search.needed_among(self, base: [Field], fields: [Field]) -> List<Field> {
  claim has_all(fields, result)
  claim if @meets_goal(base + fields) { @meets_goal(base + result) }
  claim every field in result { @needs(base + result, field) }

  if fields.is_empty() { return [] }
  var tails: List<Tail> = [Tail { start: fields.size, groups: @groups(base) }]
  var needed = List<Field>(), labels = @recording.labels_in_spans([])
  for at, field in fields {
    invariant at == fields.size or @are_tails(tails, base, fields, at + 1)
    invariant has_all(fields, needed) and @recording.are_labels_of(labels, needed)
    invariant if @meets_goal(base + fields) { @meets_goal(base + needed + fields[at..]) }
    invariant every each in needed { @needs(base + needed + fields[at..], each) }

    spec before = base + needed + fields[at..]
    spec others = base + needed + fields[at + 1..]
    groups = @pop_tail(edit tails, proof_only(base), fields, at + 1).split(labels)
    if not @conflicts(proof_only(others), groups).is_empty() {
      labels = @recording.split_labels(labels, proof_only(needed), field)
      needed.push(field)
    }

    spec after = base + needed + fields[at + 1..]
    prove has_all(before, after)
    prove every each in needed { @needs(after, each) } by { @still_needs(before, after, each) }
  }

  needed
}

// Returns the groups of the tail that begins at `start`. To keep every tail would take too much
// memory, so it keeps one halfway from there to the next that it has, and so on.
fn Search.pop_tail(
  self,
  edit tails: List<Tail>,
  base: ProofOnly<List<Field>>,
  fields: [Field],
  start: Size,
) -> Groups {
  proved require @are_tails(tails, base, fields, start)
  claim @are_groups_of(result, base + fields[start..])
  claim start == fields.size or @are_tails(tails, base, fields, start + 1)

  while tails[tails.size - 1].start > start {
    invariant @are_tails(tails, base, fields, start)
    decreases tails[tails.size - 1].start

    shorter = tails[tails.size - 1]
    middle = (start + shorter.start) / 2
    groups = @recording.split_by_all(shorter.groups, fields[middle..shorter.start])
    proof @makes_a_longer_tail(base, fields, shorter, middle, groups)
    tails.push(Tail { start: middle, groups })
  }

  tails.remove(tails.size - 1).groups
}

proof fn Search.makes_a_longer_tail(
  self,
  base: [Field],
  fields: [Field],
  shorter: Tail,
  start: Size,
  groups: Groups,
) {
  require start <= shorter.start <= fields.size, groups.item_count == @recording.calls.size
  require @are_groups_of(shorter.groups, base + fields[shorter.start..])

  spec added = fields[start..shorter.start]

  require every a in 0..groups.item_count {
    every b in 0..groups.item_count {
      groups.joins(a, b)
        == (shorter.groups.joins(a, b) and every field in added { @recording.agree(field, a, b) })
    }
  }

  claim @are_groups_of(groups, base + fields[start..])

  prove fields[start..] == added + fields[shorter.start..]
  prove every field: Field {
    (base + fields[start..]).has(field)
      == (added.has(field) or (base + fields[shorter.start..]).has(field))
  }
}

// The first is the empty tail, each is longer than the last, and none begins before `start`.
spec fn Search.are_tails(self, tails: [Tail], base: [Field], fields: [Field], start: Int) -> Bool {
  tails.size > 0
    and tails[0].start == fields.size
    and (every tail in tails {
      0 <= start <= tail.start <= fields.size
        and @are_groups_of(tail.groups, base + fields[tail.start..])
    })
    and every b in 0..tails.size {
      every a in 0..b { tails[a].start > tails[b].start }
    }
}
