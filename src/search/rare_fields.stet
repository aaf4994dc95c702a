// Trims the fields that few calls have from a set, without a pass over the recording for each. An
// answer needs thousands of them if there are cache busters on a page that keeps changing.

part of search

// Removes each of the local fields that the set can do without.
fn Search.without_needless_local(self, fields: [Field], local: [Field]) -> List<Field> {
  claim has_all(fields, result) and every field in fields { result.has(field) or local.has(field) }
  claim if @meets_goal(fields) { @meets_goal(result) }
  claim every field in local { not result.has(field) or @needs(result, field) }

  others = without(fields, local)
  if others.size == fields.size { return others }
  spec rest = others
  shared = @recording.labels_in_spans(@fixed + others)
  var kept = Set.of(fields)
  for at, field in local {
    invariant (every each in kept { fields.has(each) }) and every each in rest { kept.has(each) }
    invariant if @meets_goal(fields) { @is_met_by(kept) }
    invariant every each in local[..at] { not kept.has(each) or @relies_on(kept, each) }

    if not @needs_nearby(kept, field, shared, proof_only(rest)) { kept.swap_remove(field) }
  }

  needed = kept.keys()
  prove every field: Field { needed.has(field) == kept.has(field) }
  needed
}

// Looks for a conflict that only this field keeps apart, among the calls near those that have it.
// The labels are those of the fixed fields and some others in the set.
fn Search.needs_nearby(
  self,
  kept: Set<Field>,
  field: Field,
  shared: Labels,
  others: ProofOnly<List<Field>>,
) -> Bool {
  proved require @recording.are_labels_of(shared, @fixed + others)
  proved require (every other in others { kept.has(other) }) and not others.has(field)
  claim if result { @relies_on(kept, field) }
  claim result or every a in 0..@recording.calls.size {
    every b in 0..@recording.calls.size {
      @recording.agree(field, a, b) or not @rests_on(kept, field, a, b)
    }
  }

  having = @recording.positions_with(field)
  for at, a in having {
    invariant every done in having[..at] {
      every b in 0..@recording.calls.size {
        @recording.agree(field, done, b) or not @rests_on(kept, field, done, b)
      }
    }

    (from, to) = @recording.window(a)
    for b in from..to {
      invariant every done in from..b {
        @recording.agree(field, a, done) or not @rests_on(kept, field, a, done)
      }

      if shared.of[a] != shared.of[b] or not @recording.results_differ(a, b) { continue }
      if @finest.of[a] == @finest.of[b] { continue }
      (first, second) = (@recording.call_at(a), @recording.call_at(b))
      if first.value_of(field) == second.value_of(field) { continue }
      if not differ_in_another(first, second, kept, field) {
        prove @rests_on(kept, field, a, b)
        return true
      }

      prove any other in kept { other != field and not @recording.agree(other, a, b) }
    }
  }

  prove every a in 0..@recording.calls.size {
    every b in 0..@recording.calls.size {
      @recording.agree(field, a, b) or not @rests_on(kept, field, a, b)
    }
  } by {
    prove @rests_on(kept, field, a, b) == @rests_on(kept, field, b, a)
  }

  false
}

spec fn Search.is_met_by(self, kept: Set<Field>) -> Bool {
  every a in 0..@recording.calls.size {
    every b in 0..@recording.calls.size {
      not @must_separate(a, b) or any field in kept { not @recording.agree(field, a, b) }
    }
  }
}

spec fn Search.relies_on(self, kept: Set<Field>, field: Field) -> Bool {
  any a in 0..@recording.calls.size {
    any b in 0..@recording.calls.size { @rests_on(kept, field, a, b) }
  }
}

// The two calls have to be kept apart, and no other field in the set does so.
spec fn Search.rests_on(self, kept: Set<Field>, field: Field, a: Int, b: Int) -> Bool {
  @must_separate(a, b) and every other in kept { other == field or @recording.agree(other, a, b) }
}
