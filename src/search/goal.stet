// The definitions that the search's public claims are written in.

part of search

// The calls at these positions conflict, the fixed fields join them, and some candidate doesn't.
pub spec fn Search.must_separate(self, a: Int, b: Int) -> Bool {
  @recording.conflict_unless_purged(a, b)
    and @recording.joins_in_span(@fixed, a, b)
    and any field in @candidates { not @recording.agree(field, a, b) }
}

pub spec fn Search.meets_goal(self, fields: [Field]) -> Bool {
  every a in 0..@recording.calls.size {
    every b in 0..@recording.calls.size {
      not (@must_separate(a, b) and @recording.joins_in_span(fields, a, b))
    }
  }
}

// The set would miss the goal without this field.
pub spec fn Search.needs(self, fields: [Field], field: Field) -> Bool {
  any a in 0..@recording.calls.size {
    any b in 0..@recording.calls.size {
      @must_separate(a, b)
        and every other in fields { other == field or @recording.agree(other, a, b) }
    }
  }
}

// The set is made of candidates, and meets the goal.
pub spec fn Search.is_enough(self, fields: [Field]) -> Bool {
  @meets_goal(fields) and every field in fields { @candidates.has(field) }
}

pub spec fn Search.is_answer(self, fields: [Field]) -> Bool {
  @is_enough(fields) and every field in fields { @needs(fields, field) }
}

pub spec fn Search.hits_with(self, fields: [Field]) -> Int { @recording.hits_with(@fixed + fields) }

// All the hits of a set that meets the goal are counted, if only because it's safe.
pub spec fn Search.counts_all_hits(self) -> Bool {
  @counted is :all or every a in 0..@recording.calls.size {
    every b in 0..@recording.calls.size {
      @must_separate(a, b)
        or not (@recording.conflict_unless_purged(a, b) and @recording.joins_in_span(@fixed, a, b))
    }
  }
}

// No set that meets the goal and has these fields earns more than this.
pub spec fn Search.is_hit_limit(self, fields: [Field], limit: Int) -> Bool {
  not @counts_all_hits() or every goal: List<Field> {
    if @is_enough(goal) and has_all(goal, fields) { @hits_with(goal) <= limit }
  }
}

// No candidate that meets the goal alone earns more than this set.
pub spec fn Search.beats_singles(self, fields: [Field]) -> Bool {
  not @counts_all_hits() or every field in @candidates {
    if @meets_goal([field]) { @hits_with([field]) <= @hits_with(fields) }
  }
}
