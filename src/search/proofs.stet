// The search's lemmas, and the definitions that only its own proofs use.

part of search

spec fn Search.is_measured(self, trial: Trial) -> Bool {
  (trial.conflicts == 0) == @meets_goal(trial.fields)
    and (every field in trial.fields { @candidates.has(field) })
    and trial.hits <= @hits_with(trial.fields)
    and @is_hit_limit(trial.fields, trial.hits)
}

// The goal set can be reached by adding fields that aren't excluded.
spec fn leads_to(fields: [Field], excluded: Set<Field>, goal: [Field]) -> Bool {
  (every field in fields { goal.has(field) }) and every field in goal { not excluded.has(field) }
}

spec fn any_leads_to(trials: [Trial], goal: [Field]) -> Bool {
  any trial in trials { leads_to(trial.fields, trial.excluded, goal) }
}

proof fn Search.still_needs(self, fields: [Field], fewer: [Field], field: Field) {
  claim if has_all(fields, fewer) and @needs(fields, field) { @needs(fewer, field) }
}

pub proof fn Search.misses_goal_without(self, fields: [Field], field: Field, fewer: [Field]) {
  require @needs(fields, field), has_all(fields, fewer), not fewer.has(field)
  claim not @meets_goal(fewer)
}

spec fn Search.are_groups_of(self, groups: Groups, fields: [Field]) -> Bool {
  groups.item_count == @recording.calls.size and every a in 0..groups.item_count {
    every b in 0..groups.item_count {
      groups.joins(a, b)
        == (@recording.joins_in_span(@fixed, a, b) and @recording.joins_in_span(fields, a, b))
    }
  }
}

spec fn Search.are_counted_groups_of(self, groups: Groups, fields: [Field]) -> Bool {
  groups.item_count == @recording.calls.size and every a, a_result in @recording.results.of {
    every b, b_result in @recording.results.of {
      groups.joins(a, b)
        == (@recording.joins_in_span(@fixed, a, b)
          and @recording.joins_in_span(fields, a, b)
          and (@counted is :all or a_result == b_result))
    }
  }
}

proof fn Search.goal_earns_no_more(self, groups: Groups, fields: [Field], goal: [Field]) {
  require @are_counted_groups_of(groups, fields),
    @counts_all_hits(),
    @meets_goal(goal),
    has_all(goal, fields)
  claim @hits_with(goal) <= @recording.timeline().hits(groups.classes)

  @recording.coarser_groups_earn_no_less(groups, @fixed + goal)
}

spec fn adds_one(longer: [Field], fields: [Field]) -> Bool {
  longer.last() is some(added) and longer == fields + [added] and not fields.has(added)
}

proof fn Search.separates_with_a_field(self, goal: [Field], a: Int, b: Int) {
  require @is_enough(goal), @must_separate(a, b)
  claim any field in goal { @candidates.has(field) and not @recording.agree(field, a, b) }
}

proof fn one_more_is_counted(all: [Field], fields: [Field], longer: [Field]) {
  require adds_one(longer, fields), has_all(all, longer)
  claim all.count(field => fields.has(field)) < all.count(field => longer.has(field))
}
