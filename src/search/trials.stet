// Measures one set of fields, by its hits and the conflicts that it still joins.

part of search

// A set that has been tried. Sets with an excluded field are reached by way of another trial.
type Trial { fields: List<Field>, excluded: Set<Field>, hits: Size, conflicts: Size }

fn ranks_above(a: Trial, b: Trial) -> Bool { a.rank() < b.rank() }

fn Trial.rank(self) -> (Int, Int, Int) { (-@hits, @conflicts, @fields.size) }

fn Search.try_set(self, fields: [Field]) -> Trial {
  proved require every field in fields { @candidates.has(field) }
  claim @is_measured(result) and result.fields == fields and result.excluded.is_empty()

  @measure(fields, Set(), @groups(fields))
}

fn Search.measure(
  self,
  take fields: List<Field>,
  take excluded: Set<Field>,
  groups: Groups,
) -> Trial {
  proved require @are_groups_of(groups, fields) and every field in fields { @candidates.has(field) }
  claim @is_measured(result) and result.fields == old fields
  claim identical(result.excluded, old excluded)

  conflicts = @conflicts(proof_only(fields), groups).size
  hits = match @counted {
    :all => @count_hits(proof_only(fields), groups)
    :among_equal_results => @count_hits(proof_only(fields), groups.split(@recording.results))
  }

  Trial { fields, excluded, hits, conflicts }
}

fn Search.groups(self, fields: [Field]) -> Groups {
  claim @are_groups_of(result, fields)

  @recording.groups_in_spans(@fixed + fields)
}

// Takes a set's groups, and returns some of the pairs that it has yet to keep apart.
fn Search.conflicts(self, fields: ProofOnly<List<Field>>, groups: Groups) -> List<PositionPair> {
  proved require @are_groups_of(groups, fields)
  claim result.is_empty() == @meets_goal(fields)
  claim every pair in result {
    @must_separate(pair.earlier, pair.later)
      and @recording.joins_in_span(fields, pair.earlier, pair.later)
  }

  pairs = @recording.separable_conflicts(groups, @finest)
  prove if pairs.first() is some(pair) {
    @must_separate(pair.earlier, pair.later)
      and @recording.joins_in_span(fields, pair.earlier, pair.later)
  }

  pairs
}

fn Search.count_hits(self, fields: ProofOnly<List<Field>>, groups: Groups) -> Size {
  proved require @are_counted_groups_of(groups, fields)
  claim result <= @hits_with(fields) and @is_hit_limit(fields, result)

  hits = @recording.hits(groups)
  proof @recording.finer_groups_earn_no_more(groups, @fixed + fields)
  prove every goal: List<Field> {
    if @counts_all_hits() and @is_enough(goal) and has_all(goal, fields) {
      @hits_with(goal) <= hits
    }
  } by {
    @goal_earns_no_more(groups, fields, goal)
  }

  hits
}
