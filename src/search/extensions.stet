// Takes a set that still joins a conflict, and tries adding each field that would resolve it.

part of search

// How many of a set's conflicts are looked at to choose the one to resolve. It only affects speed.
const conflict_sample_size = 256

// A set with more fields than this is grouped from the last one, if it extends that. A smaller one
// is cheap to group afresh, which settles ties the same way whatever was tried before it.
const max_fresh_size = 32

// What a search keeps from one extension to the next, so that a step costs no more as a set grows.
type Memo {
  // The set that was extended last, and its groups.
  fields: List<Field>,
  groups: Groups,
  // The candidates that would resolve each conflict that has been looked at.
  choices: Map<PositionPair, List<Field>> = Map(),
}

fn Search.memo_of(self, fields: [Field]) -> Memo {
  claim @are_groups_of(result.groups, fields) and result.fields == fields

  Memo { fields, groups: @groups(fields) }
}

fn Search.move_to(self, fields: [Field], edit memo: Memo) {
  proved require @are_groups_of(memo.groups, memo.fields)
  claim @are_groups_of(memo.groups, fields) and memo.fields == fields

  if fields == memo.fields { return }
  if fields.size > max_fresh_size and fields[..fields.size - 1] == memo.fields {
    prove fields == memo.fields + [fields[fields.size - 1]]
    memo.groups = @recording.split(memo.groups, fields[fields.size - 1])
  } else {
    memo.groups = @groups(fields)
  }

  memo.fields = fields
}

// Tries each way to resolve one of a set's conflicts. There's none if it meets the goal.
fn Search.extensions(self, fields: [Field], excluded: Set<Field>, edit memo: Memo) -> List<Trial> {
  proved require every field in fields { @candidates.has(field) }
  proved require @are_groups_of(memo.groups, memo.fields)
  claim @are_groups_of(memo.groups, memo.fields)
  claim every trial in result { @is_measured(trial) and adds_one(trial.fields, fields) }
  claim every goal: List<Field> {
    if not @meets_goal(fields) and @is_enough(goal) and leads_to(fields, excluded, goal) {
      any_leads_to(result, goal)
    }
  }

  @move_to(fields, edit memo)
  var trials = List<Trial>(), tried = copy excluded
  conflicts = @conflicts(proof_only(fields), memo.groups)
  pair = @narrowest(conflicts, excluded, edit memo.choices) else return []
  choices = @choices(pair, excluded)
  prove every field in choices { not fields.has(field) }
  for at, field in choices {
    invariant every each in choices[..at] { tried.has(each) }
    invariant every each in excluded { tried.has(each) }
    invariant every goal: List<Field> {
      if leads_to(fields, excluded, goal) {
        leads_to(fields, tried, goal) or any_leads_to(trials, goal)
      }
    }

    trials.push(@measure(fields + [field], tried, @recording.split(memo.groups, field)))
    tried.add(field)
  }

  prove every goal: List<Field> {
    if @is_enough(goal) { not leads_to(fields, tried, goal) }
  } by {
    @separates_with_a_field(goal, pair.earlier, pair.later)
  }

  trials
}

// Returns a conflict that few candidates would resolve.
fn Search.narrowest(
  self,
  conflicts: [PositionPair],
  excluded: Set<Field>,
  edit known: Map<PositionPair, List<Field>>,
) -> PositionPair? {
  proved require every pair in conflicts { @must_separate(pair.earlier, pair.later) }
  claim if result is some(pair) { conflicts.has(pair) } else { conflicts.is_empty() }

  samples = min(conflicts.size, conflict_sample_size)
  var sampled = List<(PositionPair, Size)>()
  for sample in 0..samples {
    invariant sampled.size == sample and every each in sampled { conflicts.has(each.0) }

    pair = conflicts[sample * conflicts.size / samples]
    choices = known.get_or_insert_by(pair, () => @choices(pair, Set()))
    sampled.push((pair, choices.count(field => not excluded.has(field))))
  }

  sampled.min_by(each => each.1).map(each => each.0)
}

// Returns the candidates that would resolve a conflict.
fn Search.choices(self, pair: PositionPair, excluded: Set<Field>) -> List<Field> {
  proved require @must_separate(pair.earlier, pair.later)
  claim every field in result {
    @candidates.has(field) and not @recording.agree(field, pair.earlier, pair.later)
  }

  claim every field in @candidates {
    result.has(field) or excluded.has(field) or @recording.agree(field, pair.earlier, pair.later)
  }

  differences(@recording.call_at(pair.earlier), @recording.call_at(pair.later))
    .filter(field => @candidates.has(field) and not excluded.has(field))
}
