// Finds some answer for a search that has used its trials and has none.

part of search

// How many fields a greedy search adds one at a time, before it adds all the local ones at once.
const max_careful_steps = 32

// Makes an answer of a set that doesn't meet the goal yet. It may need too many local fields to
// give each a step of its own.
fn Search.finish_greedily(self, start: [Field], edit memo: Memo) -> Trial {
  proved require @are_groups_of(memo.groups, memo.fields)
  proved require every field in start { @candidates.has(field) }
  claim @is_answer(result.fields) and @is_measured(result)

  var fields = @extend_greedily(start, max_careful_steps, edit memo)
  if not @conflicts(proof_only(fields), @groups(fields)).is_empty() {
    local = without(@candidates.keys(), fields).filter(field => @recording.is_local(field))
    fields = @extend_greedily(fields + local, @candidates.size, edit memo)
  }

  @trim(fields)
}

// Keeps adding the most promising field, and never goes back to try another.
fn Search.extend_greedily(self, start: [Field], max_steps: Size, edit memo: Memo) -> List<Field> {
  proved require every field in start { @candidates.has(field) }
  proved require @are_groups_of(memo.groups, memo.fields)
  claim @are_groups_of(memo.groups, memo.fields)
  claim every field in result { @candidates.has(field) }
  claim if max_steps >= @candidates.size { @meets_goal(result) }

  spec all = @candidates.keys()
  prove @is_enough(all) and every field in @candidates { all.has(field) }
  var fields = copy start
  for added in 0..max_steps {
    invariant every field in fields { @candidates.has(field) }
    invariant @are_groups_of(memo.groups, memo.fields)
    invariant all.count(field => fields.has(field)) >= added

    trials = @extensions(fields, Set(), edit memo)
    prove @meets_goal(fields) or any_leads_to(trials, all)
    best = trials.min_by(trial => trial.rank()) else break
    proof one_more_is_counted(all, fields, best.fields)
    fields = best.fields
  }

  fields
}
