// Tries each candidate alone. A field with many values can be the whole answer, and still wait
// behind countless sets of fields with few.

part of search

// Adds the answers with one field to those that were found.
fn Search.with_singles(self, found: [Trial]) -> List<Trial> {
  proved require every answer in found { @is_answer(answer.fields) and @is_measured(answer) }
  claim every answer in result { @is_answer(answer.fields) and @is_measured(answer) }
  claim found.is_prefix_of(result) and @has_singles(result)

  found + @singles().filter(single => not found.any(each => each.fields == single.fields))
}

// Returns the answers that have just one field. That field has to resolve every conflict, so only
// the choices for one of them are tried.
fn Search.singles(self) -> List<Trial> {
  claim every answer in result { @is_answer(answer.fields) and @is_measured(answer) }
  claim @has_singles(result)

  var memo = @memo_of([])
  conflicts = @conflicts(proof_only([]), memo.groups)
  pair = @narrowest(conflicts, Set(), edit memo.choices) else return []
  var found = List<Trial>()
  choices = @choices(pair, Set())
  for at, field in choices {
    invariant every answer in found { @is_answer(answer.fields) and @is_measured(answer) }
    invariant every done in choices[..at] {
      if @meets_goal([done]) { found.any(each => each.fields == [done]) }
    }

    trial = @measure([field], Set(), @recording.split(memo.groups, field))
    if trial.conflicts == 0 { found.push(trial) }
  }

  found
}

// They include each candidate that meets the goal alone, unless the goal needs no field at all.
spec fn Search.has_singles(self, found: [Trial]) -> Bool {
  every field in @candidates {
    if @meets_goal([field]) and not @meets_goal([]) { found.any(each => each.fields == [field]) }
  }
}

proof fn Search.best_beats_singles(self, found: [Trial], best: [Field]) {
  require @has_singles(found), @is_answer(best)
  require every answer in found { @is_measured(answer) and answer.hits <= @hits_with(best) }
  claim @beats_singles(best)

  prove every field in @candidates {
    if @counts_all_hits() and @meets_goal([field]) { @hits_with([field]) <= @hits_with(best) }
  } by {
    if @meets_goal([]) {
      prove if best.size > 0 { @needs(best, best[0]) }
      @recording.more_fields_earn_no_more(@fixed + [field], @fixed + best)
    } else {
      prove any each in found { each.fields == [field] }
    }
  }
}
