// Tries each candidate alone. A field with many values can be the whole answer, and still wait
// behind countless sets of fields with few.

part of search

// Returns the answers that have just one field. That field has to resolve every conflict, so only
// the choices for one of them are tried.
fn Search.singles(self) -> List<Trial> {
  claim every answer in result { @is_answer(answer.fields) and @is_measured(answer) }
  claim every field in @candidates {
    if @meets_goal([field]) and not @meets_goal([]) { result.any(each => each.fields == [field]) }
  }

  var memo = @memo_of([])
  conflicts = @conflicts(proof_only([]), memo.groups)
  pair = @narrowest(conflicts, Set(), edit memo.choices) else return []
  var found = List<Trial>()
  choices = @choices(pair, Set())
  for at, field in choices {
    invariant every answer in found { @is_answer(answer.fields) and @is_measured(answer) }
    invariant every done in choices[..at] {
      if @meets_goal([done]) { found.any(each => each.fields == [done]) }
    }

    trial = @measure([field], Set(), @recording.split(memo.groups, field))
    if trial.conflicts == 0 { found.push(trial) }
  }

  found
}
