// Searches for small sets of fields that keep conflicting calls apart.
//
// Any answer has to include a field on which a given conflict's two calls disagree. So the search
// takes a set that still joins a conflict, and tries adding each such field in turn. Adding a field
// never earns more hits, so by always extending the set with the most, it finds the best one first.

import ./call { Field, among, differ_in_another, differences, in_order, without }
import ./groups { Groups }
import ./labels { Labels }
import ./limits { SearchEnd }
import ./recording { PositionPair, Recording }
import ./rules { has_all }

part search/extensions, search/goal, search/greedy, search/proofs, search/ranking
part search/singles, search/trials, search/trimming

// A search that has used its trials still takes the answers that are next in line. But ranking one
// can cost a pass for each candidate, and thousands can tie. So it stops at about this many passes,
// once it has enough answers for a report of the usual length.
const max_late_passes = 1000
const min_late_answers = 5

pub data Answers<Item: Owned> { items: List<Item>, end: SearchEnd }

// Which hits a set is ranked by. A safe key only has hits among calls with equal results. Counting
// just those means that a field the results depend on costs nothing, so it's tried ahead of noise.
pub type CountedHits = all | among_equal_results

// The goal is a set of candidates that, with the fixed fields, keeps apart every conflict that all
// of the candidates together would.
pub type Search {
  pub readonly recording: read Recording,
  pub readonly fixed: List<Field>,
  pub readonly candidates: Set<Field>,
  finest: Labels,
  pub readonly counted: CountedHits,
}
  claim @finest.of.size == @recording.calls.size
  claim every a in 0..@finest.of.size {
    every b in 0..@finest.of.size {
      (@finest.of[a] == @finest.of[b])
        == (@recording.joins_in_span(@fixed, a, b)
          and every field in @candidates { @recording.agree(field, a, b) })
    }
  }

pub fn Search.new(
  recording: Recording,
  fixed: [Field],
  candidates: [Field],
  counted: CountedHits,
) -> Search {
  from recording
  claim identical(result.recording, recording)
    and result.fixed == fixed
    and result.counted == counted
  claim every field: Field { result.candidates.has(field) == candidates.has(field) }

  Search {
    recording,
    fixed,
    candidates: Set.of(candidates),
    finest: recording.labels_in_spans(fixed + candidates),
    counted,
  }
}

// Returns at least one set that meets the goal, with the most hits first. No field can be left out
// of any of them. Sets with under half the hits of the best aren't looked for, since they're many
// and mostly keep calls apart by chance. If it tries singles, each candidate is tried alone even
// when there are no trials left.
//
// It isn't told of max_results. Ties can only be ranked once they're all found, so stopping there
// would change which comes first.
pub fn Search.run(self, max_trials: Size, tries_singles: Bool = false) -> Answers<List<Field>> {
  claim result.items.size > 0 and every fields in result.items { @is_answer(fields) }
  claim if result.end is not :cut_short { @is_hit_limit([], @hits_with(result.items[0])) }
  claim if tries_singles { @beats_singles(result.items[0]) }

  Answers { items, end } = @explore(max_trials)
  found = if tries_singles and end is not :complete { @with_singles(items) } else { items }
  ranked = @ranked(found)
  prove if tries_singles and end is not :complete { @beats_singles(ranked[0]) } by {
    @best_beats_singles(found, ranked[0])
  }

  Answers { items: ranked, end }
}

fn Search.explore(self, max_trials: Size) -> Answers<Trial> {
  claim result.items.size > 0
  claim every answer in result.items { @is_answer(answer.fields) and @is_measured(answer) }
  claim if result.end is not :cut_short { @is_hit_limit([], result.items[0].hits) }

  var open = Heap<Trial>(), found = List<Trial>(), trials = 0, end: SearchEnd = :complete
  max_late_answers = max(min_late_answers, max_late_passes / max(@candidates.size, 1))
  var memo = @memo_of([])
  open.push(@measure([], Set(), memo.groups), ranks_above)
  prove @is_enough(@candidates.keys())
  while open.pop(ranks_above) is some(trial) {
    invariant every each in open.items() { @is_measured(each) }
    invariant @are_groups_of(memo.groups, memo.fields)
    invariant is_heap(open.items(), ranks_above)
    invariant every answer in found { @is_answer(answer.fields) and @is_measured(answer) }
    invariant if found.first() is some(best) { @is_hit_limit([], best.hits) }
    invariant if found.is_empty() {
      every goal: List<Field> { not @is_enough(goal) or any_leads_to(open.items(), goal) }
    }

    decreases (max(max_trials - trials, 0), open.size)

    if found.any(answer => trial.hits * 2 < answer.hits) { break }
    if found.any(answer => answer.fields.all(field => trial.fields.has(field))) { continue }
    has_trials_left = trials < max_trials
    if trial.conflicts == 0 and (has_trials_left or found.size < max_late_answers) {
      prove if found.is_empty() { @is_hit_limit([], trial.hits) }
      found.push(@trim(trial.fields))
      if has_trials_left { trials += trial.fields.size }  // It's tried without each of its fields.
    } else if has_trials_left {
      more = @extensions(trial.fields, trial.excluded, edit memo)
      trials += more.size
      push_all(edit open, more)
    } else {
      end = if found.is_empty() { :cut_short } else { :best_only }
      if found.is_empty() { found.push(@finish_greedily(trial.fields, edit memo)) }
      break
    }
  }

  Answers { items: found, end }
}

fn push_all(edit open: Heap<Trial>, take trials: List<Trial>) {
  claim open.size == old open.size + old trials.size
  claim is_permutation(open.items(), (old open).items() + old trials)
  claim if is_heap((old open).items(), ranks_above) { is_heap(open.items(), ranks_above) }

  for at, trial in take trials {
    invariant is_permutation(open.items(), (old open).items() + (old trials)[..at])

    open.push(trial, ranks_above)
  }
}
