// Searches for small sets of fields that keep conflicting calls apart.
//
// Any answer has to include a field on which a given conflict's two calls disagree. So the search
// takes a set that still joins a conflict, and tries adding each such field in turn. Adding a field
// never earns more hits, so by always extending the set with the most, it finds the best one first.

import ./call { Field, differences }
import ./groups { Groups }
import ./labels { Labels }
import ./recording { Recording }

// How many of a set's conflicts are looked at to choose the one to resolve. It only affects speed.
const conflict_sample_size = 256

pub type ResultCount = Int where it >= 1

pub data Options {
  // The most answers that each search returns.
  max_results: ResultCount = 5,
  // How many sets of fields each search tries before it settles for what it has. A trial takes one
  // pass over the recording. There can be exponentially many sets, so there has to be a limit.
  max_trials: Size = 1000,
}

// How far a search got within max_trials. Its answers are valid however it ended.
pub type SearchEnd =
  // It didn't need more trials.
  | complete
  // The first answer is the best, but some runners-up may be missing.
  | best_only
  // There may be better answers than any that was found.
  | cut_short

pub fn least_complete(a: SearchEnd, b: SearchEnd) -> SearchEnd {
  if Int(a) > Int(b) { a } else { b }
}

pub data Answers<Item: Owned> { items: List<Item>, end: SearchEnd }

// Which hits a set is ranked by. A safe key only has hits among calls with equal results. Counting
// just those means that a field the results depend on costs nothing, so it's tried ahead of noise.
pub type CountedHits = all | among_equal_results

// The goal is a set of candidates that, with the fixed fields, keeps apart every conflict that all
// of the candidates together would.
pub type Search {
  recording: read Recording,
  fixed: List<Field>,
  candidates: Set<Field>,
  finest: Labels,
  counted: CountedHits,
}

// A set that has been tried. Sets with an excluded field are reached by way of another trial.
type Trial { fields: List<Field>, excluded: Set<Field>, hits: Size, conflicts: Size }

pub fn Search.new(
  recording: Recording,
  fixed: [Field],
  candidates: [Field],
  counted: CountedHits,
) -> Search {
  Search {
    recording,
    fixed,
    candidates: Set.of(candidates),
    finest: recording.labels(fixed + candidates),
    counted,
  }
}

// Returns at least one set that meets the goal, with the most hits first. No field can be left out
// of any of them. Sets with under half the hits of the best aren't looked for, since they're many
// and mostly keep calls apart by chance.
pub fn Search.run(self, options: Options) -> Answers<List<Field>> {
  var open = Heap<Trial>(), found = List<Trial>(), trials = 0, end: SearchEnd = :complete
  open.push(@try_set([]), ranks_above)
  while found.size < options.max_results and open.pop(ranks_above) is some(trial) {
    if found.any(answer => trial.hits * 2 < answer.hits) { break }
    if found.any(answer => answer.fields.all(field => trial.fields.has(field))) { continue }
    if trial.conflicts == 0 {
      found.push(@try_set(@without_needless(trial.fields, trial.fields)))
    } else if trials < options.max_trials {
      for next in @extensions(trial.fields, trial.excluded) {
        open.push(next, ranks_above)
        trials += 1
      }
    } else {
      end = if found.is_empty() { :cut_short } else { :best_only }
      if found.is_empty() { found.push(@finish_greedily(trial)) }
      break
    }
  }

  // Among sets with the same hits, one with fewer values is less likely to work only by chance.
  found.sort_by(
    answer => (-answer.hits, @recording.labels(answer.fields).count, answer.fields.size)
  )
  Answers { items: found.map(answer => answer.fields.sorted_by(field => field.sort_key())), end }
}

// Takes a set that meets the goal, and removes each optional field that it can do without.
pub fn Search.without_needless(self, fields: [Field], optional: [Field]) -> List<Field> {
  var kept = copy fields
  for field in optional {
    fewer = kept.filter(other => other != field)
    if @recording.separable_conflicts(@groups(fewer), @finest).is_empty() { kept = fewer }
  }

  kept
}

fn ranks_above(a: Trial, b: Trial) -> Bool { a.rank() < b.rank() }

fn Trial.rank(self) -> (Int, Int, Int) { (-@hits, @conflicts, @fields.size) }

fn Search.groups(self, fields: [Field]) -> Groups { @recording.groups(@fixed + fields) }

fn Search.try_set(self, fields: [Field]) -> Trial { @measure(fields, Set(), @groups(fields)) }

fn Search.measure(
  self,
  take fields: List<Field>,
  take excluded: Set<Field>,
  groups: Groups,
) -> Trial {
  Trial {
    fields,
    excluded,
    hits: match @counted {
      :all => @recording.hits(groups)
      :among_equal_results => @recording.hits(groups.split(@recording.results))
    },
    conflicts: @recording.separable_conflicts(groups, @finest).size,
  }
}

// Takes a set that doesn't meet the goal, and tries each way to resolve one of its conflicts.
fn Search.extensions(self, fields: [Field], excluded: Set<Field>) -> List<Trial> {
  groups = @groups(fields)
  var trials = List<Trial>(), tried = copy excluded
  for field in @fewest_choices(groups, excluded) {
    trials.push(@measure(fields + [field], tried, @recording.split(groups, field)))
    tried.add(field)
  }

  trials
}

// Returns the candidates that would resolve a conflict, for a conflict that has few of them.
fn Search.fewest_choices(self, groups: Groups, excluded: Set<Field>) -> List<Field> {
  conflicts = @recording.separable_conflicts(groups, @finest)
  samples = min(conflicts.size, conflict_sample_size)
  choices = List.filled_by(samples, sample => {
    pair = conflicts[sample * conflicts.size / samples]
    differences(@recording.call_at(pair.earlier), @recording.call_at(pair.later))
      .filter(field => @candidates.has(field) and not excluded.has(field))
  })

  choices.min_by(fields => fields.size) else panic("a set that misses the goal has a conflict")
}

// Keeps adding the most promising field, and never goes back to try another.
fn Search.finish_greedily(self, take start: Trial) -> Trial {
  var trial = start
  while trial.conflicts > 0 {
    trial = @extensions(trial.fields, Set()).min_by(next => next.rank())
      else panic("some candidate resolves each separable conflict")
  }

  @try_set(@without_needless(trial.fields, trial.fields))
}
