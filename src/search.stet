// Searches for small sets of fields that keep conflicting calls apart.
//
// Any answer has to include a field on which a given conflict's two calls disagree. So the search
// takes a set that still joins a conflict, and tries adding each such field in turn. Adding a field
// never earns more hits, so by always extending the set with the most, it finds the best one first.

import ./call { Field, among, differ_in_another, differences, in_order, without }
import ./groups { Groups }
import ./labels { Labels }
import ./limits { SearchEnd }
import ./recording { PositionPair, Recording }
import ./rules { has_all }

part search/proofs, search/trimming

// How many of a set's conflicts are looked at to choose the one to resolve. It only affects speed.
const conflict_sample_size = 256

// How many fields a greedy search adds one at a time, before it adds all the local ones at once.
const max_careful_steps = 32

// A set with more fields than this is grouped from the last one, if it extends that. A smaller one
// is cheap to group afresh, which settles ties the same way whatever was tried before it.
const max_fresh_size = 32

// A search that has used its trials still takes the answers that are next in line. But ranking one
// can cost a pass for each candidate, and thousands can tie. So it stops at about this many passes,
// once it has enough answers for a report of the usual length.
const max_late_passes = 1000
const min_late_answers = 5

pub data Answers<Item: Owned> { items: List<Item>, end: SearchEnd }

// Which hits a set is ranked by. A safe key only has hits among calls with equal results. Counting
// just those means that a field the results depend on costs nothing, so it's tried ahead of noise.
pub type CountedHits = all | among_equal_results

// The goal is a set of candidates that, with the fixed fields, keeps apart every conflict that all
// of the candidates together would.
pub type Search {
  pub readonly recording: read Recording,
  pub readonly fixed: List<Field>,
  pub readonly candidates: Set<Field>,
  finest: Labels,
  pub readonly counted: CountedHits,
}
  claim @finest.of.size == @recording.calls.size
  claim every a in 0..@finest.of.size {
    every b in 0..@finest.of.size {
      (@finest.of[a] == @finest.of[b])
        == (@recording.joins_in_span(@fixed, a, b)
          and every field in @candidates { @recording.agree(field, a, b) })
    }
  }

// A set that has been tried. Sets with an excluded field are reached by way of another trial.
type Trial { fields: List<Field>, excluded: Set<Field>, hits: Size, conflicts: Size }

// What a search keeps from one extension to the next, so that a step costs no more as a set grows.
type Memo {
  // The set that was extended last, and its groups.
  fields: List<Field>,
  groups: Groups,
  // The candidates that would resolve each conflict that has been looked at.
  choices: Map<PositionPair, List<Field>> = Map(),
}

pub fn Search.new(
  recording: Recording,
  fixed: [Field],
  candidates: [Field],
  counted: CountedHits,
) -> Search {
  from recording
  claim identical(result.recording, recording)
    and result.fixed == fixed
    and result.counted == counted
  claim every field: Field { result.candidates.has(field) == candidates.has(field) }

  Search {
    recording,
    fixed,
    candidates: Set.of(candidates),
    finest: recording.labels_in_spans(fixed + candidates),
    counted,
  }
}

// The calls at these positions conflict, the fixed fields join them, and some candidate doesn't.
pub spec fn Search.must_separate(self, a: Int, b: Int) -> Bool {
  @recording.conflict_unless_purged(a, b)
    and @recording.joins_in_span(@fixed, a, b)
    and any field in @candidates { not @recording.agree(field, a, b) }
}

pub spec fn Search.meets_goal(self, fields: [Field]) -> Bool {
  every a in 0..@recording.calls.size {
    every b in 0..@recording.calls.size {
      not (@must_separate(a, b) and @recording.joins_in_span(fields, a, b))
    }
  }
}

// The set would miss the goal without this field.
pub spec fn Search.needs(self, fields: [Field], field: Field) -> Bool {
  any a in 0..@recording.calls.size {
    any b in 0..@recording.calls.size {
      @must_separate(a, b)
        and every other in fields { other == field or @recording.agree(other, a, b) }
    }
  }
}

// The set is made of candidates, and meets the goal.
pub spec fn Search.is_enough(self, fields: [Field]) -> Bool {
  @meets_goal(fields) and every field in fields { @candidates.has(field) }
}

pub spec fn Search.is_answer(self, fields: [Field]) -> Bool {
  @is_enough(fields) and every field in fields { @needs(fields, field) }
}

pub spec fn Search.hits_with(self, fields: [Field]) -> Int { @recording.hits_with(@fixed + fields) }

// All the hits of a set that meets the goal are counted, if only because it's safe.
pub spec fn Search.counts_all_hits(self) -> Bool {
  @counted is :all or every a in 0..@recording.calls.size {
    every b in 0..@recording.calls.size {
      @must_separate(a, b)
        or not (@recording.conflict_unless_purged(a, b) and @recording.joins_in_span(@fixed, a, b))
    }
  }
}

// No set that meets the goal and has these fields earns more than this.
pub spec fn Search.is_hit_limit(self, fields: [Field], limit: Int) -> Bool {
  not @counts_all_hits() or every goal: List<Field> {
    if @is_enough(goal) and has_all(goal, fields) { @hits_with(goal) <= limit }
  }
}

// No candidate that meets the goal alone earns more than this set.
pub spec fn Search.beats_singles(self, fields: [Field]) -> Bool {
  not @counts_all_hits() or every field in @candidates {
    if @meets_goal([field]) { @hits_with([field]) <= @hits_with(fields) }
  }
}

// Returns at least one set that meets the goal, with the most hits first. No field can be left out
// of any of them. Sets with under half the hits of the best aren't looked for, since they're many
// and mostly keep calls apart by chance.
//
// It isn't told of max_results. Ties can only be ranked once they're all found, so stopping there
// would change which comes first.
pub fn Search.run(self, max_trials: Size) -> Answers<List<Field>> {
  claim result.items.size > 0 and every fields in result.items { @is_answer(fields) }
  claim if result.end is not :cut_short { @is_hit_limit([], @hits_with(result.items[0])) }

  found = @explore(max_trials)
  Answers { items: @ranked(found.items), end: found.end }
}

// The same, but it tries each candidate alone even if there are no trials left. A field with many
// values can be the whole answer, and still wait behind countless sets of fields with few.
pub fn Search.run_with_singles(self, max_trials: Size) -> Answers<List<Field>> {
  claim result.items.size > 0 and every fields in result.items { @is_answer(fields) }
  claim @beats_singles(result.items[0])

  found = @explore(max_trials)
  if found.end is :complete {
    return Answers { items: @ranked(found.items), end: :complete }
  }

  singles = @singles()
  all = found.items
    + singles.filter(single => not found.items.any(each => each.fields == single.fields))
  items = @ranked(all)
  prove every field in @candidates {
    if @counts_all_hits() and @meets_goal([field]) { @hits_with([field]) <= @hits_with(items[0]) }
  } by {
    if @meets_goal([]) {
      prove if items[0].size > 0 { @needs(items[0], items[0][0]) }
      @recording.more_fields_earn_no_more(@fixed + [field], @fixed + items[0])
    } else {
      prove any each in all { each.fields == [field] }
    }
  }

  Answers { items, end: found.end }
}

fn Search.explore(self, max_trials: Size) -> Answers<Trial> {
  claim result.items.size > 0
  claim every answer in result.items { @is_answer(answer.fields) and @is_measured(answer) }
  claim if result.end is not :cut_short { @is_hit_limit([], result.items[0].hits) }

  var open = Heap<Trial>(), found = List<Trial>(), trials = 0, end: SearchEnd = :complete
  max_late_answers = max(min_late_answers, max_late_passes / max(@candidates.size, 1))
  var memo = @memo_of([])
  open.push(@measure([], Set(), memo.groups), ranks_above)
  prove @is_enough(@candidates.keys())
  while open.pop(ranks_above) is some(trial) {
    invariant every each in open.items() { @is_measured(each) }
    invariant @are_groups_of(memo.groups, memo.fields)
    invariant is_heap(open.items(), ranks_above)
    invariant every answer in found { @is_answer(answer.fields) and @is_measured(answer) }
    invariant if found.first() is some(best) { @is_hit_limit([], best.hits) }
    invariant if found.is_empty() {
      every goal: List<Field> { not @is_enough(goal) or any_leads_to(open.items(), goal) }
    }

    decreases (max(max_trials - trials, 0), open.size)

    if found.any(answer => trial.hits * 2 < answer.hits) { break }
    if found.any(answer => answer.fields.all(field => trial.fields.has(field))) { continue }
    has_trials_left = trials < max_trials
    if trial.conflicts == 0 and (has_trials_left or found.size < max_late_answers) {
      prove if found.is_empty() { @is_hit_limit([], trial.hits) }
      found.push(@trim(trial.fields))
      if has_trials_left { trials += trial.fields.size }  // It's tried without each of its fields.
    } else if has_trials_left {
      more = @extensions(trial.fields, trial.excluded, edit memo)
      trials += more.size
      push_all(edit open, more)
    } else {
      end = if found.is_empty() { :cut_short } else { :best_only }
      if found.is_empty() { found.push(@finish_greedily(trial.fields, edit memo)) }
      break
    }
  }

  Answers { items: found, end }
}

// Returns the answers that have just one field. That field has to resolve every conflict, so only
// the choices for one of them are tried.
fn Search.singles(self) -> List<Trial> {
  claim every answer in result { @is_answer(answer.fields) and @is_measured(answer) }
  claim every field in @candidates {
    if @meets_goal([field]) and not @meets_goal([]) { result.any(each => each.fields == [field]) }
  }

  var memo = @memo_of([])
  conflicts = @conflicts(proof_only([]), memo.groups)
  pair = @narrowest(conflicts, Set(), edit memo.choices) else return []
  var found = List<Trial>()
  choices = @choices(pair, Set())
  for at, field in choices {
    invariant every answer in found { @is_answer(answer.fields) and @is_measured(answer) }
    invariant every done in choices[..at] {
      if @meets_goal([done]) { found.any(each => each.fields == [done]) }
    }

    trial = @measure([field], Set(), @recording.split(memo.groups, field))
    if trial.conflicts == 0 { found.push(trial) }
  }

  found
}

// Puts the answers in order, and leaves out those with under half the hits of the best.
fn Search.ranked(self, found: [Trial]) -> List<List<Field>> {
  proved require found.size > 0
  proved require every answer in found { @is_answer(answer.fields) and @is_measured(answer) }
  claim result.size > 0 and every fields in result { @is_answer(fields) }
  claim every answer in found { answer.hits <= @hits_with(result[0]) }

  // Among sets with the same hits, one with fewer values is less likely to work only by chance.
  sorted = found.sorted_by(
    answer => (
      -answer.hits,
      @recording.labels_across_purges(answer.fields).count,
      answer.fields.size,
    )
  )
  close = sorted.filter(answer => answer.hits * 2 >= sorted[0].hits)
  close.map(answer => @listed(answer.fields))
}

fn Search.listed(self, fields: [Field]) -> List<Field> {
  claim if @is_answer(fields) { @is_answer(result) }
  claim @hits_with(fields) <= @hits_with(result)

  sorted = in_order(fields)
  proof @recording.more_fields_earn_no_more(@fixed + fields, @fixed + sorted)
  prove every field in sorted { not @needs(fields, field) or @needs(sorted, field) } by {
    @still_needs(fields, sorted, field)
  }

  sorted
}

fn push_all(edit open: Heap<Trial>, take trials: List<Trial>) {
  claim open.size == old open.size + old trials.size
  claim is_permutation(open.items(), (old open).items() + old trials)
  claim if is_heap((old open).items(), ranks_above) { is_heap(open.items(), ranks_above) }

  for at, trial in take trials {
    invariant is_permutation(open.items(), (old open).items() + (old trials)[..at])

    open.push(trial, ranks_above)
  }
}

fn ranks_above(a: Trial, b: Trial) -> Bool { a.rank() < b.rank() }

fn Trial.rank(self) -> (Int, Int, Int) { (-@hits, @conflicts, @fields.size) }

fn Search.groups(self, fields: [Field]) -> Groups {
  claim @are_groups_of(result, fields)

  @recording.groups_in_spans(@fixed + fields)
}

fn Search.memo_of(self, fields: [Field]) -> Memo {
  claim @are_groups_of(result.groups, fields) and result.fields == fields

  Memo { fields, groups: @groups(fields) }
}

fn Search.move_to(self, fields: [Field], edit memo: Memo) {
  proved require @are_groups_of(memo.groups, memo.fields)
  claim @are_groups_of(memo.groups, fields) and memo.fields == fields

  if fields == memo.fields { return }
  if fields.size > max_fresh_size and fields[..fields.size - 1] == memo.fields {
    prove fields == memo.fields + [fields[fields.size - 1]]
    memo.groups = @recording.split(memo.groups, fields[fields.size - 1])
  } else {
    memo.groups = @groups(fields)
  }

  memo.fields = fields
}

// Takes a set's groups, and returns some of the pairs that it has yet to keep apart.
fn Search.conflicts(self, fields: ProofOnly<List<Field>>, groups: Groups) -> List<PositionPair> {
  proved require @are_groups_of(groups, fields)
  claim result.is_empty() == @meets_goal(fields)
  claim every pair in result {
    @must_separate(pair.earlier, pair.later)
      and @recording.joins_in_span(fields, pair.earlier, pair.later)
  }

  pairs = @recording.separable_conflicts(groups, @finest)
  prove if pairs.first() is some(pair) {
    @must_separate(pair.earlier, pair.later)
      and @recording.joins_in_span(fields, pair.earlier, pair.later)
  }

  pairs
}

fn Search.try_set(self, fields: [Field]) -> Trial {
  proved require every field in fields { @candidates.has(field) }
  claim @is_measured(result) and result.fields == fields and result.excluded.is_empty()

  @measure(fields, Set(), @groups(fields))
}

fn Search.measure(
  self,
  take fields: List<Field>,
  take excluded: Set<Field>,
  groups: Groups,
) -> Trial {
  proved require @are_groups_of(groups, fields) and every field in fields { @candidates.has(field) }
  claim @is_measured(result) and result.fields == old fields
  claim identical(result.excluded, old excluded)

  conflicts = @conflicts(proof_only(fields), groups).size
  hits = match @counted {
    :all => @count_hits(proof_only(fields), groups)
    :among_equal_results => @count_hits(proof_only(fields), groups.split(@recording.results))
  }

  Trial { fields, excluded, hits, conflicts }
}

fn Search.count_hits(self, fields: ProofOnly<List<Field>>, groups: Groups) -> Size {
  proved require @are_counted_groups_of(groups, fields)
  claim result <= @hits_with(fields) and @is_hit_limit(fields, result)

  hits = @recording.hits(groups)
  proof @recording.finer_groups_earn_no_more(groups, @fixed + fields)
  prove every goal: List<Field> {
    if @counts_all_hits() and @is_enough(goal) and has_all(goal, fields) {
      @hits_with(goal) <= hits
    }
  } by {
    @goal_earns_no_more(groups, fields, goal)
  }

  hits
}

// Tries each way to resolve one of a set's conflicts. There's none if it meets the goal.
fn Search.extensions(self, fields: [Field], excluded: Set<Field>, edit memo: Memo) -> List<Trial> {
  proved require every field in fields { @candidates.has(field) }
  proved require @are_groups_of(memo.groups, memo.fields)
  claim @are_groups_of(memo.groups, memo.fields)
  claim every trial in result { @is_measured(trial) and adds_one(trial.fields, fields) }
  claim every goal: List<Field> {
    if not @meets_goal(fields) and @is_enough(goal) and leads_to(fields, excluded, goal) {
      any_leads_to(result, goal)
    }
  }

  @move_to(fields, edit memo)
  var trials = List<Trial>(), tried = copy excluded
  conflicts = @conflicts(proof_only(fields), memo.groups)
  pair = @narrowest(conflicts, excluded, edit memo.choices) else return []
  choices = @choices(pair, excluded)
  prove every field in choices { not fields.has(field) }
  for at, field in choices {
    invariant every each in choices[..at] { tried.has(each) }
    invariant every each in excluded { tried.has(each) }
    invariant every goal: List<Field> {
      if leads_to(fields, excluded, goal) {
        leads_to(fields, tried, goal) or any_leads_to(trials, goal)
      }
    }

    trials.push(@measure(fields + [field], tried, @recording.split(memo.groups, field)))
    tried.add(field)
  }

  prove every goal: List<Field> {
    if @is_enough(goal) { not leads_to(fields, tried, goal) }
  } by {
    @separates_with_a_field(goal, pair.earlier, pair.later)
  }

  trials
}

// Returns a conflict that few candidates would resolve.
fn Search.narrowest(
  self,
  conflicts: [PositionPair],
  excluded: Set<Field>,
  edit known: Map<PositionPair, List<Field>>,
) -> PositionPair? {
  proved require every pair in conflicts { @must_separate(pair.earlier, pair.later) }
  claim if result is some(pair) { conflicts.has(pair) } else { conflicts.is_empty() }

  samples = min(conflicts.size, conflict_sample_size)
  var sampled = List<(PositionPair, Size)>()
  for sample in 0..samples {
    invariant sampled.size == sample and every each in sampled { conflicts.has(each.0) }

    pair = conflicts[sample * conflicts.size / samples]
    choices = known.get_or_insert_by(pair, () => @choices(pair, Set()))
    sampled.push((pair, choices.count(field => not excluded.has(field))))
  }

  sampled.min_by(each => each.1).map(each => each.0)
}

// Returns the candidates that would resolve a conflict.
fn Search.choices(self, pair: PositionPair, excluded: Set<Field>) -> List<Field> {
  proved require @must_separate(pair.earlier, pair.later)
  claim every field in result {
    @candidates.has(field) and not @recording.agree(field, pair.earlier, pair.later)
  }

  claim every field in @candidates {
    result.has(field) or excluded.has(field) or @recording.agree(field, pair.earlier, pair.later)
  }

  differences(@recording.call_at(pair.earlier), @recording.call_at(pair.later))
    .filter(field => @candidates.has(field) and not excluded.has(field))
}

// Makes an answer of a set that doesn't meet the goal yet. It may need too many local fields to
// give each a step of its own.
fn Search.finish_greedily(self, start: [Field], edit memo: Memo) -> Trial {
  proved require @are_groups_of(memo.groups, memo.fields)
  proved require every field in start { @candidates.has(field) }
  claim @is_answer(result.fields) and @is_measured(result)

  var fields = @extend_greedily(start, max_careful_steps, edit memo)
  if not @conflicts(proof_only(fields), @groups(fields)).is_empty() {
    local = without(@candidates.keys(), fields).filter(field => @recording.is_local(field))
    fields = @extend_greedily(fields + local, @candidates.size, edit memo)
  }

  @trim(fields)
}

// Keeps adding the most promising field, and never goes back to try another.
fn Search.extend_greedily(self, start: [Field], max_steps: Size, edit memo: Memo) -> List<Field> {
  proved require every field in start { @candidates.has(field) }
  proved require @are_groups_of(memo.groups, memo.fields)
  claim @are_groups_of(memo.groups, memo.fields)
  claim every field in result { @candidates.has(field) }
  claim if max_steps >= @candidates.size { @meets_goal(result) }

  spec all = @candidates.keys()
  prove @is_enough(all) and every field in @candidates { all.has(field) }
  var fields = copy start
  for added in 0..max_steps {
    invariant every field in fields { @candidates.has(field) }
    invariant @are_groups_of(memo.groups, memo.fields)
    invariant all.count(field => fields.has(field)) >= added

    trials = @extensions(fields, Set(), edit memo)
    prove @meets_goal(fields) or any_leads_to(trials, all)
    best = trials.min_by(trial => trial.rank()) else break
    proof one_more_is_counted(all, fields, best.fields)
    fields = best.fields
  }

  fields
}
