// The caller's limits on an audit's searches, and how far a search got within them.

pub type ResultCount = Int where it >= 1

pub data Options {
  // The most explanations, entries of waste and proposals that a report lists.
  max_results: ResultCount = 5,
  // How many sets of fields each search tries before it settles for what it has. A trial takes one
  // pass over the recording. There can be exponentially many sets, so there has to be a limit.
  max_trials: Size = 1000,
}

// How far a search got within max_trials. Its answers are valid however it ended.
pub type SearchEnd =
  // It didn't need more trials.
  | complete
  // No answer has more hits than the first, but some ties and runners-up may be missing. So one
  // with as many hits might make fewer changes.
  | best_only
  // There may be better answers than any that was found.
  | cut_short

pub table least_complete(a: SearchEnd, b: SearchEnd) -> SearchEnd {
  :complete  | :complete  => :complete
  :cut_short | _          => :cut_short
  _          | :cut_short => :cut_short
  _          | _          => :best_only
}
