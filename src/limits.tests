test "a report is only as complete as its least complete search" {
  most_complete_first: List<SearchEnd> = [:complete, :best_only, :cut_short]
  (a, b) = (each(0..3), each(0..3))
  expect least_complete(most_complete_first[a], most_complete_first[b])
    == most_complete_first[max(a, b)]
}
