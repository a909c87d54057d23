// Why the search finds the best choice, and why it always finishes with up to 20 measures.
part of funding

spec fn Branch.is_valid(self, problem: Problem) -> Bool {
  identical(@least.problem, problem)
    and identical(@most.problem, problem)
    and is_subset(@least.chosen, @most.chosen)
}

spec fn Search.is_valid(self, problem: Problem) -> Bool {
  is_affordable(@best, problem) and problem.is_score(@best_score, @best)
}

spec fn Search.follows(self, earlier: Search, problem: Problem) -> Bool {
  (earlier.is_complete or not @is_complete) and not is_better(earlier.best, @best, problem)
}

spec fn Search.withstands(self, rival: [Bool], problem: Problem) -> Bool {
  not (is_affordable(rival, problem) and is_better(rival, @best, problem))
}

spec fn Search.rules_out(self, least: [Bool], most: [Bool], problem: Problem) -> Bool {
  opaque
  every rival: List<Bool> {
    if is_subset(least, rival) and is_subset(rival, most) { @withstands(rival, problem) }
  }
}

// A rival has no more beds than `most`, and no less cost and no fewer measures than `least`.
proof fn bound_rules_out(search: Search, least: [Bool], most: [Bool], problem: Problem) {
  spec gained = problem.beds_within(most) - problem.beds_within(search.best)
  spec saved = cost_of(search.best, problem.measures) - cost_of(least, problem.measures)

  require gained < 0 or (gained == 0 and saved <= 0)
  require gained < 0 or saved < 0 or least.count_of(true) >= search.best.count_of(true)

  claim search.rules_out(least, most, problem)

  prove every rival: List<Bool> {
    if is_subset(least, rival) and is_subset(rival, most) { search.withstands(rival, problem) }
  } by {
    scheme.more_does_more(problem, rival, most)
  }
}

// A rival either has the measure or doesn't.
proof fn halves_rule_out(
  halfway: Search,
  search: Search,
  least: [Bool],
  most: [Bool],
  at: Size,
  problem: Problem,
) {
  require at < least.size, at < most.size, search.follows(halfway, problem)
  require halfway.rules_out(least.with_item_at(at, true), most, problem)
  require search.rules_out(least, most.with_item_at(at, false), problem)
  claim search.rules_out(least, most, problem)
}

// The most branches that the search can visit.
spec fn tree_size(undecided: Int) -> Int {
  claim result >= 1

  if undecided <= 0 { 1 } else { 1 + 2 * tree_size(undecided - 1) }
}

// It also hasn't been cut short if it had that many branches left.
spec fn Search.has_spent_at_most(self, branches: Int, earlier: Search) -> Bool {
  @branches_left >= earlier.branches_left - branches
    and (@is_complete or not earlier.is_complete or earlier.branches_left < branches)
}

proof fn twenty_measures_fit(undecided: Int) {
  claim if undecided <= 20 { tree_size(undecided) < 1 << 21 }
}
