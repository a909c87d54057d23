// Chooses the measures that bring the most beds within a limit on a budget, by branch and bound.
part proofs/funding

import ./compound { is_subset }
import ./exposure { BedExposure }
import ./guess
import ./percent { Cut }
import ./scheme { Problem, Scheme, Score, cost_of }
import ./unrounded
import ./weather { ByWeather }

pub type Verdict =
  | already_within
  | brought_within
  | needs_more_budget
  | lost_to_rounding
  | beyond_every_measure

pub data Proposal {
  chosen: List<Bool>,  // for each measure
  cost: Int,
  cuts: ByWeather<List<Cut>>,  // for each source
  verdicts: List<Verdict>,     // for each bed
  is_best: Bool,               // False if the search ran out of effort.
}

spec fn is_affordable(chosen: [Bool], problem: Problem) -> Bool {
  chosen.size == problem.measures.size
    and if problem.budget is some(budget) { cost_of(chosen, problem.measures) <= budget }
}

// More beds are better, then a lower cost, and then fewer measures.
spec fn is_better(rival: [Bool], chosen: [Bool], problem: Problem) -> Bool {
  gained = problem.beds_within(rival) - problem.beds_within(chosen)
  saved = cost_of(chosen, problem.measures) - cost_of(rival, problem.measures)
  if gained != 0 { return gained > 0 }
  if saved != 0 { saved > 0 } else { rival.count_of(true) < chosen.count_of(true) }
}

spec fn is_true_of(
  verdict: Verdict,
  bed: BedExposure,
  chosen: [Bool],
  would_do: Bool,
  problem: Problem,
) -> Bool {
  now = problem.keeps_within(problem.nothing(), bed)
  after = problem.keeps_within(chosen, bed)
  at_best = problem.keeps_within(problem.everything(), bed)
  match verdict {
    :already_within => now and after
    :brought_within => not now and after
    :needs_more_budget => not now and not after and at_best
    :lost_to_rounding => not now and not after and not at_best and would_do
    :beyond_every_measure => not now and not after and not at_best and not would_do
  }
}

// The choices that have all the measures of `least`, and none beyond those of `most`.
data Branch { least: Scheme, most: Scheme }

// Deciding the dearest first rules out the most choices, for cost or for beds.
fn Branch.dearest_undecided(self) -> Size? {
  claim if result is some(found) {
    @most.chosen.get(found) == true and @least.chosen.get(found) == false
  }

  measures = @least.problem.measures
  var dearest: Size? = none, highest = -1
  for at, measure in measures {
    if measure.cost > highest and @most.chosen[at] and not @least.chosen[at] {
      dearest = at
      highest = measure.cost
    }
  }

  dearest
}

type Search { best: List<Bool>, best_score: Score, branches_left: Int, is_complete: Bool = true }

fn Search.consider(edit self, found: Scheme) {
  proved require @is_valid(found.problem)
  claim @is_valid(found.problem) and @follows(old self, found.problem)
  claim @withstands(found.chosen, found.problem)
  claim @branches_left == old @branches_left and @is_complete == old @is_complete

  score = found.score()
  if found.problem.affords(score.cost) and score.beats(@best_score) {
    @best = found.chosen
    @best_score = score
  }
}

// Leaves the branch as it was.
fn Search.explore(edit self, edit branch: Branch, problem: Problem) {
  proved require @is_valid(problem) and branch.is_valid(problem)
  claim @is_valid(problem) and @follows(old self, problem) and branch.is_valid(problem)
  spec least = (old branch).least.chosen
  spec most = (old branch).most.chosen
  claim branch.least.chosen == least and branch.most.chosen == most
  claim if @is_complete { @rules_out(least, most, problem) }
  claim @has_spent_at_most(tree_size(most.count_of(true) - least.count_of(true)), old self)

  if @branches_left <= 0 {
    @is_complete = false
    return
  }

  @branches_left -= 1
  @consider(branch.least)
  score = branch.least.score()
  bound = Score { ..score, beds_within: branch.most.score().beds_within }
  if not bound.beats(@best_score) {
    proof bound_rules_out(self, least, most, problem)
    return
  }

  at = branch.dearest_undecided() else panic("a branch that may do better has a measure to decide")
  spec with_it = least.with_item_at(at, true)
  proof scheme.one_cost_changes(least, with_it, at, problem.measures)

  // More measures never cost less, so if this one is too dear, so is every choice that has it.
  if problem.affords(score.cost + problem.measures[at].cost) {
    branch.least.set(at, true)
    @explore(edit branch, problem)
    branch.least.set(at, false)
  }

  spec halfway = self
  branch.most.set(at, false)
  @explore(edit branch, problem)
  branch.most.set(at, true)
  prove if @is_complete { @rules_out(least, most, problem) } by {
    halves_rule_out(halfway, self, least, most, at, problem)
  }
}

fn verdict_on(bed: Size, best: Scheme, root: Branch, would_do: Bool) -> Verdict {
  if root.least.is_within(bed) { return :already_within }
  if best.is_within(bed) { return :brought_within }
  if root.most.is_within(bed) { return :needs_more_budget }
  if would_do { :lost_to_rounding } else { :beyond_every_measure }
}

// A few seconds' work, counted in steps so that the answer is the same on every machine. It's
// enough for every branch that 20 measures have, with 50 beds.
const usual_effort = 150_000_000

pub fn propose(problem: Problem, effort: Int = usual_effort) -> Proposal {
  proved require problem.is_valid()
  claim is_affordable(result.chosen, problem)
  claim result.cost == cost_of(result.chosen, problem.measures)
  claim result.cuts.dry == problem.cuts_of(result.chosen, :dry)
  claim result.cuts.wet == problem.cuts_of(result.chosen, :wet)
  claim result.verdicts.size == problem.beds.size
  claim every at, bed in problem.beds {
    is_true_of(result.verdicts[at], bed, result.chosen, unrounded.would_do(problem)[at], problem)
  }

  claim every rival: List<Bool> {
    if result.is_best and is_affordable(rival, problem) {
      not is_better(rival, result.chosen, problem)
    }
  }

  claim if problem.measures.size <= 20 and problem.beds.size <= 50 and effort == usual_effort {
    result.is_best
  }

  // Even a search that's cut short never wastes money, or asks for more when there's enough.
  claim every at in 0..problem.measures.size { problem.is_not_wasted(at, result.chosen) }
  claim if is_affordable(problem.everything(), problem) {
    not result.verdicts.has(:needs_more_budget)
  }

  var root = Branch { least: Scheme(problem), most: Scheme.with_everything(problem) }
  var best = Scheme(problem)
  branches_left = effort / problem.steps_per_change()
  var search = Search { best: best.chosen, best_score: best.score(), branches_left }
  search.consider(root.most)
  best.set_all(guess.good_choice(root.most, effort))
  search.consider(best)
  proof twenty_measures_fit(root.most.chosen.count_of(true) - root.least.chosen.count_of(true))
  search.explore(edit root, problem)
  best.set_all(search.best)
  best.trim()
  proof scheme.more_does_more(problem, best.chosen, search.best)
  proof scheme.more_loses_no_bed(problem, problem.nothing(), best.chosen)
  proof scheme.more_loses_no_bed(problem, best.chosen, problem.everything())

  would_do = unrounded.would_do(problem)
  verdicts = List.filled_by(problem.beds.size, bed => verdict_on(bed, best, root, would_do[bed]))
  Proposal {
    chosen: best.chosen,
    cost: best.cost,
    cuts: best.cuts(),
    verdicts,
    is_best: search.is_complete,
  }
}
