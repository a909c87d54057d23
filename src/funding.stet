// Chooses the measures that bring the most beds within a limit on a budget, by branch and bound.
import ./excess { Cut }
import ./guess
import ./scheme { Problem, Scheme, Score }
import ./weather { ByWeather }

pub type Verdict = already_within | brought_within | needs_more_budget | beyond_every_measure

pub data Proposal {
  chosen: List<Bool>,  // for each measure
  cost: Int,
  cuts: ByWeather<List<Cut>>,  // for each source
  verdicts: List<Verdict>,     // for each bed
  is_best: Bool,               // False if the search ran out of effort.
}

// The choices that have all the measures of `least`, and none beyond those of `most`.
data Branch { least: Scheme, most: Scheme }

// Deciding the dearest first rules out the most choices, for cost or for beds.
fn Branch.dearest_undecided(self) -> Size? {
  measures = @least.problem.measures
  var dearest: Size? = none, highest = -1
  for at, measure in measures {
    if measure.cost > highest and @most.chosen[at] and not @least.chosen[at] {
      dearest = at
      highest = measure.cost
    }
  }

  dearest
}

type Search { best: List<Bool>, best_score: Score, branches_left: Int, is_complete: Bool = true }

fn Search.consider(edit self, scheme: Scheme) {
  score = scheme.score()
  if scheme.problem.affords(score.cost) and score.beats(@best_score) {
    @best = scheme.chosen
    @best_score = score
  }
}

// Leaves the branch as it was.
fn Search.explore(edit self, edit branch: Branch, problem: Problem) {
  if @branches_left <= 0 {
    @is_complete = false
    return
  }

  @branches_left -= 1
  @consider(branch.least)
  score = branch.least.score()
  bound = Score { ..score, beds_within: branch.most.score().beds_within }
  if not bound.beats(@best_score) { return }
  at = branch.dearest_undecided() else panic("a branch that may do better has a measure to decide")

  if problem.affords(score.cost + problem.measures[at].cost) {
    branch.least.set(at, true)
    @explore(edit branch, problem)
    branch.least.set(at, false)
  }

  branch.most.set(at, false)
  @explore(edit branch, problem)
  branch.most.set(at, true)
}

fn verdict(bed: Size, best: Scheme, root: Branch) -> Verdict {
  if root.least.is_within(bed) { return :already_within }
  if best.is_within(bed) { return :brought_within }
  if root.most.is_within(bed) { :needs_more_budget } else { :beyond_every_measure }
}

// A few seconds' work, counted in steps so that the answer is the same on every machine. It's
// enough for every branch that 20 measures have, with 50 beds.
const usual_effort = 150_000_000

pub fn propose(problem: Problem, effort: Int = usual_effort) -> Proposal {
  proved require problem.is_valid()

  var root = Branch { least: Scheme(problem), most: Scheme.with_everything(problem) }
  var best = Scheme(problem)
  branches_left = effort / problem.steps_per_change()
  var search = Search { best: best.chosen, best_score: best.score(), branches_left }
  search.consider(root.most)
  best.set_all(guess.good_choice(root.most, effort))
  search.consider(best)
  search.explore(edit root, problem)
  best.set_all(search.best)
  best.trim()

  verdicts = List.filled_by(problem.beds.size, bed => verdict(bed, best, root))
  Proposal {
    chosen: best.chosen,
    cost: best.cost,
    cuts: best.cuts(),
    verdicts,
    is_best: search.is_complete,
  }
}
