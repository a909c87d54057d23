import ./measure_model { Model }
import ./scheme { Budget }

fn rank_of(score: Score) -> (Int, Int, Int) {
  (-score.beds_within, score.cost, score.measure_count)
}

fn verdicts_of(model: Model, chosen: [Bool]) -> List<Verdict> {
  model.beds.map(bed => {
    if model.is_within(bed, chosen.map(_ => false)) { return Verdict.already_within }
    if model.is_within(bed, chosen) { return Verdict.brought_within }
    if model.is_within(bed, chosen.map(_ => true)) { return Verdict.needs_more_budget }
    Verdict.beyond_every_measure
  })
}

type Money = Int where 0 <= it <= 30

test "the proposal is the best of all the choices that are affordable" (seed: u32, budget: Money?) {
  count = 7 - Int(seed % 8)
  model = Model.drawn(seed, count)
  proposal = propose(Problem { ..model.problem(), budget: budget.map(most => Budget(most)) })
  scores = List
    .filled_by(
      1 << count,
      subset => model.score(List.filled_by(count, at => (subset >> at) % 2 == 1)),
    )
    .filter(score => score.cost <= (budget else score.cost))

  score = model.score(proposal.chosen)
  expect proposal.is_best and rank_of(score) == scores.map(rank_of).min()
  expect proposal.cost == score.cost and proposal.verdicts == verdicts_of(model, proposal.chosen)
}

test "a search that's cut short anywhere wastes nothing, and asks for no budget that it has" (
  seed: u32,
  budget: u8,
  effort: u8,
) {
  model = Model.drawn(seed, 14)
  ceiling = Int(budget) % 80
  proposal = propose(Problem { ..model.problem(), budget: ceiling }, effort: 10 * Int(effort))
  score = model.score(proposal.chosen)
  expect proposal.cost == score.cost and score.cost <= ceiling
  expect proposal.verdicts == verdicts_of(model, proposal.chosen)
  if model.measures.sum(measure => Int(measure.cost)) <= ceiling {
    expect not proposal.verdicts.has(:needs_more_budget)
  }

  for at, is_chosen in proposal.chosen {
    var without = copy proposal.chosen
    without[at] = false
    if is_chosen { expect model.score(without).beds_within < score.beds_within }
  }
}

test "a search that runs out of effort says so, and one that says it finished has the best" (
  seed: u32,
  budget: Money,
  effort: u8,
) {
  model = Model.drawn(seed, 7)
  problem = Problem { ..model.problem(), budget }
  expect not propose(problem, effort: 0).is_best
  hurried = propose(problem, effort: 4 * Int(effort))
  if hurried.is_best {
    expect model.score(hurried.chosen) == model.score(propose(problem).chosen)
  }
}
