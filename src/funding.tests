import ./measure_model { Model }
import ./scheme { Budget }

fn rank_of(score: Score) -> (Int, Int, Int) {
  (-score.beds_within, score.cost, score.measure_count)
}

fn verdicts_of(model: Model, chosen: [Bool]) -> List<Verdict> {
  model.beds.map(bed => {
    if model.is_within(bed, chosen.map(_ => false)) { return Verdict.already_within }
    if model.is_within(bed, chosen) { return Verdict.brought_within }
    if model.is_within(bed, chosen.map(_ => true)) { return Verdict.needs_more_budget }
    Verdict.beyond_every_measure
  })
}

type Money = Int where 0 <= it <= 30

test "the proposal is the best of all the choices that are affordable" (seed: u32, budget: Money?) {
  count = 7 - Int(seed % 8)
  model = Model.drawn(seed, count)
  proposal = propose(Problem { ..model.problem(), budget: budget.map(most => Budget(most)) })
  scores = List
    .filled_by(
      1 << count,
      subset => model.score(List.filled_by(count, at => (subset >> at) % 2 == 1)),
    )
    .filter(score => score.cost <= (budget else score.cost))

  score = model.score(proposal.chosen)
  expect rank_of(score) == scores.map(rank_of).min()
  expect proposal.cost == score.cost and proposal.verdicts == verdicts_of(model, proposal.chosen)
}
