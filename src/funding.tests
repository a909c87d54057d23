import random
import ./amount { Amount }
import ./layout { Measure }
import ./measure_model { Model, left_unrounded, would_do_unrounded }
import ./scheme { Budget }
import ./weather { Weather, by_weather }

fn rank_of(score: Score) -> (Int, Int, Int) {
  (-score.beds_within, score.cost, score.measure_count)
}

fn verdicts_of(model: Model, chosen: [Bool]) -> List<Verdict> {
  model.beds.map(bed => {
    if model.is_within(bed, chosen.map(_ => false)) { return Verdict.already_within }
    if model.is_within(bed, chosen) { return Verdict.brought_within }
    if model.is_within(bed, chosen.map(_ => true)) { return Verdict.needs_more_budget }
    if would_do_unrounded(bed, model.measures, Amount(F64(model.limit))) {
      return Verdict.lost_to_rounding
    }

    Verdict.beyond_every_measure
  })
}

type Money = Int where 0 <= it <= 30

test "the proposal is the best of all the choices that are affordable" (seed: u32, budget: Money?) {
  count = 7 - Int(seed % 8)
  model = Model.drawn(seed, count)
  proposal = propose(Problem { ..model.problem(), budget: budget.map(most => Budget(most)) })
  scores = List
    .filled_by(
      1 << count,
      subset => model.score(List.filled_by(count, at => (subset >> at) % 2 == 1)),
    )
    .filter(score => score.cost <= (budget else score.cost))

  score = model.score(proposal.chosen)
  expect proposal.is_best and rank_of(score) == scores.map(rank_of).min()
  expect proposal.cost == score.cost and proposal.verdicts == verdicts_of(model, proposal.chosen)
}

test "a search that's cut short anywhere wastes nothing, and asks for no budget that it has" (
  seed: u32,
  budget: u8,
  effort: u8,
) {
  model = Model.drawn(seed, 14)
  ceiling = Int(budget) % 80
  proposal = propose(Problem { ..model.problem(), budget: ceiling }, effort: 10 * Int(effort))
  score = model.score(proposal.chosen)
  expect proposal.cost == score.cost and score.cost <= ceiling
  expect proposal.verdicts == verdicts_of(model, proposal.chosen)
  if model.measures.sum(measure => Int(measure.cost)) <= ceiling {
    expect not proposal.verdicts.has(:needs_more_budget)
  }

  for at, is_chosen in proposal.chosen {
    var without = copy proposal.chosen
    without[at] = false
    if is_chosen { expect model.score(without).beds_within < score.beds_within }
  }
}

test "a search that runs out of effort says so, and one that says it finished has the best" (
  seed: u32,
  budget: Money,
  effort: u8,
) {
  model = Model.drawn(seed, 7)
  problem = Problem { ..model.problem(), budget }
  expect not propose(problem, effort: 0).is_best
  hurried = propose(problem, effort: 4 * Int(effort))
  if hurried.is_best {
    expect model.score(hurried.chosen) == model.score(propose(problem).chosen)
  }
}

test "a bed is written off just when all the measures would leave it above, in exact arithmetic" (
  seed: u32,
) {
  var rng = random.new(seed)
  scale = [1e-320, 1e-300, 1.0, 230.0, 1e70][rng.below(5)]
  source_count = 1 + rng.below(3)
  bed = BedExposure("", by_weather(_ => {
    List.filled_by(source_count, _ => Amount(F64(rng.below(4)) * scale * rng.float()))
  }))

  // A hundred strong cuts keep a fraction that's too small for a float.
  cuts: List<Cut> = [99.99, 99.9, 99, 33.33, 12.5, 0.01, 0, 100]
  kinds = 1 + rng.below(cuts.size)
  measures = List.filled_by([0, 2, 3, 6, 100][rng.below(5)], _ => Measure {
    name: "",
    source: rng.below(source_count),
    cut: by_weather(_ => cuts[rng.below(kinds)]),
    cost: 1,
  })

  (left, divisor) = left_unrounded(bed, measures, Weather.all[rng.below(2)])
  level = left.divide_to_float(divisor) else panic("it's no more than the bed has now")
  limit = Amount(level * each(0.0, 0.5, 1.0 - 1.1e-9, 1.0 - 0.9e-9, 1.0, 1.00001, 3.0))
  beds = [bed]
  problem = Problem { beds, limit, source_count, measures, budget: rng.below(3) }
  expect (propose(problem, effort: 0).verdicts == [Verdict.beyond_every_measure])
    == not would_do_unrounded(bed, measures, limit)
}
