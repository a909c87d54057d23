// Finds a good choice of measures by trial and error, for the exact search to start from. With
// hundreds of measures, that search is cut short long before it would come to one by itself.
import random { Rng }
import ./scheme { Scheme }

type Trial {
  scheme: Scheme,
  hopeful: List<Size>,  // The beds that all the measures together would bring within.
  rng: Rng,
  changes_left: Int,
}

// The affordable measure that does most for a bed, for its price.
fn Trial.best_buy(self, bed: Size, prices: [F64]) -> Size? {
  var best: Size? = none, best_value = 0.0
  for at, measure in @scheme.problem.measures {
    if @scheme.chosen[at] or not @scheme.problem.affords(@scheme.cost + measure.cost) { continue }
    value = @scheme.relief(at, bed) / prices[at]
    if value > best_value {
      best = at
      best_value = value
    }
  }

  best
}

// What it would cost to bring a bed within, if all its measures were as good value as the first.
fn Trial.quote(self, bed: Size, prices: [F64]) -> F64? {
  at = try @best_buy(bed, prices)
  prices[at] * F64(@scheme.overshoot(bed)) / @scheme.relief(at, bed)
}

// Adds measures until the bed is within, or adds none if the money runs out first.
fn Trial.bring_within(edit self, bed: Size, prices: [F64]) {
  var added = List<Size>()
  while not @scheme.is_within(bed) {
    @changes_left -= 3  // to find a measure, add it, and perhaps drop it again
    at = @best_buy(bed, prices) else {
      for undone in added { @scheme.set(undone, false) }
      return
    }

    @scheme.set(at, true)
    added.push(at)
  }
}

// Drops a few measures at random, or now and then many.
fn Trial.drop_some(edit self) {
  var chosen = @scheme.dearest_first()
  @rng.shuffle(edit chosen)
  count = Int(F64(chosen.size + 1).pow(@rng.float()))
  for at in chosen.first_items(count) { @scheme.set(at, false) }
  if @rng.below(2) == 0 { @scheme.trim() }
  @changes_left -= 1 + 2 * chosen.size
}

// Takes the beds that look cheapest first, though half the time a random one goes ahead of
// them. The prices are blurred, so that each trial buys different measures.
fn Trial.refill(edit self) {
  prices = @scheme.problem.measures.map(measure => F64(measure.cost + 1) * (1.0 + @rng.float()))
  if @rng.below(2) == 0 { @bring_within(@hopeful[@rng.below(@hopeful.size)], prices) }
  var quotes = List<(Size, F64)>()
  for bed in @hopeful {
    if @scheme.is_within(bed) { continue }
    @changes_left -= 1
    if @quote(bed, prices) is some(price) { quotes.push((bed, price)) }
  }

  for (bed, _) in quotes.sorted_by(((_, price)) => price) {
    if @changes_left <= 0 { break }
    @bring_within(bed, prices)
  }

  @scheme.trim()
}

const trials_per_measure = 100

// `everything` has all the measures. The seed is fixed, so the same problem gets the same answer.
pub fn good_choice(everything: Scheme, effort: Int) -> List<Bool> {
  problem = everything.problem
  hopeful =
    List.filled_by(problem.beds.size, bed => Size(bed)).filter(bed => everything.is_within(bed))
  changes_left = effort / problem.steps_per_change()
  var trial = Trial { scheme: Scheme(problem), hopeful, rng: random.new(0), changes_left }
  var best = copy trial.scheme.chosen, best_score = trial.scheme.score()
  for _ in 0..trials_per_measure * problem.measures.size {
    if trial.changes_left <= 0 or trial.hopeful.is_empty() { break }
    trial.drop_some()
    trial.refill()
    score = trial.scheme.score()
    if best_score.beats(score) {
      trial.scheme.set_all(best)
    } else {
      best = trial.scheme.chosen
      best_score = score
    }
  }

  best
}
