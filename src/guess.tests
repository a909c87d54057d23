import ./amount { Amount }
import ./exposure { BedExposure }
import ./layout { Measure }
import ./measure_model { Model }
import ./percent { Cut }
import ./scheme { Problem, Score }
import ./weather { by_weather }

test "a guess is affordable, however little effort it has" (seed: u32, budget: u8, effort: u8) {
  model = Model.drawn(seed, 12)
  ceiling = Int(budget) % 40
  problem = Problem { ..model.problem(), budget: ceiling }
  chosen = good_choice(Scheme.with_everything(problem), 20 * Int(effort))
  expect model.score(chosen).cost <= ceiling
}

test "of many separate coves, a guess cleans the cheapest, and each in the cheapest way" {
  // Each needs a cut of 75%, which two halves give for 3 times its price, and one measure for 4.
  offers: List<(Cut, Int)> = [(75, 4), (50, 1), (50, 2)]
  var beds = List<BedExposure>(), measures = List<Measure>()
  for source in 0..30 {
    parts = List.filled_by(30, other => Amount(if other == source { 100.0 } else { 0.0 }))
    beds.push(BedExposure("", by_weather(_ => copy parts)))
    price = 1 + source * 7 % 30
    for (cut, times) in offers {
      measures.push(Measure { name: "", source, cut: by_weather(_ => cut), cost: times * price })
    }
  }

  problem = Problem { beds, limit: Amount(25.0), source_count: 30, measures, budget: 170 }
  var scheme = Scheme.with_everything(problem)
  scheme.set_all(good_choice(scheme, 3_000_000))
  expect scheme.score() == Score { beds_within: 10, cost: 165, measure_count: 20 }
}
