import ./measure_model { Model, cut_of }

fn score(beds_within: Int, cost: Int, measure_count: Int) -> Score {
  Score { beds_within, cost, measure_count }
}

test "more beds come first, then a lower cost, and then fewer measures" {
  best_first = [score(2, 9, 9), score(1, 0, 9), score(1, 5, 1), score(1, 5, 2), score(0, 0, 0)]
  (one, other) = (each(0..5), each(0..5))
  expect best_first[one].beats(best_first[other]) == (one < other)
}

test "a scheme agrees with the model as measures come and go" (
  seed: u32,
  changes: List<(u8, Bool)>,
) {
  model = Model.drawn(seed, 8)
  var scheme = Scheme(model.problem()), chosen = List.filled(8, false)
  for (drawn, is_chosen) in changes {
    at = Int(drawn) % 8
    scheme.set(at, is_chosen)
    chosen[at] = is_chosen
    expect scheme.chosen == chosen and scheme.score() == model.score(chosen)
    for weather in Weather.all {
      for source, cut in scheme.cuts().during(weather) {
        expect cut.units == cut_of(model.measures, chosen, source, weather)
      }
    }
  }

  expect Scheme.with_everything(model.problem()).score() == model.score(List.filled(8, true))
}

// Whether a bed with one source is within the limit after one measure.
fn is_within_after(level: F64, cut: Cut, limit: F64) -> Bool {
  beds = [BedExposure("", by_weather(_ => List.filled(1, Amount(level))))]
  measures = [Measure { name: "", source: 0, cut: by_weather(_ => cut), cost: 0 }]
  problem = Problem { beds, limit: Amount(limit), source_count: 1, measures }
  Scheme.with_everything(problem).is_within(0)
}

test is_within_after {
  100.00000009, 0, 100.0 => true
  100.00000011, 0, 100.0 => false
  100.00000009, 75, 25.0 => true
  100.00000011, 75, 25.0 => false
  0.0, 0, 0.0            => true
  5e-324, 99.99, 0.0     => false
  1e50, 99.99, 1.0       => false
  1e50, 100, 0.0         => true
}
