import random
import ./measure_model { cut_of }
import ./weather { ByWeather }

fn measure(source: Size, dry: Cut, wet: Cut) -> Measure {
  Measure { name: "", source, cut: ByWeather { dry, wet }, cost: 0 }
}

fn together(cuts: [Cut]) -> Cut {
  combined_cut(cuts.map(cut => measure(0, cut, 0)), cuts.map(_ => true), 0, :dry)
}

test together {
  []             => 0
  [33.33]        => 33.33
  [50, 50]       => 75
  [12.5, 12.5]   => 23.43
  [10, 10, 10]   => 27.1
  [99.99, 99.99] => 99.99
  [30, 100]      => 100
}

test "the cut is rounded once, and not after each measure" {
  expect together([12.5, 12.5, 12.5, 12.5]) == 41.38
  expect together([12.5, 12.5, 20]) == 38.75
}

test "no number of partial cuts makes a complete one" {
  expect together(List<Cut>.filled(300, each(Percent(50), 99.99))) == 99.99
}

test "a product that's exactly a hundredth isn't rounded, however many digits it has on the way" {
  // 15/16 four times, and 16/25 four times, leave exactly 0.6 to the fourth.
  expect together([6.25, 6.25, 6.25, 6.25, 36, 36, 36, 36]) == 87.04
}

test "only the source's own chosen measures count, in the weather that's asked for" {
  measures = [measure(0, 50, 10), measure(1, 30, 30), measure(0, 40, 40), measure(0, 50, 20)]
  chosen = [true, true, false, true]
  expect combined_cut(measures, chosen, 0, :dry) == 75
  expect combined_cut(measures, chosen, 0, :wet) == 28
  expect combined_cut(measures, chosen, 2, :wet) == 0
}

type Hundredths = Int where 0 <= it <= 10_000
type Few = List<Hundredths> where it.size <= 8

test "the cut is never more than the measures remove, nor a hundredth less" (drawn: Few) {
  var kept = i128(1), all = i128(1)
  for cut in drawn {
    kept *= 10_000 - cut
    all *= 10_000
  }

  expect together(drawn.map(cut => Cut(Percent.units(cut)))).units == (all - kept) * 10_000 / all
}

test "many cuts that come out on a hundredth, or very near one, agree with the model" (seed: u32) {
  var rng = random.new(seed)
  round: List<Cut> = [0, 0.01, 4, 6.25, 12.5, 20, 36]
  measures = List.filled_by(rng.below(30), _ => measure(0, round[rng.below(round.size)], 0))
  chosen = measures.map(_ => rng.below(2) == 0)
  expect combined_cut(measures, chosen, 0, :dry).units == cut_of(measures, chosen, 0, :dry)
}
