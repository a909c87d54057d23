// A plain model of the rules for measures, in whole numbers. It shares no arithmetic with the code.
import big { Integer, Nat }
import random { Rng }
import ./amount { Amount }
import ./exposure { BedExposure }
import ./helpers { exactly }
import ./layout { Measure }
import ./percent { Cut, Percent }
import ./scheme { Problem, Score }
import ./weather { Weather, by_weather }

// Each source's contribution at each bed is a whole number.
pub data Model { beds: List<BedExposure>, limit: Int, source_count: Size, measures: List<Measure> }

fn drawn_cut(edit rng: Rng) -> Cut {
  Percent.units(
    [0, 1250, 2000, 5000, 5000, 10_000, rng.below(10_001), rng.below(3000)][rng.below(8)]
  )
}

// The numbers are small and mostly round, so that costs tie and beds land right on the limit.
pub fn Model.drawn(seed: u32, measure_count: Size) -> Model {
  var rng = random.new(seed)
  source_count = 1 + rng.below(4)
  beds = List.filled_by(1 + rng.below(6), _ => {
    BedExposure("", by_weather(_ => {
      List.filled_by(source_count, _ => Amount(F64(rng.below(3) * rng.below(9))))
    }))
  })

  measures = List.filled_by(measure_count, _ => Measure {
    name: "",
    source: rng.below(source_count),
    cut: by_weather(_ => drawn_cut(edit rng)),
    cost: rng.below(10),
  })

  Model { beds, limit: rng.below(12), source_count, measures }
}

pub fn Model.problem(self) -> Problem {
  Problem {
    beds: @beds,
    limit: Amount(F64(@limit)),
    source_count: @source_count,
    measures: @measures,
  }
}

// In hundredths of a percent.
pub fn cut_of(measures: [Measure], chosen: [Bool], source: Int, weather: Weather) -> Int {
  var kept = Nat.from_u64(1), all = Nat.from_u64(1)
  for at, measure in measures {
    if not chosen[at] or measure.source != source { continue }
    kept = kept.mul(Nat.from_u64(u64(10_000 - measure.cut.during(weather).units)))
    all = all.mul(Nat.from_u64(10_000))
  }

  removed = all.checked_sub(kept)?.mul(Nat.from_u64(10_000)).div_rem(all)?.quotient.to_u64()
  Int(removed else panic("a cut is from 0 to 100%"))
}

pub fn Model.is_within(self, bed: BedExposure, chosen: [Bool]) -> Bool {
  Weather.all.all(weather => {
    var left = 0
    for source, part in bed.contributions.during(weather) {
      left += Int(part.value) * (10_000 - cut_of(@measures, chosen, source, weather))
    }

    left <= @limit * 10_000
  })
}

// What all the measures leave at a bed, with nothing rounded, as a numerator and a denominator.
pub fn left_unrounded(
  bed: BedExposure,
  measures: [Measure],
  weather: Weather,
) -> (Integer, Integer) {
  var total = Integer.from_int(0)
  for source, part in bed.contributions.during(weather) {
    var left = exactly(part)
    for measure in measures {
      cut = if measure.source == source { measure.cut.during(weather).units } else { 0 }
      left = left.mul_int(10_000 - cut)
    }

    total = total.add(left)
  }

  (total, exactly(Amount(1.0)).mul(Integer.from_int(10_000).pow(measures.size)))
}

pub fn would_do_unrounded(bed: BedExposure, measures: [Measure], limit: Amount) -> Bool {
  Weather.all.all(weather => {
    (left, divisor) = left_unrounded(bed, measures, weather)
    allowed = exactly(limit).mul(divisor).mul_int(1_000_000_001)
    left.mul(exactly(Amount(1.0))).mul_int(1_000_000_000).compare(allowed) <= 0
  })
}

pub fn Model.score(self, chosen: [Bool]) -> Score {
  taken = List.filled_by(chosen.size, at => at).filter(at => chosen[at])
  Score {
    beds_within: @beds.count(bed => @is_within(bed, chosen)),
    cost: taken.sum(at => Int(@measures[at].cost)),
    measure_count: taken.size,
  }
}
