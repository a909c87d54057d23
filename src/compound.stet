// The cut that several measures make together. Each removes its share of what the others leave, and
// the result is rounded down once. `chosen` has a Bool for each measure.
import big { Integer }
import ./excess { Cut, whole }
import ./exposure { Percent }
import ./layout { Measure }
import ./weather { Weather }

// The hundredths of a percent that the source keeps, rounded up.
fn kept_exactly(measures: [Measure], chosen: [Bool], source: Size, weather: Weather) -> Int {
  var kept = Integer.from_int(whole), divisor = Integer.from_int(1)
  for at, measure in measures {
    if measure.source == source and chosen[at] {
      kept = kept.mul_int(whole - measure.cut.during(weather).units)
      divisor = divisor.mul_int(whole)
    }
  }

  kept.div_rounded(divisor, :ceiling)?.to_int() else panic("at most the whole is kept")
}

const fineness = 10_000_000_000  // The bounds count this many parts to a hundredth of a percent.

// The same from a bound on each side, which is much quicker, or none if they round differently.
fn kept_by_bounds(measures: [Measure], chosen: [Bool], source: Size, weather: Weather) -> Int? {
  var low = whole * fineness, high = whole * fineness
  for at, measure in measures {
    if measure.source == source and chosen[at] {
      share = whole - measure.cut.during(weather).units
      low = low * share / whole
      high = (high * share).ceil_div(whole)
    }
  }

  // `high` only reaches 0 by a complete cut, and any trace at all rounds up to 1.
  kept = high.ceil_div(fineness)
  if kept <= 1 or low.ceil_div(fineness) == kept { kept } else { none }
}

pub fn combined_cut(measures: [Measure], chosen: [Bool], source: Size, weather: Weather) -> Cut {
  kept = kept_by_bounds(measures, chosen, source, weather)
    else kept_exactly(measures, chosen, source, weather)
  Percent.units(whole - kept)
}
