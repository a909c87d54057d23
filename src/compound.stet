// The cut that several measures make together. Each removes its share of what the others leave, and
// the result is rounded down once. `chosen` has a Bool for each measure.
part proofs/compound

import big { Integer }
import ./layout { Measure }
import ./percent { Cut, Percent, whole }
import ./weather { Weather }

// The source keeps exactly `numerator` over `denominator` of its load.
spec fn numerator(measures: [Measure], chosen: [Bool], source: Int, weather: Weather) -> Int {
  claim 0 <= result <= denominator(measures, chosen, source)

  measure = measures.last() else return 1
  at = measures.size - 1
  before = numerator(measures[..at], chosen, source, weather)
  if measure.source != source or chosen.get(at) != true { return before }
  before * (10_000 - measure.cut.during(weather).units)
}

spec fn denominator(measures: [Measure], chosen: [Bool], source: Int) -> Int {
  claim result >= 1

  measure = measures.last() else return 1
  at = measures.size - 1
  before = denominator(measures[..at], chosen, source)
  if measure.source != source or chosen.get(at) != true { return before }
  before * 10_000
}

// What the measures remove, in hundredths of a percent, rounded down.
pub spec fn removed(measures: [Measure], chosen: [Bool], source: Int, weather: Weather) -> Int {
  opaque

  claim 0 <= result <= 10_000

  all = denominator(measures, chosen, source)
  10_000 * (all - numerator(measures, chosen, source, weather)) / all
}

pub spec fn is_subset(fewer: [Bool], more: [Bool]) -> Bool {
  fewer.size == more.size and every at in 0..fewer.size { more[at] or not fewer[at] }
}

// The hundredths of a percent that the source keeps, rounded up.
fn kept_exactly(measures: [Measure], chosen: [Bool], source: Size, weather: Weather) -> Int {
  claim result == whole - removed(measures, chosen, source, weather)

  var kept = Integer.from_int(whole), divisor = Integer.from_int(1)
  for at, measure in measures {
    invariant kept.value() == whole * numerator(measures[..at], chosen, source, weather)
    invariant divisor.value() == denominator(measures[..at], chosen, source)

    if measure.source == source and chosen[at] {
      kept = kept.mul_int(whole - measure.cut.during(weather).units)
      divisor = divisor.mul_int(whole)
    }
  }

  kept.div_rounded(divisor, :ceiling)?.to_int() else panic("at most the whole is kept")
}

const fineness = 10_000_000_000  // The bounds count this many parts to a hundredth of a percent.

// The same from a bound on each side, which is much quicker, or none if they round differently.
fn kept_by_bounds(measures: [Measure], chosen: [Bool], source: Size, weather: Weather) -> Int? {
  claim if result is some(found) { found == whole - removed(measures, chosen, source, weather) }

  // Each bound is rounded away from the exact product, so they go on enclosing it.
  var low = whole * fineness, high = whole * fineness
  for at, measure in measures {
    if measure.source == source and chosen[at] {
      share = whole - measure.cut.during(weather).units
      proof bounds_follow(
        low,
        high,
        numerator(measures[..at], chosen, source, weather),
        denominator(measures[..at], chosen, source),
        share,
      )
      low = low * share / whole
      high = (high * share).ceil_div(whole)
    }
  }

  proof bounds_settle(
    low,
    high,
    numerator(measures, chosen, source, weather),
    denominator(measures, chosen, source),
  )

  // `high` only reaches 0 by a complete cut, and any trace at all rounds up to 1.
  kept = high.ceil_div(fineness)
  if kept <= 1 or low.ceil_div(fineness) == kept { kept } else { none }
}

pub fn combined_cut(measures: [Measure], chosen: [Bool], source: Size, weather: Weather) -> Cut {
  claim result.units == removed(measures, chosen, source, weather)

  kept = kept_by_bounds(measures, chosen, source, weather)
    else kept_exactly(measures, chosen, source, weather)
  Percent.units(whole - kept)
}
