// Why the quick bounds round as the exact product does, and how a cut depends on what's chosen.
part of compound

// Whether the bounds enclose the fraction `part` over `all`.
spec fn are_bounds(low: Int, high: Int, part: Int, all: Int) -> Bool {
  0 <= low <= high
    and low * all <= whole * fineness * part <= high * all
    and (high == 0) == (part == 0)
}

proof fn bounds_follow(low: Int, high: Int, part: Int, all: Int, share: Int) {
  require are_bounds(low, high, part, all), all >= 1, part >= 0, 0 <= share <= whole
  claim are_bounds(low * share / whole, (high * share).ceil_div(whole), part * share, all * whole)
}

proof fn bounds_settle(low: Int, high: Int, part: Int, all: Int) {
  require are_bounds(low, high, part, all), all >= 1, 0 <= part <= all

  spec kept = high.ceil_div(fineness)
  claim if kept <= 1 or low.ceil_div(fineness) == kept {
    whole * (all - part) / all == whole - kept
  }

  if kept <= 1 or low.ceil_div(fineness) == kept { prove (kept - 1) * all < whole * part }
}

proof fn more_keeps_less(
  measures: [Measure],
  fewer: [Bool],
  more: [Bool],
  source: Int,
  weather: Weather,
) {
  require is_subset(fewer, more)
  claim numerator(measures, more, source, weather) * denominator(measures, fewer, source)
    <= numerator(measures, fewer, source, weather) * denominator(measures, more, source)

  if measures.size > 0 {
    more_keeps_less(measures[..measures.size - 1], fewer, more, source, weather)
  }
}

proof fn rounding_keeps_order(less: Int, less_all: Int, more: Int, more_all: Int) {
  require 0 <= less <= less_all, 0 <= more <= more_all, less_all >= 1, more_all >= 1
  require less * more_all <= more * less_all
  claim whole * (more_all - more) / more_all <= whole * (less_all - less) / less_all

  cut = whole * (more_all - more) / more_all
  prove cut * more_all * less_all <= whole * (more_all - more) * less_all
}

pub proof fn more_removes_more(
  measures: [Measure],
  fewer: [Bool],
  more: [Bool],
  source: Int,
  weather: Weather,
) {
  require is_subset(fewer, more)
  claim removed(measures, fewer, source, weather) <= removed(measures, more, source, weather)

  more_keeps_less(measures, fewer, more, source, weather)
  rounding_keeps_order(
    numerator(measures, more, source, weather),
    denominator(measures, more, source),
    numerator(measures, fewer, source, weather),
    denominator(measures, fewer, source),
  )
}

pub proof fn only_own_measures_count(
  measures: [Measure],
  one: [Bool],
  other: [Bool],
  source: Int,
  weather: Weather,
) {
  require every at, measure in measures { measure.source != source or one.get(at) == other.get(at) }
  claim removed(measures, one, source, weather) == removed(measures, other, source, weather)
}
