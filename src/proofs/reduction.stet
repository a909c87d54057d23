// Why what's proved of an Excess holds of the beds that it was made from.
part of reduction

spec fn describes(over: Excess, beds: [BedExposure], limit: Amount) -> Bool {
  opaque
  (every bed in beds {
    every weather: Weather {
      is_within(bed.total.during(weather), limit)
        or any row in over.rows { row == burdens(bed.contributions.during(weather), limit) }
    }
  })
    and every row in over.rows {
      any bed in beds {
        (not is_within(bed.total.dry, limit) and row == burdens(bed.contributions.dry, limit))
          or (not is_within(bed.total.wet, limit) and row == burdens(bed.contributions.wet, limit))
      }
    }
}

proof fn removing_meets_limit(over: Excess, beds: [BedExposure], cuts: [Cut], limit: Amount) {
  require describes(over, beds, limit)
  claim meets_limit(beds, cuts, limit) == over.is_removed_by(cuts)
}

proof fn tight_is_needed(
  source: Int,
  over: Excess,
  beds: [BedExposure],
  cuts: [Cut],
  limit: Amount,
) {
  require describes(over, beds, limit), over.is_removed_by(cuts)
  claim every row in over.rows {
    if is_tight(source, cuts, row) { is_needed(source, beds, cuts, limit) }
  }

  removing_meets_limit(over, beds, cuts, limit)
  prove every bed in beds {
    every weather: Weather {
      parts = bed.contributions.during(weather)
      if not is_within(bed.total.during(weather), limit)
          and is_tight(source, cuts, burdens(parts, limit)) {
        (parts.get(source) else zero).value > 0.0
      }
    }
  }
}

// No permitted cuts go deeper than stopping every controllable source, so none can free a stuck
// bed.
proof fn nothing_meets_limit(
  obstacles: [Obstacle],
  beds: [BedExposure],
  is_controllable: [Bool],
  limit: Amount,
) {
  require every bed in beds {
    bed.contributions.dry.size == is_controllable.size
      and bed.contributions.wet.size == is_controllable.size
  }

  require obstacles.size > 0, names_stuck(obstacles, beds, is_controllable, limit)
  claim any may_cut in is_controllable { not may_cut }
  claim every cuts: List<Cut> {
    if is_permitted(cuts, is_controllable) { not meets_limit(beds, cuts, limit) }
  }

  deepest = excess.cut_each(is_controllable, 100)
  weather = obstacles[0].weather
  prove every bed in beds {
    if every may_cut in is_controllable { may_cut } {
      is_enough(deepest, burdens(bed.contributions.during(weather), limit))
    }
  } by {
    burden.complete_cuts_are_enough(burdens(bed.contributions.during(weather), limit), deepest)
  }

  prove every cuts: List<Cut> {
    every bed in beds {
      if is_permitted(cuts, is_controllable) and is_stuck(bed, weather, is_controllable, limit) {
        not is_enough(cuts, burdens(bed.contributions.during(weather), limit))
      }
    }
  } by {
    burden.deeper_cuts_are_enough(burdens(bed.contributions.during(weather), limit), cuts, deepest)
  }
}

// Whether each bed and weather that's stuck has an obstacle at whose level it wouldn't be.
spec fn gives_levels(
  obstacles: [Obstacle],
  beds: [BedExposure],
  is_controllable: [Bool],
  limit: Amount,
) -> Bool {
  every bed in beds {
    every weather: Weather {
      if is_stuck(bed, weather, is_controllable, limit) {
        any named in obstacles { not is_stuck(bed, weather, is_controllable, named.level) }
      }
    }
  }
}

proof fn higher_limit_is_met(
  bed: BedExposure,
  weather: Weather,
  is_controllable: [Bool],
  limit: Amount,
  higher: Amount,
) {
  require limit.value <= higher.value, not is_stuck(bed, weather, is_controllable, limit)
  claim not is_stuck(bed, weather, is_controllable, higher)

  parts = bed.contributions.during(weather)
  prove limit.value * 1.000000001 <= higher.value * 1.000000001
  prove every part in parts { burden.burden(part, higher) <= burden.burden(part, limit) } by {
    burden.higher_limit_is_lighter(part, limit, higher)
  }

  burden.lighter_row_keeps_less(
    burdens(parts, limit),
    burdens(parts, higher),
    excess.cut_each(is_controllable, 100),
  )
}

// A level is above the limit that was refused, so a bed that wasn't named stays within reach too.
proof fn highest_level_is_met(
  obstacles: [Obstacle],
  beds: [BedExposure],
  is_controllable: [Bool],
  limit: Amount,
  higher: Amount,
) {
  require obstacles.size > 0, names_stuck(obstacles, beds, is_controllable, limit)
  require gives_levels(obstacles, beds, is_controllable, limit)
  require every named in obstacles { named.level.value <= higher.value }
  claim meets_limit(beds, excess.cut_each(is_controllable, 100), higher)

  prove every bed in beds {
    every weather: Weather {
      every named in obstacles {
        if not is_stuck(bed, weather, is_controllable, named.level) {
          not is_stuck(bed, weather, is_controllable, higher)
        }
      }
    }
  } by {
    higher_limit_is_met(bed, weather, is_controllable, named.level, higher)
  }

  prove every bed in beds {
    every weather: Weather {
      if higher.value <= limit.value and not is_stuck(bed, weather, is_controllable, higher) {
        not is_stuck(bed, weather, is_controllable, limit)
      }
    }
  } by {
    higher_limit_is_met(bed, weather, is_controllable, higher, limit)
  }

  prove limit.value <= higher.value
  prove every bed in beds {
    every weather: Weather {
      if not is_stuck(bed, weather, is_controllable, limit) {
        not is_stuck(bed, weather, is_controllable, higher)
      }
    }
  } by {
    higher_limit_is_met(bed, weather, is_controllable, limit, higher)
  }
}
