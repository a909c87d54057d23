// Why no cuts meet a limit that's refused, and why the highest level in the refusal can be met.
part of obstacles

// No permitted cuts go deeper than stopping every controllable source, so none can free a stuck
// bed.
proof fn nothing_meets_limit(
  shutdown: Shutdown,
  obstacles: [Obstacle],
  beds: [BedExposure],
  is_controllable: [Bool],
  limit: Amount,
) {
  require every bed in beds { bed.has_sources(is_controllable.size) }
  require shutdown.cuts == cut_each(is_controllable, 100)
  require obstacles.size > 0, shutdown.names_stuck(obstacles, beds, limit)
  claim any may_cut in is_controllable { not may_cut }
  claim every cuts: List<Cut> {
    if is_permitted(cuts, is_controllable) { not meets_limit(beds, cuts, limit) }
  }

  deepest = shutdown.cuts
  weather = obstacles[0].weather
  prove every bed in beds {
    if every may_cut in is_controllable { may_cut } {
      is_enough(deepest, burdens(bed.contributions.during(weather), limit))
    }
  } by {
    burden.complete_cuts_are_enough(burdens(bed.contributions.during(weather), limit), deepest)
  }

  prove every cuts: List<Cut> {
    every bed in beds {
      if is_permitted(cuts, is_controllable) and shutdown.is_stuck(bed, weather, limit) {
        not is_enough(cuts, burdens(bed.contributions.during(weather), limit))
      }
    }
  } by {
    burden.deeper_cuts_are_enough(burdens(bed.contributions.during(weather), limit), cuts, deepest)
  }
}

// Whether each bed and weather that's stuck has an obstacle at whose level it wouldn't be.
spec fn Shutdown.gives_levels(
  self,
  obstacles: [Obstacle],
  beds: [BedExposure],
  limit: Amount,
) -> Bool {
  every bed in beds {
    every weather: Weather {
      if @is_stuck(bed, weather, limit) {
        any named in obstacles { not @is_stuck(bed, weather, named.level) }
      }
    }
  }
}

proof fn higher_limit_is_met(
  shutdown: Shutdown,
  bed: BedExposure,
  weather: Weather,
  limit: Amount,
  higher: Amount,
) {
  require limit.value <= higher.value, not shutdown.is_stuck(bed, weather, limit)
  claim not shutdown.is_stuck(bed, weather, higher)

  parts = bed.contributions.during(weather)
  prove limit.value * 1.000000001 <= higher.value * 1.000000001
  prove every part in parts { burden.burden(part, higher) <= burden.burden(part, limit) } by {
    burden.higher_limit_is_lighter(part, limit, higher)
  }

  burden.lighter_row_keeps_less(burdens(parts, limit), burdens(parts, higher), shutdown.cuts)
}

// A level is above the limit that was refused, so a bed that wasn't named stays within reach too.
proof fn highest_level_is_met(
  shutdown: Shutdown,
  obstacles: [Obstacle],
  beds: [BedExposure],
  limit: Amount,
  higher: Amount,
) {
  require obstacles.size > 0, shutdown.names_stuck(obstacles, beds, limit)
  require shutdown.gives_levels(obstacles, beds, limit)
  require every named in obstacles { named.level.value <= higher.value }
  claim meets_limit(beds, shutdown.cuts, higher)

  prove every bed in beds {
    every weather: Weather {
      every named in obstacles {
        if not shutdown.is_stuck(bed, weather, named.level) {
          not shutdown.is_stuck(bed, weather, higher)
        }
      }
    }
  } by {
    higher_limit_is_met(shutdown, bed, weather, named.level, higher)
  }

  prove every bed in beds {
    every weather: Weather {
      if higher.value <= limit.value and not shutdown.is_stuck(bed, weather, higher) {
        not shutdown.is_stuck(bed, weather, limit)
      }
    }
  }

  prove limit.value <= higher.value
  prove every bed in beds {
    every weather: Weather {
      if not shutdown.is_stuck(bed, weather, limit) { not shutdown.is_stuck(bed, weather, higher) }
    }
  }
}
