// Refuses a limit that no cuts can meet, and names the beds that are in the way.
part proofs/obstacles

import ./amount { Amount, is_within, tolerance }
import ./burden { burdens, burdens_of, is_enough }
import ./excess { cut_each, is_permitted, meets_limit }
import ./exposure { BedExposure }
import ./notation
import ./percent { Cut, remaining }
import ./weather { Weather }

// A bed that's kept above the limit by sources that aren't controllable. `level` is what they
// bring, as the least number that a report can print and that the bed could meet as a limit.
pub data Obstacle { bed: Text, weather: Weather, level: Amount }

// No cuts can bring every bed within the limit.
pub data Unattainable { limit: Amount, obstacles: List<Obstacle> }

// The deepest cuts that can be asked for, which stop every controllable source.
pub data Shutdown { cuts: List<Cut> }

pub fn Shutdown.new(is_controllable: [Bool]) -> Shutdown {
  Shutdown { cuts: cut_each(is_controllable, 100) }
}

// Whether the bed stays above the limit even so.
spec fn Shutdown.is_stuck(self, bed: BedExposure, weather: Weather, limit: Amount) -> Bool {
  not is_within(bed.total.during(weather), limit)
    and not is_enough(@cuts, burdens(bed.contributions.during(weather), limit))
}

// Whether the obstacles name every bed and weather that's stuck, and no other.
pub spec fn Shutdown.names_stuck(
  self,
  obstacles: [Obstacle],
  beds: [BedExposure],
  limit: Amount,
) -> Bool {
  (every named in obstacles {
    any bed in beds {
      bed.name == named.bed and @is_stuck(bed, named.weather, limit)
    }
  })
    and every bed in beds {
      every weather: Weather {
        if @is_stuck(bed, weather, limit) {
          any named in obstacles { named.bed == bed.name and named.weather == weather }
        }
      }
    }
}

fn Shutdown.can_meet(self, bed: BedExposure, weather: Weather, limit: Amount) -> Bool {
  proved require bed.contributions.during(weather).size == @cuts.size
  claim result == not @is_stuck(bed, weather, limit)

  is_within(bed.total.during(weather), limit)
    or burden.is_met_by(burdens_of(bed.contributions.during(weather), limit), @cuts)
}

// Starts from just below the level, and asks the very test that refuses a limit, since rounding the
// level up could differ from that at the edge of the tolerance.
fn Shutdown.least_limit(self, bed: BedExposure, weather: Weather) -> Amount {
  proved require bed.contributions.during(weather).size == @cuts.size
  claim not @is_stuck(bed, weather, result)

  level = remaining(bed.contributions.during(weather), @cuts)
  var index = notation.index_reaching(level.value * (1.0 - 2.0 * tolerance))
  loop {
    limit = notation.printable(index)
    if @can_meet(bed, weather, limit) { return limit }
    index += 1
  }
}

fn Shutdown.obstacle_at(self, bed: BedExposure, weather: Weather, limit: Amount) -> Obstacle? {
  proved require bed.contributions.during(weather).size == @cuts.size
  claim (result is not none) == @is_stuck(bed, weather, limit)
  claim if result is some(named) { named.bed == bed.name and named.weather == weather }
  claim if result is some(named) { not @is_stuck(bed, weather, named.level) }

  if @can_meet(bed, weather, limit) { return none }
  Obstacle { bed: bed.name, weather, level: @least_limit(bed, weather) }
}

fn Shutdown.obstacles_at(self, beds: [BedExposure], limit: Amount) -> List<Obstacle> {
  proved require every bed in beds { bed.has_sources(@cuts.size) }
  claim @names_stuck(result, beds, limit)
  claim @gives_levels(result, beds, limit)

  var found = List<Obstacle>()
  for bed in beds {
    if @obstacle_at(bed, :dry, limit) is some(dry) { found.push(dry) }
    if @obstacle_at(bed, :wet, limit) is some(wet) { found.push(wet) }
  }

  found
}

// Fails just when no cuts in the controllable sources could meet the limit.
pub fn check_limit(beds: [BedExposure], is_controllable: [Bool], limit: Amount) {
  proved require every bed in beds { bed.has_sources(is_controllable.size) }
  claim if succeeds { meets_limit(beds, cut_each(is_controllable, 100), limit) }
  claim every cuts: List<Cut> {
    if is_permitted(cuts, is_controllable) and meets_limit(beds, cuts, limit) { succeeds }
  }

  claim if every may_cut in is_controllable { may_cut } { succeeds }
  claim if fails Unattainable(unmet) {
    Shutdown(is_controllable).names_stuck(unmet.obstacles, beds, limit)
  }

  claim if fails Unattainable(unmet) {
    every higher: Amount {
      if unmet.obstacles.all(named => named.level.value <= higher.value) {
        meets_limit(beds, cut_each(is_controllable, 100), higher)
      }
    }
  }

  shutdown = Shutdown(is_controllable)
  obstacles = shutdown.obstacles_at(beds, limit)
  if obstacles.is_empty() { return }

  proof nothing_meets_limit(shutdown, obstacles, beds, is_controllable, limit)
  prove every higher: Amount {
    if obstacles.all(named => named.level.value <= higher.value) {
      meets_limit(beds, shutdown.cuts, higher)
    }
  } by {
    highest_level_is_met(shutdown, obstacles, beds, limit, higher)
  }

  fail Unattainable { limit, obstacles }
}
