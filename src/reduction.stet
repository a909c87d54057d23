// The cuts in each source's load that bring every bed within a limit, in both kinds of weather.
part proofs/reduction

import ./amount { Amount, is_within, tolerance, zero }
import ./burden { burdens, burdens_of, is_tight }
import ./excess { Excess, is_permitted, meets_limit }
import ./exposure { BedExposure }
import ./layout { Source }
import ./ledger { Ledger }
import ./obstacles { Shutdown, Unattainable }
import ./packing { Packing }
import ./percent { Cut, Percent, remaining, whole }
import ./weather { Weather }

pub data Plans {
  equal: List<Cut>,     // The least cut that's enough if every controllable source makes it.
  targeted: List<Cut>,  // The cuts that remove the least load.
  is_least: Bool,       // False if the targeted cuts couldn't be shown to be the least.
}

// Whether these are the contributions at some bed, in weather in which it's above the limit.
spec fn is_above(parts: [Amount], beds: [BedExposure], limit: Amount) -> Bool {
  any bed in beds {
    (not is_within(bed.total.dry, limit) and identical(parts, bed.contributions.dry))
      or (not is_within(bed.total.wet, limit) and identical(parts, bed.contributions.wet))
  }
}

fn rows_above(beds: [BedExposure], limit: Amount) -> List<[Amount]> {
  claim every row in result { is_above(row, beds, limit) }
  claim every bed in beds {
    every weather: Weather {
      is_within(bed.total.during(weather), limit)
        or any row in result { identical(row, bed.contributions.during(weather)) }
    }
  }

  var rows = List<[Amount]>()
  for bed in beds {
    if not is_within(bed.total.dry, limit) { rows.push(bed.contributions.dry) }
    if not is_within(bed.total.wet, limit) { rows.push(bed.contributions.wet) }
  }

  rows
}

fn excess_at(beds: [BedExposure], limit: Amount) -> Excess {
  claim describes(result, beds, limit)

  parts = rows_above(beds, limit)
  rows = parts.map(row => burdens_of(row, limit))
  prove every at, row in parts { rows[at] == burdens(row, limit) }
  Excess { parts, rows }
}

// Dry and wet loads count alike when plans are compared.
pub fn total_loads(sources: [Source]) -> List<Amount> {
  sources.map(source => source.load.dry.plus(source.load.wet))
}

fn only_controllable(amounts: [Amount], is_controllable: [Bool]) -> List<Amount> {
  List.filled_by(amounts.size, at => if is_controllable[at] { amounts[at] } else { zero })
}

// The fraction of its load that each source would keep, if cuts didn't have to be rounded.
fn most_load_kept(
  over: Excess,
  loads: [Amount],
  is_controllable: [Bool],
  limit: Amount,
) -> Packing {
  // The linear program has one limit for all of its rows. So where sources that aren't controllable
  // take up part of it, they're left out, and the others are made larger to match.
  rows = List.filled_by(over.rows.size, at => {
    free = excess.free_fraction(over.rows[at], is_controllable)
    only_controllable(over.parts[at], is_controllable).map(part => part.value / free)
  })

  packing.solve(rows, limit.value, loads.map(load => load.value))
}

// Rounds the cut up, unless it's only above a hundredth of a percent by a rounding error. What that
// lets through has to be within the tolerance, or one source would take the room of the others.
fn cut_keeping(fraction: F64) -> Cut {
  kept = (fraction * F64(whole) * (1.0 + tolerance / 2.0)).to_int(0, whole)
    else panic("a fraction is from 0 to 1")
  Percent.units(whole - kept)
}

// The linear program's fractions only set goals. Easing toward them from a complete cut can't pass
// the limit.
fn targeted_cuts(
  over: Excess,
  fractions: [F64],
  equal: [Cut],
  loads: [Amount],
  is_controllable: [Bool],
) -> List<Cut> {
  proved require over.is_removed_by(excess.cut_each(is_controllable, 100))
  proved require over.is_removed_by(equal) and is_permitted(equal, is_controllable)
  proved require loads.size == is_controllable.size
  claim over.is_removed_by(result) and is_permitted(result, is_controllable)
  claim every source, cut in result {
    cut == 0 or any row in over.rows { is_tight(source, result, row) }
  }

  largest_first = List.filled_by(loads.size, at => Size(at)).sorted_by(at => -loads[at].value)
  var ledger = Ledger(over.rows, excess.cut_each(is_controllable, 100))
  ledger.ease(fractions.map(cut_keeping), largest_first)

  // Rounding up can leave the targeted cuts behind the equal ones. Either way it leaves some room.
  if remaining(loads, ledger.cuts).value < remaining(loads, equal).value {
    ledger = Ledger(over.rows, equal)
  }

  ledger.ease(List<Cut>.filled(loads.size, 0), largest_first)
  ledger.cuts
}

// Whether the cuts keep as much load as the fractions do, less a hundredth of a percent of it all.
fn keeps_as_much(cuts: [Cut], fractions: [F64], loads: [Amount]) -> Bool {
  var least = 0.0
  for source, load in loads { least += load.value * (fractions[source] - 1.0 / F64(whole)) }
  remaining(loads, cuts).value >= least
}

// Whether the source reaches a bed that would be above the limit if its cut were any smaller.
spec fn is_needed(source: Int, beds: [BedExposure], cuts: [Cut], limit: Amount) -> Bool {
  any bed in beds {
    any weather: Weather {
      parts = bed.contributions.during(weather)
      not is_within(bed.total.during(weather), limit)
        and (parts.get(source) else zero).value > 0.0
        and is_tight(source, cuts, burdens(parts, limit))
    }
  }
}

pub fn plan(beds: [BedExposure], sources: [Source], limit: Amount) -> Plans {
  proved require every bed in beds { bed.has_sources(sources.size) }

  spec may_cut = sources.map(source => source.is_controllable)
  claim if succeeds {
    result.equal.size == sources.size and result.targeted.size == sources.size
  }

  claim if succeeds {
    meets_limit(beds, result.equal, limit) and meets_limit(beds, result.targeted, limit)
  }

  // Nothing is ever asked of a source that nobody controls.
  claim if succeeds {
    every at, source in sources {
      source.is_controllable or (result.equal[at] == 0 and result.targeted[at] == 0)
    }
  }

  claim if succeeds { excess.is_equal_cut(result.equal, may_cut) }
  claim every smaller: List<Cut> {
    if succeeds and excess.is_smaller_equal_cut(smaller, result.equal, may_cut) {
      not meets_limit(beds, smaller, limit)
    }
  }

  // Nobody is asked for a targeted cut, or for its last hundredth, unless some bed needs it.
  claim if succeeds {
    every source, cut in result.targeted {
      cut == 0 or is_needed(source, beds, result.targeted, limit)
    }
  }

  // A limit that could be met is never refused.
  claim every cuts: List<Cut> {
    if is_permitted(cuts, may_cut) and meets_limit(beds, cuts, limit) { succeeds }
  }

  claim if sources.all(source => source.is_controllable) { succeeds }
  claim if fails Unattainable(unmet) { Shutdown(may_cut).names_stuck(unmet.obstacles, beds, limit) }

  // A limit that's as high as every level in the refusal can be met, and so isn't refused.
  claim if fails Unattainable(unmet) {
    every higher: Amount {
      if unmet.obstacles.all(named => named.level.value <= higher.value) {
        meets_limit(beds, excess.cut_each(may_cut, 100), higher)
      }
    }
  }

  is_controllable = sources.map(source => source.is_controllable)
  obstacles.check_limit(beds, is_controllable, limit)

  // The load that can't be cut is the same in every plan, so it's left out when they're compared.
  loads = only_controllable(total_loads(sources), is_controllable)
  over = excess_at(beds, limit)
  equal = over.equal_cuts(is_controllable)
  best = most_load_kept(over, loads, is_controllable, limit)
  targeted = targeted_cuts(over, best.fractions, equal, loads, is_controllable)

  // What's proved of `over` holds of the beds that it was made from.
  prove every cuts: List<Cut> { meets_limit(beds, cuts, limit) == over.is_removed_by(cuts) } by {
    removing_meets_limit(over, beds, cuts, limit)  // Its rows are the beds above the limit.
  }

  prove every source, cut in targeted { cut == 0 or is_needed(source, beds, targeted, limit) } by {
    tight_is_needed(source, over, beds, targeted, limit)
  }

  is_least = best.is_best and keeps_as_much(targeted, best.fractions, loads)
  Plans { equal, targeted, is_least }
}
