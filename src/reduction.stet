// The cuts in each source's load that bring every bed within a limit, in both kinds of weather.
import ./amount { Amount, zero }
import ./exposure { BedExposure, Percent }
import ./layout { Source }
import ./packing

pub type Cut = Percent where 0 <= it <= 100

const whole = 10_000  // A complete cut, in a Percent's units.

// Without a tolerance, rounding could call for a cut at a bed that's exactly on the limit.
const tolerance = 1e-9

pub fn is_within(level: Amount, limit: Amount) -> Bool {
  level.value <= limit.value * (1.0 + tolerance)
}

fn after_cut(part: Amount, cut: Cut) -> Amount {
  part.times(Amount(F64(whole - cut.units) / F64(whole)))
}

// The total of each source's part, once it has had its cut.
pub fn remaining(parts: [Amount], cuts: [Cut]) -> Amount {
  var total = zero
  for source, part in parts { total.add(after_cut(part, cuts[source])) }
  total
}

pub fn meets_limit(beds: [BedExposure], cuts: [Cut], limit: Amount) -> Bool {
  beds.all(bed => {
    is_within(remaining(bed.contributions.dry, cuts), limit)
      and is_within(remaining(bed.contributions.wet, cuts), limit)
  })
}

// Returns the least cut from `low` up that's enough. `high` has to be enough.
fn least_cut(low: Cut, high: Cut, is_enough: fn(Cut) -> Bool) -> Cut {
  var from = low.units, to = high.units
  while from < to {
    middle = (from + to) / 2
    if is_enough(Percent.units(middle)) { to = middle } else { from = middle + 1 }
  }

  Percent.units(to)
}

// The limit, and the contributions at each bed in each weather in which it's above the limit.
data Excess { rows: List<List<Amount>>, limit: Amount }

// Lowers each cut toward its goal as far as the limit allows, taking the sources in `order`.
fn Excess.ease(self, edit cuts: List<Cut>, goals: [Cut], order: [Int]) {
  // Half the tolerance is left for the rounding in these running totals.
  ceiling = @limit.value * (1.0 + tolerance / 2.0)
  var totals = @rows.map(row => remaining(row, cuts).value)
  for source in order {
    parts = @rows.map(row => row[source])
    before = cuts[source]
    cuts[source] = least_cut(goals[source], before, cut => {
      for at, part in parts {
        if totals[at] + added_by_easing(part, before, cut) > ceiling { return false }
      }

      true
    })

    for at, part in parts { totals[at] += added_by_easing(part, before, cuts[source]) }
  }
}

fn added_by_easing(part: Amount, before: Cut, after: Cut) -> F64 {
  after_cut(part, after).value - after_cut(part, before).value
}

// Rounds the cut up, unless it's only above a hundredth of a percent by a rounding error.
fn cut_keeping(fraction: F64) -> Cut {
  kept = (fraction * F64(whole) + 1e-6).to_int(0, whole) else panic("a fraction is from 0 to 1")
  Percent.units(whole - kept)
}

// Dry and wet loads count alike when plans are compared.
pub fn loads_of(sources: [Source]) -> List<Amount> {
  sources.map(source => source.load.dry.plus(source.load.wet))
}

pub data Plans {
  equal: List<Cut>,     // The least cut that's enough if every source makes it.
  targeted: List<Cut>,  // The cuts that remove the least load.
  is_least: Bool,       // False if the targeted cuts couldn't be shown to be the least.
}

pub fn plan(beds: [BedExposure], loads: [Amount], limit: Amount) -> Plans {
  claim meets_limit(beds, result.equal, limit) and meets_limit(beds, result.targeted, limit)

  equal_cut = least_cut(0, 100, cut => meets_limit(beds, List.filled(loads.size, cut), limit))
  equal = List.filled(loads.size, equal_cut)

  var rows = List<List<Amount>>()
  for bed in beds {
    if not is_within(bed.total.dry, limit) { rows.push(bed.contributions.dry) }
    if not is_within(bed.total.wet, limit) { rows.push(bed.contributions.wet) }
  }

  best = packing.solve(rows.map(values_of), limit.value, values_of(loads))

  // The linear program only sets goals. Easing toward them from a complete cut can't pass the
  // limit.
  excess = Excess { rows, limit }
  largest_first = List.filled_by(loads.size, at => at).sorted_by(at => -loads[at].value)
  var targeted = List<Cut>.filled(loads.size, 100)
  excess.ease(edit targeted, best.fractions.map(cut_keeping), largest_first)

  // Rounding up can leave the targeted cuts behind the equal ones. Either way it leaves some room.
  if remaining(loads, targeted).value < remaining(loads, equal).value { targeted = equal }
  excess.ease(edit targeted, List<Cut>.filled(loads.size, 0), largest_first)

  if not (meets_limit(beds, equal, limit) and meets_limit(beds, targeted, limit)) {
    panic("the planned cuts don't meet the limit")
  }

  Plans { equal, targeted, is_least: best.is_best }
}

fn values_of(amounts: [Amount]) -> List<F64> { amounts.map(part => part.value) }
