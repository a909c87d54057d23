// How exposed each bed is, and to which sources.
import ./amount { Amount, is_within }
import ./estuary { Estuary }
import ./notation { number }
import ./percent { FinePercent, Percent }
import ./solution { Contributions }
import ./weather { ByWeather, by_weather }

const largest_weight = 1 << 53  // Weights keep all of a float's precision.

// Whether a weight stands for a part's fraction of the largest part, to 15 decimals.
spec fn is_in_proportion(scaled: Int, part: Amount, largest: Amount) -> Bool {
  0 <= scaled <= largest_weight
    and (F64(scaled) / F64(largest_weight) - part.value / largest.value).abs() <= 1e-15
}

fn weight(part: Amount, largest: Amount) -> Int {
  proved require part.value <= largest.value
  claim never panics
  claim result >= 0
  claim (result > 0) == (part.value > 0.0)
  claim if largest.value > 0.0 { is_in_proportion(result, part, largest) }

  if part.value == 0.0 { return 0 }
  fraction = part.value / largest.value
  prove 0.0 <= fraction <= 1.0
  max(Int(fraction * F64(largest_weight)), 1)
}

proof fn weights_keep_order(smaller: Amount, larger: Amount, largest: Amount) {
  require smaller.value <= larger.value <= largest.value
  claim weight(smaller, largest) <= weight(larger, largest)

  if smaller.value > 0.0 {
    low = smaller.value / largest.value
    high = larger.value / largest.value
    prove 0.0 <= low <= high <= 1.0
    prove 0.0 <= low * F64(largest_weight) <= high * F64(largest_weight) <= F64(largest_weight)
  }
}

// Whole numbers in the same proportions as the parts, so that sharing can be exact.
fn weights_of(parts: [Amount]) -> List<Int> {
  claim result.size == parts.size
  claim every at, part in parts { result[at] >= 0 and (result[at] > 0) == (part.value > 0.0) }
  claim every largest in parts {
    if largest.value > 0.0 and parts.all(part => part.value <= largest.value) {
      every at, part in parts { is_in_proportion(result[at], part, largest) }
    }
  }

  claim every at, part in parts {
    every other_at, other in parts {
      if part.value >= other.value { result[at] >= result[other_at] }
    }
  }

  largest = parts.max_by(part => part.value) else return []
  prove every smaller in parts {
    every larger in parts {
      if smaller.value <= larger.value { weight(smaller, largest) <= weight(larger, largest) }
    }
  } by {
    weights_keep_order(smaller, larger, largest)
  }

  parts.map(part => weight(part, largest))
}

// Each part's share of the total, or none if there's nothing to share.
pub fn shares(parts: [Amount]) -> List<Percent>? {
  claim (result is not none) == parts.any(part => part.value > 0.0)
  claim if result is some(found) {
    found.size == parts.size and found.sum(share => share.units) == 10_000
  }

  claim if result is some(found) {
    every at in 0..parts.size {
      found[at] >= 0 and if parts[at].value == 0.0 { found[at] == 0 }
    }
  }

  // Each is less than a hundredth of a percent from its exact fraction of the whole.
  spec weights = weights_of(parts)
  claim if result is some(found) {
    every at, share in found {
      (share.units * weights.sum() - 10_000 * weights[at]).abs() < weights.sum()
    }
  }

  // Beyond a spare hundredth, no source is blamed more than one that contributes as much.
  claim if result is some(found) {
    every at, part in parts {
      every other_at, other in parts {
        if part.value <= other.value { found[at].units <= found[other_at].units + 1 }
      }
    }
  }

  Percent(100).split_by_weights(weights_of(parts))
}

// For comparing parts, even those whose shares would be printed as 0.00%.
pub fn fine_shares(parts: [Amount]) -> List<FinePercent>? {
  claim (result is not none) == parts.any(part => part.value > 0.0)
  spec weights = weights_of(parts)
  claim if result is some(found) {
    found.size == parts.size and every at, share in found {
      (share.units * weights.sum() - 100_000_000_000_000 * weights[at]).abs() < weights.sum()
    }
  }

  FinePercent(100).split_by_weights(weights_of(parts))
}

pub type BedExposure {
  pub readonly name: Text,
  pub readonly contributions: Contributions,
  pub readonly total: ByWeather<Amount>,
}
  claim amount.total(@contributions.dry) returns _
    and @total.dry == amount.total(@contributions.dry)
  claim amount.total(@contributions.wet) returns _
    and @total.wet == amount.total(@contributions.wet)

pub fn BedExposure.new(name: Str, take contributions: Contributions) -> BedExposure {
  total = by_weather(weather => amount.total(contributions.during(weather)))
  BedExposure { name, contributions, total }
}

// Whether it has a contribution from each of that many sources, in both kinds of weather.
pub spec fn BedExposure.has_sources(self, count: Int) -> Bool {
  @contributions.dry.size == count and @contributions.wet.size == count
}

// A bed is as exposed as it is in its worse weather.
pub fn BedExposure.exposure(self) -> F64 {
  claim result >= @total.dry.value and result >= @total.wet.value
  claim result == @total.dry.value or result == @total.wet.value

  max(@total.dry.value, @total.wet.value)
}

// Each of the file's beds, in the file's order, with the runoff in its own reach.
pub fn at_beds(estuary: Estuary) -> List<BedExposure> {
  claim result.size == estuary.layout.beds.size
  claim every at, bed in estuary.layout.beds {
    result[at].name == bed.name
      and solution.are_contributions(result[at].contributions, estuary.layout, bed.reach)
  }

  beds = estuary.layout.beds
  var found = List<BedExposure>()
  for at, contributions in take solution.contributions_at(estuary, beds.map(bed => bed.reach)) {
    found.push(BedExposure(beds[at].name, contributions))
  }

  found
}

spec fn is_ranked(beds: [BedExposure]) -> Bool {
  every earlier in 0..beds.size {
    every later in earlier..beds.size {
      beds[later].exposure() <= beds[earlier].exposure() * 1.000000001
    }
  }
}

// Levels that are printed differently never tie, or the ranking would look out of order.
fn ties(lower: Amount, higher: Amount) -> Bool {
  is_within(higher, lower) and number(higher) == number(lower)
}

// The highest level that ties with this one, which is among the sorted `levels`.
fn tied_level(level: Amount, levels: [Amount]) -> F64 {
  claim level.value <= result <= level.value * 1.000000001

  count = levels.partition_point(other => other.value <= level.value or ties(level, other))
  max(level.value, levels[count - 1].value)
}

// Puts the most exposed bed first. Beds that tie keep their order. They're moved and not copied,
// since their contributions are most of what's in memory.
pub fn rank(edit beds: List<BedExposure>) {
  claim is_permutation(beds, old beds)
  claim is_ranked(beds)

  levels = beds.map(bed => Amount(bed.exposure())).sorted_by(level => level.value)
  var keyed = List<(F64, BedExposure)>()
  for at, bed in take replace(edit beds, []) {
    invariant keyed.map(pair => pair.1) == (old beds)[..at]
    invariant every pair in keyed {
      pair.1.exposure() <= pair.0 <= pair.1.exposure() * 1.000000001
    }

    keyed.push((tied_level(Amount(bed.exposure()), levels), bed))
  }

  prove keyed.map(pair => pair.1) == old beds
  prove every pair in keyed {
    pair.1.exposure() <= pair.0 <= pair.1.exposure() * 1.000000001
  }

  keyed.sort_by(((level, _)) => -level)
  prove every pair in keyed {
    pair.1.exposure() <= pair.0 <= pair.1.exposure() * 1.000000001
  }

  prove every earlier in 0..keyed.size {
    every later in earlier..keyed.size { keyed[earlier].0 >= keyed[later].0 }
  }

  spec sorted = keyed
  for at, pair in take keyed {
    invariant beds == sorted[..at].map(done => done.1)

    beds.push(take pair.1)
  }

  prove beds == sorted.map(done => done.1)
}

pub fn ranked_beds(estuary: Estuary) -> List<BedExposure> {
  claim at_beds(estuary) returns _ and is_permutation(result, at_beds(estuary))
  claim is_ranked(result)

  var beds = at_beds(estuary)
  rank(edit beds)
  beds
}
