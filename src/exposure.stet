// How exposed each bed is, and to which sources.
import ./amount { Amount }
import ./estuary { Estuary }
import ./solution { Contributions }
import ./weather { ByWeather, by_weather }

pub type Percent = Decimal(2)

const largest_weight = 1 << 53  // Weights keep all of a float's precision.

fn weight(part: Amount, largest: Amount) -> Int {
  claim result >= 0
  claim (result > 0) == (part.value > 0.0)

  if not (part.value > 0.0) { return 0 }
  scaled = (part.value / largest.value * F64(largest_weight)).to_int(0, largest_weight)
    else panic("a part is finite, and no more than the largest")
  max(scaled, 1)
}

// Each part's share of the total, or none if there's nothing to share.
pub fn shares(parts: [Amount]) -> List<Percent>? {
  claim (result is not none) == parts.any(part => part.value > 0.0)
  claim if result is some(found) {
    found.size == parts.size and found.sum(share => share.units) == 10_000
  }

  claim if result is some(found) {
    every at in 0..parts.size {
      found[at] >= 0 and if parts[at].value == 0.0 { found[at] == 0 }
    }
  }

  largest = try parts.max_by(part => part.value)
  Percent(100).split_by_weights(parts.map(part => weight(part, largest)))
}

pub type BedExposure {
  pub readonly name: Text,
  pub readonly contributions: Contributions,
  pub readonly total: ByWeather<Amount>,
}
  claim amount.total(@contributions.dry) returns _
    and @total.dry == amount.total(@contributions.dry)
  claim amount.total(@contributions.wet) returns _
    and @total.wet == amount.total(@contributions.wet)

pub fn BedExposure.new(name: Str, take contributions: Contributions) -> BedExposure {
  total = by_weather(weather => amount.total(contributions.during(weather)))
  BedExposure { name, contributions, total }
}

// A bed is as exposed as it is in its worse weather.
pub fn BedExposure.exposure(self) -> F64 {
  claim result >= @total.dry.value and result >= @total.wet.value
  claim result == @total.dry.value or result == @total.wet.value

  max(@total.dry.value, @total.wet.value)
}

// Each of the file's beds, in the file's order, with the runoff in its own reach.
pub fn at_beds(estuary: Estuary) -> List<BedExposure> {
  claim result.size == estuary.layout.beds.size
  claim every at, bed in estuary.layout.beds {
    result[at].name == bed.name
      and solution.are_contributions(result[at].contributions, estuary.layout, bed.reach)
  }

  beds = estuary.layout.beds
  var found = List<BedExposure>()
  for at, contributions in take solution.contributions_at(estuary, beds.map(bed => bed.reach)) {
    found.push(BedExposure(beds[at].name, contributions))
  }

  found
}

spec fn is_ranked(beds: [BedExposure]) -> Bool {
  every earlier in 0..beds.size {
    every later in earlier..beds.size { beds[earlier].exposure() >= beds[later].exposure() }
  }
}

// Puts the most exposed bed first. Beds that tie keep their order.
fn rank(edit beds: List<BedExposure>) {
  claim is_permutation(beds, old beds)
  claim is_ranked(beds)

  beds.sort_by(bed => -bed.exposure())
}

pub fn ranked_beds(estuary: Estuary) -> List<BedExposure> {
  claim at_beds(estuary) returns _ and is_permutation(result, at_beds(estuary))
  claim is_ranked(result)

  var beds = at_beds(estuary)
  rank(edit beds)
  beds
}
