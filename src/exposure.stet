// How exposed each bed is, and to which sources.
import ./amount { Amount }
import ./estuary { Estuary }
import ./solution { Contributions }
import ./weather { ByWeather, by_weather }

pub type Percent = Decimal(2)

const largest_weight = 1 << 53  // Weights keep all of a float's precision.

fn weight(part: Amount, largest: Amount) -> Int {
  claim result >= 0
  claim (result > 0) == (part.value > 0.0)

  if not (part.value > 0.0) { return 0 }
  scaled = (part.value / largest.value * F64(largest_weight)).to_int(0, largest_weight)
    else panic("a part is finite, and no more than the largest")
  max(scaled, 1)
}

// Each part's share of the total, or none if there's nothing to share.
pub fn shares(parts: [Amount]) -> List<Percent>? {
  claim (result is not none) == parts.any(part => part.value > 0.0)
  claim if result is some(found) {
    found.size == parts.size and found.sum(share => share.units) == 10_000
  }

  claim if result is some(found) {
    every at in 0..parts.size {
      found[at] >= 0 and if parts[at].value == 0.0 { found[at] == 0 }
    }
  }

  largest = try parts.max_by(part => part.value)
  Percent(100).split_by_weights(parts.map(part => weight(part, largest)))
}

pub data BedExposure { name: Text, contributions: Contributions, total: ByWeather<Amount> }

// A bed is as exposed as it is in its worse weather.
pub fn BedExposure.exposure(self) -> F64 { max(@total.dry.value, @total.wet.value) }

pub fn at_beds(estuary: Estuary) -> List<BedExposure> {
  beds = estuary.layout.beds
  var found = List<BedExposure>()
  for at, contributions in take solution.contributions_at(estuary, beds.map(bed => bed.reach)) {
    total = by_weather(weather => amount.total(contributions.during(weather)))
    found.push(BedExposure { name: beds[at].name, contributions, total })
  }

  found
}

// Puts the most exposed bed first. Beds that tie keep their order.
pub fn rank(edit beds: List<BedExposure>) {
  claim is_permutation(beds, old beds)
  claim every earlier in 0..beds.size {
    every later in earlier..beds.size { not (beds[earlier].exposure() < beds[later].exposure()) }
  }

  beds.sort_by(bed => -bed.exposure())
}
