// Runoff as a fraction of a limit, and whether some cuts bring it within. It's counted in whole
// numbers, so no sum is ever rounded.
part proofs/burden

import ./amount { Amount }
import ./percent { Cut, whole }

// A source's contribution, on a scale on which the limit is `at_limit`.
pub type Burden = Int where 0 <= it <= overwhelming

const at_limit = 100_000_000_000_000

// Even a cut of 99.99% leaves this at twice the limit, so anything more can count as the same.
const overwhelming = 2 * whole * at_limit

// The most that `kept` may be: the limit, and a billionth of it for rounding.
pub const allowance = (at_limit + at_limit / 1_000_000_000) * whole

// Rounds up, to be on the safe side.
pub fn burden(part: Amount, limit: Amount) -> Burden {
  claim never panics
  claim if part.value == 0.0 { result == 0 }
  claim if part.value > 0.0 and limit.value == 0.0 { result == overwhelming }
  spec scaled = min(part.value / limit.value, 20_000.0) * 1e14
  claim if part.value > 0.0 and limit.value > 0.0 {
    scaled <= F64(result) <= scaled * (1.0 + 1e-15) + 1.1
  }

  if part.value == 0.0 { return 0 }
  if limit.value == 0.0 { return overwhelming }
  multiple = part.value / limit.value
  if multiple >= F64(overwhelming / at_limit) { return overwhelming }
  prove scaled == multiple * F64(at_limit)
  rounded_up(multiple * F64(at_limit))
}

fn rounded_up(scaled: F64) -> Burden {
  require 0.0 <= scaled <= F64(overwhelming)
  claim never panics
  claim scaled <= F64(result) <= scaled * (1.0 + 1e-15) + 1.1

  Int(scaled.ceil())
}

// A row has the burden of each source at one bed, in one kind of weather.
pub spec fn burdens(parts: [Amount], limit: Amount) -> [Burden] {
  parts.map(part => burden(part, limit))
}

pub fn burdens_of(parts: [Amount], limit: Amount) -> List<Burden> {
  parts.map(part => burden(part, limit))
}

// The total of the burdens that are left after the cuts, times 10,000.
pub spec fn kept(row: [Burden], cuts: [Cut]) -> Int {
  last = min(row.size, cuts.size) - 1
  if last < 0 { return 0 }
  kept(row[..last], cuts) + row[last] * (10_000 - cuts[last].units)
}

// What's kept is at most 1.000000001 of the limit.
pub spec fn is_enough(cuts: [Cut], row: [Burden]) -> Bool {
  row.size == cuts.size and kept(row, cuts) <= 1_000_000_001_000_000_000
}

// Whether a hundredth of a percent less from one source would be too little.
pub spec fn is_tight(source: Int, cuts: [Cut], row: [Burden]) -> Bool {
  kept(row, cuts) + (row.get(source) else 0) > 1_000_000_001_000_000_000
}

pub fn total_kept(row: [Burden], cuts: [Cut]) -> i128 {
  claim result == kept(row, cuts)

  var total = i128(0)
  for source, part in row { total += i128(part) * (whole - cuts[source].units) }

  total
}

pub fn is_met_by(row: [Burden], cuts: [Cut]) -> Bool {
  proved require row.size == cuts.size
  claim result == is_enough(cuts, row)

  total_kept(row, cuts) <= allowance
}
