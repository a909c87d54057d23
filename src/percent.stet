// Percentages, which are exact decimals, and the cuts in load that are given in them.
import ./amount { Amount, zero }

pub type Percent = Decimal(2)
pub type FinePercent = Decimal(12)

pub type Cut = Percent where 0 <= it <= 100

pub const whole = 10_000  // A complete cut, in a Percent's units.

fn after_cut(part: Amount, cut: Cut) -> Amount {
  part.times(Amount(F64(whole - cut.units) / F64(whole)))
}

// The total of each source's part, once it has had its cut.
pub fn remaining(parts: [Amount], cuts: [Cut]) -> Amount {
  var total = zero
  for source, part in parts { total.add(after_cut(part, cuts[source])) }
  total
}
