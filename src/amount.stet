// Finite numbers that can't be negative, for concentrations and everything that they're computed
// from. There's no subtraction, which also means that rounding errors are never magnified by
// cancellation.
import printf

pub type Amount { pub readonly value: F64 }
  claim @value >= 0.0 and @value.is_finite()

pub const zero = Amount { value: 0.0 }

pub fn Amount.of(value: F64) -> Amount? {
  claim (result is not none) == (value >= 0.0 and value.is_finite())
  claim if result is some(amount) { amount.value == value }

  if value >= 0.0 and value.is_finite() { Amount { value } } else { none }
}

// For a number that the caller knows is finite and isn't negative.
pub fn Amount.new(value: F64) -> Amount {
  require value >= 0.0, value.is_finite()

  Amount { value }
}

// Every step is tested, and not just the answer, since dividing by an infinity would hide it.
fn without_overflow(value: F64) -> Amount {
  proved require value >= 0.0

  if value > F64.max_value() { panic("the limits on a file's numbers rule out an overflow") }
  Amount { value }
}

pub fn Amount.plus(self, other: Amount) -> Amount { without_overflow(@value + other.value) }

pub fn Amount.times(self, other: Amount) -> Amount { without_overflow(@value * other.value) }

pub fn Amount.over(self, divisor: Amount) -> Amount {
  require divisor.value != 0.0

  without_overflow(@value / divisor.value)
}

pub fn Amount.add(edit self, other: Amount) { self = @plus(other) }

// For inner loops. It only tests once, since a product that overflows makes the sum do so too.
pub fn Amount.add_product(edit self, a: Amount, b: Amount) {
  self = without_overflow(@value + a.value * b.value)
}

pub fn total(amounts: [Amount]) -> Amount {
  var sum = zero
  for amount in amounts { sum.add(amount) }
  sum
}

// Without a tolerance, the solver's rounding would decide between levels that are really equal.
pub const tolerance = 1e-9

pub fn is_within(level: Amount, limit: Amount) -> Bool {
  claim result == (level.value <= limit.value * 1.000000001)

  level.value <= limit.value * (1.0 + tolerance)
}

// A trace is shown with an exponent, so that only an exact zero looks like none at all.
pub fn number(amount: Amount) -> Text {
  if amount.value == 0.0 { return "0" }
  if 0.01 <= amount.value < 1e7 { return amount.value.to_fixed(2) }
  printf.format_double(amount.value, 'e', 2)
}

// The numbers that `number` prints exactly have ranks, in order of size. From 0.01 up to 1e7 the
// rank is the count of hundredths, and outside that each power of ten has 900 ranks.
const rank_of_zero = 1 - 322 * 900                   // 1.00e-324, which is 0 as a float.
const highest_rank = 1_000_000_000 + 301 * 900 + 79  // 1.79e+308

pub fn printable(rank: Int) -> Amount {
  require rank_of_zero <= rank <= highest_rank

  if 1 <= rank < 1_000_000_000 { return Amount(F64.from_decimal(rank, -2)) }
  (steps, exponent) = if rank < 1 { (rank - 1, -4) } else { (rank - 1_000_000_000, 5) }
  Amount(F64.from_decimal(100 + steps.floor_mod(900), exponent + steps.floor_div(900)))
}

// The rank of the least such number that's at least this value.
pub fn rank_reaching(value: F64) -> Int {
  var low = rank_of_zero, high = highest_rank
  while low < high {
    middle = low + (high - low) / 2
    if printable(middle).value >= value { high = middle } else { low = middle + 1 }
  }

  low
}

expect Amount.of(each(-1e-300, F64.nan(), F64.infinity())) is none
expect total([Amount(1.0), Amount(2.0)]).times(Amount(4.0)).over(Amount(8.0)) == Amount(1.5)

expect [0.0, -0.0, 0.00123, 0.01, 230.0, 2e7].map(value => number(Amount(value))).join(" ")
  == "0 0 1.23e-03 0.01 230.00 2.00e+07"

expect [rank_of_zero, -900, 0, 1, 2, 999_999_999, 1_000_000_000, 1_000_000_001, highest_rank]
    .map(rank => number(printable(rank)))
    .join(" ")
  == "0 9.99e-04 9.99e-03 0.01 0.02 9999999.99 1.00e+07 1.01e+07 1.79e+308"
