// Finite numbers that can't be negative, for concentrations and everything that they're computed
// from. There's no subtraction, which also means that rounding errors are never magnified by
// cancellation.

pub type Amount { pub readonly value: F64 }
  claim @value >= 0.0 and @value.is_finite()

pub const zero = Amount { value: 0.0 }

pub fn Amount.of(value: F64) -> Amount? {
  claim (result is not none) == (value >= 0.0 and value.is_finite())
  claim if result is some(amount) { amount.value == value }

  if value >= 0.0 and value.is_finite() { Amount { value } } else { none }
}

// For a number that the caller knows is finite and isn't negative.
pub fn Amount.new(value: F64) -> Amount {
  require value >= 0.0, value.is_finite()

  Amount { value }
}

// Every step is tested, and not just the answer, since dividing by an infinity would hide it.
fn without_overflow(value: F64) -> Amount {
  proved require value >= 0.0

  if value > F64.max_value() { panic("the limits on a file's numbers rule out an overflow") }
  Amount { value }
}

pub fn Amount.plus(self, other: Amount) -> Amount { without_overflow(@value + other.value) }

pub fn Amount.times(self, other: Amount) -> Amount { without_overflow(@value * other.value) }

pub fn Amount.over(self, divisor: Amount) -> Amount {
  require divisor.value != 0.0

  without_overflow(@value / divisor.value)
}

pub fn Amount.add(edit self, other: Amount) { self = @plus(other) }

// For inner loops. It only tests once, since a product that overflows makes the sum do so too.
pub fn Amount.add_product(edit self, a: Amount, b: Amount) {
  self = without_overflow(@value + a.value * b.value)
}

pub fn total(amounts: [Amount]) -> Amount {
  var sum = zero
  for amount in amounts { sum.add(amount) }
  sum
}

// Without a tolerance, the solver's rounding would decide between levels that are really equal.
pub const tolerance = 1e-9

pub fn is_within(level: Amount, limit: Amount) -> Bool {
  claim result == (level.value <= limit.value * 1.000000001)

  level.value <= limit.value * (1.0 + tolerance)
}

expect Amount.of(each(-1e-300, F64.nan(), F64.infinity())) is none
expect total([Amount(1.0), Amount(2.0)]).times(Amount(4.0)).over(Amount(8.0)) == Amount(1.5)
