// Numbers that can't be negative, for concentrations and everything that they're computed from.
// There's no subtraction, which also means that rounding errors are never magnified by
// cancellation.

pub type Amount { pub readonly value: F64 }
  // An overflow can make it infinite or NaN, so ask `is_finite` before reporting one.
  claim not (@value < 0.0)

pub const zero = Amount { value: 0.0 }

pub fn Amount.of(value: F64) -> Amount? {
  claim (result is not none) == (value >= 0.0)
  claim if result is some(amount) { amount.value == value }

  if value >= 0.0 { Amount { value } } else { none }
}

// For a number that the caller knows isn't negative.
pub fn Amount.new(value: F64) -> Amount {
  require value >= 0.0

  Amount { value }
}

pub fn Amount.is_finite(self) -> Bool { @value.is_finite() }

pub fn Amount.plus(self, other: Amount) -> Amount { Amount { value: @value + other.value } }

pub fn Amount.times(self, other: Amount) -> Amount { Amount { value: @value * other.value } }

pub fn Amount.over(self, divisor: Amount) -> Amount {
  require divisor.value != 0.0

  Amount { value: @value / divisor.value }
}

pub fn Amount.add(edit self, other: Amount) { self = @plus(other) }

pub fn total(amounts: [Amount]) -> Amount {
  var sum = zero
  for amount in amounts { sum.add(amount) }
  sum
}

expect Amount.of(-1e-300) is none
expect Amount.of(F64.nan()) is none
expect total([Amount(1.0), Amount(2.0)]).times(Amount(4.0)).over(Amount(8.0)) == Amount(1.5)
expect not Amount(1e300).times(Amount(1e300)).is_finite()
