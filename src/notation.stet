// How a level is printed, and a way to step through the numbers that can be printed exactly.
import printf
import ./amount { Amount }

// A trace is shown with an exponent, so that only an exact zero looks like none at all.
pub fn number(amount: Amount) -> Text {
  if amount.value == 0.0 { return "0" }
  if 0.01 <= amount.value < 1e7 { return amount.value.to_fixed(2) }
  printf.format_double(amount.value, 'e', 2)
}

// Each number that `number` prints exactly has an index, in order of size. From 0.01 up to 1e7 the
// index is the count of hundredths.
const index_of_hundredth = 1
const index_of_ten_million = 1_000_000_000

// Outside that range a number has three digits, from 1.00 to 9.99, and an exponent.
const per_power_of_ten = 900

// 1.00e-324, which is 0 as a float, is 322 powers of ten below 0.01.
const first_index = index_of_hundredth - 322 * per_power_of_ten

// The largest that a float can hold is 1.79e+308. That's 301 powers of ten above 1e7, and then 79
// steps from 1.00 to 1.79.
const last_index = index_of_ten_million + 301 * per_power_of_ten + 79

pub fn printable(index: Int) -> Amount {
  require first_index <= index <= last_index

  if index_of_hundredth <= index < index_of_ten_million {
    return Amount(F64.from_decimal(index, -2))
  }

  // The steps are counted from 0.01, which is 100e-4, or from 1e7, which is 100e5.
  (steps, exponent) = if index < index_of_hundredth {
    (index - index_of_hundredth, -4)
  } else {
    (index - index_of_ten_million, 5)
  }

  digits = 100 + steps.floor_mod(per_power_of_ten)
  Amount(F64.from_decimal(digits, exponent + steps.floor_div(per_power_of_ten)))
}

// The index of the least printable number that's at least this value.
pub fn index_reaching(value: F64) -> Int {
  var low = first_index, high = last_index
  while low < high {
    middle = low + (high - low) / 2
    if printable(middle).value >= value { high = middle } else { low = middle + 1 }
  }

  low
}

expect [0.0, -0.0, 0.00123, 0.01, 230.0, 2e7].map(value => number(Amount(value))).join(" ")
  == "0 0 1.23e-03 0.01 230.00 2.00e+07"

expect [first_index, -900, 0, 1, 2, 999_999_999, 1_000_000_000, 1_000_000_001, last_index]
    .map(index => number(printable(index)))
    .join(" ")
  == "0 9.99e-04 9.99e-03 0.01 0.02 9999999.99 1.00e+07 1.01e+07 1.79e+308"
