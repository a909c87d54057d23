// The text that each command prints.
import printf
import unicode { Align }
import ./amount { Amount }
import ./estuary { Estuary }
import ./solution
import ./weather { by_weather }

// A trace is shown with an exponent, so that only an exact zero looks like none at all.
fn number(amount: Amount) -> Text {
  if amount.value == 0.0 { return "0" }
  if 0.01 <= amount.value < 1e7 { return amount.value.to_fixed(2) }
  printf.format_double(amount.value, 'e', 2)
}

// A table whose first column is names, and whose others are numbers.
fn number_table(rows: [List<Text>]) -> Text {
  unicode.format_table(rows, [Align.left] + List.filled(rows[0].size - 1, Align.right))
}

pub fn reaches(estuary: Estuary) -> Text {
  salt = by_weather(weather => solution.salinities(estuary, weather))
  runoff = by_weather(weather => solution.runoff(estuary, weather))
  var rows: List<List<Text>> = [
    ["Reach", "Salinity dry", "Salinity wet", "Runoff dry", "Runoff wet"],
  ]
  for at, reach in estuary.layout.reaches {
    rows.push([
      reach.name,
      salt.dry[at].value.to_fixed(2),
      salt.wet[at].value.to_fixed(2),
      number(runoff.dry[at]),
      number(runoff.wet[at]),
    ])
  }

  "Salinity, and runoff per 100 mL\n\n{number_table(rows)}"
}

expect [0.0, -0.0, 0.00123, 0.01, 230.0, 2e7].map(value => number(Amount(value))).join(" ")
  == "0 0 1.23e-03 0.01 230.00 2.00e+07"
