// Reads back the report of `beds` on generated estuaries.
import ../helpers { Level, each_alone, level_file, random_file }
import ../read_back { hundredths, position, rows_under, shows, value_of }
import ../refusals
import ../report
import ../solution
import ../weather { Weather }

test "every bed is listed once, in order, with the runoff of its own reach" (seed: u32) {
  drawn = refusals.read_estuary(random_file(seed))
  rows = rows_under("Rank", report.beds(drawn))
  expect rows.map(row => row[1]).sorted() == drawn.layout.beds.map(bed => bed.name)
  expect rows.map(row => -max(value_of(row[2]), value_of(row[3]))).is_sorted()
  for at, row in rows {
    reach = drawn.layout.beds[position(row[1])].reach
    expect row[0] == "{at + 1}"
    expect shows(row[2], solution.runoff(drawn, :dry)[reach].value)
    expect shows(row[3], solution.runoff(drawn, :wet)[reach].value)
  }
}

test "each source is printed with its own part and share, and the shares total 100%" (
  seed: u32,
  weather: Weather,
) {
  drawn = refusals.read_estuary(random_file(seed))
  text = report.beds(drawn)
  column = if weather is :dry { 1 } else { 3 }
  for bed in drawn.layout.beds {
    rows = rows_under("Sources at {bed.name}", text)
    parts = each_alone(drawn.layout, weather, bed.reach)
    if parts.sum() == 0.0 {
      expect rows.all(row => row[column] == "0" and row[column + 1] == "-")
      continue
    }

    expect rows.sum(row => hundredths(row[column + 1])) == 10_000
    for source, part in parts {
      if part > 0.0 { expect rows.count(row => position(row[0]) == source) == 1 }
    }

    for row in rows {
      part = parts[position(row[0])]
      expect shows(row[column], part)
      expect (value_of(row[column + 1]) - 100.0 * part / parts.sum()).abs() < 0.01 + 1e-9
    }
  }
}

test "beds that are equally exposed keep their order" (seed: u32, level: Level) {
  drawn = refusals.read_estuary(level_file(seed, level))
  expect rows_under("Rank", report.beds(drawn)).map(row => row[1])
    == drawn.layout.beds.map(bed => bed.name)
}
