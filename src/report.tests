// These tests read the printed reports of generated estuaries, since the proofs stop before the
// text.
import ./helpers { random_file }
import ./problems

// The words of each row in the table whose heading begins so, or no rows if there's no such table.
fn rows_under(heading: Str, text: Str) -> List<List<Text>> {
  lines = text.lines()
  start = lines.find_where(line => line.starts_with(heading)) else return []
  var rows = List<List<Text>>()
  for line in lines[start + 1..] {
    if line.is_empty() { break }
    rows.push(line.words().map(word => "{word}"))
  }

  rows
}

// The 3 in a name such as b3.
fn position(name: Str) -> Size {
  name[1..].to_int() else panic("generated names are numbered")
}

fn value_of(cell: Str) -> F64 {
  cell.trim_suffix("%").to_float() else panic("it's a finite number")
}

// Whether a cell is the value, rounded to the digits that are shown.
fn shows(cell: Str, value: F64) -> Bool {
  last_digit = if cell == "0" or cell.has('e') { value / 100.0 } else { 0.01 }
  not cell.starts_with("-") and (value_of(cell) - value).abs() <= last_digit * 0.5001
}

// What each source would cause in a reach if it were the file's only one.
fn each_alone(layout: Layout, weather: Weather, reach: Size) -> List<F64> {
  layout.sources.map(source => {
    solution.runoff(Estuary(Layout { ..layout, sources: [source] }), weather)[reach].value
  })
}

test "every bed is listed once, in order, with the runoff of its own reach" (seed: u32) {
  drawn = problems.read_estuary(random_file(seed))
  rows = rows_under("Rank", beds(drawn))
  expect rows.map(row => row[1]).sorted() == drawn.layout.beds.map(bed => bed.name)
  expect rows.map(row => -max(value_of(row[2]), value_of(row[3]))).is_sorted()
  for at, row in rows {
    reach = drawn.layout.beds[position(row[1])].reach
    expect row[0] == "{at + 1}"
    expect shows(row[2], solution.runoff(drawn, :dry)[reach].value)
    expect shows(row[3], solution.runoff(drawn, :wet)[reach].value)
  }
}

test "each source is printed with its own part and share, and the shares total 100%" (
  seed: u32,
  weather: Weather,
) {
  drawn = problems.read_estuary(random_file(seed))
  text = beds(drawn)
  column = if weather is :dry { 1 } else { 3 }
  for bed in drawn.layout.beds {
    rows = rows_under("Sources at {bed.name}", text)
    parts = each_alone(drawn.layout, weather, bed.reach)
    if parts.sum() == 0.0 {
      expect rows.all(row => row[column] == "0" and row[column + 1] == "-")
      continue
    }

    expect rows.sum(row => Int((value_of(row[column + 1]) * 100.0).round())) == 10_000
    for source, part in parts {
      if part > 0.0 { expect rows.count(row => position(row[0]) == source) == 1 }
    }

    for row in rows {
      part = parts[position(row[0])]
      expect shows(row[column], part)
      expect (value_of(row[column + 1]) - 100.0 * part / parts.sum()).abs() < 0.01 + 1e-9
    }
  }
}
