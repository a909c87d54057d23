// Reads the tables of a printed report, for the tests of generated estuaries.

// The words of each row in the table whose heading begins so, or no rows if there's no such table.
pub fn rows_under(heading: Str, text: Str) -> List<List<Text>> {
  lines = text.lines()
  start = lines.find_where(line => line.starts_with(heading)) else return []
  var rows = List<List<Text>>()
  for line in lines[start + 1..] {
    if line.is_empty() { break }
    rows.push(line.words().map(word => "{word}"))
  }

  rows
}

// The 3 in a name such as b3.
pub fn position(name: Str) -> Size {
  name[1..].to_int() else panic("generated names are numbered")
}

pub fn value_of(cell: Str) -> F64 {
  cell.trim_suffix("%").to_float() else panic("it's a finite number")
}

pub fn hundredths(cell: Str) -> Int { Int((value_of(cell) * 100.0).round()) }

// Whether a cell is the value, rounded to the digits that are shown.
pub fn shows(cell: Str, value: F64) -> Bool {
  last_digit = if cell == "0" or cell.has('e') { value / 100.0 } else { 0.01 }
  not cell.starts_with("-") and (value_of(cell) - value).abs() <= last_digit * 0.5001
}
