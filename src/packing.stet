// A linear program: keep a fraction of each item, from 0 to 1, so that the value that's kept is
// greatest and no row's sum is above the limit. It's the simplex method with bounded variables.

// `is_best` says that the fractions were checked against an upper bound, and are within a millionth
// of it. They're only over a limit by the rounding of a sum.
pub data Packing { fractions: List<F64>, is_best: Bool }

// The problem is scaled so that its largest numbers are 1, which gives this a meaning.
const negligible = 1e-9

// Variables are numbered with the items first, and then a slack for each row. Row i says
//   basic[i] = levels[i] - the sum of (rows[i][j] × nonbasic[j])
// and every nonbasic variable is at 0. A flipped item's variable is 1 less its fraction.
type Tableau {
  rows: List<List<F64>>,
  levels: List<F64>,
  profits: List<F64>,
  basic: List<Int>,
  nonbasic: List<Int>,
  is_flipped: List<Bool>,
}

// Starts with nothing kept.
fn Tableau.new(rows: [List<F64>], values: [F64]) -> Tableau {
  Tableau {
    rows,
    levels: List.filled(rows.size, 1.0),
    profits: values,
    basic: List.filled_by(rows.size, row => values.size + row),
    nonbasic: List.filled_by(values.size, item => item),
    is_flipped: List.filled(values.size, false),
  }
}

fn Tableau.is_item(self, variable: Int) -> Bool { variable < @is_flipped.size }

// How far a column's variable can rise before a row's variable is `overshoot` past a bound.
fn Tableau.room(self, row: Size, column: Size, overshoot: F64) -> F64 {
  rate = @rows[row][column]
  if rate > negligible { return (max(@levels[row], 0.0) + overshoot) / rate }
  if rate < -negligible and @is_item(@basic[row]) {
    return (max(1.0 - @levels[row], 0.0) + overshoot) / -rate
  }

  F64.infinity()
}

// Of the rows that nearly tie to stop a column first, takes the one with the largest pivot, which
// magnifies rounding errors the least (Harris's test). Returns none if its own bound comes first.
fn Tableau.blocking_row(self, column: Size) -> Size? {
  var farthest = if @is_item(@nonbasic[column]) { 1.0 } else { F64.max_value() }
  for row in 0..@rows.size {
    farthest = min(farthest, @room(row, column, negligible / 100.0))
  }

  var best: Size? = none, largest = 0.0
  for row in 0..@rows.size {
    size = @rows[row][column].abs()
    if size > largest and @room(row, column, 0.0) <= farthest {
      best = row
      largest = size
    }
  }

  best
}

fn Tableau.flip_column(edit self, column: Size) {
  for at, edit row in @rows {
    @levels[at] -= row[column]
    row[column] = -row[column]
  }

  @profits[column] = -@profits[column]
  @is_flipped[@nonbasic[column]] = not @is_flipped[@nonbasic[column]]
}

fn Tableau.flip_row(edit self, row: Size) {
  for edit rate in @rows[row] { rate = -rate }
  @levels[row] = 1.0 - @levels[row]
  @is_flipped[@basic[row]] = not @is_flipped[@basic[row]]
}

// Substitutes the pivot row for a column's variable, and returns the multiple that was subtracted.
fn substitute(edit row: [F64], pivot_row: [F64], column: Size) -> F64 {
  require row.size == pivot_row.size

  factor = replace(edit row[column], 0.0)
  if factor != 0.0 {
    for at, edit rate in row { rate -= factor * pivot_row[at] }
  }

  factor
}

fn Tableau.pivot(edit self, row: Size, column: Size) {
  pivot = replace(edit @rows[row][column], 1.0)
  pivot_row = @rows[row].map(rate => rate / pivot)
  level = max(@levels[row], 0.0) / pivot
  for at, edit other in @rows {
    @levels[at] -= substitute(edit other, pivot_row, column) * level
  }

  _ = substitute(edit @profits, pivot_row, column)
  @rows[row] = pivot_row
  @levels[row] = level
  swap(edit @basic[row], edit @nonbasic[column])
}

// Takes one step, or returns false if there's none that helps.
fn Tableau.improve(edit self) -> Bool {
  column = @profits.find_max_by(profit => profit) else return false
  if not (@profits[column] > negligible) { return false }

  if @blocking_row(column) is some(row) {
    if @rows[row][column] < 0.0 { @flip_row(row) }
    @pivot(row, column)
  } else if @is_item(@nonbasic[column]) {
    @flip_column(column)
  } else {
    return false  // Only rounding can make a slack look unbounded.
  }

  true
}

fn Tableau.fractions(self) -> List<F64> {
  var found = List.filled(@is_flipped.size, 0.0)
  for row, variable in @basic {
    if @is_item(variable) { found[variable] = @levels[row].clamp(0.0, 1.0) }
  }

  for item, edit fraction in found {
    if @is_flipped[item] { fraction = 1.0 - fraction }
  }

  found
}

// Whatever price is put on each row, no packing is worth more than the rows' prices, plus each
// item's value beyond what it pays for the room that it takes. Good prices make that bound tight.
fn Tableau.upper_bound(self, rows: [List<F64>], values: [F64]) -> F64 {
  var bound = 0.0, unpaid = copy values
  for column, variable in @nonbasic {
    if @is_item(variable) { continue }
    price = max(-@profits[column], 0.0)
    bound += price
    for item, size in rows[variable - values.size] { unpaid[item] -= price * size }
  }

  bound + unpaid.sum(value => max(value, 0.0))
}

fn dot(a: [F64], b: [F64]) -> F64 {
  var sum = 0.0
  for at, x in a { sum += x * b[at] }
  sum
}

// Each row's limit is 1.
fn solve_scaled(rows: [List<F64>], values: [F64]) -> Packing {
  var tableau = Tableau(rows, values)
  for _ in 0..100 * (rows.size + values.size) {  // The simplex method can cycle, though it's rare.
    if not tableau.improve() { break }
  }

  // Negligible sizes never stop a step, but together they can overfill a row.
  found = tableau.fractions()
  fullest = rows.map(row => dot(row, found)).max() else 0.0
  fractions = found.map(fraction => fraction / max(fullest, 1.0))
  is_best = dot(values, fractions) >= tableau.upper_bound(rows, values) * (1.0 - 1e-6)
  Packing { fractions, is_best }
}

fn ratio_or_zero(part: F64, whole: F64) -> F64 {
  if part == 0.0 { 0.0 } else { part / whole }
}

// Each row has a size for every item. No size, value or limit may be negative.
pub fn solve(rows: [List<F64>], limit: F64, values: [F64]) -> Packing {
  // Each item is measured by the most of it that would fit if it were alone.
  var scales = List.filled(values.size, limit)
  for row in rows {
    for item, size in row { scales[item] = max(scales[item], size) }
  }

  most = scales.map(scale => if scale == limit { 1.0 } else { limit / scale })
  worths = List.filled_by(values.size, item => values[item] * most[item])
  top_worth = worths.max() else 0.0
  var packing = solve_scaled(
    rows.map(row => List.filled_by(row.size, item => ratio_or_zero(row[item], scales[item]))),
    worths.map(worth => ratio_or_zero(worth, top_worth)),
  )

  for item, edit fraction in packing.fractions { fraction *= most[item] }
  packing
}
