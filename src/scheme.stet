// A set of measures, and what it does at the beds, kept up to date as measures come and go. A list
// named `chosen` has a Bool for each measure, so none can be chosen twice.
import ./amount { Amount }
import ./compound
import ./excess { Burden, Cut, Ledger }
import ./exposure { BedExposure }
import ./layout { Measure }
import ./weather { ByWeather, Weather, by_weather }

pub type Budget = Int where it >= 0

pub data Problem {
  beds: [BedExposure],
  limit: Amount,
  source_count: Size,
  measures: [Measure],
  budget: Budget? = none,
}

pub fn Problem.affords(self, cost: Int) -> Bool {
  if @budget is some(budget) { cost <= budget } else { true }
}

// About how much work it is to add or drop a measure, and score the result.
pub fn Problem.steps_per_change(self) -> Int { 1 + @measures.size + @beds.size }

pub data Score { beds_within: Int, cost: Int, measure_count: Int }

pub fn Score.beats(self, other: Score) -> Bool {
  if @beds_within != other.beds_within { return @beds_within > other.beds_within }
  if @cost != other.cost { return @cost < other.cost }
  @measure_count < other.measure_count
}

pub type Scheme {
  pub readonly problem: Problem,
  pub readonly chosen: List<Bool>,
  ledgers: ByWeather<Ledger>,  // Each has a row for each bed.
  pub readonly cost: Int = 0,
  measure_count: Int = 0,
}

// A level that's already within the limit counts as nothing, so that rounding can't put it above.
fn burdens_above(bed: BedExposure, weather: Weather, limit: Amount) -> List<Burden> {
  parts = bed.contributions.during(weather)
  if amount.is_within(bed.total.during(weather), limit) {
    return List<Burden>.filled(parts.size, 0)
  }

  parts.map(part => excess.burden(part, limit))
}

// Starts with no measures.
pub fn Scheme.new(problem: Problem) -> Scheme {
  ledgers = by_weather(weather => {
    rows = problem.beds.map(bed => burdens_above(bed, weather, problem.limit))
    Ledger(rows, problem.source_count)
  })

  Scheme { problem, chosen: List.filled(problem.measures.size, false), ledgers }
}

pub fn Scheme.with_everything(problem: Problem) -> Scheme {
  var scheme = Scheme(problem)
  scheme.set_all(List.filled(problem.measures.size, true))
  scheme
}

pub fn Scheme.set(edit self, at: Size, is_chosen: Bool) {
  if @chosen[at] == is_chosen { return }
  measure = @problem.measures[at]
  @chosen[at] = is_chosen
  @cost += if is_chosen { measure.cost } else { -measure.cost }
  @measure_count += if is_chosen { 1 } else { -1 }

  source = measure.source
  @ledgers.dry.set_cut(source, compound.combined_cut(@problem.measures, @chosen, source, :dry))
  @ledgers.wet.set_cut(source, compound.combined_cut(@problem.measures, @chosen, source, :wet))
}

pub fn Scheme.set_all(edit self, chosen: [Bool]) {
  for at, is_chosen in chosen { @set(at, is_chosen) }
}

// Each source's combined cut.
pub fn Scheme.cuts(self) -> ByWeather<List<Cut>> {
  ByWeather { dry: @ledgers.dry.cuts, wet: @ledgers.wet.cuts }
}

pub fn Scheme.is_within(self, bed: Size) -> Bool {
  @ledgers.dry.overshoot(bed) <= 0 and @ledgers.wet.overshoot(bed) <= 0
}

// How far a bed is above the limit, in the two kinds of weather together.
pub fn Scheme.overshoot(self, bed: Size) -> i128 {
  max(@ledgers.dry.overshoot(bed), 0) + max(@ledgers.wet.overshoot(bed), 0)
}

// About how much of a bed's overshoot one more measure would remove.
pub fn Scheme.relief(self, at: Size, bed: Size) -> F64 {
  measure = @problem.measures[at]
  @ledgers.dry.relief(bed, measure.source, measure.cut.dry)
    + @ledgers.wet.relief(bed, measure.source, measure.cut.wet)
}

pub fn Scheme.score(self) -> Score {
  var beds_within = 0
  for bed in 0..@problem.beds.size {
    if @is_within(bed) { beds_within += 1 }
  }

  Score { beds_within, cost: @cost, measure_count: @measure_count }
}

pub fn Scheme.dearest_first(self) -> List<Size> {
  List
    .filled_by(@chosen.size, at => Size(at))
    .filter(at => @chosen[at])
    .sorted_by(at => -@problem.measures[at].cost)
}

// Drops every measure that no bed needs.
pub fn Scheme.trim(edit self) {
  beds_within = @score().beds_within
  for at in @dearest_first() {
    @set(at, false)
    if @score().beds_within < beds_within { @set(at, true) }
  }
}
