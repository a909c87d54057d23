// A set of measures, and what it does at the beds, kept up to date as measures come and go. A list
// named `chosen` has a Bool for each measure, so none can be chosen twice.
part proofs/scheme

import ./amount { Amount }
import ./burden { Burden, burdens, burdens_of, is_enough }
import ./compound { is_subset }
import ./exposure { BedExposure }
import ./layout { Measure }
import ./ledger { Ledger }
import ./percent { Cut, Percent }
import ./weather { ByWeather, Weather, by_weather }

pub type Budget = Int where it >= 0

pub data Problem {
  beds: [BedExposure],
  limit: Amount,
  source_count: Size,
  measures: [Measure],
  budget: Budget? = none,
}

pub spec fn Problem.is_valid(self) -> Bool {
  every bed in @beds { bed.has_sources(@source_count) }
}

pub spec fn Problem.nothing(self) -> [Bool] { @measures.map(_ => false) }

pub spec fn Problem.everything(self) -> [Bool] { @measures.map(_ => true) }

// Each source's combined cut.
pub spec fn Problem.cuts_of(self, chosen: [Bool], weather: Weather) -> [Cut] {
  opaque

  claim result.size == @source_count
  claim every source, cut in result {
    cut.units == compound.removed(@measures, chosen, source, weather)
  }

  range_list(0, @source_count)
    .map(source => Cut(Percent.units(compound.removed(@measures, chosen, source, weather))))
}

spec fn meets_limit(bed: BedExposure, weather: Weather, cuts: [Cut], limit: Amount) -> Bool {
  opaque
  amount.is_within(bed.total.during(weather), limit)
    or is_enough(cuts, burdens(bed.contributions.during(weather), limit))
}

pub spec fn Problem.keeps_within(self, chosen: [Bool], bed: BedExposure) -> Bool {
  meets_limit(bed, :dry, @cuts_of(chosen, :dry), @limit)
    and meets_limit(bed, :wet, @cuts_of(chosen, :wet), @limit)
}

pub spec fn Problem.beds_within(self, chosen: [Bool]) -> Int {
  opaque
  @beds.count(bed => @keeps_within(chosen, bed))
}

pub spec fn cost_of(chosen: [Bool], measures: [Measure]) -> Int {
  measure = measures.last() else return 0
  at = measures.size - 1
  cost_of(chosen, measures[..at]) + if chosen.get(at) == true { measure.cost } else { 0 }
}

pub fn Problem.affords(self, cost: Int) -> Bool {
  if @budget is some(budget) { cost <= budget } else { true }
}

// About how much work it is to add or drop a measure, and score the result.
pub fn Problem.steps_per_change(self) -> Int { 1 + @measures.size + @beds.size }

pub data Score { beds_within: Int, cost: Int, measure_count: Int }

pub spec fn Problem.is_score(self, score: Score, chosen: [Bool]) -> Bool {
  score.beds_within == @beds_within(chosen)
    and score.cost == cost_of(chosen, @measures)
    and score.measure_count == chosen.count_of(true)
}

pub fn Score.beats(self, other: Score) -> Bool {
  if @beds_within != other.beds_within { return @beds_within > other.beds_within }
  if @cost != other.cost { return @cost < other.cost }
  @measure_count < other.measure_count
}

pub type Scheme {
  pub readonly problem: Problem,
  pub readonly chosen: List<Bool>,
  ledgers: ByWeather<Ledger>,  // Each has a row for each bed.
  pub readonly cost: Int = 0,
  measure_count: Int = 0,
}
  claim @problem.is_valid() and @chosen.size == @problem.measures.size
  claim @cost == cost_of(@chosen, @problem.measures) and @measure_count == @chosen.count_of(true)
  claim @ledgers.dry.cuts == @problem.cuts_of(@chosen, :dry)
  claim @ledgers.wet.cuts == @problem.cuts_of(@chosen, :wet)
  claim @problem.has_rows(@ledgers.dry.rows, :dry) and @problem.has_rows(@ledgers.wet.rows, :wet)

// A level that's already within the limit counts as nothing, so that rounding can't put it above.
fn burdens_above(bed: BedExposure, weather: Weather, limit: Amount) -> List<Burden> {
  claim stands_for(result, bed, weather, limit)

  parts = bed.contributions.during(weather)
  if not amount.is_within(bed.total.during(weather), limit) { return burdens_of(parts, limit) }

  row = List<Burden>.filled(parts.size, 0)
  prove every cuts: List<Cut> {
    if cuts.size == row.size { is_enough(cuts, row) }
  } by {
    burden.any_cuts_are_enough(row, cuts)
  }

  row
}

fn Problem.ledger(self, weather: Weather) -> Ledger {
  proved require @is_valid()
  claim @has_rows(result.rows, weather)
  claim result.cuts.size == @source_count and every cut in result.cuts { cut == 0 }

  Ledger(@beds.map(bed => burdens_above(bed, weather, @limit)), List<Cut>.filled(@source_count, 0))
}

// Starts with no measures.
pub fn Scheme.new(problem: Problem) -> Scheme {
  proved require problem.is_valid()
  claim identical(result.problem, problem) and result.cost == 0
  claim result.chosen == problem.nothing()

  chosen = List.filled(problem.measures.size, false)
  proof nothing_is_cut(problem, chosen, :dry)
  Scheme { problem, chosen, ledgers: by_weather(weather => problem.ledger(weather)) }
}

pub fn Scheme.with_everything(problem: Problem) -> Scheme {
  proved require problem.is_valid()
  claim identical(result.problem, problem) and result.chosen == problem.everything()

  var scheme = Scheme(problem)
  scheme.set_all(List.filled(problem.measures.size, true))
  scheme
}

pub fn Scheme.set(edit self, at: Size, is_chosen: Bool) {
  claim identical(@problem, old @problem)
  claim at < @chosen.size and @chosen == (old @chosen).with_item_at(at, is_chosen)

  if @chosen[at] == is_chosen { return }
  measure = @problem.measures[at]
  @chosen[at] = is_chosen
  @cost += if is_chosen { measure.cost } else { -measure.cost }
  @measure_count += if is_chosen { 1 } else { -1 }

  source = measure.source
  @ledgers.dry.set_cut(source, compound.combined_cut(@problem.measures, @chosen, source, :dry))
  @ledgers.wet.set_cut(source, compound.combined_cut(@problem.measures, @chosen, source, :wet))
  proof one_cut_changes(@problem, old @chosen, @chosen, at, :dry)
}

pub fn Scheme.set_all(edit self, chosen: [Bool]) {
  require chosen.size == @chosen.size
  claim identical(@problem, old @problem) and @chosen == chosen

  for at, is_chosen in chosen { @set(at, is_chosen) }
}

// Each source's combined cut.
pub fn Scheme.cuts(self) -> ByWeather<List<Cut>> {
  claim result.dry == @problem.cuts_of(@chosen, :dry)
  claim result.wet == @problem.cuts_of(@chosen, :wet)

  ByWeather { dry: @ledgers.dry.cuts, wet: @ledgers.wet.cuts }
}

pub fn Scheme.is_within(self, bed: Size) -> Bool {
  claim bed < @problem.beds.size and result == @problem.keeps_within(@chosen, @problem.beds[bed])

  @ledgers.dry.overshoot(bed) <= 0 and @ledgers.wet.overshoot(bed) <= 0
}

// How far a bed is above the limit, in the two kinds of weather together.
pub fn Scheme.overshoot(self, bed: Size) -> i128 {
  max(@ledgers.dry.overshoot(bed), 0) + max(@ledgers.wet.overshoot(bed), 0)
}

// About how much of a bed's overshoot one more measure would remove.
pub fn Scheme.relief(self, at: Size, bed: Size) -> F64 {
  measure = @problem.measures[at]
  @ledgers.dry.relief(bed, measure.source, measure.cut.dry)
    + @ledgers.wet.relief(bed, measure.source, measure.cut.wet)
}

pub fn Scheme.score(self) -> Score {
  claim @problem.is_score(result, @chosen)

  var beds_within = 0
  for bed in 0..@problem.beds.size {
    if @is_within(bed) { beds_within += 1 }
  }

  Score { beds_within, cost: @cost, measure_count: @measure_count }
}

pub fn Scheme.dearest_first(self) -> List<Size> {
  claim every at in result { at < @chosen.size and @chosen[at] }
  claim every at in 0..@chosen.size {
    if @chosen[at] { result.has(at) }
  }

  List
    .filled_by(@chosen.size, at => Size(at))
    .filter(at => @chosen[at])
    .sorted_by(at => -@problem.measures[at].cost)
}

// Whether a measure is either left out, or couldn't be dropped without losing a bed.
pub spec fn Problem.is_not_wasted(self, at: Int, chosen: [Bool]) -> Bool {
  chosen.get(at) != true or @beds_within(chosen.with_item_at(at, false)) < @beds_within(chosen)
}

// Drops every measure that no bed needs.
pub fn Scheme.trim(edit self) {
  claim identical(@problem, old @problem) and is_subset(@chosen, old @chosen)
  claim @problem.beds_within(@chosen) >= @problem.beds_within(old @chosen)
  claim every at in 0..@chosen.size { @problem.is_not_wasted(at, @chosen) }

  beds_within = @score().beds_within
  order = @dearest_first()
  for turn, at in order {
    invariant @problem.beds_within(@chosen) == beds_within

    spec before = @chosen
    @set(at, false)
    if @score().beds_within < beds_within { @set(at, true) }
    proof more_does_more(@problem, @chosen, before)
    prove every done in order[..turn] { @problem.is_not_wasted(done, @chosen) } by {
      stays_needed(@problem, done, @chosen, before)
    }
  }
}
