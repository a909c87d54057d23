// Why a scheme's running totals are right, and why more measures never lose a bed or cost less.
part of scheme

spec fn stands_for(row: [Burden], bed: BedExposure, weather: Weather, limit: Amount) -> Bool {
  row.size == bed.contributions.during(weather).size and every cuts: List<Cut> {
    if cuts.size == row.size {
      is_enough(cuts, row) == meets_limit(bed, weather, cuts, limit)
    }
  }
}

spec fn Problem.has_rows(self, rows: [List<Burden>], weather: Weather) -> Bool {
  rows.size == @beds.size and every at, bed in @beds { stands_for(rows[at], bed, weather, @limit) }
}

proof fn nothing_is_cut(problem: Problem, chosen: [Bool], weather: Weather) {
  require not chosen.has(true)
  claim every cut in problem.cuts_of(chosen, weather) { cut == 0 }
}

pub proof fn one_cost_changes(before: [Bool], after: [Bool], at: Size, measures: [Measure]) {
  require at < before.size, after == before.with_item_at(at, not before[at])

  spec price = measures.get(at)?.cost else 0
  claim cost_of(after, measures)
    == cost_of(before, measures) + if after[at] { price } else { -price }

  if measures.size > 0 {
    one_cost_changes(before, after, at, measures[..measures.size - 1])
  }
}

proof fn one_cut_changes(
  problem: Problem,
  before: [Bool],
  after: [Bool],
  at: Size,
  weather: Weather,
) {
  require at < before.size,
    at < problem.measures.size,
    after == before.with_item_at(at, not before[at])
  claim every source in 0..problem.source_count {
    if source != problem.measures[at].source {
      problem.cuts_of(after, weather)[source] == problem.cuts_of(before, weather)[source]
    }
  } by {
    compound.only_own_measures_count(problem.measures, before, after, source, weather)
  }
}

proof fn more_meets_limit(
  problem: Problem,
  fewer: [Bool],
  more: [Bool],
  bed: BedExposure,
  weather: Weather,
) {
  require is_subset(fewer, more)

  spec cuts = problem.cuts_of(fewer, weather)
  spec deeper = problem.cuts_of(more, weather)
  claim if meets_limit(bed, weather, cuts, problem.limit) {
    meets_limit(bed, weather, deeper, problem.limit)
  }

  prove every source, cut in cuts { cut <= deeper[source] } by {
    compound.more_removes_more(problem.measures, fewer, more, source, weather)
  }

  row = burdens(bed.contributions.during(weather), problem.limit)
  burden.deeper_cuts_are_enough(row, cuts, deeper)
}

pub proof fn more_loses_no_bed(problem: Problem, fewer: [Bool], more: [Bool]) {
  require is_subset(fewer, more)
  claim every bed in problem.beds {
    problem.keeps_within(more, bed) or not problem.keeps_within(fewer, bed)
  }

  claim problem.beds_within(fewer) <= problem.beds_within(more)
  claim problem.beds_within(fewer) < problem.beds_within(more) or every bed in problem.beds {
    problem.keeps_within(more, bed) == problem.keeps_within(fewer, bed)
  }

  prove every bed in problem.beds {
    problem.keeps_within(more, bed) or not problem.keeps_within(fewer, bed)
  } by {
    more_meets_limit(problem, fewer, more, bed, :dry)
  }
}

pub proof fn more_does_more(problem: Problem, fewer: [Bool], more: [Bool]) {
  require is_subset(fewer, more)
  claim problem.beds_within(fewer) <= problem.beds_within(more)
  claim cost_of(fewer, problem.measures) <= cost_of(more, problem.measures)
  claim fewer.count_of(true) <= more.count_of(true)

  more_loses_no_bed(problem, fewer, more)
}

// So one pass over the measures is enough to trim them.
proof fn stays_needed(problem: Problem, at: Int, fewer: [Bool], more: [Bool]) {
  require is_subset(fewer, more), problem.is_not_wasted(at, more)
  require problem.beds_within(fewer) >= problem.beds_within(more)
  claim problem.is_not_wasted(at, fewer)

  if fewer.get(at) == true {
    more_does_more(problem, fewer.with_item_at(at, false), more.with_item_at(at, false))
  }
}
