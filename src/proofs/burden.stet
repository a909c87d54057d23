// How the total that's kept depends on the cuts.
part of burden

pub proof fn kept_after_easing(
  row: [Burden],
  before: [Cut],
  after: [Cut],
  source: Size,
  eased: Int,
) {
  require source < before.size, row.size <= before.size, after.size == before.size
  require every at, cut in after {
    cut.units == before[at].units - if at == source { eased } else { 0 }
  }

  claim kept(row, after)
    == kept(row, before) + if source < row.size { row[source] * eased } else { 0 }

  if row.size > 0 {
    kept_after_easing(row[..row.size - 1], before, after, source, eased)
  }
}

proof fn deeper_cuts_keep_less(row: [Burden], cuts: [Cut], deeper: [Cut]) {
  require row.size <= cuts.size, deeper.size == cuts.size
  require every at, cut in cuts { cut <= deeper[at] }
  claim kept(row, deeper) <= kept(row, cuts)

  if row.size > 0 { deeper_cuts_keep_less(row[..row.size - 1], cuts, deeper) }
}

pub proof fn deeper_cuts_are_enough(row: [Burden], cuts: [Cut], deeper: [Cut]) {
  require deeper.size == cuts.size, every at, cut in cuts { cut <= deeper[at] }
  claim if is_enough(cuts, row) { is_enough(deeper, row) }

  if row.size == cuts.size { deeper_cuts_keep_less(row, cuts, deeper) }
}

proof fn nothing_is_kept(row: [Burden], cuts: [Cut]) {
  require row.size <= cuts.size, every part in row { part == 0 }
  claim kept(row, cuts) == 0

  if row.size > 0 { nothing_is_kept(row[..row.size - 1], cuts) }
}

pub proof fn any_cuts_are_enough(row: [Burden], cuts: [Cut]) {
  require row.size == cuts.size, every part in row { part == 0 }
  claim is_enough(cuts, row)

  nothing_is_kept(row, cuts)
}

pub proof fn complete_cuts_are_enough(row: [Burden], cuts: [Cut]) {
  require row.size <= cuts.size, every cut in cuts { cut == 100 }
  claim kept(row, cuts) == 0

  if row.size > 0 { complete_cuts_are_enough(row[..row.size - 1], cuts) }
}

pub proof fn higher_limit_is_lighter(part: Amount, limit: Amount, higher: Amount) {
  require limit.value <= higher.value
  claim burden(part, higher) <= burden(part, limit)

  if part.value > 0.0 and limit.value > 0.0 {
    less = part.value / higher.value
    more = part.value / limit.value
    prove 0.0 <= less <= more
    if more < 20_000.0 {
      prove 0.0 <= less * F64(at_limit) <= more * F64(at_limit) <= F64(overwhelming)
    }
  }
}

pub proof fn lighter_row_keeps_less(row: [Burden], lighter: [Burden], cuts: [Cut]) {
  require lighter.size == row.size, every at, part in row { lighter[at] <= part }
  claim kept(lighter, cuts) <= kept(row, cuts)

  last = min(row.size, cuts.size) - 1
  if last >= 0 { lighter_row_keeps_less(row[..last], lighter[..last], cuts) }
}
