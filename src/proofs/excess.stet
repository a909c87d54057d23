// How the total that's kept depends on the cuts.
part of excess

proof fn kept_by_equal_cuts(row: [Burden], cuts: [Cut], each_keeps: Int) {
  require row.size <= cuts.size, every cut in cuts { cut.units == whole - each_keeps }
  claim kept(row, cuts) == row.sum() * each_keeps

  if row.size > 0 { kept_by_equal_cuts(row[..row.size - 1], cuts, each_keeps) }
}

proof fn kept_after_easing(row: [Burden], before: [Cut], after: [Cut], source: Size, eased: Int) {
  require source < before.size, row.size <= before.size, after.size == before.size
  require every at, cut in after {
    cut.units == before[at].units - if at == source { eased } else { 0 }
  }

  claim kept(row, after)
    == kept(row, before) + if source < row.size { row[source] * eased } else { 0 }

  if row.size > 0 {
    kept_after_easing(row[..row.size - 1], before, after, source, eased)
  }
}
