// How the total that's kept depends on an equal cut.
part of excess

proof fn kept_by_equal_cuts(row: [Burden], cuts: [Cut], is_controllable: [Bool], each_keeps: Int) {
  require row.size <= cuts.size, cuts.size == is_controllable.size
  require every at, cut in cuts {
    cut.units == if is_controllable[at] { whole - each_keeps } else { 0 }
  }

  claim kept(row, cuts)
    == kept(row, cut_each(is_controllable, 100)) + cuttable(row, is_controllable) * each_keeps

  if row.size > 0 {
    kept_by_equal_cuts(row[..row.size - 1], cuts, is_controllable, each_keeps)
  }
}
