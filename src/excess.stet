// The runoff at the beds that are above a limit, and the cuts that bring it within.
part proofs/excess

import ./amount { Amount, is_within }
import ./burden { Burden, allowance, burdens, is_enough, kept, total_kept }
import ./exposure { BedExposure }
import ./percent { Cut, Percent, whole }
import ./weather { Weather }

pub spec fn meets_limit(beds: [BedExposure], cuts: [Cut], limit: Amount) -> Bool {
  every bed in beds {
    every weather: Weather {
      is_within(bed.total.during(weather), limit)
        or is_enough(cuts, burdens(bed.contributions.during(weather), limit))
    }
  }
}

// Whether the cuts fall only on sources that are controllable.
pub spec fn is_permitted(cuts: [Cut], is_controllable: [Bool]) -> Bool {
  cuts.size == is_controllable.size and every at, cut in cuts { is_controllable[at] or cut == 0 }
}

pub spec fn is_equal_cut(cuts: [Cut], is_controllable: [Bool]) -> Bool {
  is_permitted(cuts, is_controllable) and every at, cut in cuts {
    every other_at, other in cuts {
      if is_controllable[at] and is_controllable[other_at] { cut == other }
    }
  }
}

pub spec fn is_smaller_equal_cut(smaller: [Cut], cuts: [Cut], is_controllable: [Bool]) -> Bool {
  smaller.size == cuts.size
    and is_equal_cut(smaller, is_controllable)
    and any at in 0..cuts.size { smaller[at] < cuts[at] }
}

// The same cut at every source that's controllable, and none at the others.
pub fn cut_each(is_controllable: [Bool], cut: Cut) -> List<Cut> {
  is_controllable.map(may_cut => if may_cut { cut } else { Cut(0) })
}

// The total of the burdens that can be cut.
spec fn cuttable(row: [Burden], is_controllable: [Bool]) -> Int {
  last = min(row.size, is_controllable.size) - 1
  if last < 0 { return 0 }
  cuttable(row[..last], is_controllable) + if is_controllable[last] { row[last] } else { 0 }
}

fn total_cuttable(row: [Burden], is_controllable: [Bool]) -> i128 {
  claim result == cuttable(row, is_controllable)

  var total = i128(0)
  for source, part in row {
    if is_controllable[source] { total += part }
  }

  total
}

// What the sources that aren't controllable leave of the allowance. It's negative if they pass it.
fn room_left(row: [Burden], is_controllable: [Bool]) -> i128 {
  allowance - total_kept(row, cut_each(is_controllable, 100))
}

// The fraction of the limit that the controllable sources may fill. It's exactly 1 if the others
// bring nothing. No room at all counts as one part in 10^18, so that it can be divided by.
pub fn free_fraction(row: [Burden], is_controllable: [Bool]) -> F64 {
  F64(room_left(row, is_controllable) + 1) / F64(allowance + 1)
}

// Each bed has an entry in both lists for each kind of weather in which it's above the limit.
pub data Excess {
  parts: List<[Amount]>,     // Each source's contribution there.
  rows: List<List<Burden>>,  // The same, as burdens.
}

pub spec fn Excess.is_removed_by(self, cuts: [Cut]) -> Bool {
  every row in @rows { is_enough(cuts, row) }
}

// Whether there's room for every controllable source to keep this many hundredths of a percent.
spec fn fits(row: [Burden], is_controllable: [Bool], each_keeps: Int) -> Bool {
  kept(row, cut_each(is_controllable, 100)) + cuttable(row, is_controllable) * each_keeps
    <= allowance
}

// The least cut that's enough if every controllable source makes it.
pub fn Excess.equal_cuts(self, is_controllable: [Bool]) -> List<Cut> {
  proved require @is_removed_by(cut_each(is_controllable, 100))
  claim is_equal_cut(result, is_controllable) and @is_removed_by(result)
  claim every smaller: List<Cut> {
    if is_smaller_equal_cut(smaller, result, is_controllable) { not @is_removed_by(smaller) }
  }

  var most_kept = whole
  for at, row in @rows {
    invariant 0 <= most_kept <= whole
    invariant every done in @rows[..at] { fits(done, is_controllable, most_kept) }
    invariant most_kept == whole
      or any worst in @rows { not fits(worst, is_controllable, most_kept + 1) }

    room = room_left(row, is_controllable)
    total = total_cuttable(row, is_controllable)
    if total * most_kept > room { most_kept = Int(room / total) }
  }

  cuts = cut_each(is_controllable, Percent.units(whole - most_kept))
  prove every row in @rows { is_enough(cuts, row) } by {
    kept_by_equal_cuts(row, cuts, is_controllable, most_kept)
  }

  prove every smaller: List<Cut> {
    every row in @rows {
      if is_smaller_equal_cut(smaller, cuts, is_controllable) and is_enough(smaller, row) {
        fits(row, is_controllable, most_kept + 1)
      }
    }
  } by {
    kept_by_equal_cuts(
      row,
      smaller,
      is_controllable,
      whole - smaller[is_controllable.find(true) else 0].units,
    )
  }

  cuts
}
