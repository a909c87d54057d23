// The runoff at the beds that are above a limit, and the cuts that bring it within.
part proofs/excess

import ./burden { Burden, allowance, is_enough, is_tight, kept, total_kept }
import ./percent { Cut, Percent, whole }

// Whether the cuts fall only on sources that are controllable.
pub spec fn is_permitted(cuts: [Cut], is_controllable: [Bool]) -> Bool {
  cuts.size == is_controllable.size and every at, cut in cuts { is_controllable[at] or cut == 0 }
}

pub spec fn is_equal_cut(cuts: [Cut], is_controllable: [Bool]) -> Bool {
  is_permitted(cuts, is_controllable) and every at, cut in cuts {
    every other_at, other in cuts {
      if is_controllable[at] and is_controllable[other_at] { cut == other }
    }
  }
}

pub spec fn is_smaller_equal_cut(smaller: [Cut], cuts: [Cut], is_controllable: [Bool]) -> Bool {
  smaller.size == cuts.size
    and is_equal_cut(smaller, is_controllable)
    and any at in 0..cuts.size { smaller[at] < cuts[at] }
}

// The same cut at every source that's controllable, and none at the others.
pub fn cut_each(is_controllable: [Bool], cut: Cut) -> List<Cut> {
  is_controllable.map(may_cut => if may_cut { cut } else { Cut(0) })
}

// The total of the burdens that can be cut.
spec fn cuttable(row: [Burden], is_controllable: [Bool]) -> Int {
  last = min(row.size, is_controllable.size) - 1
  if last < 0 { return 0 }
  cuttable(row[..last], is_controllable) + if is_controllable[last] { row[last] } else { 0 }
}

fn total_cuttable(row: [Burden], is_controllable: [Bool]) -> i128 {
  claim result == cuttable(row, is_controllable)

  var total = i128(0)
  for source, part in row {
    if is_controllable[source] { total += part }
  }

  total
}

// What the sources that aren't controllable leave of the allowance. It's negative if they pass it.
fn room_left(row: [Burden], is_controllable: [Bool]) -> i128 {
  allowance - total_kept(row, cut_each(is_controllable, 100))
}

// Whether any cuts in the controllable sources would be enough.
pub fn is_attainable(row: [Burden], is_controllable: [Bool]) -> Bool {
  proved require row.size == is_controllable.size
  claim result == is_enough(cut_each(is_controllable, 100), row)

  room_left(row, is_controllable) >= 0
}

// The fraction of the limit that the controllable sources may fill. It's exactly 1 if the others
// bring nothing. No room at all counts as one part in 10^18, so that it can be divided by.
pub fn free_fraction(row: [Burden], is_controllable: [Bool]) -> F64 {
  F64(room_left(row, is_controllable) + 1) / F64(allowance + 1)
}

// A row has each source's burden at one bed, in weather in which that bed is above the limit.
pub data Excess { rows: List<List<Burden>> }

pub spec fn Excess.is_removed_by(self, cuts: [Cut]) -> Bool {
  every row in @rows { is_enough(cuts, row) }
}

// Whether there's room for every controllable source to keep this many hundredths of a percent.
spec fn fits(row: [Burden], is_controllable: [Bool], each_keeps: Int) -> Bool {
  kept(row, cut_each(is_controllable, 100)) + cuttable(row, is_controllable) * each_keeps
    <= allowance
}

// The least cut that's enough if every controllable source makes it.
pub fn Excess.equal_cuts(self, is_controllable: [Bool]) -> List<Cut> {
  proved require @is_removed_by(cut_each(is_controllable, 100))
  claim is_equal_cut(result, is_controllable) and @is_removed_by(result)
  claim every smaller: List<Cut> {
    if is_smaller_equal_cut(smaller, result, is_controllable) { not @is_removed_by(smaller) }
  }

  var most_kept = whole
  for at, row in @rows {
    invariant 0 <= most_kept <= whole
    invariant every done in @rows[..at] { fits(done, is_controllable, most_kept) }
    invariant most_kept == whole
      or any worst in @rows { not fits(worst, is_controllable, most_kept + 1) }

    room = room_left(row, is_controllable)
    total = total_cuttable(row, is_controllable)
    if total * most_kept > room { most_kept = Int(room / total) }
  }

  cuts = cut_each(is_controllable, Percent.units(whole - most_kept))
  prove every row in @rows { is_enough(cuts, row) } by {
    kept_by_equal_cuts(row, cuts, is_controllable, most_kept)
  }

  prove every smaller: List<Cut> {
    every row in @rows {
      if is_smaller_equal_cut(smaller, cuts, is_controllable) and is_enough(smaller, row) {
        fits(row, is_controllable, most_kept + 1)
      }
    }
  } by {
    kept_by_equal_cuts(
      row,
      smaller,
      is_controllable,
      whole - smaller[is_controllable.find(true) else 0].units,
    )
  }

  cuts
}

spec fn Excess.has_totals(self, totals: [i128], cuts: [Cut]) -> Bool {
  totals.size == @rows.size and every at, row in @rows { totals[at] == kept(row, cuts) }
}

// Lowers one source's cut toward its goal, as far as the limit allows.
fn Excess.ease_one(self, edit cuts: List<Cut>, edit totals: List<i128>, source: Size, goal: Cut) {
  require source < cuts.size
  proved require @is_removed_by(cuts) and @has_totals(totals, cuts)
  claim @is_removed_by(cuts) and @has_totals(totals, cuts)
  claim cuts.size == (old cuts).size and cuts == (old cuts).with_item_at(source, cuts[source])
  claim cuts[source] <= (old cuts)[source]
  claim every at, total in totals { total >= (old totals)[at] }
  claim cuts[source] <= goal or any row in @rows { is_tight(source, cuts, row) }

  var eased = cuts[source].units - goal.units
  if eased <= 0 { return }

  spec wanted = eased
  for at, row in @rows {
    invariant every done in 0..at { totals[done] + @rows[done][source] * eased <= allowance }
    invariant eased == wanted
      or any done in 0..at { totals[done] + @rows[done][source] * (eased + 1) > allowance }

    room = allowance - totals[at]
    if i128(row[source]) * eased > room { eased = Int(room / row[source]) }
  }

  cuts[source] = Percent.units(cuts[source].units - eased)
  prove every row in @rows { kept(row, cuts) == kept(row, old cuts) + row[source] * eased } by {
    burden.kept_after_easing(row, old cuts, cuts, source, eased)
  }

  for at, edit total in totals { total += i128(@rows[at][source]) * eased }
}

// Lowers each cut toward its goal as far as the limit allows, taking the sources in `order`.
pub fn Excess.ease(self, edit cuts: List<Cut>, goals: [Cut], order: [Size]) {
  require goals.size == cuts.size
  proved require @is_removed_by(cuts)
  claim @is_removed_by(cuts) and cuts.size == goals.size
  claim every source, cut in cuts { cut <= (old cuts)[source] }
  claim every source in order {
    source < cuts.size
      and (cuts[source] <= goals[source] or any row in @rows { is_tight(source, cuts, row) })
  }

  var totals = @rows.map(row => total_kept(row, cuts))
  for source in order { @ease_one(edit cuts, edit totals, source, goals[source]) }
}

// What's kept of each row of burdens, under cuts that change one at a time.
pub type Ledger {
  pub readonly rows: List<List<Burden>>,
  pub readonly cuts: List<Cut>,
  totals: List<i128>,
}
  claim every row in @rows { row.size == @cuts.size }
  claim @totals.size == @rows.size and every at, row in @rows { @totals[at] == kept(row, @cuts) }

// Starts with nothing cut.
pub fn Ledger.new(take rows: List<List<Burden>>, source_count: Size) -> Ledger {
  proved require every row in rows { row.size == source_count }
  claim result.rows == old rows and result.cuts.size == source_count
  claim every cut in result.cuts { cut == 0 }

  cuts = List<Cut>.filled(source_count, 0)
  totals = rows.map(row => total_kept(row, cuts))
  Ledger { rows, cuts, totals }
}

pub fn Ledger.set_cut(edit self, source: Size, cut: Cut) {
  claim @rows == old @rows and @cuts == (old @cuts).with_item_at(source, cut)

  eased = @cuts[source].units - cut.units
  @cuts[source] = cut
  prove every row in @rows {
    kept(row, @cuts) == kept(row, old @cuts) + row[source] * eased
  } by {
    burden.kept_after_easing(row, old @cuts, @cuts, source, eased)
  }

  for at, edit total in @totals { total += i128(@rows[at][source]) * eased }
}

// How far a row is above the limit, as a Burden times 10,000. It's 0 or less if the row is within.
pub fn Ledger.overshoot(self, row: Size) -> i128 {
  claim row < @rows.size and (result <= 0) == is_enough(@cuts, @rows[row])

  @totals[row] - allowance
}

// About how much of a row's overshoot would go with a further cut in what a source keeps.
pub fn Ledger.relief(self, row: Size, source: Size, further: Cut) -> F64 {
  left = F64(@rows[row][source]) * F64(whole - @cuts[source].units)
  min(left * F64(further.units) / F64(whole), F64(max(@overshoot(row), 0)))
}
