// What's kept of each row of burdens, under cuts that change one at a time.
import ./burden { Burden, allowance, is_enough, is_tight, kept, total_kept }
import ./percent { Cut, Percent, whole }

pub type Ledger {
  pub readonly rows: List<List<Burden>>,
  pub readonly cuts: List<Cut>,
  totals: List<i128>,
}
  claim every row in @rows { row.size == @cuts.size }
  claim @totals.size == @rows.size and every at, row in @rows { @totals[at] == kept(row, @cuts) }

pub fn Ledger.new(take rows: List<List<Burden>>, take cuts: List<Cut>) -> Ledger {
  proved require every row in rows { row.size == cuts.size }
  claim result.rows == old rows and result.cuts == old cuts

  totals = rows.map(row => total_kept(row, cuts))
  Ledger { rows, cuts, totals }
}

pub fn Ledger.set_cut(edit self, source: Size, cut: Cut) {
  claim @rows == old @rows and @cuts == (old @cuts).with_item_at(source, cut)

  eased = @cuts[source].units - cut.units
  @cuts[source] = cut
  prove every row in @rows {
    kept(row, @cuts) == kept(row, old @cuts) + row[source] * eased
  } by {
    burden.kept_after_easing(row, old @cuts, @cuts, source, eased)
  }

  for at, edit total in @totals { total += i128(@rows[at][source]) * eased }
}

// How far a row is above the limit, as a Burden times 10,000. It's 0 or less if the row is within.
pub fn Ledger.overshoot(self, row: Size) -> i128 {
  claim row < @rows.size and (result <= 0) == is_enough(@cuts, @rows[row])

  @totals[row] - allowance
}

// About how much of a row's overshoot would go with a further cut in what a source keeps.
pub fn Ledger.relief(self, row: Size, source: Size, further: Cut) -> F64 {
  left = F64(@rows[row][source]) * F64(whole - @cuts[source].units)
  min(left * F64(further.units) / F64(whole), F64(max(@overshoot(row), 0)))
}

pub spec fn Ledger.is_within(self) -> Bool {
  every row in @rows { is_enough(@cuts, row) }
}

// Lowers one source's cut toward its goal, as far as the limit allows.
fn Ledger.ease_one(edit self, source: Size, goal: Cut) {
  require source < @cuts.size
  proved require @is_within()
  claim @rows == old @rows and @is_within()
  claim @cuts.size == (old @cuts).size and @cuts == (old @cuts).with_item_at(source, @cuts[source])
  claim @cuts[source] <= (old @cuts)[source]
  claim every at, total in @totals { total >= (old @totals)[at] }
  claim @cuts[source] <= goal or any row in @rows { is_tight(source, @cuts, row) }

  var eased = @cuts[source].units - goal.units
  if eased <= 0 { return }

  spec wanted = eased
  for at, row in @rows {
    invariant every done in 0..at { @totals[done] + @rows[done][source] * eased <= allowance }
    invariant eased == wanted or any done in 0..at {
      @totals[done] + @rows[done][source] * (eased + 1) > allowance
    }

    room = allowance - @totals[at]
    if i128(row[source]) * eased > room { eased = Int(room / row[source]) }
  }

  @set_cut(source, Percent.units(@cuts[source].units - eased))
}

// Lowers each cut toward its goal as far as the limit allows, taking the sources in `order`.
pub fn Ledger.ease(edit self, goals: [Cut], order: [Size]) {
  require goals.size == @cuts.size
  proved require @is_within()
  claim @rows == old @rows and @is_within() and @cuts.size == goals.size
  claim every source, cut in @cuts { cut <= (old @cuts)[source] }
  claim every source in order {
    source < @cuts.size
      and (@cuts[source] <= goals[source] or any row in @rows { is_tight(source, @cuts, row) })
  }

  for source in order { @ease_one(source, goals[source]) }
}
