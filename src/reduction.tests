import big { Integer }
import random
import ./helpers { exactly }
import ./weather { ByWeather }

fn amounts(values: [F64]) -> List<Amount> { values.map(value => Amount(value)) }

fn bed(dry: [F64], wet: [F64]) -> BedExposure {
  BedExposure("bed", ByWeather { dry: amounts(dry), wet: amounts(wet) })
}

// Those at the positions in `wild` aren't controllable.
fn sources_of(loads: [Amount], wild: [Int] = []) -> List<Source> {
  List.filled_by(loads.size, at => Source {
    name: "s{at}",
    reach: 0,
    load: ByWeather { dry: loads[at], wet: zero },
    is_controllable: not wild.has(at),
  })
}

// The equal cut, and then the targeted ones. The first source has to be controllable.
fn planned(beds: [BedExposure], loads: [F64], limit: F64, wild: [Int] = []) -> Text {
  plans = plan(beds, sources_of(amounts(loads), wild), Amount(limit))
  expect plans.is_least
  "{plans.equal[0]}: {plans.targeted.map(cut => "{cut}").join(" ")}"
}

test "the source that does the most harm for its load is cut first" {
  beds = [bed([0.0, 0.0, 0.0], [60.0, 40.0, 0.0])]
  expect planned(beds, [100.0, 1.0, 5.0], 80.0) == "20.00: 0.00 50.00 0.00"
  expect planned(beds, [100.0, 1.0, 5.0], 30.0) == "70.00: 50.00 100.00 0.00"
}

test "a limit of zero stops just the sources that reach a bed" {
  expect planned([bed([1e-300, 0.0, 0.0], [0.0, 5.0, 0.0])], [1.0, 1.0, 0.0], 0.0)
    == "100.00: 100.00 100.00 0.00"
}

test "dry and wet weather both have to meet the limit" {
  expect planned([bed([20.0, 0.0], [0.0, 40.0])], [1.0, 1.0], 10.0) == "75.00: 50.00 75.00"
}

expect planned([bed([30.0], [30.0])], [1.0], 20.0) == "33.34: 33.34"
expect planned([bed([0.1, 0.2], [0.1, 0.2])], [1.0, 1.0], 0.3) == "0.00: 0.00 0.00"
expect planned([bed([1e12], [1e12])], [1.0], 1.0) == "100.00: 100.00"

test "a source that reaches no bed isn't cut, even if the others barely meet the limit" {
  expect planned([bed([200.00000015, 0.0], [0.0, 0.0])], [1e6, 1.0], 100.0) == "50.00: 50.00 0.00"
}

test "traces that together overfill a bed don't cost the smallest source its load" {
  beds = [bed([1.0 - 1e-10, 9e-10, 9e-10, 0.0], [0.0, 0.0, 0.0, 3.0])]
  expect planned(beds, [4.0, 3.0, 2.0, 1.0], 1.0) == "66.67: 0.01 0.00 0.00 66.67"
}

test "a cut doesn't meet a limit of zero just because what's left rounds to nothing" {
  expect planned([bed([5e-324], [0.0])], [1.0], each(0.0, -0.0)) == "100.00: 100.00"
}

test "each bed and weather has its own room, after what can't be cut" {
  beds = [bed([20.0, 0.0, 5.0], [0.0, 40.0, 8.0])]
  expect planned(beds, [1.0, 1.0, 1.0], 10.0, wild: [2]) == "95.00: 75.00 95.00 0.00"
}

test "a vast load that can't be cut doesn't hide the differences among the others" {
  beds = [bed([60.0, 40.0, 20.0], [0.0, 0.0, 0.0])]
  expect planned(beds, [100.0, 1.0, 1e50], 100.0, wild: [2]) == "20.00: 0.00 50.00 0.00"
}

test "if what can't be cut fills the limit, just the sources that reach that bed are stopped" {
  // The second takes all of the billionth that's allowed for rounding too.
  beds = [bed([7.0, 0.0, each(10.0, 10.00000000999995)], [0.0, 20.0, 0.0])]
  expect planned(beds, [1.0, 1.0, 1.0], 10.0, wild: [2]) == "100.00: 100.00 50.00 0.00"
}

test "a limit of zero is only met if what can't be cut reaches no bed" {
  expect planned([bed([1.0, 0.0], [1.0, 0.0])], [1.0, 1.0], 0.0, wild: [1]) == "100.00: 100.00 0.00"
  expect planned([bed([1.0, 0.0], [1.0, 5e-324])], [1.0, 1.0], 0.0, wild: [1]) fails Unattainable {
    ..,
  }
}

// This rounds nothing, and shares no arithmetic with the plan.
fn meets_limit_exactly(beds: [BedExposure], cuts: [Cut], limit: Amount) -> Bool {
  allowed = exactly(limit).mul_int(10_000).mul_int(1_000_000_001)
  beds.flat_map(bed => [bed.contributions.dry, bed.contributions.wet]).all(parts => {
    var left = Integer.from_int(0)
    for at, part in parts {
      left = left.add(exactly(part).mul_int(10_000 - cuts[at].units))
    }

    left.mul_int(1_000_000_000).compare(allowed) <= 0
  })
}

test "the check refuses cuts that fall short in either weather, at any bed" {
  beds = [bed([1.0], [1.0]), each(bed([30.0], [1.0]), bed([1.0], [30.0]))]
  expect meets_limit_exactly(beds, [33.34], Amount(20.0))
  expect not meets_limit_exactly(beds, [33.33], Amount(20.0))
}

// Every way to make just one of the cuts a hundredth of a percent smaller.
fn with_one_smaller(cuts: [Cut]) -> List<List<Cut>> {
  var found = List<List<Cut>>()
  for source, cut in cuts {
    if cut == 0 { continue }
    var smaller = copy cuts
    smaller[source] = cut - 0.01
    found.push(smaller)
  }

  found
}

// In exact arithmetic.
fn is_safe(drawn: [ByWeather<[u16; 4]>], cuts: [Cut], limit: u16) -> Bool {
  drawn.flat_map(bed => [bed.dry, bed.wet]).all(parts => {
    [0, 1, 2, 3].sum(at => Int(parts[at]) * (10_000 - cuts[at].units)) <= Int(limit) * 10_000
  })
}

test "both plans meet the limit, and no cut could be a hundredth of a percent smaller" (
  drawn: List<ByWeather<[u16; 4]>>,
  drawn_loads: [u16; 4],
  limit: u16,
) {
  beds = drawn.map(parts => bed(parts.dry.map(part => F64(part)), parts.wet.map(part => F64(part))))
  loads = drawn_loads.map(load => Amount(F64(load)))
  plans = plan(beds, sources_of(loads), Amount(F64(limit)))
  expect plans.is_least
  expect is_safe(drawn, plans.equal, limit) and is_safe(drawn, plans.targeted, limit)
  expect remaining(loads, plans.targeted).value >= remaining(loads, plans.equal).value
  if plans.equal[0] > 0 {
    expect not is_safe(drawn, plans.equal.map(cut => cut - 0.01), limit)
  }

  for smaller in with_one_smaller(plans.targeted) { expect not is_safe(drawn, smaller, limit) }
}

test "limits and contributions at the ends of a float's range are met" {
  part = each(5e-324, 1e-320, 1e-300, 1.0, 1e70)
  beds = [bed([part, 3.0 * part, 1e-310], [7.0 * part, part, 0.0])]
  limit = Amount(each(0.0, 5e-324, 1e-320, 1e-300, 1.0, F64.max_value()))
  plans = plan(beds, sources_of(amounts([1e50, 5e-324, 1.0])), limit)
  expect meets_limit_exactly(beds, plans.targeted, limit)
}

fn sparing(wild: [Int], take cuts: List<Cut>) -> List<Cut> {
  for at in wild { cuts[at] = 0 }
  cuts
}

// Draws the loads, and checks that both plans are just enough, or else that no cuts would be. The
// rows are each bed's contributions in dry weather, and then in wet.
fn check_just_enough(edit rng: random.Rng, rows: [List<F64>], limit: Amount, wild: [Int] = []) {
  beds = rows.chunks(2).map(pair => bed(pair[0], pair[1]))
  source_count = rows[0].size
  sources = sources_of(List.filled_by(source_count, _ => Amount(rng.float())), wild)
  if not meets_limit_exactly(beds, sparing(wild, List<Cut>.filled(source_count, 100)), limit) {
    expect plan(beds, sources, limit) fails Unattainable { .. }
    return
  }

  plans = plan(beds, sources, limit)
  equal = plans.equal.max() else panic("there's a source")
  expect plans.equal == sparing(wild, List.filled(source_count, equal))
  expect plans.targeted == sparing(wild, plans.targeted)
  expect meets_limit_exactly(beds, plans.equal, limit)
  expect meets_limit_exactly(beds, plans.targeted, limit)
  if equal > 0 {
    smaller = sparing(wild, List<Cut>.filled(source_count, equal - 0.01))
    expect not meets_limit_exactly(beds, smaller, limit)
  }

  for smaller in with_one_smaller(plans.targeted) {
    expect not meets_limit_exactly(beds, smaller, limit)
  }
}

test "in exact arithmetic, the cuts are just enough for contributions of any size" (seed: u32) {
  var rng = random.new(seed)
  scale = [1e-318, 1e-300, 1e-9, 1.0, 230.0, 1e50][rng.below(6)]
  source_count = 1 + rng.below(6)
  rows = List.filled_by(2 + 2 * rng.below(3), _ => {
    List.filled_by(
      source_count,
      _ => F64(rng.below(3)) * scale * F64(10).pow(8.0 * rng.float() - 3.5),
    )
  })

  check_just_enough(edit rng, rows, Amount(scale))
}

test "in exact arithmetic, the controllable sources are cut just enough, unless nothing is" (
  seed: u32,
) {
  var rng = random.new(seed)
  scale = [1e-318, 1e-9, 1.0, 230.0, 1e50][rng.below(5)]
  source_count = 1 + rng.below(6)
  wild = List.filled_by(source_count, at => at).filter(_ => rng.below(3) == 0)
  rows = List.filled_by(2 + 2 * rng.below(3), _ => {
    List.filled_by(source_count, at => {
      most = if wild.has(at) { 0.4 } else { F64(10).pow(6.0 * rng.float() - 2.0) }
      F64(rng.below(3)) * scale * most * rng.float()
    })
  })

  check_just_enough(edit rng, rows, Amount(scale), wild)
}

test "cuts only count as the least if they lose no more than rounding must" {
  loads = amounts([1.0, 1.0])
  expect keeps_as_much([50.01, 0], [0.5, 1.0], loads)
  expect not keeps_as_much([50.03, 0], [0.5, 1.0], loads)
}

// Round numbers fill a limit exactly, and traces are about as small as the tolerances.
fn round_or_trace(edit rng: random.Rng) -> F64 {
  if rng.below(2) == 0 {
    return [0.0, 0.5, 1.0, 2.0, 100.0, 1000.0, 10_000.0][rng.below(7)]
  }

  F64(10).pow(-9.5 + 3.0 * rng.float() * rng.float())
}

// Every plan in which each source has its own cut, a hundredth more, none or a complete one.
fn rivals_of(cuts: [Cut]) -> List<List<Cut>> {
  [cut, ..] = cuts else return [[]]
  choices: List<Cut> = [cut, min(cut + 0.01, 100), 0, 100]
  rivals_of(cuts[1..]).flat_map(rest => choices.map(choice => [choice] + rest))
}

// Draws the loads of the first `count` sources, and checks that no rival does better under a limit
// of 1. Any later source is wildlife, with a vast load.
fn check_no_rival(edit rng: random.Rng, only_bed: BedExposure, count: Size) {
  (beds, limit) = ([only_bed], Amount(1.0))
  wild = List.filled_by(only_bed.contributions.dry.size - count, at => count + at)
  loads = List.filled_by(count, _ => Amount(1.0 + rng.float()))
  plans = plan(beds, sources_of(loads + wild.map(_ => Amount(1e9)), wild), limit)
  most = remaining(loads, plans.targeted).value + 1.01e-4 * amount.total(loads).value
  for rival in rivals_of(plans.targeted[..count]) {
    expect remaining(loads, rival).value <= most
      or not meets_limit_exactly(beds, rival + wild.map(_ => Cut(0)), limit)
  }

  expect plans.is_least
}

test "no rival that meets the limit spares 0.01% more of the load" (seed: u32) {
  var rng = random.new(seed)
  count = 2 + rng.below(3)
  rows = List.filled_by(2, _ => List.filled_by(count, _ => round_or_trace(edit rng)))
  drawn = bed(rows[0], rows[rng.below(2)])
  check_no_rival(edit rng, drawn, count)
}

test "no rival spares 0.01% more of the controllable load, however little room there is" (
  seed: u32,
) {
  var rng = random.new(seed)
  count = 2 + rng.below(3)
  rows = List.filled_by(2, _ => {
    wildlife = [0.0, 0.3, 0.5, 0.999, 1.0 - 1e-7, 1.0][rng.below(6)]
    List.filled_by(count, _ => round_or_trace(edit rng)) + [wildlife]
  })

  check_no_rival(edit rng, bed(rows[0], rows[1]), count)
}
