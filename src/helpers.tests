import big { Integer }
import random { Rng }
import ./amount { Amount }
import ./estuary { Estuary }
import ./layout { Flow, Layout }
import ./refusals
import ./solution
import ./weather { ByWeather, Weather }

// Whether two results agree to nine digits.
pub fn is_close(a: F64, b: F64) -> Bool { (a - b).abs() <= 1e-9 * max(a.abs(), b.abs()) }

// Every float is a whole number of 2^-1200.
pub fn exactly(part: Amount) -> Integer {
  (fraction, exponent) = part.value.frexp()
  Integer.from_int(Int(fraction.ldexp(53))).shl(1200 - 53 + exponent)
}

pub fn flows(dry: Flow, wet: Flow) -> ByWeather<Flow> { ByWeather { dry, wet } }

fn one_of(edit rng: Rng, choices: [Str]) -> Text { choices[rng.below(choices.size)] }

fn pair_of(edit rng: Rng, choices: [Str]) -> Text {
  "{one_of(edit rng, choices)}/{one_of(edit rng, choices)}"
}

// The links that take a flow through some places in turn. Half are written backward.
fn route(edit rng: Rng, stops: [Text], dry: Int, wet: Int) -> Text {
  var text = ""
  for at in 1..stops.size {
    (from, to) = (stops[at - 1], stops[at])
    if from == to { continue }
    if rng.below(2) == 0 {
      text.add("link {from} {to} flow={dry}/{wet} mixing=0\n")
    } else {
      text.add("link {to} {from} flow={-dry}/{-wet} mixing=0\n")
    }
  }

  text
}

// Rivers, eddies and mixing that always balance. Any of them may stop in one kind of weather.
fn random_water(edit rng: Rng, reach_count: Int) -> Text {
  var text = ""
  for at in 0..rng.below(2 * reach_count + 1) {
    stops = List.filled_by(1 + rng.below(4), _ => "r{rng.below(reach_count)}")
    (dry, wet) = (rng.below(4), rng.below(8))
    is_river = rng.below(3) > 0
    if is_river { text.add("river w{at} reach={stops[0]} flow={dry}/{wet}\n") }
    end: Text = if is_river { "sea" } else { stops[0] }
    text.add(route(edit rng, stops + [end], dry, wet))
  }

  for _ in 0..rng.below(reach_count + 1) {
    (from, to) = (rng.below(reach_count), rng.below(reach_count))
    other: Text = if from == to { "sea" } else { "r{to}" }
    text.add(
      "link r{from} {other} flow=0 mixing={pair_of(edit rng, ["0", "1e-9", "2", "30", "9e9"])}\n"
    )
  }

  text
}

// A small estuary file. Its reaches are r0, r1 and so on, and sources, beds, stations and measures
// are numbered likewise after s, b, t and m.
pub fn random_file(seed: u32, may_be_cut_off: Bool = false) -> Text {
  var rng = random.new(seed)
  reach_count = 1 + rng.below(7)
  var text = "estuary salinity=35 decay={pair_of(edit rng, ["0", "0.5", "4"])}\n"
  for at in 0..reach_count {
    text.add("reach r{at} volume={one_of(edit rng, ["0", "1e4", "3e5", "2e6"])}\n")
    if not may_be_cut_off { text.add("link r{at} sea flow=0 mixing=1/3\n") }
  }

  text.add(random_water(edit rng, reach_count))
  source_count = rng.below(7)
  for at in 0..source_count {
    load = pair_of(edit rng, ["0", "1e9", "864e8", "3e11", "7e11", "5e12"])
    text.add("source s{at} reach=r{rng.below(reach_count)} load={load}\n")
  }

  for at in 0..1 + rng.below(4) { text.add("bed b{at} reach=r{rng.below(reach_count)}\n") }
  for at in 0..rng.below(7) {
    access = one_of(edit rng, ["yes", "yes", "yes", "no"])
    text.add("station t{at} reach=r{rng.below(reach_count)} access={access}\n")
  }

  for at in 0..rng.below(2 * source_count + 1) {
    cut = pair_of(edit rng, ["0", "12.5", "50", "66.67", "90", "99.99", "100"])
    cost = one_of(edit rng, ["0", "10", "20", "30", "70", "1e12"])
    text.add("measure m{at} source=s{rng.below(source_count)} cut={cut} cost={cost}\n")
  }

  text
}

pub type Level = Int where 1 <= it <= 1000

// One source at the mouth of a maze of dead ends, in which nothing decays. Every reach holds
// exactly `level`, though the solver's answers differ in their last digits. Each has a bed and a
// station, numbered as it is.
pub fn level_file(seed: u32, level: Int) -> Text {
  var rng = random.new(seed)
  tide = 1 + rng.below(20)
  var text = "estuary salinity=35 decay=0\nsource s0 reach=r0 load={864 * tide * level}e6\n"
  text.add("link r0 sea flow=0 mixing={tide}\n")
  for at in 0..2 + rng.below(6) {
    text.add("reach r{at} volume=1e4\nbed b{at} reach=r{at}\n")
    text.add("station t{at} reach=r{at} access=yes\n")
    if at > 0 {
      text.add("link r{at} r{rng.below(at)} flow=0 mixing={1 + rng.below(20)}\n")
    }
  }

  text
}

// The generated estuary, in which the sources that are marked say that they aren't controllable.
pub fn with_wildlife(seed: u32, is_wild: [Bool; 6]) -> Estuary {
  var file = random_file(seed)
  for at, wild in is_wild {
    file =
      file.replace("source s{at} ", "source s{at} controllable={if wild { "no" } else { "yes" }} ")
  }

  refusals.read_estuary(file)
}

// What each source would cause in a reach if it were the file's only one.
pub fn each_alone(layout: Layout, weather: Weather, reach: Size) -> List<F64> {
  layout.sources.map(source => {
    solution.runoff(Estuary(Layout { ..layout, sources: [source] }), weather)[reach].value
  })
}
