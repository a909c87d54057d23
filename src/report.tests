// These tests read the printed reports of generated estuaries, since the proofs stop before the
// text.
import random
import ./helpers { each_alone, level_file, random_file, with_wildlife }
import ./layout { Flow, Link, Place }
import ./measure_model { cut_of }
import ./obstacles { Unattainable }
import ./read_back { hundredths, position, rows_under, shows, value_of }
import ./reader
import ./refusals
import ./samples { heron }
import ./station_model { drawn_policy }
import ./weather { ByWeather }

test "every reach is printed with its own salinity and runoff" (seed: u32) {
  drawn = refusals.read_estuary(random_file(seed))
  rows = rows_under("Reach", reaches(drawn))
  expect rows.map(row => row[0]) == drawn.layout.reaches.map(reach => reach.name)
  for at, row in rows {
    for column, weather in Weather.all {
      expect shows(row[1 + column], solution.salinities(drawn, weather)[at].value)
      expect shows(row[3 + column], solution.runoff(drawn, weather)[at].value)
    }
  }
}

test "every bed is listed once, in order, with the runoff of its own reach" (seed: u32) {
  drawn = refusals.read_estuary(random_file(seed))
  rows = rows_under("Rank", beds(drawn))
  expect rows.map(row => row[1]).sorted() == drawn.layout.beds.map(bed => bed.name)
  expect rows.map(row => -max(value_of(row[2]), value_of(row[3]))).is_sorted()
  for at, row in rows {
    reach = drawn.layout.beds[position(row[1])].reach
    expect row[0] == "{at + 1}"
    expect shows(row[2], solution.runoff(drawn, :dry)[reach].value)
    expect shows(row[3], solution.runoff(drawn, :wet)[reach].value)
  }
}

test "each source is printed with its own part and share, and the shares total 100%" (
  seed: u32,
  weather: Weather,
) {
  drawn = refusals.read_estuary(random_file(seed))
  text = beds(drawn)
  column = if weather is :dry { 1 } else { 3 }
  for bed in drawn.layout.beds {
    rows = rows_under("Sources at {bed.name}", text)
    parts = each_alone(drawn.layout, weather, bed.reach)
    if parts.sum() == 0.0 {
      expect rows.all(row => row[column] == "0" and row[column + 1] == "-")
      continue
    }

    expect rows.sum(row => hundredths(row[column + 1])) == 10_000
    for source, part in parts {
      if part > 0.0 { expect rows.count(row => position(row[0]) == source) == 1 }
    }

    for row in rows {
      part = parts[position(row[0])]
      expect shows(row[column], part)
      expect (value_of(row[column + 1]) - 100.0 * part / parts.sum()).abs() < 0.01 + 1e-9
    }
  }
}

type Level = Int where 1 <= it <= 1000

test "beds that are equally exposed keep their order" (seed: u32, level: Level) {
  drawn = refusals.read_estuary(level_file(seed, level))
  expect rows_under("Rank", beds(drawn)).map(row => row[1])
    == drawn.layout.beds.map(bed => bed.name)
}

test "a level that's exactly on a limit is detected and needs no cut, unlike one just past it" (
  seed: u32,
  level: Level,
) {
  drawn = refusals.read_estuary(level_file(seed, level))
  policy = Policy { main_share: 10, detection_limit: Amount(F64(level)) }
  expect Survey(drawn, policy).sites.all(site => site.items == [0, 1])
  expect reductions(drawn, Amount(F64(level))).contains("No reductions")

  stricter = Policy { ..policy, detection_limit: Amount(F64(level) * 1.000000002) }
  expect Survey(drawn, stricter).sites.all(site => site.items.is_empty())
  expect not reductions(drawn, Amount(F64(level) / 1.000000002)).contains("No reductions")
}

fn check_printed_cuts(drawn: Estuary, limit: u8, is_targeted: Bool) {
  text = reductions(drawn, Amount(F64(limit)))
  column = if is_targeted { 2 } else { 1 }
  var reduced = copy drawn.layout
  for row in rows_under("Source", text).first_items(reduced.sources.size) {
    edit source = reduced.sources[position(row[0])]
    kept = Amount(F64(10_000 - hundredths(row[column])) / 10_000.0)
    source.load = by_weather(weather => source.load.during(weather).times(kept))
  }

  after = by_weather(weather => solution.runoff(Estuary(reduced), weather))
  for bed in reduced.beds {
    expect max(after.dry[bed.reach].value, after.wet[bed.reach].value) <= F64(limit) * 1.000000001
  }

  for row in rows_under("Bed ", text) {
    weather = Weather.from_name(row[1]) else panic("a row names its weather")
    expect shows(row[2 + column], after.during(weather)[reduced.beds[position(row[0])].reach].value)
  }
}

test "with the printed cuts made and the estuary solved again, every bed is within the limit" (
  seed: u32,
  limit: u8,
  is_targeted: Bool,
) {
  check_printed_cuts(refusals.read_estuary(random_file(seed)), limit, is_targeted)
}

test "wildlife is never cut, and a limit is refused for just the beds that it fouls alone" (
  seed: u32,
  is_wild: [Bool; 6],
  limit: u8,
) {
  drawn = with_wildlife(seed, is_wild)
  wild = drawn.layout.sources.filter(source => is_wild[position(source.name)])
  var fouled = List<Text>()
  for weather in Weather.all {
    levels = solution.runoff(Estuary(Layout { ..drawn.layout, sources: wild }), weather)
    for bed in drawn.layout.beds {
      if levels[bed.reach].value > F64(limit) * 1.000000001 { fouled.push("{bed.name} {weather}") }
    }
  }

  text = reductions(drawn, Amount(F64(limit))) catch unmet {
    expect unmet.obstacles.map(named => "{named.bed} {named.weather}").sorted() == fouled.sorted()
    expect not fouled.is_empty()
    return
  }

  expect fouled.is_empty()
  for row in rows_under("Source", text).first_items(drawn.layout.sources.size) {
    if is_wild[position(row[0])] { expect row[1..] == ["0.00%", "0.00%"] }
  }

  check_printed_cuts(drawn, limit, each(false, true))
}

// Each bed and weather that the printed refusal names, with its level, or none if the limit is met.
fn refused_levels(drawn: Estuary, limit: F64) -> Map<Text, Text> {
  var levels = Map<Text, Text>()
  _ = reductions(drawn, Amount(limit)) catch unmet {
    for message in refusals.refuse_limit(unmet).messages {
      words = message.words().list()
      levels["{words[5]} {words[12]}"] = words[words.size - 4]
    }

    ""
  }

  levels
}

// The number before this one, among those that the reports can print.
fn number_before(shown: Str) -> F64 {
  if shown == "0.01" { return 0.00999 }
  if shown == "1.00e+07" { return 9_999_999.99 }
  (digits, power) = shown.cut('e')
  some(written) = power else return F64.from_decimal(hundredths(digits) - 1, -2)
  exponent = written.to_int() else panic("an exponent is whole")
  if digits == "1.00" { return F64.from_decimal(999, exponent - 3) }
  F64.from_decimal(hundredths(digits) - 1, exponent - 2)
}

test "each level in a refusal is the least that's met there, and the highest is met everywhere" (
  seed: u32,
  is_wild: [Bool; 6],
) {
  var rng = random.new(~seed), layout = copy with_wildlife(seed, is_wild).layout
  scale = Amount([1e-320, 1e-300, 1e-5, 1e-3, 1.0, 1.0, 1e4, 1e5, 1e37][rng.below(9)])
  for edit source in layout.sources {
    source.load = by_weather(weather => source.load.during(weather).times(scale))
  }

  drawn = Estuary(layout)
  levels = refused_levels(drawn, scale.value * F64(rng.below(3)))
  for place, shown in levels {
    expect shown == number(Amount(value_of(shown)))
    expect not refused_levels(drawn, value_of(shown)).has(place)

    // The very smallest floats are further apart than the printed numbers are.
    lower = min(number_before(shown), value_of(shown).nextafter(0.0))
    expect refused_levels(drawn, lower).has(place)
  }

  if levels.values().map(shown => value_of(shown)).max() is some(highest) {
    expect refused_levels(drawn, highest).is_empty()
  }
}

test "saying that every source is controllable changes no reduction" (seed: u32, limit: u8) {
  expect reductions(with_wildlife(seed, [false; 6]), Amount(F64(limit)))
    == reductions(refusals.read_estuary(random_file(seed)), Amount(F64(limit)))
}

test "no other report depends on which sources are controllable" (
  seed: u32,
  is_wild: [Bool; 6],
  limit: u8,
) {
  (plain, marked) = (refusals.read_estuary(random_file(seed)), with_wildlife(seed, is_wild))
  expect reaches(marked) == reaches(plain) and beds(marked) == beds(plain)
  expect stations(marked, drawn_policy(seed), 2) == stations(plain, drawn_policy(seed), 2)
  expect measures(marked, Amount(F64(limit)), 50) == measures(plain, Amount(F64(limit)), 50)
}

// The runoff in each reach, when the estuary is solved again with some measures done.
fn runoff_after(take layout: Layout, chosen: [Bool]) -> ByWeather<List<Amount>> {
  for at, edit source in layout.sources {
    source.load = by_weather(weather => {
      kept = F64(10_000 - cut_of(layout.measures, chosen, at, weather)) / 10_000.0
      source.load.during(weather).times(Amount(kept))
    })
  }

  by_weather(weather => solution.runoff(Estuary(layout), weather))
}

// The same with all the measures done, one after another, so that no cut is rounded.
fn runoff_unrounded(take layout: Layout) -> ByWeather<List<Amount>> {
  for measure in copy layout.measures {
    for weather in Weather.all {
      edit load = layout.sources[measure.source].load.during(weather)
      load = load.times(Amount(F64(10_000 - measure.cut.during(weather).units) / 10_000.0))
    }
  }

  by_weather(weather => solution.runoff(Estuary(layout), weather))
}

fn printed_choice(text: Str, layout: Layout) -> List<Bool> {
  names = rows_under("Measure", text).map(row => row[0])
  layout.measures.map(measure => names.has(measure.name))
}

test "the measures are printed once each, in order, with their true cost and cuts" (
  seed: u32,
  limit: u8,
  budget: u8,
) {
  drawn = refusals.read_estuary(random_file(seed))
  text = measures(drawn, Amount(F64(limit)), Budget(budget))
  (offered, chosen) = (drawn.layout.measures, printed_choice(text, drawn.layout))
  taken = offered.filter(measure => chosen[position(measure.name)])
  expect rows_under("Measure", text).map(row => row.join(" "))
    == taken.map(measure => "{measure.name} s{measure.source} {measure.cost}")

  cost = taken.sum(measure => Int(measure.cost))
  expect cost <= budget
  expect text.lines()[1] == "Chose {taken.size.with_noun("measure", "measures")}, costing {cost}"

  rows = rows_under("Source", text)
  expect rows.map(row => position(row[0]))
    == Set.of(taken.map(measure => measure.source)).keys().sorted()
  for row in rows {
    expect row[1..].map(cell => hundredths(cell))
      == Weather.all.map(weather => cut_of(offered, chosen, position(row[0]), weather))
  }
}

test "with the printed measures done and the estuary solved again, each bed is as it's shown" (
  seed: u32,
  limit: u8,
  budget: u8,
) {
  drawn = refusals.read_estuary(random_file(seed))
  text = measures(drawn, Amount(F64(limit)), Budget(budget))
  chosen = printed_choice(text, drawn.layout)
  stages = [chosen.map(_ => false), chosen, chosen.map(_ => true)].map(
    done => runoff_after(drawn.layout, done)
  ) + [runoff_unrounded(drawn.layout)]

  rows = rows_under("Bed ", text)
  expect rows.map(row => row[0]) == rows_under("Rank", beds(drawn)).map(row => row[1])
  for row in rows {
    reach = drawn.layout.beds[position(row[0])].reach
    for at, stage in stages[..2] {
      expect shows(row[1 + at], stage.dry[reach].value)
        and shows(row[3 + at], stage.wet[reach].value)
    }

    first_within = stages.find_where(stage => {
      max(stage.dry[reach].value, stage.wet[reach].value) <= F64(limit) * 1.000000001
    })

    expect row[5..].join(" ") == match first_within {
      some(0) => "already within"
      some(1) => "brought within"
      some(2) => "ABOVE: needs more budget"
      some(_) => "ABOVE: all measures would do, but for rounding"
      none => "ABOVE: even with every measure"
    }
  }

  (now, after) = (rows.count(row => row[5] != "already"), rows.count(row => row[5] == "ABOVE:"))
  expect text.lines()[0].ends_with(": {now} of {rows.size} now, {after} after")
}

fn extreme(edit rng: random.Rng) -> Amount {
  Amount([0.0, 5e-324, 1e-310, 1.0, 1e50][rng.below(5)])
}

test "no report overflows on the most extreme numbers that a file can hold" (seed: u32) {
  var rng = random.new(~seed)
  var layout = reader.read_layout(random_file(seed, may_be_cut_off: true))
  layout.sea_salinity = extreme(edit rng)
  for edit source in layout.sources { source.load = by_weather(_ => extreme(edit rng)) }
  for at, edit reach in layout.reaches {
    reach.volume = extreme(edit rng)
    reach.decay = by_weather(_ => extreme(edit rng))
    trickle = by_weather(_ => Flow.units(1))
    to = if at == 0 { Place.sea } else { Place.reach(at - 1) }
    layout.links.push(Link {
      from: :reach(at),
      to,
      flow: by_weather(_ => Flow(0)),
      mixing: trickle,
    })
  }

  drawn = Estuary(layout)
  for edit source in layout.sources { source.is_controllable = rng.below(3) > 0 }
  with_wild = reductions(Estuary(layout), extreme(edit rng)) catch Unattainable(unmet) {
    refusals.refuse_limit(unmet).messages.join("\n")
  }

  text = reaches(drawn)
    + beds(drawn)
    + stations(drawn, drawn_policy(seed), 2)
    + reductions(drawn, extreme(edit rng))
    + with_wild
    + measures(drawn, extreme(edit rng), none)
  expect not text.lower_ascii().contains("nan") and not text.lower_ascii().contains("inf")
  expect text.words().all(word => word == "-" or not word.starts_with("-"))
}

test "a search for stations that was cut short says so" {
  sound = refusals.read_estuary(heron.utf8_lossy())
  surveyed = Survey(sound, Policy { main_share: 10, detection_limit: Amount(0.0) })
  choice = Choice { sites: [0], is_best: each(true, false) }
  expect choice_text(choice, surveyed, sound.layout, 1).contains("cut short") == not choice.is_best
}

test "a search for measures that was cut short says so on the third line" {
  sound = refusals.read_estuary(heron.utf8_lossy())
  (ranked, limit) = (exposure.ranked_beds(sound), Amount(230.0))
  problem = Problem { beds: ranked, limit, source_count: 5, measures: sound.layout.measures }
  text = proposal_text(funding.propose(problem, effort: 0), ranked, sound.layout, limit)
  expect text.lines()[2..4] == ["The search was cut short, so a better choice may exist.", ""]
}

test "cuts are only called the least if they were shown to be" {
  sound = refusals.read_estuary(heron.utf8_lossy())
  cuts = List<Cut>.filled(sound.layout.sources.size, 100)
  plans = Plans { equal: cuts, targeted: cuts, is_least: each(true, false) }
  text = plans_text(plans, exposure.ranked_beds(sound), sound.layout.sources)
  expect text.contains("removes the least load") == plans.is_least
  expect text.contains("may remove more load") == not plans.is_least
}
