// These tests read the printed reports of generated estuaries, since the proofs stop before the
// text.
import random
import ./helpers { each_alone, level_file, random_file, with_wildlife }
import ./layout { Flow, Link, Place, Station }
import ./measure_model { cut_of }
import ./obstacles { Unattainable }
import ./read_back { hundredths, position, rows_under, shows, value_of }
import ./reader
import ./refusals
import ./samples { heron }
import ./station_model { StationModel, drawn_policy, entry_for, watched_by, worth }
import ./weather { ByWeather }

test "every reach is printed with its own salinity and runoff" (seed: u32) {
  drawn = refusals.read_estuary(random_file(seed))
  rows = rows_under("Reach", reaches(drawn))
  expect rows.map(row => row[0]) == drawn.layout.reaches.map(reach => reach.name)
  for at, row in rows {
    for column, weather in Weather.all {
      expect shows(row[1 + column], solution.salinities(drawn, weather)[at].value)
      expect shows(row[3 + column], solution.runoff(drawn, weather)[at].value)
    }
  }
}

test "every bed is listed once, in order, with the runoff of its own reach" (seed: u32) {
  drawn = refusals.read_estuary(random_file(seed))
  rows = rows_under("Rank", beds(drawn))
  expect rows.map(row => row[1]).sorted() == drawn.layout.beds.map(bed => bed.name)
  expect rows.map(row => -max(value_of(row[2]), value_of(row[3]))).is_sorted()
  for at, row in rows {
    reach = drawn.layout.beds[position(row[1])].reach
    expect row[0] == "{at + 1}"
    expect shows(row[2], solution.runoff(drawn, :dry)[reach].value)
    expect shows(row[3], solution.runoff(drawn, :wet)[reach].value)
  }
}

test "each source is printed with its own part and share, and the shares total 100%" (
  seed: u32,
  weather: Weather,
) {
  drawn = refusals.read_estuary(random_file(seed))
  text = beds(drawn)
  column = if weather is :dry { 1 } else { 3 }
  for bed in drawn.layout.beds {
    rows = rows_under("Sources at {bed.name}", text)
    parts = each_alone(drawn.layout, weather, bed.reach)
    if parts.sum() == 0.0 {
      expect rows.all(row => row[column] == "0" and row[column + 1] == "-")
      continue
    }

    expect rows.sum(row => hundredths(row[column + 1])) == 10_000
    for source, part in parts {
      if part > 0.0 { expect rows.count(row => position(row[0]) == source) == 1 }
    }

    for row in rows {
      part = parts[position(row[0])]
      expect shows(row[column], part)
      expect (value_of(row[column + 1]) - 100.0 * part / parts.sum()).abs() < 0.01 + 1e-9
    }
  }
}

test "the main sources are printed largest first, with their shares at all the beds" (seed: u32) {
  drawn = refusals.read_estuary(random_file(seed))
  model = StationModel { layout: drawn.layout, policy: drawn_policy(seed) }
  rows = rows_under("Main source", stations(drawn, model.policy, 1))
  expect rows.map(row => Int(position(row[0]))).sorted()
    == Set.of(model.main().map(((source, _)) => source)).keys().sorted()
  expect rows.map(row => -value_of(row[1])).is_sorted()

  brought = model.brought()
  for row in rows {
    source = position(row[0])
    fraction = (brought.dry[source] + brought.wet[source]) / (brought.dry + brought.wet).sum()
    expect (value_of(row[1]) - 100.0 * fraction).abs() < 0.01 + 1e-9
  }
}

test "at every bed, the main sources and the last table leave out less than a main share" (
  seed: u32,
) {
  // Many like sources in one reach are each too small to be main.
  var rng = random.new(~seed), layout = reader.read_layout(random_file(seed))
  for _ in 0..rng.below(3) {
    reach = rng.below(layout.reaches.size)
    load = by_weather(_ => Amount([0.0, 1e9, 1e11][rng.below(3)]))
    for _ in 0..rng.below(12) {
      layout.sources.push(Source { name: "s{layout.sources.size}", reach, load })
    }
  }

  policy = drawn_policy(seed)
  printed_beds = beds(Estuary(layout))
  ranked = rows_under("Rank", printed_beds).map(row => row[1])
  var expected = List<(Text, Text, Int)>(), has_main = false
  for bed in ranked {
    for (weather, column) in [("dry", 2), ("wet", 4)] {
      main = ranked
        .flat_map(other => printed_shares(printed_beds, other, column))
        .filter(((_, share)) => share >= policy.main_share.units)
        .map(((source, _)) => source)
      has_main = has_main or not main.is_empty()
      others = printed_shares(printed_beds, bed, column)
        .sum(((source, share)) => if main.has(source) { 0 } else { share })
      if others >= policy.main_share.units { expected.push((bed, weather, others)) }
    }
  }

  text = stations(Estuary(layout), policy, rng.below(3))
  expect text.contains("aren't main") == (has_main and not expected.is_empty())
  if has_main {
    expect rows_under("Bed ", text).map(row => (row[0], row[1], hundredths(row[2]))) == expected
  }
}

// Each source's share at a bed, in hundredths of a percent, from one column of the beds' report.
fn printed_shares(text: Str, bed: Str, column: Size) -> List<(Text, Int)> {
  rows_under("Sources at {bed}", text)
    .filter(row => row[column] != "-")
    .map(row => (row[0], hundredths(row[column])))
}

type Visits = Int where 0 <= it <= 3

test "the printed stations are the best that are allowed, and cover what's said" (
  seed: u32,
  visits: Visits,
) {
  drawn = refusals.read_estuary(random_file(seed))
  model = StationModel { layout: drawn.layout, policy: drawn_policy(seed) }
  covered = model.covered()
  text = stations(drawn, model.policy, visits)
  main_rows = rows_under("Main source", text)
  chosen = rows_under("Station", text).map(row => position(row[0]))
  accessible = List
    .filled_by(covered.size, at => Size(at))
    .filter(at => drawn.layout.stations[at].is_accessible)
  expect chosen.size <= visits and chosen.sorted() == accessible.filter(at => chosen.has(at))

  main = model.main()
  for row in main_rows {
    source = Int(position(row[0]))
    entries = Weather.all
      .filter(weather => main.has((source, weather)))
      .map(weather => { entry_for((source, weather), chosen, accessible, covered) })

    expect row[2..].join(" ")
      == if entries is [dry, wet] and dry != wet { "dry: {dry}; wet: {wet}" } else { entries[0] }
  }

  brought = model.brought()
  rounding = 1e-12 * (brought.dry + brought.wet).sum()
  watched = watched_by(chosen, covered)
  for subset in 0..1 << covered.size {
    rival = accessible.filter(at => (subset >> at) % 2 == 1)
    if rival.size > visits { continue }
    theirs = watched_by(rival, covered)
    expect worth(theirs, brought) <= worth(watched, brought) + rounding
    if theirs.has_all(watched) { expect theirs == watched and rival.size >= chosen.size }
  }

  // No station would have added more than one that's listed before it.
  for at in 0..chosen.size {
    for later in chosen[at + 1..] {
      expect worth(watched_by(chosen[..at] + [later], covered), brought)
        <= worth(watched_by(chosen[..at + 1], covered), brought) + rounding
    }
  }
}

test "no printed station could be swapped for a stronger one without losing cover" (
  seed: u32,
  visits: Visits,
) {
  // Every reach gets a station, so that there's more often a choice.
  var layout = reader.read_layout(random_file(seed))
  for reach in 0..layout.reaches.size {
    layout.stations.push(Station { name: "t{layout.stations.size}", reach, is_accessible: true })
  }

  model = StationModel { layout, policy: drawn_policy(seed) }
  covered = model.covered()
  strengths = List.filled_by(covered.size, at => {
    reach = layout.stations[at].reach
    covered[at].sum(((source, weather)) => each_alone(layout, weather, reach)[source])
  })

  text = stations(Estuary(layout), model.policy, visits)
  chosen = rows_under("Station", text).map(row => position(row[0]))
  for weaker in chosen {
    for at, other in layout.stations {
      if chosen.has(at) or not other.is_accessible { continue }
      swapped = chosen.filter(kept => kept != weaker) + [Size(at)]
      expect strengths[at] <= strengths[weaker] * 1.000000001
        or not watched_by(swapped, covered).has_all(watched_by(chosen, covered))
    }
  }
}

test "of separate coves the dirtiest are visited, however far apart their loads are" (
  powers: [u8; 5],
  visits: Visits,
) {
  loads = List.filled_by(5, at => F64(at + 1) * F64(10).powi(Int(powers[at]) % 12))
  var file = "estuary salinity=35 decay=0\n"
  for at, load in loads {
    file.add("reach r{at} volume=1\nlink r{at} sea flow=0 mixing=1\nbed b{at} reach=r{at}\n")
    file.add("source s{at} reach=r{at} load={load}\nstation t{at} reach=r{at} access=yes\n")
  }

  policy = Policy { main_share: 10, detection_limit: Amount(0.0) }
  text = stations(refusals.read_estuary(file), policy, visits)
  largest_first = loads.sorted_by(load => -load)
  expect rows_under("Station", text).map(row => loads[position(row[0])]) == largest_first[..visits]
  expect rows_under("Main source", text).map(row => loads[position(row[0])]) == largest_first
}

test "a cove is worth what reaches its beds in the weather in which its source is detected" (
  seed: u32,
  visits: Visits,
) {
  var rng = random.new(seed), file = "estuary salinity=35 decay=0\n", worths = List<Int>()
  for at in 0..6 {
    (dry, wet, bed_count) = (rng.below(100), rng.below(100), 1 + rng.below(3))
    file.add("reach r{at} volume=1\nlink r{at} sea flow=0 mixing=1\n")
    file.add("source s{at} reach=r{at} load={864 * dry}e6/{864 * wet}e6\n")
    file.add("station t{at} reach=r{at} access=yes\n")
    for bed in 0..bed_count { file.add("bed b{at}-{bed} reach=r{at}\n") }
    worths.push(bed_count * [dry, wet].filter(level => level >= 40).sum())
  }

  policy = Policy { main_share: 10, detection_limit: Amount(40.0) }
  text = stations(refusals.read_estuary(file), policy, visits)
  expect rows_under("Station", text).map(row => worths[position(row[0])])
    == worths.filter(value => value > 0).sorted_by(value => -value).first_items(visits)
}

type Level = Int where 1 <= it <= 1000

test "beds that are equally exposed keep their order" (seed: u32, level: Level) {
  drawn = refusals.read_estuary(level_file(seed, level))
  expect rows_under("Rank", beds(drawn)).map(row => row[1])
    == drawn.layout.beds.map(bed => bed.name)
}

test "a level that's exactly on a limit is detected and needs no cut, unlike one just past it" (
  seed: u32,
  level: Level,
) {
  drawn = refusals.read_estuary(level_file(seed, level))
  policy = Policy { main_share: 10, detection_limit: Amount(F64(level)) }
  expect Survey(drawn, policy).sites.all(site => site.items == [0, 1])
  expect reductions(drawn, Amount(F64(level))).contains("No reductions")

  stricter = Policy { ..policy, detection_limit: Amount(F64(level) * 1.000000002) }
  expect Survey(drawn, stricter).sites.all(site => site.items.is_empty())
  expect not reductions(drawn, Amount(F64(level) / 1.000000002)).contains("No reductions")
}

fn check_printed_cuts(drawn: Estuary, limit: u8, is_targeted: Bool) {
  text = reductions(drawn, Amount(F64(limit)))
  column = if is_targeted { 2 } else { 1 }
  var reduced = copy drawn.layout
  for row in rows_under("Source", text).first_items(reduced.sources.size) {
    edit source = reduced.sources[position(row[0])]
    kept = Amount(F64(10_000 - hundredths(row[column])) / 10_000.0)
    source.load = by_weather(weather => source.load.during(weather).times(kept))
  }

  after = by_weather(weather => solution.runoff(Estuary(reduced), weather))
  for bed in reduced.beds {
    expect max(after.dry[bed.reach].value, after.wet[bed.reach].value) <= F64(limit) * 1.000000001
  }

  for row in rows_under("Bed ", text) {
    weather = Weather.from_name(row[1]) else panic("a row names its weather")
    expect shows(row[2 + column], after.during(weather)[reduced.beds[position(row[0])].reach].value)
  }
}

test "with the printed cuts made and the estuary solved again, every bed is within the limit" (
  seed: u32,
  limit: u8,
  is_targeted: Bool,
) {
  check_printed_cuts(refusals.read_estuary(random_file(seed)), limit, is_targeted)
}

test "wildlife is never cut, and a limit is refused for just the beds that it fouls alone" (
  seed: u32,
  is_wild: [Bool; 6],
  limit: u8,
) {
  drawn = with_wildlife(seed, is_wild)
  wild = drawn.layout.sources.filter(source => is_wild[position(source.name)])
  var fouled = List<Text>()
  for weather in Weather.all {
    levels = solution.runoff(Estuary(Layout { ..drawn.layout, sources: wild }), weather)
    for bed in drawn.layout.beds {
      if levels[bed.reach].value > F64(limit) * 1.000000001 { fouled.push("{bed.name} {weather}") }
    }
  }

  text = reductions(drawn, Amount(F64(limit))) catch unmet {
    expect unmet.obstacles.map(named => "{named.bed} {named.weather}").sorted() == fouled.sorted()
    expect not fouled.is_empty()
    return
  }

  expect fouled.is_empty()
  for row in rows_under("Source", text).first_items(drawn.layout.sources.size) {
    if is_wild[position(row[0])] { expect row[1..] == ["0.00%", "0.00%"] }
  }

  check_printed_cuts(drawn, limit, each(false, true))
}

// Each bed and weather that the printed refusal names, with its level, or none if the limit is met.
fn refused_levels(drawn: Estuary, limit: F64) -> Map<Text, Text> {
  var levels = Map<Text, Text>()
  _ = reductions(drawn, Amount(limit)) catch unmet {
    for message in refusals.refuse_limit(unmet).messages {
      words = message.words().list()
      levels["{words[5]} {words[12]}"] = words[words.size - 4]
    }

    ""
  }

  levels
}

// The number before this one, among those that the reports can print.
fn number_before(shown: Str) -> F64 {
  if shown == "0.01" { return 0.00999 }
  if shown == "1.00e+07" { return 9_999_999.99 }
  (digits, power) = shown.cut('e')
  some(written) = power else return F64.from_decimal(hundredths(digits) - 1, -2)
  exponent = written.to_int() else panic("an exponent is whole")
  if digits == "1.00" { return F64.from_decimal(999, exponent - 3) }
  F64.from_decimal(hundredths(digits) - 1, exponent - 2)
}

test "each level in a refusal is the least that's met there, and the highest is met everywhere" (
  seed: u32,
  is_wild: [Bool; 6],
) {
  var rng = random.new(~seed), layout = copy with_wildlife(seed, is_wild).layout
  scale = Amount([1e-320, 1e-300, 1e-5, 1e-3, 1.0, 1.0, 1e4, 1e5, 1e37][rng.below(9)])
  for edit source in layout.sources {
    source.load = by_weather(weather => source.load.during(weather).times(scale))
  }

  drawn = Estuary(layout)
  levels = refused_levels(drawn, scale.value * F64(rng.below(3)))
  for place, shown in levels {
    expect shown == number(Amount(value_of(shown)))
    expect not refused_levels(drawn, value_of(shown)).has(place)

    // The very smallest floats are further apart than the printed numbers are.
    lower = min(number_before(shown), value_of(shown).nextafter(0.0))
    expect refused_levels(drawn, lower).has(place)
  }

  if levels.values().map(shown => value_of(shown)).max() is some(highest) {
    expect refused_levels(drawn, highest).is_empty()
  }
}

test "saying that every source is controllable changes no reduction" (seed: u32, limit: u8) {
  expect reductions(with_wildlife(seed, [false; 6]), Amount(F64(limit)))
    == reductions(refusals.read_estuary(random_file(seed)), Amount(F64(limit)))
}

test "no other report depends on which sources are controllable" (
  seed: u32,
  is_wild: [Bool; 6],
  limit: u8,
) {
  (plain, marked) = (refusals.read_estuary(random_file(seed)), with_wildlife(seed, is_wild))
  expect reaches(marked) == reaches(plain) and beds(marked) == beds(plain)
  expect stations(marked, drawn_policy(seed), 2) == stations(plain, drawn_policy(seed), 2)
  expect measures(marked, Amount(F64(limit)), 50) == measures(plain, Amount(F64(limit)), 50)
}

// The runoff in each reach, when the estuary is solved again with some measures done.
fn runoff_after(take layout: Layout, chosen: [Bool]) -> ByWeather<List<Amount>> {
  for at, edit source in layout.sources {
    source.load = by_weather(weather => {
      kept = F64(10_000 - cut_of(layout.measures, chosen, at, weather)) / 10_000.0
      source.load.during(weather).times(Amount(kept))
    })
  }

  by_weather(weather => solution.runoff(Estuary(layout), weather))
}

// The same with all the measures done, one after another, so that no cut is rounded.
fn runoff_unrounded(take layout: Layout) -> ByWeather<List<Amount>> {
  for measure in copy layout.measures {
    for weather in Weather.all {
      edit load = layout.sources[measure.source].load.during(weather)
      load = load.times(Amount(F64(10_000 - measure.cut.during(weather).units) / 10_000.0))
    }
  }

  by_weather(weather => solution.runoff(Estuary(layout), weather))
}

fn printed_choice(text: Str, layout: Layout) -> List<Bool> {
  names = rows_under("Measure", text).map(row => row[0])
  layout.measures.map(measure => names.has(measure.name))
}

test "the measures are printed once each, in order, with their true cost and cuts" (
  seed: u32,
  limit: u8,
  budget: u8,
) {
  drawn = refusals.read_estuary(random_file(seed))
  text = measures(drawn, Amount(F64(limit)), Budget(budget))
  (offered, chosen) = (drawn.layout.measures, printed_choice(text, drawn.layout))
  taken = offered.filter(measure => chosen[position(measure.name)])
  expect rows_under("Measure", text).map(row => row.join(" "))
    == taken.map(measure => "{measure.name} s{measure.source} {measure.cost}")

  cost = taken.sum(measure => Int(measure.cost))
  expect cost <= budget
  expect text.lines()[1] == "Chose {taken.size.with_noun("measure", "measures")}, costing {cost}"

  rows = rows_under("Source", text)
  expect rows.map(row => position(row[0]))
    == Set.of(taken.map(measure => measure.source)).keys().sorted()
  for row in rows {
    expect row[1..].map(cell => hundredths(cell))
      == Weather.all.map(weather => cut_of(offered, chosen, position(row[0]), weather))
  }
}

test "with the printed measures done and the estuary solved again, each bed is as it's shown" (
  seed: u32,
  limit: u8,
  budget: u8,
) {
  drawn = refusals.read_estuary(random_file(seed))
  text = measures(drawn, Amount(F64(limit)), Budget(budget))
  chosen = printed_choice(text, drawn.layout)
  stages = [chosen.map(_ => false), chosen, chosen.map(_ => true)].map(
    done => runoff_after(drawn.layout, done)
  ) + [runoff_unrounded(drawn.layout)]

  rows = rows_under("Bed ", text)
  expect rows.map(row => row[0]) == rows_under("Rank", beds(drawn)).map(row => row[1])
  for row in rows {
    reach = drawn.layout.beds[position(row[0])].reach
    for at, stage in stages[..2] {
      expect shows(row[1 + at], stage.dry[reach].value)
        and shows(row[3 + at], stage.wet[reach].value)
    }

    first_within = stages.find_where(stage => {
      max(stage.dry[reach].value, stage.wet[reach].value) <= F64(limit) * 1.000000001
    })

    expect row[5..].join(" ") == match first_within {
      some(0) => "already within"
      some(1) => "brought within"
      some(2) => "ABOVE: needs more budget"
      some(_) => "ABOVE: all measures would do, but for rounding"
      none => "ABOVE: even with every measure"
    }
  }

  (now, after) = (rows.count(row => row[5] != "already"), rows.count(row => row[5] == "ABOVE:"))
  expect text.lines()[0].ends_with(": {now} of {rows.size} now, {after} after")
}

fn extreme(edit rng: random.Rng) -> Amount {
  Amount([0.0, 5e-324, 1e-310, 1.0, 1e50][rng.below(5)])
}

test "no report overflows on the most extreme numbers that a file can hold" (seed: u32) {
  var rng = random.new(~seed)
  var layout = reader.read_layout(random_file(seed, may_be_cut_off: true))
  layout.sea_salinity = extreme(edit rng)
  for edit source in layout.sources { source.load = by_weather(_ => extreme(edit rng)) }
  for at, edit reach in layout.reaches {
    reach.volume = extreme(edit rng)
    reach.decay = by_weather(_ => extreme(edit rng))
    trickle = by_weather(_ => Flow.units(1))
    to = if at == 0 { Place.sea } else { Place.reach(at - 1) }
    layout.links.push(Link {
      from: :reach(at),
      to,
      flow: by_weather(_ => Flow(0)),
      mixing: trickle,
    })
  }

  drawn = Estuary(layout)
  for edit source in layout.sources { source.is_controllable = rng.below(3) > 0 }
  with_wild = reductions(Estuary(layout), extreme(edit rng)) catch Unattainable(unmet) {
    refusals.refuse_limit(unmet).messages.join("\n")
  }

  text = reaches(drawn)
    + beds(drawn)
    + stations(drawn, drawn_policy(seed), 2)
    + reductions(drawn, extreme(edit rng))
    + with_wild
    + measures(drawn, extreme(edit rng), none)
  expect not text.lower_ascii().contains("nan") and not text.lower_ascii().contains("inf")
  expect text.words().all(word => word == "-" or not word.starts_with("-"))
}

test "a search for stations that was cut short says so" {
  sound = refusals.read_estuary(heron.utf8_lossy())
  surveyed = Survey(sound, Policy { main_share: 10, detection_limit: Amount(0.0) })
  choice = Choice { sites: [0], is_best: each(true, false) }
  expect choice_text(choice, surveyed, sound.layout, 1).contains("cut short") == not choice.is_best
}

test "a search for measures that was cut short says so on the third line" {
  sound = refusals.read_estuary(heron.utf8_lossy())
  (ranked, limit) = (exposure.ranked_beds(sound), Amount(230.0))
  problem = Problem { beds: ranked, limit, source_count: 5, measures: sound.layout.measures }
  text = proposal_text(funding.propose(problem, effort: 0), ranked, sound.layout, limit)
  expect text.lines()[2..4] == ["The search was cut short, so a better choice may exist.", ""]
}

test "cuts are only called the least if they were shown to be" {
  sound = refusals.read_estuary(heron.utf8_lossy())
  cuts = List<Cut>.filled(sound.layout.sources.size, 100)
  plans = Plans { equal: cuts, targeted: cuts, is_least: each(true, false) }
  text = plans_text(plans, exposure.ranked_beds(sound), sound.layout.sources)
  expect text.contains("removes the least load") == plans.is_least
  expect text.contains("may remove more load") == not plans.is_least
}
