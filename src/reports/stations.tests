// Reads back the report of `stations` on generated estuaries.
import random
import ../amount { Amount }
import ../estuary { Estuary }
import ../helpers { each_alone, random_file }
import ../layout { Source, Station }
import ../read_back { hundredths, position, rows_under, value_of }
import ../reader
import ../refusals
import ../report
import ../station_model { StationModel, drawn_policy, entry_for, watched_by, worth }
import ../survey { Policy }
import ../weather { Weather, by_weather }

type Visits = Int where 0 <= it <= 3

// Each source's share at a bed, in hundredths of a percent, from one column of the beds' report.
fn printed_shares(text: Str, bed: Str, column: Size) -> List<(Text, Int)> {
  rows_under("Sources at {bed}", text)
    .filter(row => row[column] != "-")
    .map(row => (row[0], hundredths(row[column])))
}

test "the main sources are printed largest first, with their shares at all the beds" (seed: u32) {
  drawn = refusals.read_estuary(random_file(seed))
  model = StationModel { layout: drawn.layout, policy: drawn_policy(seed) }
  rows = rows_under("Main source", report.stations(drawn, model.policy, 1))
  expect rows.map(row => Int(position(row[0]))).sorted()
    == Set.of(model.main().map(((source, _)) => source)).keys().sorted()
  expect rows.map(row => -value_of(row[1])).is_sorted()

  brought = model.brought()
  for row in rows {
    source = position(row[0])
    fraction = (brought.dry[source] + brought.wet[source]) / (brought.dry + brought.wet).sum()
    expect (value_of(row[1]) - 100.0 * fraction).abs() < 0.01 + 1e-9
  }
}

test "at every bed, the main sources and the last table leave out less than a main share" (
  seed: u32,
) {
  // Many like sources in one reach are each too small to be main.
  var rng = random.new(~seed), layout = reader.read_layout(random_file(seed))
  for _ in 0..rng.below(3) {
    reach = rng.below(layout.reaches.size)
    load = by_weather(_ => Amount([0.0, 1e9, 1e11][rng.below(3)]))
    for _ in 0..rng.below(12) {
      layout.sources.push(Source { name: "s{layout.sources.size}", reach, load })
    }
  }

  policy = drawn_policy(seed)
  printed_beds = report.beds(Estuary(layout))
  ranked = rows_under("Rank", printed_beds).map(row => row[1])
  var expected = List<(Text, Text, Int)>(), has_main = false
  for bed in ranked {
    for (weather, column) in [("dry", 2), ("wet", 4)] {
      main = ranked
        .flat_map(other => printed_shares(printed_beds, other, column))
        .filter(((_, share)) => share >= policy.main_share.units)
        .map(((source, _)) => source)
      has_main = has_main or not main.is_empty()
      others = printed_shares(printed_beds, bed, column)
        .sum(((source, share)) => if main.has(source) { 0 } else { share })
      if others >= policy.main_share.units { expected.push((bed, weather, others)) }
    }
  }

  text = report.stations(Estuary(layout), policy, rng.below(3))
  expect text.contains("aren't main") == (has_main and not expected.is_empty())
  if has_main {
    expect rows_under("Bed ", text).map(row => (row[0], row[1], hundredths(row[2]))) == expected
  }
}

test "the printed stations are the best that are allowed, and cover what's said" (
  seed: u32,
  visits: Visits,
) {
  drawn = refusals.read_estuary(random_file(seed))
  model = StationModel { layout: drawn.layout, policy: drawn_policy(seed) }
  covered = model.covered()
  text = report.stations(drawn, model.policy, visits)
  main_rows = rows_under("Main source", text)
  chosen = rows_under("Station", text).map(row => position(row[0]))
  accessible = List
    .filled_by(covered.size, at => Size(at))
    .filter(at => drawn.layout.stations[at].is_accessible)
  expect chosen.size <= visits and chosen.sorted() == accessible.filter(at => chosen.has(at))

  main = model.main()
  for row in main_rows {
    source = Int(position(row[0]))
    entries = Weather.all
      .filter(weather => main.has((source, weather)))
      .map(weather => { entry_for((source, weather), chosen, accessible, covered) })

    expect row[2..].join(" ")
      == if entries is [dry, wet] and dry != wet { "dry: {dry}; wet: {wet}" } else { entries[0] }
  }

  brought = model.brought()
  rounding = 1e-12 * (brought.dry + brought.wet).sum()
  watched = watched_by(chosen, covered)
  for subset in 0..1 << covered.size {
    rival = accessible.filter(at => (subset >> at) % 2 == 1)
    if rival.size > visits { continue }
    theirs = watched_by(rival, covered)
    expect worth(theirs, brought) <= worth(watched, brought) + rounding
    if theirs.has_all(watched) { expect theirs == watched and rival.size >= chosen.size }
  }

  // No station would have added more than one that's listed before it.
  for at in 0..chosen.size {
    for later in chosen[at + 1..] {
      expect worth(watched_by(chosen[..at] + [later], covered), brought)
        <= worth(watched_by(chosen[..at + 1], covered), brought) + rounding
    }
  }
}

test "no printed station could be swapped for a stronger one without losing cover" (
  seed: u32,
  visits: Visits,
) {
  // Every reach gets a station, so that there's more often a choice.
  var layout = reader.read_layout(random_file(seed))
  for reach in 0..layout.reaches.size {
    layout.stations.push(Station { name: "t{layout.stations.size}", reach, is_accessible: true })
  }

  model = StationModel { layout, policy: drawn_policy(seed) }
  covered = model.covered()
  strengths = List.filled_by(covered.size, at => {
    reach = layout.stations[at].reach
    covered[at].sum(((source, weather)) => each_alone(layout, weather, reach)[source])
  })

  text = report.stations(Estuary(layout), model.policy, visits)
  chosen = rows_under("Station", text).map(row => position(row[0]))
  for weaker in chosen {
    for at, other in layout.stations {
      if chosen.has(at) or not other.is_accessible { continue }
      swapped = chosen.filter(kept => kept != weaker) + [Size(at)]
      expect strengths[at] <= strengths[weaker] * 1.000000001
        or not watched_by(swapped, covered).has_all(watched_by(chosen, covered))
    }
  }
}

test "of separate coves the dirtiest are visited, however far apart their loads are" (
  powers: [u8; 5],
  visits: Visits,
) {
  loads = List.filled_by(5, at => F64(at + 1) * F64(10).powi(Int(powers[at]) % 12))
  var file = "estuary salinity=35 decay=0\n"
  for at, load in loads {
    file.add("reach r{at} volume=1\nlink r{at} sea flow=0 mixing=1\nbed b{at} reach=r{at}\n")
    file.add("source s{at} reach=r{at} load={load}\nstation t{at} reach=r{at} access=yes\n")
  }

  policy = Policy { main_share: 10, detection_limit: Amount(0.0) }
  text = report.stations(refusals.read_estuary(file), policy, visits)
  largest_first = loads.sorted_by(load => -load)
  expect rows_under("Station", text).map(row => loads[position(row[0])]) == largest_first[..visits]
  expect rows_under("Main source", text).map(row => loads[position(row[0])]) == largest_first
}

test "a cove is worth what reaches its beds in the weather in which its source is detected" (
  seed: u32,
  visits: Visits,
) {
  var rng = random.new(seed), file = "estuary salinity=35 decay=0\n", worths = List<Int>()
  for at in 0..6 {
    (dry, wet, bed_count) = (rng.below(100), rng.below(100), 1 + rng.below(3))
    file.add("reach r{at} volume=1\nlink r{at} sea flow=0 mixing=1\n")
    file.add("source s{at} reach=r{at} load={864 * dry}e6/{864 * wet}e6\n")
    file.add("station t{at} reach=r{at} access=yes\n")
    for bed in 0..bed_count { file.add("bed b{at}-{bed} reach=r{at}\n") }
    worths.push(bed_count * [dry, wet].filter(level => level >= 40).sum())
  }

  policy = Policy { main_share: 10, detection_limit: Amount(40.0) }
  text = report.stations(refusals.read_estuary(file), policy, visits)
  expect rows_under("Station", text).map(row => worths[position(row[0])])
    == worths.filter(value => value > 0).sorted_by(value => -value).first_items(visits)
}
