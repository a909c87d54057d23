// The text that each command prints.
import unicode { Align }
import ./amount { Amount, number }
import ./cover { Choice }
import ./estuary { Estuary }
import ./excess { Cut }
import ./exposure { BedExposure, Percent }
import ./layout { Layout, Source }
import ./reduction { Plans }
import ./sampling { Coverage, CoveredBy, Policy, Sighting, Survey }
import ./solution
import ./weather { Weather, by_weather }

// A table whose first column is names, and whose others are numbers.
fn number_table(rows: [List<Text>]) -> Text {
  unicode.format_table(rows, [Align.left] + List.filled(rows[0].size - 1, Align.right))
}

pub fn reaches(estuary: Estuary) -> Text {
  salt = by_weather(weather => solution.salinities(estuary, weather))
  runoff = by_weather(weather => solution.runoff(estuary, weather))
  var rows: List<List<Text>> = [
    ["Reach", "Salinity dry", "Salinity wet", "Runoff dry", "Runoff wet"],
  ]
  for at, reach in estuary.layout.reaches {
    rows.push([
      reach.name,
      salt.dry[at].value.to_fixed(2),
      salt.wet[at].value.to_fixed(2),
      number(runoff.dry[at]),
      number(runoff.wet[at]),
    ])
  }

  "Salinity, and runoff per 100 mL\n\n{number_table(rows)}"
}

fn percent(value: Percent) -> Text { "{value}%" }

fn share_text(shares: List<Percent>?, source: Size) -> Text {
  if shares is some(all) { percent(all[source]) } else { "-" }
}

// Lists the sources that reach a bed, largest first in the bed's worse weather.
fn breakdown(bed: BedExposure, sources: [Source]) -> Text {
  if bed.exposure() == 0.0 { return "No runoff reaches {bed.name}.\n" }

  parts = bed.contributions
  shares = by_weather(weather => exposure.shares(parts.during(weather)))
  worse = if bed.total.dry.value > bed.total.wet.value { parts.dry } else { parts.wet }
  var rows: List<List<Text>> = [["Sources at {bed.name}", "Dry", "Share", "Wet", "Share"]]
  for at in List.filled_by(sources.size, at => at).sorted_by(at => -worse[at].value) {
    if parts.dry[at].value == 0.0 and parts.wet[at].value == 0.0 { continue }
    rows.push([
      sources[at].name,
      number(parts.dry[at]),
      share_text(shares.dry, at),
      number(parts.wet[at]),
      share_text(shares.wet, at),
    ])
  }

  number_table(rows)
}

pub fn beds(estuary: Estuary) -> Text {
  ranked = exposure.ranked_beds(estuary)
  var rows: List<List<Text>> = [["Rank", "Bed", "Dry", "Wet"]]
  for at, bed in ranked {
    rows.push(["{at + 1}", bed.name, number(bed.total.dry), number(bed.total.wet)])
  }

  var text = "Runoff per 100 mL, with beds ranked by their worse weather\n\n"
  text.add(unicode.format_table(rows, [:right, :left, :right, :right]))
  for bed in ranked { text.add("\n{breakdown(bed, estuary.layout.sources)}") }
  text
}

fn sighting_text(sighting: Sighting, sources: [Source]) -> Text {
  name = sources[sighting.source].name
  if sighting.weathers is [only] { "{name} ({only.name} only)" } else { name }
}

fn coverage_text(coverage: Coverage, layout: Layout) -> Text {
  match coverage {
    :covered(covering) => covering.map(at => layout.stations[at].name).join(", ")
    :needs_more_stations => "NOT COVERED: needs more stations"
    :only_inaccessible => "NOT COVERED: only inaccessible stations can pick it out"
    :no_station => "NOT COVERED: no station can pick it out"
  }
}

fn covered_by_text(covered_by: CoveredBy, layout: Layout) -> Text {
  match covered_by {
    :whenever_main(entry) => coverage_text(entry, layout)
    :differs(entries) =>
      "dry: {coverage_text(entries.dry, layout)}; wet: {coverage_text(entries.wet, layout)}"
  }
}

pub fn stations(estuary: Estuary, policy: Policy, max_stations: Size) -> Text {
  surveyed = sampling.survey(estuary, policy)
  if surveyed.main_sources.is_empty() {
    return "No source supplies {percent(policy.main_share)} of the runoff at any bed, "
      + "so no stations are chosen.\n"
  }

  choice = sampling.choose_stations(estuary, surveyed, max_stations)
  choice_text(choice, surveyed, estuary.layout, max_stations)
}

fn choice_text(choice: Choice, surveyed: Survey, layout: Layout, max_stations: Size) -> Text {
  var text =
    "Chose {choice.sites.size.with_noun("station", "stations")} of at most {max_stations}\n"
  if not choice.is_best {
    text.add("The search was cut short, so a better choice may exist.\n")
  }

  var station_rows: List<List<Text>> = [["Station", "Reach", "Covers"]]
  for at in choice.sites {
    station = layout.stations[at]
    covers = surveyed.covered[at].map(sighting => sighting_text(sighting, layout.sources))
    station_rows.push([station.name, layout.reaches[station.reach].name, covers.join(", ")])
  }

  if not choice.sites.is_empty() { text.add("\n{unicode.format_table(station_rows, [])}") }

  var source_rows: List<List<Text>> = [["Main source", "Share at all beds", "Covered by"]]
  for main in surveyed.main_sources {
    source_rows.push([
      layout.sources[main.source].name,
      percent(main.overall_share),
      covered_by_text(surveyed.covered_by(main.source, choice.sites, layout.stations), layout),
    ])
  }

  "{text}\n{unicode.format_table(source_rows, [:left, :right])}"
}

fn removed_text(loads: [Amount], cuts: [Cut]) -> Text {
  kept = reduction.remaining(loads, cuts).over(amount.total(loads))
  "{(100.0 * (1.0 - kept.value)).to_fixed(2)}%"
}

fn cuts_table(sources: [Source], plans: Plans) -> Text {
  var rows: List<List<Text>> = [["Source", "Equal cut", "Targeted cut"]]
  for at, source in sources {
    rows.push([source.name, percent(plans.equal[at]), percent(plans.targeted[at])])
  }

  loads = reduction.loads_of(sources)
  rows.push([
    "(all the load)",
    removed_text(loads, plans.equal),
    removed_text(loads, plans.targeted),
  ])
  number_table(rows)
}

fn outcome_table(ranked: [BedExposure], plans: Plans) -> Text {
  var rows: List<List<Text>> = [["Bed", "Weather", "Now", "After equal", "After targeted"]]
  for bed in ranked {
    for weather in Weather.all {
      parts = bed.contributions.during(weather)
      rows.push([
        bed.name,
        weather.name,
        number(bed.total.during(weather)),
        number(reduction.remaining(parts, plans.equal)),
        number(reduction.remaining(parts, plans.targeted)),
      ])
    }
  }

  unicode.format_table(rows, [:left, :left, :right, :right, :right])
}

pub fn reductions(estuary: Estuary, limit: Amount) -> Text {
  ranked = exposure.ranked_beds(estuary)
  over_count = ranked.count(bed => not amount.is_within(Amount(bed.exposure()), limit))
  text = "Beds above the limit of {limit.value} per 100 mL: {over_count} of {ranked.size}\n"
  if over_count == 0 { return "{text}No reductions are needed.\n" }

  sources = estuary.layout.sources
  plans = reduction.plan(ranked, reduction.loads_of(sources), limit)
  text + plans_text(plans, ranked, sources)
}

fn plans_text(plans: Plans, ranked: [BedExposure], sources: [Source]) -> Text {
  var text = "Either set of cuts meets the limit. "
  text.add(
    if plans.is_least {
      "The targeted one removes the least load.\n"
    } else {
      "The targeted one may remove more load than it has to.\n"
    }
  )

  "{text}\n{cuts_table(sources, plans)}\n{outcome_table(ranked, plans)}"
}
