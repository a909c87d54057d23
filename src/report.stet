// The text that each command prints.
import unicode { Align }
import ./amount { Amount }
import ./cover { Choice }
import ./coverage { Coverage, CoveredBy }
import ./estuary { Estuary }
import ./exposure { BedExposure }
import ./funding { Proposal, Verdict }
import ./items { Item, source_of, weather_of }
import ./layout { Layout, Source }
import ./notation { number }
import ./percent { Cut, Percent, remaining }
import ./reduction { Plans }
import ./remainders { Remainder }
import ./sampling
import ./scheme { Budget, Problem }
import ./solution
import ./survey { Policy, Survey }
import ./weather { Weather, by_weather }

const cut_short_line = "The search was cut short, so a better choice may exist.\n"

// A table whose first column is names, and whose others are numbers.
fn number_table(rows: [List<Text>]) -> Text {
  unicode.format_table(rows, [Align.left] + List.filled(rows[0].size - 1, Align.right))
}

pub fn reaches(estuary: Estuary) -> Text {
  salt = by_weather(weather => solution.salinities(estuary, weather))
  runoff = by_weather(weather => solution.runoff(estuary, weather))
  var rows: List<List<Text>> = [
    ["Reach", "Salinity dry", "Salinity wet", "Runoff dry", "Runoff wet"],
  ]
  for at, reach in estuary.layout.reaches {
    rows.push([
      reach.name,
      salt.dry[at].value.to_fixed(2),
      salt.wet[at].value.to_fixed(2),
      number(runoff.dry[at]),
      number(runoff.wet[at]),
    ])
  }

  "Salinity, and runoff per 100 mL\n\n{number_table(rows)}"
}

fn percent_text(value: Percent) -> Text { "{value}%" }

fn share_text(shares: List<Percent>?, source: Size) -> Text {
  if shares is some(all) { percent_text(all[source]) } else { "-" }
}

// Lists the sources that reach a bed, largest first in the bed's worse weather.
fn breakdown(bed: BedExposure, sources: [Source]) -> Text {
  if bed.exposure() == 0.0 { return "No runoff reaches {bed.name}.\n" }

  parts = bed.contributions
  shares = by_weather(weather => exposure.shares(parts.during(weather)))
  worse = if bed.total.dry.value > bed.total.wet.value { parts.dry } else { parts.wet }
  var rows: List<List<Text>> = [["Sources at {bed.name}", "Dry", "Share", "Wet", "Share"]]
  for at in List.filled_by(sources.size, at => at).sorted_by(at => -worse[at].value) {
    if parts.dry[at].value == 0.0 and parts.wet[at].value == 0.0 { continue }
    rows.push([
      sources[at].name,
      number(parts.dry[at]),
      share_text(shares.dry, at),
      number(parts.wet[at]),
      share_text(shares.wet, at),
    ])
  }

  number_table(rows)
}

pub fn beds(estuary: Estuary) -> Text {
  ranked = exposure.ranked_beds(estuary)
  var rows: List<List<Text>> = [["Rank", "Bed", "Dry", "Wet"]]
  for at, bed in ranked {
    rows.push(["{at + 1}", bed.name, number(bed.total.dry), number(bed.total.wet)])
  }

  var text = "Runoff per 100 mL, with beds ranked by their worse weather\n\n"
  text.add(unicode.format_table(rows, [:right, :left, :right, :right]))
  for bed in ranked { text.add("\n{breakdown(bed, estuary.layout.sources)}") }
  text
}

// A source's items are side by side, and it's named once for both.
fn covers_text(covered: [Item], sources: [Source]) -> Text {
  names = covered.chunks_by(source_of).map(its_items => {
    name = sources[source_of(its_items[0])].name
    if its_items is [only] { "{name} ({weather_of(only).name} only)" } else { name }
  })

  names.join(", ")
}

fn coverage_text(coverage: Coverage, layout: Layout) -> Text {
  match coverage {
    :covered(covering) => covering.map(at => layout.stations[at].name).join(", ")
    :needs_more_stations => "NOT COVERED: needs more stations"
    :only_inaccessible => "NOT COVERED: only inaccessible stations can pick it out"
    :no_station => "NOT COVERED: no station can pick it out"
  }
}

fn covered_by_text(covered_by: CoveredBy, layout: Layout) -> Text {
  match covered_by {
    :whenever_main(entry) => coverage_text(entry, layout)
    :differs(entries) =>
      "dry: {coverage_text(entries.dry, layout)}; wet: {coverage_text(entries.wet, layout)}"
  }
}

pub fn stations(estuary: Estuary, policy: Policy, max_stations: Size) -> Text {
  surveyed = Survey(estuary, policy)
  if surveyed.main_sources.is_empty() {
    return "No source supplies {percent_text(policy.main_share)} of the runoff at any bed, "
      + "so no stations are chosen.\n"
  }

  choice = sampling.choose_stations(surveyed, max_stations)
  choice_text(choice, surveyed, estuary.layout, max_stations)
}

fn remainders_table(remainders: [Remainder]) -> Text {
  var rows: List<List<Text>> = [["Bed", "Weather", "From sources that aren't main"]]
  for remainder in remainders {
    rows.push([remainder.bed, remainder.weather.name, percent_text(remainder.share)])
  }

  unicode.format_table(rows, [:left, :left, :right])
}

fn choice_text(choice: Choice, surveyed: Survey, layout: Layout, max_stations: Size) -> Text {
  var text =
    "Chose {choice.sites.size.with_noun("station", "stations")} of at most {max_stations}\n"
  if not choice.is_best { text.add(cut_short_line) }

  var station_rows: List<List<Text>> = [["Station", "Reach", "Covers"]]
  for at in choice.sites {
    station = layout.stations[at]
    covers = covers_text(surveyed.sites[at].items, layout.sources)
    station_rows.push([station.name, layout.reaches[station.reach].name, covers])
  }

  if not choice.sites.is_empty() { text.add("\n{unicode.format_table(station_rows, [])}") }

  var source_rows: List<List<Text>> = [["Main source", "Share at all beds", "Covered by"]]
  for main in surveyed.main_sources {
    source_rows.push([
      layout.sources[main.source].name,
      percent_text(main.overall_share),
      covered_by_text(coverage.covered_by(main.source, choice.sites, surveyed), layout),
    ])
  }

  text.add("\n{unicode.format_table(source_rows, [:left, :right])}")
  if not surveyed.remainders.is_empty() { text.add("\n{remainders_table(surveyed.remainders)}") }
  text
}

fn removed_text(loads: [Amount], cuts: [Cut]) -> Text {
  kept = remaining(loads, cuts).over(amount.total(loads))
  "{(100.0 * (1.0 - kept.value)).to_fixed(2)}%"
}

fn cuts_table(sources: [Source], plans: Plans) -> Text {
  var rows: List<List<Text>> = [["Source", "Equal cut", "Targeted cut"]]
  for at, source in sources {
    rows.push([source.name, percent_text(plans.equal[at]), percent_text(plans.targeted[at])])
  }

  loads = reduction.total_loads(sources)
  rows.push([
    "(all the load)",
    removed_text(loads, plans.equal),
    removed_text(loads, plans.targeted),
  ])
  number_table(rows)
}

fn outcome_table(ranked: [BedExposure], plans: Plans) -> Text {
  var rows: List<List<Text>> = [["Bed", "Weather", "Now", "After equal", "After targeted"]]
  for bed in ranked {
    for weather in Weather.all {
      parts = bed.contributions.during(weather)
      rows.push([
        bed.name,
        weather.name,
        number(bed.total.during(weather)),
        number(remaining(parts, plans.equal)),
        number(remaining(parts, plans.targeted)),
      ])
    }
  }

  unicode.format_table(rows, [:left, :left, :right, :right, :right])
}

pub fn reductions(estuary: Estuary, limit: Amount) -> Text {
  ranked = exposure.ranked_beds(estuary)
  over_count = ranked.count(bed => not amount.is_within(Amount(bed.exposure()), limit))
  text = "Beds above the limit of {limit.value} per 100 mL: {over_count} of {ranked.size}\n"
  if over_count == 0 { return "{text}No reductions are needed.\n" }

  sources = estuary.layout.sources
  plans = reduction.plan(ranked, sources, limit)
  text + plans_text(plans, ranked, sources)
}

fn plans_text(plans: Plans, ranked: [BedExposure], sources: [Source]) -> Text {
  var text = "Either set of cuts meets the limit. "
  text.add(
    if plans.is_least {
      "The targeted one removes the least load.\n"
    } else {
      "The targeted one may remove more load than it has to.\n"
    }
  )

  "{text}\n{cuts_table(sources, plans)}\n{outcome_table(ranked, plans)}"
}

fn chosen_table(proposal: Proposal, layout: Layout) -> Text {
  var rows: List<List<Text>> = [["Measure", "Source", "Cost"]]
  for at, measure in layout.measures {
    if proposal.chosen[at] {
      rows.push([measure.name, layout.sources[measure.source].name, "{measure.cost}"])
    }
  }

  unicode.format_table(rows, [:left, :left, :right])
}

fn combined_cuts_table(proposal: Proposal, layout: Layout) -> Text {
  var has_measure = List.filled(layout.sources.size, false)
  for at, measure in layout.measures {
    if proposal.chosen[at] { has_measure[measure.source] = true }
  }

  var rows: List<List<Text>> = [["Source", "Dry cut", "Wet cut"]]
  for at, source in layout.sources {
    if has_measure[at] {
      rows.push([
        source.name,
        percent_text(proposal.cuts.dry[at]),
        percent_text(proposal.cuts.wet[at]),
      ])
    }
  }

  number_table(rows)
}

table verdict_text(verdict: Verdict) -> Str {
  :already_within       => "already within"
  :brought_within       => "brought within"
  :needs_more_budget    => "ABOVE: needs more budget"
  :lost_to_rounding     => "ABOVE: all measures would do, but for rounding"
  :beyond_every_measure => "ABOVE: even with every measure"
}

fn verdicts_table(proposal: Proposal, ranked: [BedExposure]) -> Text {
  var rows: List<List<Text>> = [["Bed", "Dry now", "Dry after", "Wet now", "Wet after", "Result"]]
  for at, bed in ranked {
    rows.push([
      bed.name,
      number(bed.total.dry),
      number(remaining(bed.contributions.dry, proposal.cuts.dry)),
      number(bed.total.wet),
      number(remaining(bed.contributions.wet, proposal.cuts.wet)),
      verdict_text(proposal.verdicts[at]),
    ])
  }

  unicode.format_table(rows, [:left, :right, :right, :right, :right])
}

pub fn measures(estuary: Estuary, limit: Amount, budget: Budget?) -> Text {
  layout = estuary.layout
  ranked = exposure.ranked_beds(estuary)
  source_count = layout.sources.size
  problem = Problem { beds: ranked, limit, source_count, measures: layout.measures, budget }
  proposal_text(funding.propose(problem), ranked, layout, limit)
}

fn proposal_text(proposal: Proposal, ranked: [BedExposure], layout: Layout, limit: Amount) -> Text {
  above_now = proposal.verdicts.count(verdict => verdict != :already_within)
  above_after = above_now - proposal.verdicts.count(verdict => verdict == :brought_within)
  chosen_count = proposal.chosen.count(is_chosen => is_chosen)

  var text = "Beds above the limit of {limit.value} per 100 mL: "
  text.add("{above_now} of {ranked.size} now, {above_after} after\n")
  text.add("Chose {chosen_count.with_noun("measure", "measures")}, costing {proposal.cost}\n")
  if not proposal.is_best { text.add(cut_short_line) }
  if chosen_count > 0 {
    text.add("\n{chosen_table(proposal, layout)}\n{combined_cuts_table(proposal, layout)}")
  }

  "{text}\n{verdicts_table(proposal, ranked)}"
}
