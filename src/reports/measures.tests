// Reads back the report of `measures` on generated estuaries.
import ../amount { Amount }
import ../estuary { Estuary }
import ../helpers { random_file }
import ../layout { Layout }
import ../measure_model { cut_of }
import ../read_back { hundredths, position, rows_under, shows }
import ../refusals
import ../report
import ../scheme { Budget }
import ../solution
import ../weather { ByWeather, Weather, by_weather }

// The runoff in each reach, when the estuary is solved again with some measures done.
fn runoff_after(take layout: Layout, chosen: [Bool]) -> ByWeather<List<Amount>> {
  for at, edit source in layout.sources {
    source.load = by_weather(weather => {
      kept = F64(10_000 - cut_of(layout.measures, chosen, at, weather)) / 10_000.0
      source.load.during(weather).times(Amount(kept))
    })
  }

  by_weather(weather => solution.runoff(Estuary(layout), weather))
}

// The same with all the measures done, one after another, so that no cut is rounded.
fn runoff_unrounded(take layout: Layout) -> ByWeather<List<Amount>> {
  for measure in copy layout.measures {
    for weather in Weather.all {
      edit load = layout.sources[measure.source].load.during(weather)
      load = load.times(Amount(F64(10_000 - measure.cut.during(weather).units) / 10_000.0))
    }
  }

  by_weather(weather => solution.runoff(Estuary(layout), weather))
}

fn printed_choice(text: Str, layout: Layout) -> List<Bool> {
  names = rows_under("Measure", text).map(row => row[0])
  layout.measures.map(measure => names.has(measure.name))
}

test "the measures are printed once each, in order, with their true cost and cuts" (
  seed: u32,
  limit: u8,
  budget: u8,
) {
  drawn = refusals.read_estuary(random_file(seed))
  text = report.measures(drawn, Amount(F64(limit)), Budget(budget))
  (offered, chosen) = (drawn.layout.measures, printed_choice(text, drawn.layout))
  taken = offered.filter(measure => chosen[position(measure.name)])
  expect rows_under("Measure", text).map(row => row.join(" "))
    == taken.map(measure => "{measure.name} s{measure.source} {measure.cost}")

  cost = taken.sum(measure => Int(measure.cost))
  expect cost <= budget
  expect text.lines()[1] == "Chose {taken.size.with_noun("measure", "measures")}, costing {cost}"

  rows = rows_under("Source", text)
  expect rows.map(row => position(row[0]))
    == Set.of(taken.map(measure => measure.source)).keys().sorted()
  for row in rows {
    expect row[1..].map(cell => hundredths(cell))
      == Weather.all.map(weather => cut_of(offered, chosen, position(row[0]), weather))
  }
}

test "with the printed measures done and the estuary solved again, each bed is as it's shown" (
  seed: u32,
  limit: u8,
  budget: u8,
) {
  drawn = refusals.read_estuary(random_file(seed))
  text = report.measures(drawn, Amount(F64(limit)), Budget(budget))
  chosen = printed_choice(text, drawn.layout)
  stages = [chosen.map(_ => false), chosen, chosen.map(_ => true)].map(
    done => runoff_after(drawn.layout, done)
  ) + [runoff_unrounded(drawn.layout)]

  rows = rows_under("Bed ", text)
  expect rows.map(row => row[0]) == rows_under("Rank", report.beds(drawn)).map(row => row[1])
  for row in rows {
    reach = drawn.layout.beds[position(row[0])].reach
    for at, stage in stages[..2] {
      expect shows(row[1 + at], stage.dry[reach].value)
        and shows(row[3 + at], stage.wet[reach].value)
    }

    first_within = stages.find_where(stage => {
      max(stage.dry[reach].value, stage.wet[reach].value) <= F64(limit) * 1.000000001
    })

    expect row[5..].join(" ") == match first_within {
      some(0) => "already within"
      some(1) => "brought within"
      some(2) => "ABOVE: needs more budget"
      some(_) => "ABOVE: all measures would do, but for rounding"
      none => "ABOVE: even with every measure"
    }
  }

  (now, after) = (rows.count(row => row[5] != "already"), rows.count(row => row[5] == "ABOVE:"))
  expect text.lines()[0].ends_with(": {now} of {rows.size} now, {after} after")
}
