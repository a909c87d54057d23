// The tide-averaged balance of salt and runoff, in dry and wet weather.
import ./amount { Amount, zero }
import ./drainage { transfers }
import ./estuary { Estuary }
import ./layout { Layout, Source }
import ./transport { Network, Solver }
import ./weather { ByWeather, Weather, by_weather }

const seconds_per_day = Amount(86_400.0)
const samples_per_cubic_meter = Amount(10_000.0)  // Concentrations are per 100 mL.

// What goes out to sea doesn't come back. The sea's own water enters as a load.
fn water_network(layout: Layout, weather: Weather) -> Network {
  var network = Network(layout.reaches.size)
  for transfer in transfers(layout, weather) {
    :reach(from) = transfer.from else continue
    match transfer.to {
      :reach(to) => network.add_flow(from, to, transfer.flow)
      :sea => network.add_loss(from, transfer.flow)
    }
  }

  network
}

// The salinity of each reach.
pub fn salinities(estuary: Estuary, weather: Weather) -> List<Amount> {
  layout = estuary.layout
  var loads = List.filled(layout.reaches.size, zero)
  for transfer in transfers(layout, weather) {
    if transfer.from is :sea and transfer.to is :reach(to) {
      loads[to].add(transfer.flow.times(layout.sea_salinity))
    }
  }

  water_network(layout, weather).solver().concentrations(loads)
}

fn runoff_solver(layout: Layout, weather: Weather) -> Solver {
  var network = water_network(layout, weather)
  for index, reach in layout.reaches {
    network.add_loss(index, reach.decay.during(weather).times(reach.volume).over(seconds_per_day))
  }

  network.solver()
}

fn loads_by_reach(sources: [Source], weather: Weather, reach_count: Size) -> List<Amount> {
  var loads = List.filled(reach_count, zero)
  for source in sources {
    per_second = source.load.during(weather).over(seconds_per_day)
    loads[source.reach].add(per_second.over(samples_per_cubic_meter))
  }

  loads
}

// The concentration that some sources cause in each reach.
fn runoff_from(layout: Layout, sources: [Source], weather: Weather) -> List<Amount> {
  runoff_solver(layout, weather)
    .concentrations(loads_by_reach(sources, weather, layout.reaches.size))
}

// The concentration of all the runoff together, in each reach.
pub fn runoff(estuary: Estuary, weather: Weather) -> List<Amount> {
  runoff_from(estuary.layout, estuary.layout.sources, weather)
}

// The concentration that each source causes at one place, in the order of the layout's sources.
pub type Contributions = ByWeather<List<Amount>>

// Whether `part` is what the reach would hold if there were no other source.
spec fn is_part(part: Amount, layout: Layout, weather: Weather, source: Int, reach: Size) -> Bool {
  if not (0 <= source < layout.sources.size) { return false }
  alone = layout.sources[source..source + 1]
  runoff_from(layout, alone, weather) returns _
    and runoff_from(layout, alone, weather).get(reach) == part
}

spec fn are_parts(parts: [Amount], layout: Layout, weather: Weather, reach: Size) -> Bool {
  parts.size == layout.sources.size
    and every source, part in parts { is_part(part, layout, weather, source, reach) }
}

pub spec fn are_contributions(found: Contributions, layout: Layout, reach: Size) -> Bool {
  are_parts(found.dry, layout, :dry, reach) and are_parts(found.wet, layout, :wet, reach)
}

fn parts_at(layout: Layout, weather: Weather, reaches: [Size]) -> List<List<Amount>> {
  claim result.size == reaches.size
  claim every place, reach in reaches { are_parts(result[place], layout, weather, reach) }

  var found = List.filled(reaches.size, List<Amount>())
  solver = runoff_solver(layout, weather)
  for source in 0..layout.sources.size {
    invariant every place, reach in reaches {
      found[place].size == source
        and every done, part in found[place] { is_part(part, layout, weather, done, reach) }
    }

    loads = loads_by_reach(layout.sources[source..source + 1], weather, layout.reaches.size)
    levels = solver.concentrations(loads)
    prove runoff_from(layout, layout.sources[source..source + 1], weather) returns _
    for place, reach in reaches { found[place].push(levels[reach]) }
  }

  found
}

// The balance is linear, so each source is solved alone, and the results add up to `runoff`.
pub fn contributions_at(estuary: Estuary, reaches: [Size]) -> List<Contributions> {
  claim result.size == reaches.size
  claim every place, reach in reaches { are_contributions(result[place], estuary.layout, reach) }

  var parts = by_weather(weather => parts_at(estuary.layout, weather, reaches))
  var found = List<Contributions>()
  for place in 0..reaches.size {
    found.push(ByWeather {
      dry: replace(edit parts.dry[place], []),
      wet: replace(edit parts.wet[place], []),
    })
  }

  found
}
