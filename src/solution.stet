// The tide-averaged balance of salt and runoff, in dry and wet weather.
import ./amount { Amount, zero }
import ./drainage { transfers }
import ./estuary { Estuary }
import ./layout { Layout, Source }
import ./transport { Network, Solver }
import ./weather { ByWeather, Weather, by_weather }

const seconds_per_day = Amount(86_400.0)
const samples_per_cubic_meter = Amount(10_000.0)  // Concentrations are per 100 mL.

// What goes out to sea doesn't come back. The sea's own water enters as a load.
fn water_network(layout: Layout, weather: Weather) -> Network {
  var network = Network(layout.reaches.size)
  for transfer in transfers(layout, weather) {
    :reach(from) = transfer.from else continue
    match transfer.to {
      :reach(to) => network.add_flow(from, to, transfer.flow)
      :sea => network.add_loss(from, transfer.flow)
    }
  }

  network
}

// The salinity of each reach.
pub fn salinities(estuary: Estuary, weather: Weather) -> List<Amount> {
  layout = estuary.layout
  var loads = List.filled(layout.reaches.size, zero)
  for transfer in transfers(layout, weather) {
    if transfer.from is :sea and transfer.to is :reach(to) {
      loads[to].add(transfer.flow.times(layout.sea_salinity))
    }
  }

  water_network(layout, weather).solver().concentrations(loads)
}

fn runoff_solver(layout: Layout, weather: Weather) -> Solver {
  var network = water_network(layout, weather)
  for index, reach in layout.reaches {
    network.add_loss(index, reach.decay.during(weather).times(reach.volume).over(seconds_per_day))
  }

  network.solver()
}

fn loads_of(sources: [Source], weather: Weather, reach_count: Size) -> List<Amount> {
  var loads = List.filled(reach_count, zero)
  for source in sources {
    per_second = source.load.during(weather).over(seconds_per_day)
    loads[source.reach].add(per_second.over(samples_per_cubic_meter))
  }

  loads
}

// The concentration of all the runoff together, in each reach.
pub fn runoff(estuary: Estuary, weather: Weather) -> List<Amount> {
  layout = estuary.layout
  runoff_solver(layout, weather)
    .concentrations(loads_of(layout.sources, weather, layout.reaches.size))
}

// The concentration that each source causes at one place, in the order of the layout's sources.
pub type Contributions = ByWeather<List<Amount>>

// The balance is linear, so each source is solved alone, and the results add up to `runoff`.
pub fn contributions_at(estuary: Estuary, reaches: [Size]) -> List<Contributions> {
  layout = estuary.layout
  var found = reaches.map(_ => by_weather(_ => List<Amount>()))
  for weather in Weather.all {
    solver = runoff_solver(layout, weather)
    for source in layout.sources.chunks(1) {
      levels = solver.concentrations(loads_of(source, weather, layout.reaches.size))
      for place, reach in reaches { found[place].during(weather).push(levels[reach]) }
    }
  }

  found
}
