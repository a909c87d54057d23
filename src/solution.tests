import ./helpers { is_close, random_file }
import ./layout { Flow, Inflow, Link, Place, Reach }
import ./reader

test "one reach matches the sum done by hand" {
  // Runoff leaves at 2 + 6 + 2 m³/s in dry weather, counting decay, and at 12 + 6 + 2 in wet.
  pool = Estuary(reader.read_layout("""
    estuary salinity=32 decay=2
    reach Pool volume=86400
    river Avon reach=Pool flow=2/12
    link Pool sea flow=2/12 mixing=6
    source Farm reach=Pool load=864e9
    """))

  expect is_close(salinities(pool, :dry)[0].value, 24.0)
  expect is_close(salinities(pool, :wet)[0].value, 32.0 / 3.0)
  expect is_close(runoff(pool, :dry)[0].value, 100.0)
  expect is_close(runoff(pool, :wet)[0].value, 50.0)
}

test "a long channel matches the textbook's exponential decay" {
  // The speed is 0.01 m/s, dispersion is 10 m²/s and decay is 1 a day, in 10 m steps of 100 m².
  var text = "estuary salinity=35 decay=1\nriver Avon reach=0 flow=1\n"
  for at in 0..2000 {
    next = if at == 1999 { "sea" } else { "{at + 1}" }
    text.add("reach {at} volume=1000\nlink {at} {next} flow=1 mixing=100\n")
  }

  text.add("source Farm reach=1000 load=864e6")
  levels = runoff(Estuary(reader.read_layout(text)), :dry)
  m = (1.0 + 4.0 * 10.0 / 86_400.0 / 0.0001).sqrt()
  for meters in [-1000, 0, 2000] {
    expected = (0.0005 * (F64(meters) - m * F64(meters.abs()))).exp() / m
    expect (levels[1000 + meters / 10].value / expected - 1.0).abs() < 0.01
  }
}

// Generated estuaries have five reaches, and the place numbered 5 is the sea.
type ReachId = Int where 0 <= it < 5
type PlaceId = Int where 0 <= it <= 5

// Water that enters from a river, or else from the sea, and passes through some reaches to the sea.
data Route { is_river: Bool, first: ReachId, rest: List<ReachId>, flow: ByWeather<u8> }

data Sketch {
  routes: List<Route>,
  mixing: List<(PlaceId, PlaceId, ByWeather<u8>)>,
  decays: [ByWeather<u8>; 5],
  sources: List<(ReachId, ByWeather<u16>)>,
}

fn place(id: Int) -> Place {
  if id == 5 { :sea } else { :reach(id) }
}

fn flows(flow: ByWeather<u8>) -> ByWeather<Flow> {
  by_weather(weather => Flow(flow.during(weather)))
}

fn Sketch.layout(self) -> Layout {
  still = flows(ByWeather { dry: 0, wet: 0 })
  var layout = Layout { sea_salinity: Amount(35.0) }
  for id, rates in @decays {
    decay = by_weather(weather => Amount(F64(rates.during(weather)) / 16.0))
    layout.reaches.push(Reach { name: "{id}", volume: Amount(F64(id + 1) * 1e4), decay })
    mixing = flows(ByWeather { dry: 1, wet: 2 })
    layout.links.push(Link { from: place(id), to: place(id + 1), flow: still, mixing })
  }

  for (from, to, mixing) in @mixing {
    layout.links.push(Link { from: place(from), to: place(to), flow: still, mixing: flows(mixing) })
  }

  for route in @routes {
    flow = flows(route.flow)
    var stops = ([route.first] + route.rest).map(id => place(id)) + [Place.sea]
    if route.is_river {
      layout.inflows.push(Inflow { reach: route.first, flow })
    } else {
      // Written backward, to try negative flows.
      backward = by_weather(weather => -flow.during(weather))
      layout.links.push(Link { from: stops[0], to: :sea, flow: backward, mixing: still })
    }

    for at in 1..stops.size {
      layout.links.push(Link { from: stops[at - 1], to: stops[at], flow, mixing: still })
    }
  }

  layout.links.retain(link => link.from != link.to)
  for (reach, loads) in @sources {
    load = by_weather(weather => Amount(F64(loads.during(weather)) * 1e8))
    layout.sources.push(Source { name: "source", reach, load })
  }

  layout
}

// What the links carry into a place each second, and what they carry out of it.
fn carried(layout: Layout, weather: Weather, here: Place, level: fn(Place) -> F64) -> (F64, F64) {
  var arriving = 0.0, leaving = 0.0
  for link in layout.links {
    if link.from != here and link.to != here { continue }
    there = if link.from == here { link.to } else { link.from }
    outward = F64(link.flow.during(weather)) * if link.from == here { 1.0 } else { -1.0 }
    if outward > 0.0 {
      leaving += outward * level(here)
    } else {
      arriving -= outward * level(there)
    }

    arriving += F64(link.mixing.during(weather)) * level(there)
    leaving += F64(link.mixing.during(weather)) * level(here)
  }

  (arriving, leaving)
}

fn level_at(at: Place, levels: [Amount], at_sea: F64) -> F64 {
  if at is :reach(reach) { levels[reach].value } else { at_sea }
}

fn expect_salt_balances(layout: Layout, weather: Weather) {
  salt = salinities(Estuary(layout), weather)
  for here in List.filled_by(salt.size, id => Place.reach(id)) + [Place.sea] {
    (arriving, leaving) = carried(layout, weather, here, at => level_at(at, salt, 35.0))
    expect is_close(arriving, leaving)
  }

  expect salt.all(level => level.value <= 35.0 + 1e-9)
}

test "salt balances in every reach, and no reach is saltier than the sea" (
  sketch: Sketch,
  weather: Weather,
) {
  expect_salt_balances(sketch.layout(), weather)
}

fn expect_runoff_balances(layout: Layout, weather: Weather) {
  levels = runoff(Estuary(layout), weather)
  var all_decayed = 0.0
  for id, reach in layout.reaches {
    (arriving, leaving) =
      carried(layout, weather, :reach(id), at => level_at(at, levels, 0.0) * 1e4)
    load = layout.sources.filter(it => it.reach == id).sum(it => it.load.during(weather).value)
    decayed = reach.decay.during(weather).value * reach.volume.value * levels[id].value * 1e4
    expect is_close(load + arriving * 86_400.0, decayed + leaving * 86_400.0)
    all_decayed += decayed
  }

  (to_sea, _) = carried(layout, weather, :sea, at => level_at(at, levels, 0.0) * 1e4)
  all_loads = layout.sources.sum(source => source.load.during(weather).value)
  expect is_close(all_loads, all_decayed + to_sea * 86_400.0)
}

test "runoff balances in every reach, and all of it decays or goes to sea" (
  sketch: Sketch,
  weather: Weather,
) {
  expect_runoff_balances(sketch.layout(), weather)
}

// In a Sketch the tide mixes every reach with the next. Here there may be just one way out.
test "any estuary that isn't refused can be solved" (seed: u32, weather: Weather) {
  layout = reader.read_layout(random_file(seed, may_be_cut_off: true))
  _ = Estuary(layout) catch :cut_off(_) { return }
  expect_salt_balances(layout, weather)
  expect_runoff_balances(layout, weather)
}

test "a source contributes what it would cause alone, and contributions add up" (
  sketch: Sketch,
  weather: Weather,
  reaches: [ReachId; 2],
) {
  layout = sketch.layout()
  found = contributions_at(Estuary(layout), reaches.map(reach => Size(reach)))
  for at, reach in reaches {
    parts = found[at].during(weather)
    expect is_close(amount.total(parts).value, runoff(Estuary(layout), weather)[reach].value)
    for index, source in layout.sources {
      expect parts[index] == runoff(Estuary(Layout { ..layout, sources: [source] }), weather)[reach]
    }
  }
}

test "the most extreme numbers that a file can hold give finite results" {
  flow = each("0.000000001", "9e9")
  extreme = Estuary(reader.read_layout("""
    estuary salinity=1e50 decay={each("0", "5e-324", "1e50")}
    reach A volume={each("0", "1e50")}
    reach B volume=1
    link A B flow=0 mixing={flow}
    link B sea flow=0 mixing={each("0.000000001", "9e9")}
    source Farm reach=A load={each("5e-324", "1e50")}
    """))

  expect (salinities(extreme, :dry) + runoff(extreme, :dry)).all(level => level.value.is_finite())
}
