import ./amount { Amount, zero }
import ./drainage { Transfer, transfers }
import ./helpers { flows, random_file }
import ./layout { Place, Reach }
import ./reader
import ./weather { ByWeather }

// Two rivers enter Head, which drains through Mouth.
fn creek() -> Layout {
  Layout {
    sea_salinity: Amount(35.0),
    reaches: ["Head", "Mouth"].map(name => Reach {
      name,
      volume: Amount(1000.0),
      decay: ByWeather { dry: zero, wet: zero },
    }),
    inflows: [Inflow { reach: 0, flow: flows(0.1, 1) }, Inflow { reach: 0, flow: flows(0.2, 2) }],
    links: [
      Link { from: :reach(0), to: :reach(1), flow: flows(0.3, 3), mixing: flows(0, 0) },
      Link { from: :reach(1), to: :sea, flow: flows(0.3, 3), mixing: flows(5, 5) },
    ],
  }
}

test "decimal flows balance exactly" { expect Estuary(creek()).layout == creek() }

test "the smallest error is refused at both ends of its link" {
  var layout = creek()
  layout.links[0].flow.wet = 3.000000001
  expect Estuary(layout) fails Refusal.unbalanced(refused)
    and refused == [
      Imbalance { reach: "Head", weather: :wet, surplus: -1 },
      Imbalance { reach: "Mouth", weather: :wet, surplus: 1 },
    ]
}

test "a negative flow runs the other way" {
  var layout = creek()
  layout.links[0] = Link {
    from: :reach(1),
    to: :reach(0),
    flow: flows(-0.3, -3),
    mixing: flows(0, 0),
  }

  expect transfers(Estuary(layout).layout, :wet)[0]
    == Transfer { from: :reach(0), to: :reach(1), flow: Amount(3.0) }
}

test "a reach that dries out of contact with the sea is refused" {
  var layout = creek()
  for edit inflow in layout.inflows { inflow.flow.dry = 0 }
  for edit link in layout.links { link.flow.dry = 0 }
  expect Estuary(layout) fails Refusal.cut_off(refused)
    and refused == [Isolation { reach: "Head", weather: :dry }]
}

test "water that only goes round in a circle is refused" {
  var layout = Layout { ..creek(), inflows: [] }
  layout.links[1].to = :reach(0)
  expect Estuary(layout) fails Refusal.cut_off(refused) and refused.size == 4
}

// Follows a reach's water downstream, where the real search goes up from the sea.
fn dye_reaches_sea(layout: Layout, weather: Weather, reach: Size) -> Bool {
  var dyed: List<Place> = [:reach(reach)]
  for _ in layout.reaches {
    for link in layout.links {
      flow = link.flow.during(weather)
      is_mixed = link.mixing.during(weather) != 0
      if dyed.has(link.from) and (is_mixed or flow > 0) { dyed.push_unique(link.to) }
      if dyed.has(link.to) and (is_mixed or flow < 0) { dyed.push_unique(link.from) }
    }
  }

  dyed.has(:sea)
}

test "just the reaches from which no dye would reach the sea are refused" (seed: u32) {
  layout = reader.read_layout(random_file(seed, may_be_cut_off: true))
  var expected = List<Isolation>()
  for weather in Weather.all {
    for at, reach in layout.reaches {
      if not dye_reaches_sea(layout, weather, at) {
        expected.push(Isolation { reach: reach.name, weather })
      }
    }
  }

  if expected.is_empty() {
    expect Estuary(layout) succeeds
  } else {
    expect Estuary(layout) fails Refusal.cut_off(refused) and refused == expected
  }
}
