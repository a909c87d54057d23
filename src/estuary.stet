// Checks that a layout has a steady state: the water balances, and all of it can reach the sea.
import graph { Graph }
import ./amount { Amount }
import ./layout { Flow, Inflow, Layout, Link, Place }
import ./weather { Weather }

// A layout that has passed the checks. Only these can be solved.
pub type Estuary { pub readonly layout: Layout }
  claim every reach in 0..@layout.reaches.size {
    net_inflow(@layout, reach, :dry) == 0 and net_inflow(@layout, reach, :wet) == 0
  }

// The surplus is what enters less what leaves, in the units of a Flow.
pub data Imbalance { reach: Text, weather: Weather, surplus: i128 }
pub data Isolation { reach: Text, weather: Weather }
pub type Refusal = unbalanced(List<Imbalance>) | cut_off(List<Isolation>)

spec fn water_from_inflow(inflow: Inflow, reach: Int, weather: Weather) -> Int {
  if inflow.reach == reach { inflow.flow.during(weather).units } else { 0 }
}

spec fn water_from_link(link: Link, reach: Int, weather: Weather) -> Int {
  flow = link.flow.during(weather).units
  arriving = if link.to is :reach(to) and to == reach { flow } else { 0 }
  leaving = if link.from is :reach(from) and from == reach { flow } else { 0 }
  arriving - leaving
}

spec fn net_inflow(layout: Layout, reach: Int, weather: Weather) -> Int {
  layout.inflows.sum(inflow => water_from_inflow(inflow, reach, weather))
    + layout.links.sum(link => water_from_link(link, reach, weather))
}

fn surpluses(layout: Layout, weather: Weather) -> List<i128> {
  claim result.size == layout.reaches.size
  claim every reach in 0..result.size { result[reach] == net_inflow(layout, reach, weather) }

  var surplus = List.filled(layout.reaches.size, i128(0))
  for inflow in layout.inflows { surplus[inflow.reach] += inflow.flow.during(weather).units }
  for link in layout.links {
    flow = link.flow.during(weather).units
    if link.from is :reach(from) { surplus[from] -= flow }
    if link.to is :reach(to) { surplus[to] += flow }
  }

  surplus
}

fn imbalances(layout: Layout, weather: Weather) -> List<Imbalance> {
  claim every reach in 0..layout.reaches.size {
    if net_inflow(layout, reach, weather) != 0 {
      any named in result { named.reach == layout.reaches[reach].name }
    }
  }

  claim result.is_empty()
    == every reach in 0..layout.reaches.size { net_inflow(layout, reach, weather) == 0 }

  var found = List<Imbalance>()
  for reach, surplus in surpluses(layout, weather) {
    if surplus != 0 {
      found.push(Imbalance { reach: layout.reaches[reach].name, weather, surplus })
    }
  }

  found
}

// Water that moves one way, in m³/s.
pub data Transfer { from: Place, to: Place, flow: Amount }

// A link's net flow carries the water of the place that it leaves, and its mixing goes both ways.
pub fn transfers(layout: Layout, weather: Weather) -> List<Transfer> {
  var found = List<Transfer>()
  for link in layout.links {
    flow = F64(link.flow.during(weather))
    mixing = F64(link.mixing.during(weather))
    found.push(Transfer { from: link.from, to: link.to, flow: Amount(mixing + max(flow, 0.0)) })
    found.push(Transfer { from: link.to, to: link.from, flow: Amount(mixing + max(-flow, 0.0)) })
  }

  found.filter(transfer => transfer.flow.value > 0.0)
}

fn isolations(layout: Layout, weather: Weather) -> List<Isolation> {
  sea = layout.reaches.size
  edges = transfers(layout, weather)
    .map(transfer => (node_of(transfer.from, sea), node_of(transfer.to, sea)))
  water = Graph.from_edges(sea + 1, edges) else panic("links join places in the layout")
  drains = water.ancestors(List.filled_by(sea + 1, node => node == sea))

  var found = List<Isolation>()
  for node, reach in layout.reaches {
    if not drains[node] { found.push(Isolation { reach: reach.name, weather }) }
  }

  found
}

fn node_of(place: Place, sea: Int) -> Int {
  match place {
    :reach(reach) => reach
    :sea => sea
  }
}

pub fn Estuary.new(layout: Layout) -> Estuary {
  claim if succeeds { identical(result.layout, layout) }
  claim if fails Refusal.unbalanced(_) {
    any reach in 0..layout.reaches.size {
      net_inflow(layout, reach, :dry) != 0 or net_inflow(layout, reach, :wet) != 0
    }
  }

  claim every reach in 0..layout.reaches.size {
    if net_inflow(layout, reach, :dry) != 0 or net_inflow(layout, reach, :wet) != 0 {
      fails Refusal.unbalanced(refused)
        and any named in refused { named.reach == layout.reaches[reach].name }
    }
  }

  unbalanced = imbalances(layout, :dry) + imbalances(layout, :wet)
  if not unbalanced.is_empty() { fail Refusal.unbalanced(unbalanced) }
  cut_off = isolations(layout, :dry) + isolations(layout, :wet)
  if not cut_off.is_empty() { fail Refusal.cut_off(cut_off) }
  Estuary { layout }
}
