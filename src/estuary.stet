// Checks that a layout has a steady state: the water balances, and all of it can reach the sea.
import ./drainage { drains }
import ./layout { Inflow, Layout, Link }
import ./weather { Weather }

// A layout that has passed the checks. Only these can be solved.
pub type Estuary { pub readonly layout: Layout }
  claim every reach in 0..@layout.reaches.size {
    net_inflow(@layout, reach, :dry) == 0 and net_inflow(@layout, reach, :wet) == 0
  }
  claim every reach in 0..@layout.reaches.size { always_drains(@layout, reach) }

// The surplus is what enters less what leaves, in the units of a Flow.
pub data Imbalance { reach: Text, weather: Weather, surplus: i128 }
pub data Isolation { reach: Text, weather: Weather }
pub type Refusal = unbalanced(List<Imbalance>) | cut_off(List<Isolation>)

spec fn water_from_inflow(inflow: Inflow, reach: Int, weather: Weather) -> Int {
  if inflow.reach == reach { inflow.flow.during(weather).units } else { 0 }
}

spec fn water_from_link(link: Link, reach: Int, weather: Weather) -> Int {
  flow = link.flow.during(weather).units
  arriving = if link.to is :reach(to) and to == reach { flow } else { 0 }
  leaving = if link.from is :reach(from) and from == reach { flow } else { 0 }
  arriving - leaving
}

spec fn net_inflow(layout: Layout, reach: Int, weather: Weather) -> Int {
  layout.inflows.sum(inflow => water_from_inflow(inflow, reach, weather))
    + layout.links.sum(link => water_from_link(link, reach, weather))
}

spec fn is_unbalanced(layout: Layout, named: Imbalance) -> Bool {
  named.surplus != 0 and any reach in 0..layout.reaches.size {
    layout.reaches[reach].name == named.reach
      and net_inflow(layout, reach, named.weather) == named.surplus
  }
}

spec fn always_drains(layout: Layout, reach: Size) -> Bool {
  drains(layout, :dry, :reach(reach)) and drains(layout, :wet, :reach(reach))
}

spec fn is_cut_off(layout: Layout, named: Isolation) -> Bool {
  any reach in 0..layout.reaches.size {
    layout.reaches[reach].name == named.reach and not drains(layout, named.weather, :reach(reach))
  }
}

fn surpluses(layout: Layout, weather: Weather) -> List<i128> {
  claim result.size == layout.reaches.size
  claim every reach in 0..result.size { result[reach] == net_inflow(layout, reach, weather) }

  var surplus = List.filled(layout.reaches.size, i128(0))
  for inflow in layout.inflows { surplus[inflow.reach] += inflow.flow.during(weather).units }
  for link in layout.links {
    flow = link.flow.during(weather).units
    if link.from is :reach(from) { surplus[from] -= flow }
    if link.to is :reach(to) { surplus[to] += flow }
  }

  surplus
}

fn imbalances(layout: Layout, weather: Weather) -> List<Imbalance> {
  claim every reach in 0..layout.reaches.size {
    if net_inflow(layout, reach, weather) != 0 {
      any named in result { named.reach == layout.reaches[reach].name }
    }
  }

  claim every named in result { is_unbalanced(layout, named) }
  claim result.is_empty()
    == every reach in 0..layout.reaches.size { net_inflow(layout, reach, weather) == 0 }

  var found = List<Imbalance>()
  for reach, surplus in surpluses(layout, weather) {
    if surplus != 0 {
      found.push(Imbalance { reach: layout.reaches[reach].name, weather, surplus })
    }
  }

  found
}

fn isolations(layout: Layout, weather: Weather) -> List<Isolation> {
  claim every reach in 0..layout.reaches.size {
    drains(layout, weather, :reach(reach))
      or any named in result { named.reach == layout.reaches[reach].name }
  }

  claim every named in result { is_cut_off(layout, named) }

  var found = List<Isolation>()
  for reach, is_draining in drainage.draining_reaches(layout, weather) {
    if not is_draining {
      found.push(Isolation { reach: layout.reaches[reach].name, weather })
    }
  }

  found
}

pub fn Estuary.new(layout: Layout) -> Estuary {
  claim if succeeds { identical(result.layout, layout) }
  claim if fails Refusal.unbalanced(_) {
    any reach in 0..layout.reaches.size {
      net_inflow(layout, reach, :dry) != 0 or net_inflow(layout, reach, :wet) != 0
    }
  }

  claim every reach in 0..layout.reaches.size {
    if net_inflow(layout, reach, :dry) != 0 or net_inflow(layout, reach, :wet) != 0 {
      fails Refusal.unbalanced(refused)
        and any named in refused { named.reach == layout.reaches[reach].name }
    }
  }

  // Nobody is sent to look for a mistake that isn't there.
  claim if fails Refusal.unbalanced(refused) {
    every named in refused { is_unbalanced(layout, named) }
  }

  // Unless it's refused as unbalanced first, just the reaches that are cut off are named.
  claim if fails Refusal.cut_off(refused) {
    every named in refused { is_cut_off(layout, named) } and not refused.is_empty()
  }

  claim every reach in 0..layout.reaches.size {
    if not always_drains(layout, reach) and not (fails Refusal.unbalanced(_)) {
      fails Refusal.cut_off(refused)
        and any named in refused { named.reach == layout.reaches[reach].name }
    }
  }

  unbalanced = imbalances(layout, :dry) + imbalances(layout, :wet)
  if not unbalanced.is_empty() { fail Refusal.unbalanced(unbalanced) }
  cut_off = isolations(layout, :dry) + isolations(layout, :wet)
  if not cut_off.is_empty() { fail Refusal.cut_off(cut_off) }
  Estuary { layout }
}
