// Why a search upstream from the sea finds just the reaches that drain.
part of drainage

spec fn place_of(node: u32) -> Place {
  if node == 0 { :sea } else { :reach(Int(node) - 1) }
}

// A place that passes water to an earlier one drains if that one does.
proof fn all_drain(layout: Layout, weather: Weather, nodes: [u32]) {
  require nodes.size <= 1 << 56
  require every at in 0..nodes.size {
    nodes[at] == 0 or any earlier in 0..at {
      passes_water(layout, weather, place_of(nodes[at]), place_of(nodes[earlier]))
    }
  }

  claim every node in nodes { drains_within(layout, weather, place_of(node), nodes.size) }

  if nodes.size > 0 { all_drain(layout, weather, nodes[..nodes.size - 1]) }
}

spec fn is_among(place: Place, nodes: [u32]) -> Bool {
  any node in nodes { place_of(node) == place }
}

// The nodes include the sea, and all that's upstream of any of them.
spec fn is_closed(layout: Layout, weather: Weather, nodes: [u32]) -> Bool {
  is_among(:sea, nodes) and every node in nodes {
    every from: Place {
      if passes_water(layout, weather, from, place_of(node)) { is_among(from, nodes) }
    }
  }
}

spec fn has_all_within(layout: Layout, weather: Weather, nodes: [u32], steps: Int) -> Bool {
  every place: Place {
    if drains_within(layout, weather, place, steps) { is_among(place, nodes) }
  }
}

proof fn none_missed(layout: Layout, weather: Weather, nodes: [u32], steps: Int) {
  require is_closed(layout, weather, nodes)
  claim has_all_within(layout, weather, nodes, steps)

  if steps > 0 { none_missed(layout, weather, nodes, steps - 1) }
}
