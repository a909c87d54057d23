// Which way the water moves, and whether it has a way to the sea.
part proofs/drainage

import graph { Graph }
import ./amount { Amount, zero }
import ./layout { Flow, Layout, Link, Place }
import ./weather { Weather }

spec fn carries(link: Link, weather: Weather, from: Place, to: Place) -> Bool {
  flow = link.flow.during(weather)
  is_mixed = link.mixing.during(weather) > 0
  (link.from == from and link.to == to and (is_mixed or flow > 0))
    or (link.to == from and link.from == to and (is_mixed or flow < 0))
}

spec fn passes_water(layout: Layout, weather: Weather, from: Place, to: Place) -> Bool {
  any link in layout.links { carries(link, weather, from, to) }
}

spec fn drains_within(layout: Layout, weather: Weather, place: Place, steps: Int) -> Bool {
  if place is :sea { return true }
  steps > 0 and any next: Place {
    passes_water(layout, weather, place, next) and drains_within(layout, weather, next, steps - 1)
  }
}

// Whether a chain of links carries a place's water to the sea.
pub spec fn drains(layout: Layout, weather: Weather, place: Place) -> Bool {
  any steps: Size { drains_within(layout, weather, place, steps) }
}

// Water that moves one way, in m³/s.
pub data Transfer { from: Place, to: Place, flow: Amount }

spec fn has_transfer(found: [Transfer], from: Place, to: Place) -> Bool {
  any transfer in found { transfer.from == from and transfer.to == to }
}

const unit_flow: Flow = 1

// The prover can follow this division, but not `F64(flow)`.
fn forward_part(flow: Flow) -> Amount {
  claim (result.value > 0.0) == (flow > 0)

  if flow > 0 { Amount(F64(flow.units) / F64(unit_flow.units)) } else { zero }
}

// A link's net flow carries the water of the place that it leaves, and its mixing goes both ways.
pub fn transfers(layout: Layout, weather: Weather) -> List<Transfer> {
  claim every transfer in result {
    transfer.flow.value > 0.0 and passes_water(layout, weather, transfer.from, transfer.to)
  }

  claim every from: Place {
    every to: Place {
      if passes_water(layout, weather, from, to) { has_transfer(result, from, to) }
    }
  }

  var found = List<Transfer>()
  for at, link in layout.links {
    invariant every done in layout.links[..at] {
      (if carries(done, weather, done.from, done.to) { has_transfer(found, done.from, done.to) })
        and if carries(done, weather, done.to, done.from) {
          has_transfer(found, done.to, done.from)
        }
    }

    mixing = forward_part(link.mixing.during(weather))
    onward = mixing.plus(forward_part(link.flow.during(weather)))
    back = mixing.plus(forward_part(-link.flow.during(weather)))
    if onward.value > 0.0 {
      found.push(Transfer { from: link.from, to: link.to, flow: onward })
    }

    if back.value > 0.0 {
      found.push(Transfer { from: link.to, to: link.from, flow: back })
    }
  }

  found
}

fn node_of(place: Place) -> Int {
  match place {
    :sea => 0
    :reach(reach) => reach + 1
  }
}

// Node 0 and all that it leads to, each after a node that leads to it.
fn search(node_count: Size, edges: [(Int, Int)]) -> List<u32> {
  claim result.has(0)
  claim every node in result {
    every edge in edges {
      if edge.0 == node {
        any next in result { next == edge.1 }
      }
    }
  }

  claim every at in 0..result.size {
    result[at] == 0 or any earlier in 0..at { edges.has((Int(result[earlier]), Int(result[at]))) }
  }

  joined = Graph.from_edges(node_count, edges) else panic("links join places in the layout")

  // allow(slow-guard): it loops over just the one start.
  joined.reachable([0])
}

// For each reach, whether its water has a way to the sea. It searches upstream from there.
pub fn draining_reaches(layout: Layout, weather: Weather) -> List<Bool> {
  claim result.size == layout.reaches.size
  claim every reach in 0..result.size { result[reach] == drains(layout, weather, :reach(reach)) }

  upstream =
    transfers(layout, weather).map(transfer => (node_of(transfer.to), node_of(transfer.from)))
  nodes = search(layout.reaches.size + 1, upstream)
  proof all_drain(layout, weather, nodes)
  prove every steps: Size { has_all_within(layout, weather, nodes, steps) } by {
    none_missed(layout, weather, nodes, steps)
  }

  var found = List.filled(layout.reaches.size, false)
  for at, node in nodes {
    invariant every reach in 0..found.size { found[reach] == is_among(:reach(reach), nodes[..at]) }

    if node > 0 { found[node - 1] = true }
  }

  found
}
