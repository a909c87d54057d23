// The steady concentration of a substance in well-mixed cells that pass water to one another.
//
// In each cell, what arrives equals what leaves:
//
//   load + the sum of (flow in × the sender's concentration) = (loss + flows out) × concentration
//
// This is sparse Gaussian elimination in the form of Grassmann, Taksar and Heyman. Removing a cell
// reroutes what flowed into it to wherever it would have gone next, so nothing is ever subtracted.
import ./amount { Amount, zero }

// The water that a cell trades with one neighbor, in m³/s.
data Trade { sent: Amount = zero, received: Amount = zero }

data Cell {
  loss: Amount = zero,  // The flow whose contents never come back to any cell.
  trades: Map<Size, Trade> = Map(),
}

pub type Network { cells: List<Cell> }

pub fn Network.new(cell_count: Size) -> Network {
  Network { cells: List.filled(cell_count, Cell {}) }
}

pub fn Network.add_flow(edit self, from: Size, to: Size, flow: Amount) {
  require from != to

  @cells[from].trades.get_or_insert(to, Trade {}).sent.add(flow)
  @cells[to].trades.get_or_insert(from, Trade {}).received.add(flow)
}

pub fn Network.add_loss(edit self, cell: Size, flow: Amount) { @cells[cell].loss.add(flow) }

// The fractions are of all that leaves the removed cell.
data Neighbor { cell: Size, sent_fraction: Amount, received_fraction: Amount }

// A cell as it was when it was removed.
data Removal { cell: Size, outflow: Amount, neighbors: List<Neighbor> }

fn Network.remove(edit self, cell: Size) -> Removal {
  Cell { loss, trades } = replace(edit @cells[cell], Cell {})
  outflow = loss.plus(amount.total(trades.map((_, trade) => trade.sent)))
  neighbors = trades.map((other, trade) => Neighbor {
    cell: other,
    sent_fraction: trade.sent.over(outflow),
    received_fraction: trade.received.over(outflow),
  })

  // Each neighbor records both directions of its new trades, which takes one lookup and not two.
  inflows = trades.map((_, trade) => trade.received)
  for at, neighbor in neighbors {
    edit kept = @cells[neighbor.cell]
    _ = kept.trades.swap_remove(cell)
    kept.loss.add_product(inflows[at], loss.over(outflow))
    for other_at, other in neighbors {
      if other_at == at { continue }
      edit trade = kept.trades.get_or_insert(other.cell, Trade {})
      trade.sent.add_product(inflows[at], other.sent_fraction)
      trade.received.add_product(inflows[other_at], neighbor.sent_fraction)
    }
  }

  Removal { cell, outflow, neighbors }
}

// A network that's ready to be solved for any number of sets of loads.
pub type Solver { removals: List<Removal> }

// Every cell's water has to be able to reach a loss, or there's no steady state.
//
// The cell with the fewest neighbors goes first, so a network without loops takes linear time.
pub fn Network.solver(take self) -> Solver {
  var removals = List<Removal>(), is_removed = List.filled(@cells.size, false)
  var queue =
    Heap.of(List.filled_by(@cells.size, cell => (@cells[cell].trades.size, cell)), (a, b) => a < b)

  while queue.pop((a, b) => a < b) is some((neighbor_count, cell)) {
    is_stale = is_removed[cell] or neighbor_count != @cells[cell].trades.size
    if is_stale { continue }

    is_removed[cell] = true
    removal = @remove(cell)
    for neighbor in removal.neighbors {
      queue.push((@cells[neighbor.cell].trades.size, neighbor.cell), (a, b) => a < b)
    }

    removals.push(removal)
  }

  Solver { removals }
}

// Takes the amount that enters each cell in a second, and returns the amount in each m³.
pub fn Solver.concentrations(self, take loads: List<Amount>) -> List<Amount> {
  require loads.size == @removals.size

  for removal in @removals {
    load = loads[removal.cell]
    for next in removal.neighbors { loads[next.cell].add_product(load, next.sent_fraction) }
  }

  var found = List.filled(loads.size, zero)
  for removal in reverse @removals {
    var level = loads[removal.cell].over(removal.outflow)
    for sender in removal.neighbors {
      level.add_product(found[sender.cell], sender.received_fraction)
    }

    found[removal.cell] = level
  }

  found
}
