import ./helpers { is_close }

test "a chain with a weak outlet loses no precision" {
  // A subtracting solver would lose the outlet, which is 1e-18 of the other flows.
  var network = Network(3)
  for cell in 0..2 {
    network.add_flow(cell, cell + 1, Amount(1e9))
    network.add_flow(cell + 1, cell, Amount(1e9))
  }

  network.add_loss(2, Amount(1e-9))
  found = network.solver().concentrations([Amount(1.0), zero, zero])
  expect found.all(level => is_close(level.value, 1e9))
}

test "nothing travels against a one-way flow" {
  var network = Network(3)
  network.add_flow(0, 1, Amount(2.0))
  network.add_flow(1, 2, Amount(4.0))
  network.add_loss(2, Amount(8.0))
  expect network.solver().concentrations([zero, Amount(8.0), zero])
    == [zero, Amount(2.0), Amount(1.0)]
}

type CellId = Int where 0 <= it < 7

test "every cell balances, whatever loops there are" (
  flows: List<(CellId, CellId, u16)>,
  losses: [u8; 7],
  loads: [u16; 7],
) {
  between_cells = flows.filter(((from, to, _)) => from != to)
  var network = Network(7)
  for (from, to, flow) in between_cells { network.add_flow(from, to, Amount(F64(flow))) }
  for cell, loss in losses { network.add_loss(cell, Amount(F64(loss) + 0.001)) }
  found = network.solver().concentrations(loads.map(load => Amount(F64(load))))

  for cell in 0..7 {
    var arriving = F64(loads[cell]), leaving = (F64(losses[cell]) + 0.001) * found[cell].value
    for (from, to, flow) in between_cells {
      if to == cell { arriving += F64(flow) * found[from].value }
      if from == cell { leaving += F64(flow) * found[cell].value }
    }

    expect is_close(arriving, leaving)
  }
}
