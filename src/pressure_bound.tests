import random
import ./helpers { with_plant }
import ./planned_town { Style, planned_town }
import ./small_networks { small_network }
import ./solver

// The school draws at least 2 kg/s.
const narrow_pipes = """
  junctions s1 r1
  pipe out from=s0 to=s1 resistance=100 heat_loss=1
  pipe back from=r1 to=r0 resistance=50 heat_loss=1
  building school supply=s1 return=r1 heat=400 return_temperature=40 min_drop=100

  """

test "the bound is what a building's least flow loses both ways, and its min_drop" {
  bypass = each("", "pipe bypass from=r1 to=s1 resistance=1 heat_loss=0")
  expect bound_from(with_plant(narrow_pipes + bypass), [0]).is_near(0.99 * 700.0, 1e-6)
}

test "neighbors that are better off don't lower the bound that a building gives" {
  hall = "building hall supply=s0 return=r0 heat=40000 return_temperature=40"
  expect bound_from(with_plant(narrow_pipes + hall), [0, 1]).is_near(0.99 * 700.0, 1e-6)
}

// Tries the buildings that take heat in a random order.
fn bound_for(network: Network, seed: Int) -> F64 {
  var suspects = List.filled_by(network.buildings.size, i => Size(i)), rng = random.new(seed)
  suspects.retain(i => network.buildings[i].heat > 0.0)
  rng.shuffle(edit suspects)
  bound_from(network, suspects)
}

// Says how near the bound comes to the span, once every building has nothing to spare.
fn share_of_span(take network: Network, pressures: [F64], seed: Int) -> F64 {
  var tight = network
  for edit building in tight.buildings {
    drop = pressures[building.supply_junction] - pressures[building.return_junction]
    building.min_drop = max(drop, 0.0)
  }

  bound_for(tight, seed) / draw_limits.pressure_span(tight)
}

test "a town that was planned to work is never ruled out, even with nothing to spare" {
  style = each(Style.all)
  var nearest = 0.0
  for seed in 0..1000 {
    town = planned_town(seed, 0.001, seed % 2 == 0, style)
    share = share_of_span(town.network, town.pressures, seed)
    expect (seed, share < 1.0) == (seed, true)
    nearest = max(nearest, share)
  }

  expect nearest > 0.95
}

test "a small network of any shape that's solved is never ruled out" {
  set_time_limit(120s)
  var solved = 0
  for seed in 0..2000 {
    network = small_network(seed)
    answer = solver.solve(network) catch _ { continue }
    pressures = answer.junctions.map(junction => junction.pressure)
    expect (seed, share_of_span(network, pressures, seed) < 1.0) == (seed, true)
    solved += 1
  }

  expect solved >= 500
}
