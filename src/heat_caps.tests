import random
import ./helpers { with_plant }
import ./planned_town { expect_planned_flows, planned_town }
import ./solver

test "finds the planned state of a town whose plants are all at their max_heat but one" {
  seed = each(0..150)
  var town = planned_town(seed, 0.02, has_bypass: each(false, true)), rng = random.new(seed)
  free = rng.below(town.sent.size)
  for plant in 0..town.sent.size {
    if plant != free { town.hold_to_plan(edit rng, plant) }
  }

  expect_planned_flows(town, solver.solve(town.network))
}

test "a max_heat that's just enough, or more, changes nothing" {
  var town = planned_town(each(0..100), 0.3)
  expected = solver.solve(town.network)
  margin = each(1.0, 1.5)
  for i, plant in expected.plants {
    town.network.plants[i].max_heat = max(margin * plant.heat, 1e-3)
  }

  expect solver.solve(town.network) == expected
}

// At 1 kg/s the bypass halves its water's warmth, and so loses 160 kW.
test "a plant by itself keeps to its max_heat by sending less through a bypass" {
  var network = with_plant("pipe bypass from=s0 to=r0 resistance=25 heat_loss={4.0 * 2.0.ln()}")
  network.plants[0].max_heat = 160.0
  expect solver.solve(network).junctions[0].pressure.is_near(225.0, 1e-6)
}

test "heat that cold water gains from the ground counts toward the demand" {
  var network = with_plant("""
    junctions r1
    pipe back from=r1 to=r0 resistance=1 heat_loss=100
    building rink supply=s0 return=r1 heat=360 return_temperature=0
    """)
  network.plants[0].max_heat = 330.0
  expect solver.solve(network).plants[0].heat.is_near(320.0, 1e-6)
}
