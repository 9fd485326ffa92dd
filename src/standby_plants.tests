// Solves networks in which some plants are too weak to send water.
import random
import ./connectivity { is_connected, reaches_all }
import ./helpers { add_stub, are_near, diagnosis_of, spread, with_plant }
import ./network { Network, Plant }
import ./planned_town { PlannedTown, expect_planned_flows, planned_town }
import ./small_networks { rival_plants }
import ./solution { Solution }
import ./solver

// Returns a street with a second plant at its end, whose lift is `short` below the pressure there.
fn street_with_standby(heat_loss: F64, short: F64) -> Network {
  arriving = 10.0 + 80.0 * (-heat_loss / 8.0).exp()
  with_plant("""
    junctions s1 r1
    plant standby supply=s1 return=r1 temperature=90 lift={392.0 - short}
    pipe out from=s0 to=s1 resistance=1 heat_loss={heat_loss}
    pipe back from=r1 to=r0 resistance=1 heat_loss=0
    building school supply=s1 return=r1 heat={8.0 * (arriving - 40.0)} return_temperature=40
    """)
}

test "a standby plant that just matches the network's pressure is idle, and so is a weaker one" {
  heat_loss = 0.1 * F64(each(0..40))
  expect solver.solve(street_with_standby(heat_loss, each(0.0, 2e-9))).plants[1].sent
    .is_near(0.0, 1e-9)
  expect solver.solve(street_with_standby(heat_loss, 1e-7)).plants[1].sent == 0.0
}

// Adds a plant of either kind beside a building, with too little pressure to send any water there.
fn add_standby(edit town: PlannedTown, edit rng: random.Rng) {
  building = town.network.buildings[rng.below(town.draws.size)]
  high = town.pressures[building.supply_junction]
  low = town.pressures[building.return_junction]
  short = (high - low) * spread(edit rng, 1e-4, 0.9)
  supply_junction = add_stub(edit town.network, building.supply_junction)
  return_junction = add_stub(edit town.network, building.return_junction)
  town.network.plants.push(Plant {
    name: "standby",
    supply_junction,
    return_junction,
    temperature: 60.0 + 40.0 * rng.float(),
    pressures: if rng.chance(0.7) { :lift(high - low - short) } else { :held(high - short, low) },
  })

  town.pressures.extend([high, low])
  town.flows.extend([0.0, 0.0])
  town.sent.push(0.0)
  town.received.push(0.0)
}

// A few have a second steady state, in which a building draws enough to start a cool standby plant.
test "a town is solved with any standby plants, which change nothing while they're idle" {
  var unchanged = 0
  for seed in 0..300 {
    var town = planned_town(seed, 0.1, has_bypass: seed % 2 == 0), rng = random.new(seed)
    working = town.sent.size
    for _ in 0..1 + rng.below(4) { add_standby(edit town, edit rng) }
    expect (seed, diagnosis_of(town.network)) == (seed, none)
    answer = solver.solve(town.network)
    if answer.plants[working..].any(plant => plant.sent > 0.0) { continue }
    expect_planned_flows(town, answer)
    temperatures = answer.junctions.map(junction => junction.temperature)
    expect are_near(temperatures[..town.temperatures.size], town.temperatures, 1e-7)
    unchanged += 1
  }

  expect unchanged >= 280
}

// Says whether every junction's pressure follows from settings that plants really hold.
fn has_pressure_from_plants(network: Network, answer: Solution) -> Bool {
  var links = network.pipes.map(pipe => (pipe.from, pipe.to)), held = List<Size>()
  for plant in network.plants {
    high = answer.junctions[plant.supply_junction].pressure
    low = answer.junctions[plant.return_junction].pressure
    match plant.pressures {
      :held(at_supply, _) => {
        held.push(plant.return_junction)
        if high == at_supply { held.push(plant.supply_junction) }
      }
      :lift(lift) => if (high - low).is_near(lift, 1e-6) {
        links.push((plant.supply_junction, plant.return_junction))
      }
    }
  }

  reaches_all(network, held, links)
}

test "however plants are joined, none pushes water into another, and all pressure comes from them" {
  var solved = 0
  for seed in 0..600 {
    network = rival_plants(seed)
    if not is_connected(network) { continue }
    answer = solver.solve(network) catch diagnosis {
      expect diagnosis.reasons.filter(reason => not reason.contains("drawn out of")) == []
      continue
    }

    expect (seed, has_pressure_from_plants(network, answer)) == (seed, true)
    solved += 1
  }

  expect solved >= 300
}
