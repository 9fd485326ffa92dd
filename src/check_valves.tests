import math
import random
import ./connectivity
import ./helpers { are_near, with_plant }
import ./network { Building }
import ./small_networks { rival_plants }

fn settled_with_valves(network: Network, draws: [F64], caps: PlantFlows = Map()) -> Settled {
  open = Hydraulics.new(network).settle(network, draws) else panic("it didn't converge")
  adjusted(network, open, caps) else panic("the valves didn't settle")
}

test "a peak plant's valve shuts under a light load, and opens again under a heavy one" {
  network = with_plant("""
    junctions s1 r1
    plant peak supply=s1 return=r1 temperature=90 lift=392
    pipe out from=s0 to=s1 resistance=1 heat_loss=0
    pipe back from=r1 to=r0 resistance=1 heat_loss=0
    building school supply=s1 return=r1 heat=1 return_temperature=40
    """)
  light = settled_with_valves(network, [1.0])
  expect light.fixed_flows().keys() == [1] and are_near(light.flows.sent, [1.0, 0.0])
  expect light.overpressure(network.plants[1]).is_near(6.0, 1e-9)

  still_shut = light.resettle(network, [5.0]) else panic("it didn't converge")
  heavy = adjusted(network, still_shut) else panic("the valves didn't settle")
  expect heavy.fixed_flows().is_empty() and are_near(heavy.flows.sent, [2.0, 3.0])
}

// A slow, plain model: looks for a set of junctions that buildings fill with water, and that has no
// pipe or plant to let it out. Held return junctions are all open to the outside.
fn has_trapped_water(network: Network, draws: [F64]) -> Bool {
  outside = network.junctions.size
  any bits in 0..2 << outside {
    is_in = List.filled_by(outside + 1, at => (bits >> at) & 1 == 1)
    is_closed = network.pipes.all(pipe => is_in[pipe.from] == is_in[pipe.to])
      and network.plants.all(plant => {
        (is_in[plant.supply_junction] or not is_in[plant.return_junction])
          and (plant.pressures is :lift(_) or is_in[plant.return_junction] == is_in[outside])
      })

    is_closed
      and math.dot(draws, network.buildings.map(building => {
        F64(Int(is_in[building.return_junction]) - Int(is_in[building.supply_junction]))
      })) > 0.0
  }
}

// Adds up to two buildings anywhere, and returns their draws.
fn add_buildings(edit network: Network, seed: Int) -> List<F64> {
  var rng = random.new(seed)
  draws = List.filled_by(seed % 3, _ => F64(1 + rng.below(8)))
  network.buildings = draws.map(_ => {
    ends = rng.sample(List.filled_by(network.junctions.size, i => Size(i)), 2)
    Building {
      name: "b",
      supply_junction: ends[0],
      return_junction: ends[1],
      heat: 1.0,
      return_temperature: 40.0,
    }
  })

  draws
}

test "a plant is idle only if it's overpowered, and runs backward only if water is trapped" {
  seed = each(0..1500)
  var network = rival_plants(seed)
  draws = add_buildings(edit network, seed)
  connectivity.check(network) catch _ { return }

  settled = settled_with_valves(network, draws)
  expect settled.has_backflow() == has_trapped_water(network, draws)
  for i, plant in network.plants {
    expect settled.overpressure(plant) >= -1e-9
    expect settled.overpressure(plant) <= 1e-9 or settled.flows.sent[i] == 0.0
  }
}

// The same model with caps: such a set may have plants to let water out, but not enough of it.
fn exceeds_caps(network: Network, draws: [F64], caps: PlantFlows) -> Bool {
  outside = network.junctions.size
  for bits in 0..2 << outside {
    is_in = List.filled_by(outside + 1, at => (bits >> at) & 1 == 1)
    if network.pipes.any(pipe => is_in[pipe.from] != is_in[pipe.to]) { continue }

    var room = 0.0
    for i, plant in network.plants {
      if plant.pressures is :held(_, _) and is_in[plant.return_junction] != is_in[outside] {
        room = F64.infinity()
      }

      if is_in[plant.return_junction] and not is_in[plant.supply_junction] {
        room += caps.get(i) else F64.infinity()
      }
    }

    for i, building in network.buildings {
      if is_in[building.supply_junction] { room += draws[i] }
      if is_in[building.return_junction] { room -= draws[i] }
    }

    if room < 0.0 { return true }
  }

  false
}

test "a plant is below its setting only at its cap, and above its cap only if water is trapped" {
  seed = each(0..3000)
  var network = rival_plants(seed), rng = random.new(seed + 1), caps = PlantFlows()
  draws = add_buildings(edit network, seed)
  connectivity.check(network) catch _ { return }
  for i in 0..network.plants.size {
    if rng.chance(0.7) { caps[i] = F64(rng.below(5)) }
  }

  settled = settled_with_valves(network, draws, caps)
  is_over = caps.any((i, cap) => settled.flows.sent[i] > cap + 1e-9)
  expect (is_over or settled.has_backflow()) == exceeds_caps(network, draws, caps)
  for i, plant in network.plants {
    expect settled.overpressure(plant) >= -1e-9 or caps.get(i) == settled.flows.sent[i]
    expect settled.overpressure(plant) <= 1e-9 or settled.flows.sent[i] == 0.0
  }
}

test "a cap doesn't force a building's water through a closed valve" {
  network = with_plant("""
    pipe valve from=s0 to=r0 resistance=1e30 heat_loss=0
    building school supply=s0 return=r0 heat=1 return_temperature=40
    """)
  expect are_near(settled_with_valves(network, [2.0], Map.of_pairs([(0, 1.0)])).flows.sent, [2.0])
}
