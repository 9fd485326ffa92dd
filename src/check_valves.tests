import math
import random
import ./connectivity
import ./helpers { are_near, with_plant }
import ./network { Building }
import ./small_networks { rival_plants }

fn settled_with_valves(network: Network, draws: [F64]) -> Settled {
  open = Hydraulics.new(network).settle(network, draws) else panic("it didn't converge")
  adjusted(network, open) else panic("the valves didn't settle")
}

test "a peak plant's valve shuts under a light load, and opens again under a heavy one" {
  network = with_plant("""
    junctions s1 r1
    plant peak supply=s1 return=r1 temperature=90 lift=392
    pipe out from=s0 to=s1 resistance=1 heat_loss=0
    pipe back from=r1 to=r0 resistance=1 heat_loss=0
    building school supply=s1 return=r1 heat=1 return_temperature=40
    """)
  light = settled_with_valves(network, [1.0])
  expect light.idle_plants().keys() == [1] and are_near(light.flows.sent, [1.0, 0.0])
  expect light.overpressure(network.plants[1]).is_near(6.0, 1e-9)

  still_shut = light.resettle(network, [5.0]) else panic("it didn't converge")
  heavy = adjusted(network, still_shut) else panic("the valves didn't settle")
  expect heavy.idle_plants().is_empty() and are_near(heavy.flows.sent, [2.0, 3.0])
}

// A slow, plain model: looks for a set of junctions that buildings fill with water, and that has no
// pipe or plant to let it out. Held return junctions are all open to the outside.
fn has_trapped_water(network: Network, draws: [F64]) -> Bool {
  outside = network.junctions.size
  any bits in 0..2 << outside {
    is_in = List.filled_by(outside + 1, at => (bits >> at) & 1 == 1)
    is_closed = network.pipes.all(pipe => is_in[pipe.from] == is_in[pipe.to])
      and network.plants.all(plant => {
        (is_in[plant.supply_junction] or not is_in[plant.return_junction])
          and (plant.pressures is :lift(_) or is_in[plant.return_junction] == is_in[outside])
      })

    is_closed
      and math.dot(draws, network.buildings.map(building => {
        F64(Int(is_in[building.return_junction]) - Int(is_in[building.supply_junction]))
      })) > 0.0
  }
}

// Adds up to two buildings anywhere, and returns their draws.
fn add_buildings(edit network: Network, seed: Int) -> List<F64> {
  var rng = random.new(seed)
  draws = List.filled_by(seed % 3, _ => F64(1 + rng.below(8)))
  network.buildings = draws.map(_ => {
    ends = rng.sample(List.filled_by(network.junctions.size, i => Size(i)), 2)
    Building {
      name: "b",
      supply_junction: ends[0],
      return_junction: ends[1],
      heat: 1.0,
      return_temperature: 40.0,
    }
  })

  draws
}

test "a plant is idle only if it's overpowered, and runs backward only if water is trapped" {
  seed = each(0..1500)
  var network = rival_plants(seed)
  draws = add_buildings(edit network, seed)
  connectivity.check(network) catch _ { return }

  settled = settled_with_valves(network, draws)
  expect settled.has_backflow() == has_trapped_water(network, draws)
  for i, plant in network.plants {
    expect settled.overpressure(plant) >= -1e-9
    expect settled.overpressure(plant) <= 1e-9 or settled.flows.sent[i] == 0.0
  }
}
