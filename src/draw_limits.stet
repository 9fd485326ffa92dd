// Brackets the flow that each building could need, so that the search for it can't run away.
import ./network { Building, Network }

// Returns a temperature that no water in the network is above.
pub fn hottest(network: Network) -> F64 {
  var temperature: F64 = network.ground_temperature
  for plant in network.plants { temperature = max(temperature, plant.temperature) }
  temperature
}

// Returns a difference that no two pressures exceed, while water runs downhill through every
// building and the plants in `shut` send none.
pub fn pressure_span(network: Network, shut: [Size] = []) -> F64 {
  var highest = -F64.infinity(), lowest = F64.infinity(), lifts = 0.0
  for i, plant in network.plants {
    match plant.pressures {
      :held(at_supply, at_return) => {
        highest = max(highest, at_supply)
        lowest = min(lowest, at_return)
      }
      :lift(lift) => if not shut.has(i) { lifts += lift }
    }
  }

  highest - lowest + lifts
}

// With less than `least`, a building couldn't get its heat from even the hottest water. `most` is
// more than its pipes could carry, or where no pipe limits it, more than could be of any use.
pub data Limits { least: F64, most: F64 }

// An opening of 0 gives the least flow and 1 the most, on a logarithmic scale.
pub fn Limits.between(self, opening: F64) -> F64 { @least.pow(1.0 - opening) * @most.pow(opening) }

// Where no pipe limits a flow, it may grow until it's beyond any real network's and also gives up
// next to no warmth. Far beyond that, a small building's flow would count as stagnant beside it.
const enormous_flow = 1e5        // kg/s
const negligible_cooling = 1e-3  // K

// Each building that takes heat has to return its water below the hottest temperature.
pub fn limits(network: Network) -> List<Limits> {
  span = pressure_span(network)
  var can_arrive = List.filled(network.junctions.size, 0.0)
  for pipe in network.pipes {
    for end in [pipe.from, pipe.to] { can_arrive[end] += (span / pipe.resistance).sqrt() }
  }

  var can_leave = copy can_arrive
  for plant in network.plants {
    can_arrive[plant.supply_junction] = F64.infinity()
    can_leave[plant.return_junction] = F64.infinity()
  }

  for building in network.buildings {
    can_arrive[building.return_junction] = F64.infinity()
    can_leave[building.supply_junction] = F64.infinity()
  }

  warmest = hottest(network)
  network.buildings.map(building => {
    if building.heat == 0.0 { return Limits { least: 0.0, most: 0.0 } }
    least = flow_for(network, building, warmest - building.return_temperature)
    carried = min(can_arrive[building.supply_junction], can_leave[building.return_junction])
    most = if carried.is_finite() {
      carried
    } else {
      max(enormous_flow, flow_for(network, building, negligible_cooling))
    }

    // The margin lets a building that's merely short of pressure settle, and show how short it is.
    Limits { least, most: 4.0 * max(least, most) }
  })
}

fn flow_for(network: Network, building: Building, cooling: F64) -> F64 {
  building.heat / (network.heat_capacity * cooling)
}
