// Reads from a solution how its plants and buildings stand, for the report and the JSON alike.
import ./network { Network, Plant }
import ./solution { Solution }

pub type Standing = holding | overpowered | max_heat | following | not_needed

// Returns how far a plant is above its setting.
pub fn overpressure(plant: Plant, solution: Solution) -> F64 {
  supply = solution.junctions[plant.supply_junction].pressure
  match plant.pressures {
    :held(at_supply, _) => supply - at_supply
    :lift(lift) => supply - solution.junctions[plant.return_junction].pressure - lift
  }
}

// A plant counts as holding its setting unless it's off by enough to show in the tables.
pub fn of_plant(network: Network, solution: Solution, index: Size) -> Standing {
  excess = overpressure(network.plants[index], solution)
  if excess.abs().to_fixed(2) == "0.00" { return :holding }
  if excess > 0.0 { return :overpowered }

  // It's flat out if it has no turn to wait for, or a later plant was called on.
  if not network.calling_order().has(index) { return :max_heat }
  if network.called_after(index).any(later => solution.plants[later].sent > 0.0) {
    return :max_heat
  }

  if solution.plants[index].sent > 0.0 { :following } else { :not_needed }
}

// Buildings this close count as tied, so that rounding doesn't choose between them.
const tie = 0.001  // kPa

pub data WorstPlaced { building: Text, spare: F64 }

// Returns none if no building takes heat.
pub fn worst_placed(network: Network, solution: Solution) -> WorstPlaced? {
  pressures = solution.pressures()
  least = (try network.least_supplied(pressures)).spare(pressures)
  first = network.buildings.first_where(
    building => building.heat > 0.0 and building.spare(pressures) <= least + tie
  ) else panic("the building with the least ties with itself")
  WorstPlaced { building: first.name, spare: first.spare(pressures) }
}
