// Reads from a solution how its plants and buildings stand, for the report and the JSON alike.
import ./network { Network }
import ./solution { Solution }

// Buildings this close count as tied, so that rounding doesn't choose between them.
const tie = 0.001  // kPa

pub data WorstPlaced { building: Text, spare: F64 }

// Returns none if no building takes heat.
pub fn worst_placed(network: Network, solution: Solution) -> WorstPlaced? {
  pressures = solution.junctions.map(junction => junction.pressure)
  least = (try network.least_supplied(pressures)).spare(pressures)
  first = network.buildings.first_where(
    building => building.heat > 0.0 and building.spare(pressures) <= least + tie
  ) else panic("the building with the least ties with itself")
  WorstPlaced { building: first.name, spare: first.spare(pressures) }
}
