// A network's steady state. Each list is in the same order as the network's.
import math

// Where no water arrives, it's stagnant and at the ground's temperature.
pub data JunctionState { pressure: F64, temperature: F64, is_stagnant: Bool }

// Only `flow` depends on how the pipe was drawn. The rest go the way that the water does.
pub data PipeState {
  flow: F64,
  pressure_drop: F64,
  inlet_temperature: F64,
  outlet_temperature: F64,
  heat_loss: F64,
}

pub fn PipeState.stagnant(pressure_drop: F64, ground_temperature: F64) -> PipeState {
  PipeState {
    flow: 0.0,
    pressure_drop,
    inlet_temperature: ground_temperature,
    outlet_temperature: ground_temperature,
    heat_loss: 0.0,
  }
}

// A plant that sends more than it receives heats the difference from the ground's temperature. One
// that receives more drains the difference, and `drained_heat` is that water's heat above the
// ground.
pub data PlantState { sent: F64, received: F64, heat: F64, drained_heat: F64 }

pub data BuildingState { flow: F64, heat: F64 }

pub data Solution {
  junctions: List<JunctionState>,
  pipes: List<PipeState>,
  plants: List<PlantState>,
  buildings: List<BuildingState>,
}

pub fn Solution.pressures(self) -> List<F64> { @junctions.map(junction => junction.pressure) }

// Where the plants' heat goes.
pub data HeatTotals { produced: F64, delivered: F64, lost: F64, drained: F64 }

pub fn Solution.totals(self) -> HeatTotals {
  HeatTotals {
    produced: math.exact_sum(@plants.map(plant => plant.heat)),
    delivered: math.exact_sum(@buildings.map(building => building.heat)),
    lost: math.exact_sum(@pipes.map(pipe => pipe.heat_loss)),
    drained: math.exact_sum(@plants.map(plant => plant.drained_heat)),
  }
}
