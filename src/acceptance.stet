// Turns a search's trial into a solution if it's good enough to be one, or says why it isn't.
import ./audit
import ./diagnosis { Diagnosis }
import ./draws { Trial }
import ./laws
import ./network { Network }
import ./shortfalls
import ./solution { BuildingState, JunctionState, PipeState, PlantState, Solution }
import ./thermal

fn pipe_states(network: Network, trial: Trial, pressures: [F64]) -> List<PipeState> {
  ground = network.ground_temperature
  List.filled_by(network.pipes.size, i => {
    pipe = network.pipes[i]
    flow = trial.settled.flows.pipes[i]
    pressure_drop = (pressures[pipe.from] - pressures[pipe.to]).abs()
    if flow == 0.0 { return PipeState.stagnant(pressure_drop, ground) }

    warmth = trial.mixed.warmths[if flow > 0.0 { pipe.from } else { pipe.to }]
    cooling = -warmth * (-thermal.decay(network, pipe, flow)).expm1()
    PipeState {
      flow,
      pressure_drop,
      inlet_temperature: ground + warmth,
      outlet_temperature: ground + (warmth - cooling),
      heat_loss: network.heat_capacity * flow.abs() * cooling,
    }
  })
}

fn plant_states(network: Network, trial: Trial) -> List<PlantState> {
  List.filled_by(network.plants.size, i => {
    plant = network.plants[i]
    sent = trial.settled.flows.sent[i]
    received = trial.settled.flows.received[i]
    reheated = min(sent, received)
    warmth_out = plant.temperature - network.ground_temperature
    warmth_in = trial.mixed.warmths[plant.return_junction]
    PlantState {
      sent,
      received,
      heat: network.heat_capacity * (sent * warmth_out - reheated * warmth_in),
      drained_heat: network.heat_capacity * (received - reheated) * warmth_in,
    }
  })
}

fn solution_of(network: Network, trial: Trial) -> Solution {
  pressures = trial.settled.pressures()
  junctions = List.filled_by(pressures.size, i => JunctionState {
    pressure: pressures[i],
    temperature: network.ground_temperature + trial.mixed.warmths[i],
    is_stagnant: trial.mixed.inflows[i] == 0.0,
  })

  buildings = List.filled_by(network.buildings.size, i => {
    building = network.buildings[i]
    flow = trial.settled.flows.buildings[i]
    cooling = junctions[building.supply_junction].temperature - building.return_temperature
    BuildingState { flow, heat: network.heat_capacity * flow * cooling }
  })

  Solution {
    junctions,
    pipes: pipe_states(network, trial, pressures),
    plants: plant_states(network, trial),
    buildings,
  }
}

pub fn audited(network: Network, take answer: Solution) -> Solution {
  if audit.first_breach(network, answer) is some(place) {
    fail Diagnosis {
      fault: :no_convergence,
      reasons: ["the best answer found is out of tolerance at {place}"],
    }
  }

  answer
}

// Returns none if the trial has a flaw, has a plant over its max_heat or fails the audit.
pub fn accepted(network: Network, trial: Trial) -> Solution? {
  claim if result is some(found) { laws.is_steady_state(network, found) }

  if shortfalls.first_flaw(network, trial) is not none or not trial.overloads(network).is_empty() {
    return none
  }

  audited(network, solution_of(network, trial)) catch _ { return none }
}

// Says why a trial wasn't accepted. That has to be more than a plant that's over its max_heat.
pub fn diagnose(network: Network, refused: Trial) -> Diagnosis {
  if shortfalls.diagnose(network, refused) is some(diagnosis) { return diagnosis }
  _ = audited(network, solution_of(network, refused)) catch diagnosis { return diagnosis }
  panic("a trial with no flaw, and no plant over its max_heat, is refused only by the audit")
}
