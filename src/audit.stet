// Checks a finished solution against the physical laws. This deliberately shares no arithmetic with
// the solver, so that one slip can't get into both. A number that isn't finite fails its check.
import math
import ./laws
import ./network { Building, Network, Pipe, Plant }
import ./solution { BuildingState, JunctionState, PipeState, PlantState, Solution }

pub const pressure_tolerance = 1e-6  // kPa
const temperature_tolerance = 1e-6   // K

// This is a fraction of the buildings' total flow, the largest pipe's or 1 kg/s, whichever is most.
const flow_tolerance = 1e-9

fn allowed_flow_error(solution: Solution) -> F64 {
  claim identical(result, laws.flow_error(solution))

  var largest = max(math.exact_sum(solution.buildings.map(building => building.flow)), 1.0)
  spec start = largest
  spec flows = solution.pipes.map(pipe => pipe.flow.abs())
  for i, pipe in solution.pipes {
    invariant identical(largest, laws.largest(start, flows[..i]))

    largest = max(largest, pipe.flow.abs())
  }

  flow_tolerance * largest
}

// Heat is as exact as the temperature of the flow that carries it.
fn is_same_heat(network: Network, a: F64, b: F64, flow: F64) -> Bool {
  a.is_finite() and a.is_near(b, network.heat_capacity * flow * temperature_tolerance)
}

fn is_same_temperature(a: F64, b: F64) -> Bool { a.is_near(b, temperature_tolerance) }

fn is_same_pressure(a: F64, b: F64) -> Bool { a.is_near(b, pressure_tolerance) }

fn pipe_is_right(
  network: Network,
  pipe: Pipe,
  state: PipeState,
  junctions: [JunctionState],
  flow_error: F64,
) -> Bool {
  claim result == laws.pipe_obeys(network, pipe, state, junctions, flow_error)

  (inlet, outlet) = if state.flow < 0.0 {
    (junctions[pipe.to], junctions[pipe.from])
  } else {
    (junctions[pipe.from], junctions[pipe.to])
  }

  flow = state.flow.abs()
  drop = inlet.pressure - outlet.pressure
  ground = network.ground_temperature
  if flow == 0.0 {
    across = max(drop, outlet.pressure - inlet.pressure)
    return across <= pressure_tolerance + pipe.resistance * flow_error * flow_error
      and is_same_pressure(state.pressure_drop, across)
      and state.inlet_temperature == ground
      and state.outlet_temperature == ground
      and state.heat_loss == 0.0
  }

  capacity = network.heat_capacity * flow
  cooled = ground + (inlet.temperature - ground) * (-pipe.heat_loss / capacity).exp()
  is_same_pressure(drop, pipe.resistance * flow * flow)
    and is_same_pressure(state.pressure_drop, drop)
    and is_same_temperature(state.inlet_temperature, inlet.temperature)
    and is_same_temperature(state.outlet_temperature, cooled)
    and is_same_heat(network, state.heat_loss, capacity * (inlet.temperature - cooled), flow)
}

fn holds_pressures(plant: Plant, junctions: [JunctionState]) -> Bool {
  claim result == laws.holds_settings(plant, junctions)

  outlet = junctions[plant.supply_junction]
  inlet = junctions[plant.return_junction]
  match plant.pressures {
    :held(at_supply, at_return) => outlet.pressure == at_supply and inlet.pressure == at_return
    :lift(lift) => is_same_pressure(outlet.pressure - inlet.pressure, lift)
  }
}

fn is_above_setting(plant: Plant, junctions: [JunctionState]) -> Bool {
  outlet = junctions[plant.supply_junction]
  inlet = junctions[plant.return_junction]
  match plant.pressures {
    :held(at_supply, _) => outlet.pressure > at_supply
    :lift(lift) => outlet.pressure - inlet.pressure > lift
  }
}

fn makes_its_most(network: Network, plant: Plant, state: PlantState) -> Bool {
  plant.max_heat is some(most) and is_same_heat(network, state.heat, most, max(state.sent, 1.0))
}

fn runs_flat_out(
  network: Network,
  plant: Plant,
  state: PlantState,
  junctions: [JunctionState],
) -> Bool {
  claim result == laws.is_flat_out(network, plant, state, junctions)

  holds_pressures(plant, junctions)
    or is_above_setting(plant, junctions)
    or makes_its_most(network, plant, state)
}

fn plant_is_right(
  network: Network,
  plant: Plant,
  state: PlantState,
  junctions: [JunctionState],
) -> Bool {
  claim result == laws.plant_obeys(network, plant, state, junctions)

  is_overpowered = is_above_setting(plant, junctions) and not holds_pressures(plant, junctions)
  is_overloaded =
    plant.max_heat is some(most) and state.heat > most and not makes_its_most(network, plant, state)

  inlet = junctions[plant.return_junction]
  heat_out = network.heat_capacity * state.sent * (plant.temperature - network.ground_temperature)
  heat_in =
    network.heat_capacity * state.received * (inlet.temperature - network.ground_temperature)
  drained = if state.received > state.sent {
    heat_in * (1.0 - state.sent / state.received)
  } else {
    0.0
  }

  flow = state.sent + state.received
  (state.sent == 0.0 or not is_overpowered)
    and not is_overloaded
    and state.sent >= 0.0
    and state.received >= 0.0
    and is_same_heat(network, state.drained_heat, drained, flow)
    and is_same_heat(network, state.heat, heat_out - heat_in + drained, flow)
    and match plant.pressures {
      :held(_, at_return) => inlet.pressure == at_return
      :lift(_) => state.sent == state.received
    }
}

fn building_is_right(
  network: Network,
  building: Building,
  state: BuildingState,
  junctions: [JunctionState],
) -> Bool {
  claim result == laws.building_obeys(network, building, state, junctions)

  if building.heat == 0.0 { return state.flow == 0.0 and state.heat == 0.0 }

  inlet = junctions[building.supply_junction]
  outlet = junctions[building.return_junction]
  taken = network.heat_capacity * state.flow * (inlet.temperature - building.return_temperature)
  state.flow > 0.0
    and inlet.temperature > building.return_temperature
    and inlet.pressure - outlet.pressure >= (building.min_drop else 0.0) - pressure_tolerance
    and is_same_heat(network, taken, building.heat, state.flow)
    and is_same_heat(network, state.heat, taken, state.flow)
}

fn is_at_min_drop(building: Building, junctions: [JunctionState]) -> Bool {
  claim result == laws.has_nothing_to_spare(building, junctions)

  drop = junctions[building.supply_junction].pressure - junctions[building.return_junction].pressure
  building.heat > 0.0 and drop <= (building.min_drop else 0.0) + pressure_tolerance
}

fn has_turn_come(network: Network, solution: Solution, priority: Int) -> Bool {
  proved require laws.fits(network, solution)

  claim result == laws.are_flat_out_before(network, solution, priority)

  every i, plant in network.plants {
    (plant.priority else priority) >= priority
      or runs_flat_out(network, plant, solution.plants[i], solution.junctions)
  }
}

fn is_in_turn(network: Network, plant: Plant, state: PlantState, solution: Solution) -> Bool {
  proved require laws.fits(network, solution)

  claim result == laws.takes_its_turn(network, plant, state, solution)

  if plant.priority is some(priority) and network.buildings.any(building => building.heat > 0.0) {
    if state.sent == 0.0 { return true }
    return has_turn_come(network, solution, priority)
      and network.buildings.any(building => is_at_min_drop(building, solution.junctions))
  }

  runs_flat_out(network, plant, state, solution.junctions)
}

// The water that passes through one junction. `carried` adds up each arrival's flow times its
// temperature.
type Traffic { arriving: F64 = 0.0, leaving: F64 = 0.0, carried: F64 = 0.0 }

fn Traffic.arrive(edit self, flow: F64, temperature: F64) {
  @arriving += flow
  @carried += flow * temperature
}

spec fn Traffic.water(self) -> laws.Water {
  laws.Water { leaving: @leaving, arriving: @arriving, carried: @carried }
}

// Says that each junction has had just its share of the first `count` streams.
spec fn adds_up(at: [Traffic], streams: [laws.Stream?], count: Int) -> Bool {
  every junction, passing in at {
    identical(passing.water(), laws.water_at(junction, streams, count))
  }
}

fn traffic(network: Network, solution: Solution) -> List<Traffic> {
  proved require laws.fits(network, solution)

  spec streams = laws.streams(network, solution)
  claim result.size == network.junctions.size and adds_up(result, streams, streams.size)

  var at = List.filled(network.junctions.size, Traffic {})
  for i, pipe in network.pipes {
    invariant adds_up(at, streams, i)

    state = solution.pipes[i]
    if state.flow == 0.0 { continue }
    at[if state.flow < 0.0 { pipe.to } else { pipe.from }].leaving += state.flow.abs()
    at[if state.flow < 0.0 { pipe.from } else { pipe.to }].arrive(
      state.flow.abs(),
      state.outlet_temperature,
    )
  }

  for i, plant in network.plants {
    invariant adds_up(at, streams, network.pipes.size + i)

    at[plant.return_junction].leaving += solution.plants[i].received
    at[plant.supply_junction].arrive(solution.plants[i].sent, plant.temperature)
  }

  for i, building in network.buildings {
    invariant adds_up(at, streams, network.pipes.size + network.plants.size + i)

    at[building.supply_junction].leaving += solution.buildings[i].flow
    at[building.return_junction].arrive(solution.buildings[i].flow, building.return_temperature)
  }

  at
}

fn junction_is_right(
  network: Network,
  state: JunctionState,
  water: Traffic,
  flow_error: F64,
) -> Bool {
  claim result == laws.junction_obeys(network, state, water.water(), flow_error)

  is_stagnant = water.arriving == 0.0
  mixed = if is_stagnant { network.ground_temperature } else { water.carried / water.arriving }
  water.arriving.is_near(water.leaving, flow_error)
    and state.is_stagnant == is_stagnant
    and is_same_temperature(state.temperature, mixed)
}

fn heat_is_accounted_for(network: Network, solution: Solution) -> Bool {
  claim result == laws.heat_adds_up(network, solution)

  totals = solution.totals()
  flow = max(math.exact_sum(solution.plants.map(plant => plant.sent)), 1.0)
  is_same_heat(network, totals.produced, totals.delivered + totals.lost + totals.drained, flow)
}

// Names the first part of the network where the solution breaks a law, or returns none if it's
// right.
pub fn first_breach(network: Network, solution: Solution) -> Text? {
  // It lets no wrong answer through, and refuses no right one.
  claim (result is none) == laws.is_steady_state(network, solution)

  if solution.junctions.size != network.junctions.size
      or solution.pipes.size != network.pipes.size
      or solution.plants.size != network.plants.size
      or solution.buildings.size != network.buildings.size {
    return "the number of parts"
  }

  flow_error = allowed_flow_error(solution)
  for i, pipe in network.pipes {
    invariant every k in 0..i {
      laws.pipe_obeys(network, network.pipes[k], solution.pipes[k], solution.junctions, flow_error)
    }

    if not pipe_is_right(network, pipe, solution.pipes[i], solution.junctions, flow_error) {
      return "pipe {pipe.name}"
    }
  }

  for i, plant in network.plants {
    invariant every k in 0..i {
      laws.plant_obeys(network, network.plants[k], solution.plants[k], solution.junctions)
    }

    if not plant_is_right(network, plant, solution.plants[i], solution.junctions) {
      return "plant {plant.name}"
    }
  }

  for i, plant in network.plants {
    invariant every k in 0..i {
      laws.takes_its_turn(network, network.plants[k], solution.plants[k], solution)
    }

    if not is_in_turn(network, plant, solution.plants[i], solution) { return "plant {plant.name}" }
  }

  for i, building in network.buildings {
    invariant every k in 0..i {
      laws.building_obeys(network, network.buildings[k], solution.buildings[k], solution.junctions)
    }

    if not building_is_right(network, building, solution.buildings[i], solution.junctions) {
      return "building {building.name}"
    }
  }

  waters = traffic(network, solution)
  for i, water in waters {
    invariant every k in 0..i {
      laws.junction_obeys(network, solution.junctions[k], waters[k].water(), flow_error)
    }

    if not junction_is_right(network, solution.junctions[i], water, flow_error) {
      return "junction {network.junctions[i]}"
    }
  }

  if not heat_is_accounted_for(network, solution) { return "the total heat" }
  is_pressurized = any i, plant in network.plants {
    holds_pressures(plant, solution.junctions) or solution.plants[i].sent > 0.0
  }

  if not is_pressurized { return "the plants' pressures" }

  none
}
