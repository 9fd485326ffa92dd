// States what a steady state is, for the claims: rules 1 to 5 of NOTES.md, with the tolerances that
// README.md promises. None of this runs. It deliberately borrows no function or constant from the
// solver or the audit, so that an edit to either can't change what's claimed of them.
import math
import ./network { Building, Network, Pipe, Plant }
import ./solution { BuildingState, JunctionState, PipeState, PlantState, Solution }

spec fn same_pressure(a: F64, b: F64) -> Bool { (a - b).abs() <= 1e-6 }

spec fn same_temperature(a: F64, b: F64) -> Bool { (a - b).abs() <= 1e-6 }

spec fn same_heat(network: Network, a: F64, b: F64, flow: F64) -> Bool {
  a.is_finite() and (a - b).abs() <= network.heat_capacity * flow * 1e-6
}

// A pipe with water running through it, from the junction `inlet` to `outlet`.
spec fn carries(
  network: Network,
  pipe: Pipe,
  state: PipeState,
  inlet: JunctionState,
  outlet: JunctionState,
) -> Bool {
  flow = state.flow.abs()
  ground = network.ground_temperature
  kept = (-pipe.heat_loss / (network.heat_capacity * flow)).exp()
  cooled = ground + (inlet.temperature - ground) * kept
  lost = network.heat_capacity * flow * (inlet.temperature - cooled)
  same_pressure(inlet.pressure - outlet.pressure, pipe.resistance * flow * flow)
    and same_pressure(state.pressure_drop, inlet.pressure - outlet.pressure)
    and same_temperature(state.inlet_temperature, inlet.temperature)
    and same_temperature(state.outlet_temperature, cooled)
    and same_heat(network, state.heat_loss, lost, flow)
}

// Rule 3. A stagnant pipe may have the drop that a flow of `allowed` would give it.
pub spec fn pipe_obeys(
  network: Network,
  pipe: Pipe,
  state: PipeState,
  junctions: [JunctionState],
  allowed: F64,
) -> Bool {
  if pipe.from >= junctions.size or pipe.to >= junctions.size { return false }
  from = junctions[pipe.from]
  to = junctions[pipe.to]
  if state.flow > 0.0 { return carries(network, pipe, state, from, to) }
  if state.flow < 0.0 { return carries(network, pipe, state, to, from) }

  // Unlike `abs`, this lets the prover see that it's the same from either end.
  drop = max(from.pressure - to.pressure, to.pressure - from.pressure)
  state.flow == 0.0
    and drop <= 1e-6 + pipe.resistance * allowed * allowed
    and same_pressure(state.pressure_drop, drop)
    and state.inlet_temperature == network.ground_temperature
    and state.outlet_temperature == network.ground_temperature
    and state.heat_loss == 0.0
}

pub spec fn holds_settings(plant: Plant, junctions: [JunctionState]) -> Bool {
  supply = junctions.get(plant.supply_junction) else return false
  back = junctions.get(plant.return_junction) else return false
  match plant.pressures {
    :held(at_supply, at_return) => supply.pressure == at_supply and back.pressure == at_return
    :lift(lift) => same_pressure(supply.pressure - back.pressure, lift)
  }
}

// The rest of the network keeps more pressure at its outlet than it could give.
spec fn is_overpowered(plant: Plant, junctions: [JunctionState]) -> Bool {
  supply = junctions.get(plant.supply_junction) else return false
  back = junctions.get(plant.return_junction) else return false
  match plant.pressures {
    :held(at_supply, _) => supply.pressure > at_supply
    :lift(lift) => supply.pressure - back.pressure > lift
  }
}

// The start of rule 4. Pressure has to come from a plant, so they can't all be idle.
pub spec fn is_pressurized(network: Network, solution: Solution) -> Bool {
  solution.plants.size == network.plants.size and any i, plant in network.plants {
    holds_settings(plant, solution.junctions) or solution.plants[i].sent > 0.0
  }
}

spec fn is_at_max_heat(network: Network, plant: Plant, state: PlantState) -> Bool {
  plant.max_heat is some(most) and same_heat(network, state.heat, most, max(state.sent, 1.0))
}

pub spec fn is_flat_out(
  network: Network,
  plant: Plant,
  state: PlantState,
  junctions: [JunctionState],
) -> Bool {
  holds_settings(plant, junctions)
    or is_overpowered(plant, junctions)
    or is_at_max_heat(network, plant, state)
}

// The first point of rule 4. A plant's temperature is held by the stream that it sends to its
// supply junction.
pub spec fn plant_obeys(
  network: Network,
  plant: Plant,
  state: PlantState,
  junctions: [JunctionState],
) -> Bool {
  if plant.supply_junction >= junctions.size or plant.return_junction >= junctions.size {
    return false
  }

  back = junctions[plant.return_junction]
  ground = network.ground_temperature
  heat_sent = network.heat_capacity * state.sent * (plant.temperature - ground)
  heat_received = network.heat_capacity * state.received * (back.temperature - ground)
  drained = if state.received > state.sent {
    heat_received * (1.0 - state.sent / state.received)
  } else {
    0.0
  }

  flow = state.sent + state.received
  (state.sent == 0.0 or holds_settings(plant, junctions) or not is_overpowered(plant, junctions))
    and (is_at_max_heat(network, plant, state)
      or not (plant.max_heat is some(most) and state.heat > most))
    and state.sent >= 0.0
    and state.received >= 0.0
    and same_heat(network, state.drained_heat, drained, flow)
    and same_heat(network, state.heat, heat_sent - heat_received + drained, flow)
    and match plant.pressures {
      :held(_, at_return) => back.pressure == at_return
      :lift(_) => state.sent == state.received
    }
}

// Rule 5, for a building that's in the network.
pub spec fn building_obeys(
  network: Network,
  building: Building,
  state: BuildingState,
  junctions: [JunctionState],
) -> Bool {
  if building.heat == 0.0 { return state.flow == 0.0 and state.heat == 0.0 }
  if building.supply_junction >= junctions.size or building.return_junction >= junctions.size {
    return false
  }

  supply = junctions[building.supply_junction]
  taken = network.heat_capacity * state.flow * (supply.temperature - building.return_temperature)
  drop = supply.pressure - junctions[building.return_junction].pressure
  state.flow > 0.0
    and supply.temperature > building.return_temperature
    and drop >= (building.min_drop else 0.0) - 1e-6
    and same_heat(network, taken, building.heat, state.flow)
    and same_heat(network, state.heat, taken, state.flow)
}

pub spec fn has_nothing_to_spare(building: Building, junctions: [JunctionState]) -> Bool {
  supply = junctions.get(building.supply_junction) else return false
  back = junctions.get(building.return_junction) else return false
  building.heat > 0.0 and supply.pressure - back.pressure <= (building.min_drop else 0.0) + 1e-6
}

pub spec fn are_flat_out_before(network: Network, solution: Solution, priority: Int) -> Bool {
  solution.plants.size == network.plants.size and every i, plant in network.plants {
    if plant.priority is some(earlier) and earlier < priority {
      is_flat_out(network, plant, solution.plants[i], solution.junctions)
    }
  }
}

// The second point of rule 4.
pub spec fn takes_its_turn(
  network: Network,
  plant: Plant,
  state: PlantState,
  solution: Solution,
) -> Bool {
  if plant.priority is some(priority) and network.buildings.any(building => building.heat > 0.0) {
    state.sent == 0.0
      or (are_flat_out_before(network, solution, priority)
        and network.buildings.any(building => has_nothing_to_spare(building, solution.junctions)))
  } else {
    is_flat_out(network, plant, state, solution.junctions)
  }
}

// The second half of rule 2.
pub spec fn heat_adds_up(network: Network, solution: Solution) -> Bool {
  produced = math.exact_sum(solution.plants.map(plant => plant.heat))
  delivered = math.exact_sum(solution.buildings.map(building => building.heat))
  lost = math.exact_sum(solution.pipes.map(pipe => pipe.heat_loss))
  drained = math.exact_sum(solution.plants.map(plant => plant.drained_heat))
  sent = math.exact_sum(solution.plants.map(plant => plant.sent))
  same_heat(network, produced, delivered + lost + drained, max(sent, 1.0))
}

pub spec fn largest(start: F64, flows: [F64]) -> F64 {
  last = flows.last() else return start
  max(largest(start, flows[..flows.size - 1]), last)
}

pub spec fn flow_error(solution: Solution) -> F64 {
  drawn = math.exact_sum(solution.buildings.map(building => building.flow))
  1e-9 * largest(max(drawn, 1.0), solution.pipes.map(pipe => pipe.flow.abs()))
}

// Water that a pipe, a plant or a building takes from one junction and brings to another.
pub spec data Stream { source: Int, taken: F64, target: Int, brought: F64, temperature: F64 }

spec fn pipe_stream(pipe: Pipe, state: PipeState) -> Stream? {
  if state.flow == 0.0 { return none }
  (source, target) = if state.flow < 0.0 { (pipe.to, pipe.from) } else { (pipe.from, pipe.to) }
  flow = state.flow.abs()
  Stream { source, taken: flow, target, brought: flow, temperature: state.outlet_temperature }
}

spec fn plant_stream(plant: Plant, state: PlantState) -> Stream? {
  Stream {
    source: plant.return_junction,
    taken: state.received,
    target: plant.supply_junction,
    brought: state.sent,
    temperature: plant.temperature,
  }
}

spec fn building_stream(building: Building, state: BuildingState) -> Stream? {
  Stream {
    source: building.supply_junction,
    taken: state.flow,
    target: building.return_junction,
    brought: state.flow,
    temperature: building.return_temperature,
  }
}

// The solution has a state for each part of the network, and no others.
pub spec fn fits(network: Network, solution: Solution) -> Bool {
  solution.junctions.size == network.junctions.size
    and solution.pipes.size == network.pipes.size
    and solution.plants.size == network.plants.size
    and solution.buildings.size == network.buildings.size
}

pub spec fn streams(network: Network, solution: Solution) -> [Stream?] {
  if not fits(network, solution) { return [] }
  range_list(0, network.pipes.size).map(i => pipe_stream(network.pipes[i], solution.pipes[i]))
    + range_list(0, network.plants.size)
      .map(i => plant_stream(network.plants[i], solution.plants[i]))
    + range_list(0, network.buildings.size)
      .map(i => building_stream(network.buildings[i], solution.buildings[i]))
}

// `carried` adds up each arrival's flow times its temperature.
pub spec data Water { leaving: F64, arriving: F64, carried: F64 }

// Adds up what the first `count` streams take from a junction and bring to it.
pub spec fn water_at(junction: Int, all: [Stream?], count: Int) -> Water {
  decreases count

  if not (0 < count <= all.size) { return Water { leaving: 0.0, arriving: 0.0, carried: 0.0 } }
  var water = water_at(junction, all, count - 1)
  stream = all[count - 1] else return water
  if stream.source == junction { water.leaving += stream.taken }
  if stream.target == junction {
    water.arriving += stream.brought
    water.carried += stream.brought * stream.temperature
  }

  water
}

// Rule 1, and the first half of rule 2.
pub spec fn junction_obeys(
  network: Network,
  state: JunctionState,
  water: Water,
  allowed: F64,
) -> Bool {
  (water.arriving - water.leaving).abs() <= allowed
    and if water.arriving == 0.0 {
      state.is_stagnant and same_temperature(state.temperature, network.ground_temperature)
    } else {
      not state.is_stagnant and same_temperature(state.temperature, water.carried / water.arriving)
    }
}

pub spec fn is_steady_state(network: Network, solution: Solution) -> Bool {
  allowed = flow_error(solution)
  all = streams(network, solution)
  fits(network, solution)
    and every i, pipe in network.pipes {
      pipe_obeys(network, pipe, solution.pipes[i], solution.junctions, allowed)
    }
    and every i, plant in network.plants {
      plant_obeys(network, plant, solution.plants[i], solution.junctions)
    }
    and every i, plant in network.plants {
      takes_its_turn(network, plant, solution.plants[i], solution)
    }
    and every i, building in network.buildings {
      building_obeys(network, building, solution.buildings[i], solution.junctions)
    }
    and every i, state in solution.junctions {
      junction_obeys(network, state, water_at(i, all, all.size), allowed)
    }
    and heat_adds_up(network, solution)
    and is_pressurized(network, solution)
}
