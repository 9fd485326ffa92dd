// Builds a town backward from its answer, with no solving. It picks the pressures, sends water
// downhill by random routes, and then works out the coefficients that give just those flows.
import random { Rng }
import ./helpers { add_stub, are_near, shift_setting, spread, with_plant }
import ./hydraulics { Hydraulics }
import ./network { Building, Network, Pipe, Plant }
import ./solution { Solution }
import ./solver
import ./thermal

// The lists are in the network's order. Junctions 2i and 2i + 1 are plant i's supply and return.
pub data PlannedTown {
  network: Network,
  pressures: List<F64> = [600.0, 200.0],
  temperatures: List<F64> = [],
  flows: List<F64> = [],
  draws: List<F64> = [],
  sent: List<F64> = [0.0],
  received: List<F64> = [0.0],
}

// The coolest that a plant may be, and the share of its water's warmth that a building takes.
pub table Style | coolest_plant: F64 | least_share: F64 | most_share: F64 {
  hot           | 70.0               | 0.2              | 0.7
  lukewarm      | 50.0               | 0.05             | 0.4
}

type Planner {
  rng: Rng,
  style: Style,
  town: PlannedTown,
  streams: Map<(Size, Size), F64> = Map(),  // the flow from one junction to another
}

fn Planner.between(edit self, low: F64, high: F64) -> F64 { low + (high - low) * @rng.float() }

fn Planner.one_of(edit self, items: [Size]) -> Size { items[@rng.below(items.size)] }

fn Planner.add_junction(edit self, pressure: F64) -> Size {
  at = @town.pressures.size
  @town.network.junctions.push("j{at}")
  @town.pressures.push(pressure)
  at
}

fn Planner.add_plant(edit self, has_lift: Bool) {
  at_supply = @between(585.0, 615.0)
  at_return = @between(185.0, 215.0)
  plant = Plant {
    name: "p{@town.sent.size}",
    supply_junction: @add_junction(at_supply),
    return_junction: @add_junction(at_return),
    temperature: @between(@style.coolest_plant, 110.0),
    pressures: if has_lift { :lift(at_supply - at_return) } else { :held(at_supply, at_return) },
  }

  @town.network.plants.push(plant)
  @town.sent.push(0.0)
  @town.received.push(0.0)
}

// Adds the crossings of one side, which don't mirror the other's.
fn Planner.add_side(edit self, lowest: F64) -> List<Size> {
  count = 2 + @rng.below(10)
  List.filled_by(count, i => @add_junction(lowest + 15.0 * F64(i) + @between(0.0, 10.0)))
}

// Sends water downhill, through any junctions on the way, even a plant's.
fn Planner.route(edit self, source: Size, target: Size, flow: F64) {
  var at = source
  while at != target {
    stops = List
      .filled_by(@town.pressures.size, i => Size(i))
      .filter(i => @town.pressures[target] < @town.pressures[i] < @town.pressures[at])
    next = if stops.is_empty() or @rng.chance(0.4) { target } else { @one_of(stops) }
    @streams.get_or_insert((at, next), 0.0) += flow
    at = next
  }
}

// Brings water from a plant to `inlet`, and takes it back from `outlet`. Only a plant that holds
// both pressures can have its water go back to another.
fn Planner.serve(edit self, plant: Size, inlet: Size, outlet: Size, flow: F64) {
  holding = List
    .filled_by(@town.sent.size, i => Size(i))
    .filter(i => @town.network.plants[i].pressures is :held(_, _))
  receiver = if holding.has(plant) { @one_of(holding) } else { plant }
  @route(2 * plant, inlet, flow)
  @route(outlet, 2 * receiver + 1, flow)
  @town.sent[plant] += flow
  @town.received[receiver] += flow
}

// The first building takes water from every plant, so that none is idle. Its heat comes later.
fn Planner.add_building(edit self, inlet: Size, outlet: Size, load: F64) {
  nearest = @rng.below(@town.sent.size)
  var draw = 0.0
  for plant in 0..@town.sent.size {
    if plant != nearest and not @town.draws.is_empty() and @rng.chance(0.6) { continue }
    flow = load * spread(edit @rng, 0.5, 5.0)
    @serve(plant, inlet, outlet, flow)
    draw += flow
  }

  @town.network.buildings.push(Building {
    name: "b{@town.draws.size}",
    supply_junction: inlet,
    return_junction: outlet,
    heat: 0.0,
    return_temperature: 0.0,
  })

  @town.draws.push(draw)
}

fn Planner.add_pipe(
  edit self,
  source: Size,
  target: Size,
  flow: F64,
  resistance: F64,
  heat_loss: F64,
) {
  is_backward = @rng.chance(0.5)
  (from, to) = if is_backward { (target, source) } else { (source, target) }
  @town.network.pipes.push(Pipe { name: "{@town.flows.size}", from, to, resistance, heat_loss })
  @town.flows.push(if is_backward { -flow } else { flow })
}

// Follows the water from the highest pressure down, laying its pipes and setting buildings' heat.
// Water's warmth falls by a factor of at most e to the power `most_decay` along a pipe.
fn Planner.follow_water(edit self, most_decay: F64) {
  count = @town.pressures.size
  var arrivals = List.filled(count, List<(F64, F64)>())
  for i, plant in @town.network.plants { arrivals[2 * i].push((@town.sent[i], plant.temperature)) }

  @town.temperatures = List.filled(count, 10.0)
  for at in List.filled_by(count, i => Size(i)).sorted_by(i => -@town.pressures[i]) {
    if arrivals[at].is_empty() { continue }
    var total = 0.0, carried = 0.0
    for (flow, temperature) in arrivals[at] {
      total += flow
      carried += flow * temperature
    }

    @town.temperatures[at] = carried / total
    warmth = carried / total - 10.0
    for (source, target), flow in copy @streams {
      if source != at { continue }
      decay = spread(edit @rng, most_decay / 50.0, most_decay)
      drop = @town.pressures[at] - @town.pressures[target]
      @add_pipe(at, target, flow, drop / (flow * flow), 4.0 * flow * decay)
      arrivals[target].push((flow, 10.0 + warmth * (-decay).exp()))
    }

    for i in 0..@town.draws.size {
      if @town.network.buildings[i].supply_junction != at { continue }
      cooling = warmth * @between(@style.least_share, @style.most_share)
      edit building = @town.network.buildings[i]
      building.return_temperature = 10.0 + warmth - cooling
      building.heat = 4.0 * @town.draws[i] * cooling
      arrivals[building.return_junction].push((@town.draws[i], building.return_temperature))
    }
  }
}

// Hangs each crossing that no water reached from one that it did, by a stub or a ring of two pipes.
fn Planner.add_dead_ends(edit self, crossings: [Size], reached: Size) {
  for at in crossings {
    if @streams.any(((_, target), _) => target == at) { continue }
    if @town.network.buildings.any(building => building.return_junction == at) { continue }
    @town.pressures[at] = @town.pressures[reached]
    for _ in 0..1 + @rng.below(2) { @add_pipe(reached, at, 0.0, @between(0.1, 10.0), 1.0) }
  }
}

// Returns a looped town with one to three plants of either kind. The higher `most_decay` is, the
// lighter its load is beside its losses.
pub fn planned_town(
  seed: Int,
  most_decay: F64,
  has_bypass: Bool = false,
  style: Style = :hot,
) -> PlannedTown {
  var planner = Planner {
    rng: random.new(seed),
    style,
    town: PlannedTown { network: with_plant("") },
  }

  for _ in 0..planner.rng.below(3) { planner.add_plant(planner.rng.chance(0.6)) }
  supply_side = planner.add_side(415.0)
  return_side = planner.add_side(220.0)
  load = spread(edit planner.rng, 0.01, 10.0)
  for _ in 0..1 + planner.rng.below(12) {
    planner.add_building(planner.one_of(supply_side), planner.one_of(return_side), load)
  }

  if has_bypass {
    (inlet, outlet) = (planner.one_of(supply_side), planner.one_of(return_side))
    planner.serve(0, inlet, outlet, load)
    planner.streams[(inlet, outlet)] = load
  }

  planner.follow_water(most_decay)
  planner.add_dead_ends(supply_side, planner.town.network.buildings[0].supply_junction)
  planner.add_dead_ends(return_side, planner.town.network.buildings[0].return_junction)
  planner.town
}

// Returns how much warmer each building's water arrives than its heat requires, at these draws.
fn excesses(network: Network, draws: [F64]) -> List<F64> {
  settled = Hydraulics.new(network).settle(network, draws) else panic("it didn't converge")
  mixed = thermal.mix(network, settled.flows) else panic("a loop")
  List.filled_by(draws.size, i => {
    building = network.buildings[i]
    needed = building.return_temperature + building.heat / (4.0 * draws[i])
    10.0 + mixed.warmths[building.supply_junction] - needed
  })
}

// Says whether thermostats could hold the planned state: each building gets warmer when it opens
// its valve a little, while the ones before it adjust theirs to keep their own heat.
pub fn PlannedTown.is_stable(self) -> Bool {
  var effects = List.filled_by(@draws.size, i => {
    var opened = copy @draws
    opened[i] *= 1.0 + 1e-6
    excesses(@network, opened)
  })

  for i in 0..effects.size {
    if effects[i][i] <= 0.0 { return false }
    for later in i + 1..effects.size {
      adjustment = effects[later][i] / effects[i][i]
      for k in i..effects.size { effects[later][k] -= adjustment * effects[i][k] }
    }
  }

  true
}

pub fn PlannedTown.heat_from(self, plant: Size) -> F64 {
  reheated = min(@sent[plant], @received[plant])
  4.0 * (
    @sent[plant] * (@network.plants[plant].temperature - 10.0)
      - reheated * (@temperatures[2 * plant + 1] - 10.0)
  )
}

// Gives a plant a higher setting, and a max_heat that holds it to its planned state.
pub fn PlannedTown.hold_to_plan(edit self, edit rng: Rng, plant: Size) {
  heat = @heat_from(plant)
  if heat <= 0.0 { return }
  @network.plants[plant].max_heat = heat
  shift_setting(edit @network.plants[plant], spread(edit rng, 0.1, 1000.0))
}

// Hangs a dead end from every junction, as a stub or as a ring of two pipes. It changes no flow.
pub fn with_dead_ends(take town: PlannedTown, resistance: F64, is_ring: Bool) -> PlannedTown {
  for at in 0..town.pressures.size {
    end = add_stub(edit town.network, at, resistance)
    town.pressures.push(town.pressures[at])
    town.temperatures.push(10.0)
    if is_ring {
      town.network.pipes.push(Pipe {
        name: "ring{end}",
        from: at,
        to: end,
        resistance: 3.0 * resistance,
        heat_loss: 0.1,
      })
    }
  }

  town.flows.grow_to(town.network.pipes.size, 0.0)
  town
}

pub fn expect_planned_flows(town: PlannedTown, answer: Solution) {
  expect are_near(answer.pipes.map(pipe => pipe.flow), town.flows, 1e-7)
  expect are_near(answer.junctions.map(junction => junction.pressure), town.pressures, 1e-6)
  expect are_near(answer.buildings.map(building => building.flow), town.draws, 1e-7)
  expect are_near(answer.plants.map(plant => plant.sent), town.sent, 1e-7)
  expect are_near(answer.plants.map(plant => plant.received), town.received, 1e-7)
}

pub fn expect_as_planned(town: PlannedTown) {
  answer = solver.solve(town.network)
  expect_planned_flows(town, answer)
  expect answer.pipes.map(pipe => pipe.flow == 0.0) == town.flows.map(flow => flow == 0.0)
  expect are_near(answer.junctions.map(junction => junction.temperature), town.temperatures, 1e-7)
}

test "planned towns have lifts, make-up water, stagnant pipes and pipes drawn either way" {
  towns = List.filled_by(20, seed => planned_town(seed, 0.02))
  expect towns.any(town => town.network.plants.any(plant => plant.pressures is :lift(_)))
  expect towns.any(town => (town.sent[0] - town.received[0]).abs() > 0.01)
  expect towns.any(town => town.flows.has(0.0))
  expect towns.any(
    town => town.flows.any(flow => flow < 0.0) and town.flows.any(flow => flow > 0.0)
  )
}

test "most planned towns are stable, even lukewarm ones" {
  towns = List.filled_by(100, seed => planned_town(seed, 0.3, style: :lukewarm))
  expect 90 <= towns.count(town => town.is_stable()) < 100
}
