// Finds the flows and pressures that result when each building draws a given flow.
//
// This is Newton's method on all the pipes' flows and junctions' pressures at once, known as the
// global gradient algorithm. Each step treats the pipes as a linear network. It solves for
// corrections, so a flow stays accurate even if its pressure drop is lost in a pressure's rounding.
import math
import ./linear_network { Factors, Plan }
import ./network { Building, Network, Pipe, Plant }
import ./precise { Precise }

const max_steps = 200

// A nearly stagnant pipe's huge conductance magnifies the rounding in a pass, which the next
// removes.
const balancing_passes = 3

// These are fractions of the buildings' total flow, the largest pipe's or 1 kg/s, whichever is
// most.
const flow_tolerance = 1e-12
const stagnant_flow = 1e-11

// A pipe's pressure drop may be off by this many kPa, which is a tenth of what the audit allows,
// and by this fraction of itself, for the enormous drops that a search can pass through.
const drop_tolerance = 1e-7
const relative_drop_tolerance = 1e-12

// What's left of the error in the buildings' draws can seem to push a plant that's just matched
// backward by more than a stagnant flow. This much is ignored, which is half of what the audit
// allows a junction.
const negligible_backflow = 5e-10

// A valve with this resistance is stagnant under any real pressure. A higher one is taken as this,
// which keeps its leak far above the rounding of a precise sum.
const shut_resistance = 1e30

// Each list is in the network's order. `sent` and `received` are the plants'.
pub data Flows { pipes: List<F64>, buildings: List<F64>, sent: List<F64>, received: List<F64> }

// The flows of some of the plants, by their positions in the network.
pub type PlantFlows = Map<Size, F64>

// A junction's pressure is its offset plus its node's potential. Held junctions all belong to the
// reference node, and the two junctions of a plant that holds a lift share a node.
pub type Hydraulics {
  fixed: PlantFlows,  // These plants send just this flow, at any pressure. An idle one's is 0.
  nodes: List<Size>,
  offsets: List<F64>,
  plan: Frozen<Plan>,
}

// The plants whose flows aren't fixed have to decide every junction's pressure.
pub fn Hydraulics.new(network: Network, fixed: PlantFlows = Map()) -> Hydraulics {
  count = network.junctions.size
  var offsets = List.filled(count, 0.0), assigned = Map<Size, Size>(), node_count: Size = 1
  for i, plant in network.plants {
    match plant.pressures {
      :held(at_supply, at_return) => {
        offsets[plant.return_junction] = at_return
        assigned[plant.return_junction] = 0
        if fixed.has(i) { continue }
        offsets[plant.supply_junction] = at_supply
        assigned[plant.supply_junction] = 0
      }
      :lift(lift) => {
        if fixed.has(i) { continue }
        offsets[plant.supply_junction] = lift
        assigned[plant.supply_junction] = node_count
        assigned[plant.return_junction] = node_count
        node_count += 1
      }
    }
  }

  var nodes = List<Size>()
  for junction in 0..count {
    nodes.push(assigned.get(junction) else node_count)
    if not assigned.has(junction) { node_count += 1 }
  }

  links = network.pipes.map(pipe => (nodes[pipe.from], nodes[pipe.to]))
  Hydraulics { fixed, nodes, offsets, plan: Frozen.of(Plan.new(node_count, links)) }
}

// Working the pressures out afresh keeps rounding from building up in a plant's lift.
fn Hydraulics.pressures(self, potentials: [Precise]) -> List<Precise> {
  List.filled_by(@nodes.size, junction => {
    var pressure = potentials[@nodes[junction]]
    pressure.add(@offsets[junction])
    pressure
  })
}

// The pipes as a linear network, whose conductances are the slopes of flow against pressure drop.
type Linearized { conductances: List<F64>, factors: Factors }

fn resistance(pipe: Pipe) -> F64 { min(pipe.resistance, shut_resistance) }

fn drop_at(pipe: Pipe, flow: F64) -> F64 { resistance(pipe) * flow * flow.abs() }

// Returns a flow that's within `tolerance` of none, and whose pressure drop doesn't matter.
fn negligible_flow(pipe: Pipe, tolerance: F64) -> F64 {
  min(tolerance, 0.1 * (drop_tolerance / resistance(pipe)).sqrt())
}

// A pipe with no flow would conduct infinitely well, so each is taken to have a negligible one at
// least. If nothing flows yet, each is taken to have a flow of `scale`.
fn Hydraulics.linearize(self, network: Network, flows: [F64], scale: F64) -> Linearized {
  is_still = largest(flows) == 0.0
  conductances = List.filled_by(flows.size, i => {
    pipe = network.pipes[i]
    least = if is_still { scale } else { negligible_flow(pipe, flow_tolerance * scale) }
    0.5 / (resistance(pipe) * max(flows[i].abs(), least))
  })

  Linearized { factors: @plan.factor(conductances), conductances }
}

// Returns the flow that pipes and buildings bring to each junction, less what they take away.
//
// The sums are precise because the pressure behind closed valves is decided by their leaks, which
// can be smaller than the rounding of the flows that they join.
fn surpluses(network: Network, pipe_flows: [F64], draws: [F64]) -> List<Precise> {
  var surplus = List.filled(network.junctions.size, Precise {})
  for i, pipe in network.pipes {
    surplus[pipe.from].add(-pipe_flows[i])
    surplus[pipe.to].add(pipe_flows[i])
  }

  for i, building in network.buildings {
    surplus[building.supply_junction].add(-draws[i])
    surplus[building.return_junction].add(draws[i])
  }

  surplus
}

fn Hydraulics.node_surpluses(
  self,
  network: Network,
  pipe_flows: [F64],
  draws: [F64],
  fixed: PlantFlows,
) -> List<F64> {
  var totals = List.filled(@plan.node_count(), Precise {})
  for junction, surplus in surpluses(network, pipe_flows, draws) {
    totals[@nodes[junction]].add_precise(surplus)
  }

  for i, flow in fixed {
    totals[@nodes[network.plants[i].supply_junction]].add(flow)
    totals[@nodes[network.plants[i].return_junction]].add(-flow)
  }

  totals.map(total => total.rounded)
}

// Adds the flows that balance every node, and returns the rise in pressure that drives them.
fn Hydraulics.balance(
  self,
  network: Network,
  linearized: Linearized,
  edit flows: [F64],
  draws: [F64],
  fixed: PlantFlows,
) -> List<Precise> {
  rises = @plan.potentials(linearized.factors, @node_surpluses(network, flows, draws, fixed))
  for i, pipe in network.pipes {
    flows[i] += linearized.conductances[i] * rises[@nodes[pipe.from]].above(rises[@nodes[pipe.to]])
  }

  rises
}

// The plants make up the balance at their own junctions.
fn with_plants(network: Network, take pipes: List<F64>, draws: [F64], fixed: PlantFlows) -> Flows {
  surplus = surpluses(network, pipes, draws).map(sum => sum.rounded)
  sent = List.filled_by(network.plants.size, i => {
    fixed.get(i) else -surplus[network.plants[i].supply_junction]
  })

  received = List.filled_by(network.plants.size, i => {
    plant = network.plants[i]
    if plant.pressures is :lift(_) { sent[i] } else { surplus[plant.return_junction] }
  })

  Flows { pipes, buildings: copy draws, sent, received }
}

// A stagnant pipe's flow is exactly 0 here, and so is an idle plant's.
//
// Pressures are precise because the drop along a wide, slow pipe can be far below a plain float's
// rounding, which would then keep that pipe's flow from settling.
pub type Settled {
  pub readonly flows: Flows,
  pub readonly stagnant_limit: F64,  // the most flow that counts as none
  hydraulics: Hydraulics,
  potentials: List<Precise>,  // the nodes'
  precise: List<Precise>,     // the junctions' pressures
  linearized: Linearized,
}

pub fn Settled.pressures(self) -> List<F64> { @precise.map(pressure => pressure.rounded) }

pub fn Settled.fixed_flows(self) -> read PlantFlows { @hydraulics.fixed }

// Says whether water is pushed into some plant at its supply junction.
pub fn Settled.has_backflow(self) -> Bool { @flows.sent.any(flow => flow < 0.0) }

// Returns how far the pressure that a plant has to pump against is above its setting.
pub fn Settled.overpressure(self, plant: Plant) -> F64 {
  var setting = @precise[plant.return_junction]
  match plant.pressures {
    :held(at_supply, _) => setting = Precise { rounded: at_supply }
    :lift(lift) => setting.add(lift)
  }

  @precise[plant.supply_junction].above(setting)
}

fn largest(values: [F64]) -> F64 {
  var size = 0.0
  for value in values { size = max(size, value.abs()) }
  size
}

fn drop_stagnant(edit flows: [F64], scale: F64) {
  for edit flow in flows {
    if flow.abs() <= stagnant_flow * scale { flow = 0.0 }
  }
}

fn drop_idle(edit plant_flows: [F64], scale: F64) {
  for edit flow in plant_flows {
    if -negligible_backflow * scale <= flow <= stagnant_flow * scale { flow = 0.0 }
  }
}

// Says whether each pipe has the pressure drop that its flow gives it. A tiny step doesn't show
// that, since all of a closed valve's steps are tiny.
fn drops_match(network: Network, flows: [F64], pressures: [Precise]) -> Bool {
  every i, pipe in network.pipes {
    drop = pressures[pipe.from].above(pressures[pipe.to])
    drop.is_near(drop_at(pipe, flows[i]), drop_tolerance + relative_drop_tolerance * drop.abs())
  }
}

// Takes Newton steps from a guess. Returns none if they don't converge.
fn Hydraulics.iterate(
  take self,
  network: Network,
  draws: [F64],
  take guessed_flows: List<F64>,
  take guessed_potentials: List<Precise>,
) -> Settled? {
  var flows = guessed_flows, potentials = guessed_potentials, pressures = @pressures(potentials)
  for _ in 0..max_steps {
    scale = max(max(largest(flows), math.sum(draws)), 1.0)
    if not scale.is_finite() { return none }
    tolerance = flow_tolerance * scale
    linearized = @linearize(network, flows, scale)
    imbalance = largest(@node_surpluses(network, flows, draws, @fixed)[1..])

    // Match each pipe's flow to its pressure drop, and then move the pressures to restore balance.
    before = copy flows
    for i, pipe in network.pipes {
      drop = pressures[pipe.from].above(pressures[pipe.to])
      flows[i] += linearized.conductances[i] * (drop - drop_at(pipe, flows[i]))
    }

    for _ in 0..balancing_passes {
      rises = @balance(network, linearized, edit flows, draws, @fixed)
      for node, rise in rises { potentials[node].add_precise(rise) }
    }

    pressures = @pressures(potentials)
    change = largest(List.filled_by(flows.size, i => flows[i] - before[i]))
    if change <= tolerance and imbalance <= tolerance and drops_match(network, flows, pressures) {
      drop_stagnant(edit flows, scale)
      var all = with_plants(network, flows, draws, @fixed)
      drop_idle(edit all.sent, scale)
      drop_idle(edit all.received, scale)
      return Settled {
        flows: all,
        stagnant_limit: stagnant_flow * scale,
        hydraulics: self,
        potentials,
        precise: pressures,
        linearized,
      }
    }
  }

  none
}

// `draws` has each building's flow. Returns none if the calculation doesn't converge.
pub fn Hydraulics.settle(self, network: Network, draws: [F64]) -> Settled? {
  @iterate(
    network,
    draws,
    List.filled(network.pipes.size, 0.0),
    List.filled(@plan.node_count(), Precise {}),
  )
}

// Does the same in fewer steps for similar draws. The same plants' flows stay fixed, and `moved`
// has the new flows of any that change.
pub fn Settled.resettle(
  self,
  network: Network,
  draws: [F64],
  moved: PlantFlows = Map(),
) -> Settled? {
  var next = copy @hydraulics
  for plant, flow in moved { next.fixed[plant] = flow }
  next.iterate(network, draws, @flows.pipes, @potentials)
}

// Returns how all the flows change, to first order, when the buildings' draws change, and with them
// any of the plants' fixed flows.
pub fn Settled.response(
  self,
  network: Network,
  draw_changes: [F64],
  sent_changes: PlantFlows = Map(),
) -> Flows {
  var fixed_changes = PlantFlows()
  for plant, _ in @hydraulics.fixed { fixed_changes[plant] = sent_changes.get(plant) else 0.0 }

  var changes = List.filled(network.pipes.size, 0.0)
  for _ in 0..balancing_passes {
    _ = @hydraulics.balance(network, @linearized, edit changes, draw_changes, fixed_changes)
  }

  with_plants(network, changes, draw_changes, fixed_changes)
}

// Returns how a building's pressure drop changes, in the same way.
pub fn Settled.drop_response(
  self,
  network: Network,
  draw_changes: [F64],
  sent_changes: PlantFlows,
  building: Building,
) -> F64 {
  var changes = List.filled(network.pipes.size, 0.0)
  rises = @hydraulics.balance(network, @linearized, edit changes, draw_changes, sent_changes)
  nodes = @hydraulics.nodes
  rises[nodes[building.supply_junction]].above(rises[nodes[building.return_junction]])
}
