// Finds the flows and pressures that result when each building draws a given flow.
//
// This is Newton's method on all the pipes' flows and junctions' pressures at once, known as the
// global gradient algorithm. Each step treats the pipes as a linear network. It solves for
// corrections, so a flow stays accurate even if its pressure drop is lost in a pressure's rounding.
import math
import ./linear_network { Factors, Plan }
import ./network { Network, Pipe }
import ./precise { Precise }

const max_steps = 200

// A nearly stagnant pipe's huge conductance magnifies the rounding in a pass, which the next
// removes.
const balancing_passes = 3

// These are fractions of the buildings' total flow, the largest pipe's or 1 kg/s, whichever is
// most.
const flow_tolerance = 1e-12
const stagnant_flow = 1e-11

// A pipe's pressure drop may be off by this many kPa, which is a tenth of what the audit allows,
// and by this fraction of itself, for the enormous drops that a search can pass through.
const drop_tolerance = 1e-7
const relative_drop_tolerance = 1e-12

// What's left of the error in the buildings' draws can seem to push an idle plant backward by more
// than a stagnant flow. This much is ignored, which is half of what the audit allows a junction.
const negligible_backflow = 5e-10

// A valve with this resistance is stagnant under any real pressure. A higher one is taken as this,
// which keeps its leak far above the rounding of a precise sum.
const shut_resistance = 1e30

// Each list is in the network's order. `sent` and `received` are the plants'.
pub data Flows { pipes: List<F64>, buildings: List<F64>, sent: List<F64>, received: List<F64> }

// A junction's pressure is its offset plus its node's potential. Held junctions all belong to the
// reference node, and the two junctions of a plant with a lift share a node.
pub type Hydraulics { nodes: List<Size>, offsets: List<F64>, plan: Plan }

pub fn Hydraulics.new(network: Network) -> Hydraulics {
  count = network.junctions.size
  var offsets = List.filled(count, 0.0), assigned = Map<Size, Size>(), node_count: Size = 1
  for plant in network.plants {
    var node: Size = 0
    match plant.pressures {
      :held(at_supply, at_return) => {
        offsets[plant.supply_junction] = at_supply
        offsets[plant.return_junction] = at_return
      }
      :lift(lift) => {
        offsets[plant.supply_junction] = lift
        node = node_count
        node_count += 1
      }
    }

    assigned[plant.supply_junction] = node
    assigned[plant.return_junction] = node
  }

  var nodes = List<Size>()
  for junction in 0..count {
    nodes.push(assigned.get(junction) else node_count)
    if not assigned.has(junction) { node_count += 1 }
  }

  links = network.pipes.map(pipe => (nodes[pipe.from], nodes[pipe.to]))
  Hydraulics { nodes, offsets, plan: Plan.new(node_count, links) }
}

// Working the pressures out afresh keeps rounding from building up in a plant's lift.
fn Hydraulics.pressures(self, potentials: [Precise]) -> List<Precise> {
  List.filled_by(@nodes.size, junction => {
    var pressure = potentials[@nodes[junction]]
    pressure.add(@offsets[junction])
    pressure
  })
}

// The pipes as a linear network, whose conductances are the slopes of flow against pressure drop.
type Linearized { conductances: List<F64>, factors: Factors }

fn resistance(pipe: Pipe) -> F64 { min(pipe.resistance, shut_resistance) }

fn drop_at(pipe: Pipe, flow: F64) -> F64 { resistance(pipe) * flow * flow.abs() }

// Returns a flow that's within `tolerance` of none, and whose pressure drop doesn't matter.
fn negligible_flow(pipe: Pipe, tolerance: F64) -> F64 {
  min(tolerance, 0.1 * (drop_tolerance / resistance(pipe)).sqrt())
}

// A pipe with no flow would conduct infinitely well, so each is taken to have a negligible one at
// least. If nothing flows yet, each is taken to have a flow of `scale`.
fn Hydraulics.linearize(self, network: Network, flows: [F64], scale: F64) -> Linearized {
  is_still = largest(flows) == 0.0
  conductances = List.filled_by(flows.size, i => {
    pipe = network.pipes[i]
    least = if is_still { scale } else { negligible_flow(pipe, flow_tolerance * scale) }
    0.5 / (resistance(pipe) * max(flows[i].abs(), least))
  })

  Linearized { factors: @plan.factor(conductances), conductances }
}

// Returns the flow that pipes and buildings bring to each junction, less what they take away.
//
// The sums are precise because the pressure behind closed valves is decided by their leaks, which
// can be smaller than the rounding of the flows that they join.
fn surpluses(network: Network, pipe_flows: [F64], draws: [F64]) -> List<Precise> {
  var surplus = List.filled(network.junctions.size, Precise {})
  for i, pipe in network.pipes {
    surplus[pipe.from].add(-pipe_flows[i])
    surplus[pipe.to].add(pipe_flows[i])
  }

  for i, building in network.buildings {
    surplus[building.supply_junction].add(-draws[i])
    surplus[building.return_junction].add(draws[i])
  }

  surplus
}

fn Hydraulics.node_surpluses(self, network: Network, pipe_flows: [F64], draws: [F64]) -> List<F64> {
  var totals = List.filled(@plan.node_count(), Precise {})
  for junction, surplus in surpluses(network, pipe_flows, draws) {
    totals[@nodes[junction]].add_precise(surplus)
  }

  totals.map(total => total.rounded)
}

// Adds the flows that balance every node, and returns the rise in pressure that drives them.
fn Hydraulics.balance(
  self,
  network: Network,
  linearized: Linearized,
  edit flows: [F64],
  draws: [F64],
) -> List<Precise> {
  rises = @plan.potentials(linearized.factors, @node_surpluses(network, flows, draws))
  for i, pipe in network.pipes {
    flows[i] += linearized.conductances[i] * rises[@nodes[pipe.from]].above(rises[@nodes[pipe.to]])
  }

  rises
}

// The plants make up the balance at their own junctions.
fn with_plants(network: Network, take pipes: List<F64>, draws: [F64]) -> Flows {
  surplus = surpluses(network, pipes, draws).map(sum => sum.rounded)
  sent = network.plants.map(plant => -surplus[plant.supply_junction])
  received = network.plants.map(plant => {
    if plant.pressures is :lift(_) {
      -surplus[plant.supply_junction]
    } else {
      surplus[plant.return_junction]
    }
  })

  Flows { pipes, buildings: copy draws, sent, received }
}

// A stagnant pipe's flow is exactly 0 here, and so is an idle plant's.
//
// Pressures are precise because the drop along a wide, slow pipe can be far below a plain float's
// rounding, which would then keep that pipe's flow from settling.
pub type Settled {
  pub readonly flows: Flows,
  potentials: List<Precise>,  // the nodes'
  precise: List<Precise>,     // the junctions' pressures
  linearized: Linearized,
}

pub fn Settled.pressures(self) -> List<F64> { @precise.map(pressure => pressure.rounded) }

fn largest(values: [F64]) -> F64 {
  var size = 0.0
  for value in values { size = max(size, value.abs()) }
  size
}

fn drop_stagnant(edit flows: [F64], scale: F64) {
  for edit flow in flows {
    if flow.abs() <= stagnant_flow * scale { flow = 0.0 }
  }
}

fn drop_idle(edit plant_flows: [F64], scale: F64) {
  for edit flow in plant_flows {
    if -negligible_backflow * scale <= flow <= stagnant_flow * scale { flow = 0.0 }
  }
}

// Says whether each pipe has the pressure drop that its flow gives it. A tiny step doesn't show
// that, since all of a closed valve's steps are tiny.
fn drops_match(network: Network, flows: [F64], pressures: [Precise]) -> Bool {
  every i, pipe in network.pipes {
    drop = pressures[pipe.from].above(pressures[pipe.to])
    drop.is_near(drop_at(pipe, flows[i]), drop_tolerance + relative_drop_tolerance * drop.abs())
  }
}

// Takes Newton steps from a guess. Returns none if they don't converge.
fn Hydraulics.iterate(
  self,
  network: Network,
  draws: [F64],
  take guessed_flows: List<F64>,
  take guessed_potentials: List<Precise>,
) -> Settled? {
  var flows = guessed_flows, potentials = guessed_potentials, pressures = @pressures(potentials)
  for _ in 0..max_steps {
    scale = max(max(largest(flows), math.sum(draws)), 1.0)
    if not scale.is_finite() { return none }
    tolerance = flow_tolerance * scale
    linearized = @linearize(network, flows, scale)
    imbalance = largest(@node_surpluses(network, flows, draws)[1..])

    // Match each pipe's flow to its pressure drop, and then move the pressures to restore balance.
    before = copy flows
    for i, pipe in network.pipes {
      drop = pressures[pipe.from].above(pressures[pipe.to])
      flows[i] += linearized.conductances[i] * (drop - drop_at(pipe, flows[i]))
    }

    for _ in 0..balancing_passes {
      rises = @balance(network, linearized, edit flows, draws)
      for node, rise in rises { potentials[node].add_precise(rise) }
    }

    pressures = @pressures(potentials)
    change = largest(List.filled_by(flows.size, i => flows[i] - before[i]))
    if change <= tolerance and imbalance <= tolerance and drops_match(network, flows, pressures) {
      drop_stagnant(edit flows, scale)
      var all = with_plants(network, flows, draws)
      drop_idle(edit all.sent, scale)
      drop_idle(edit all.received, scale)
      return Settled { flows: all, potentials, precise: pressures, linearized }
    }
  }

  none
}

// `draws` has each building's flow. Returns none if the calculation doesn't converge.
pub fn Hydraulics.settle(self, network: Network, draws: [F64]) -> Settled? {
  @iterate(
    network,
    draws,
    List.filled(network.pipes.size, 0.0),
    List.filled(@plan.node_count(), Precise {}),
  )
}

// Does the same in fewer steps, given the answer for similar draws.
pub fn Hydraulics.resettle(self, network: Network, draws: [F64], nearby: Settled) -> Settled? {
  @iterate(network, draws, nearby.flows.pipes, nearby.potentials)
}

// Returns how all the flows change, to first order, when the buildings' draws change.
pub fn Hydraulics.response(self, network: Network, settled: Settled, draw_changes: [F64]) -> Flows {
  var changes = List.filled(network.pipes.size, 0.0)
  for _ in 0..balancing_passes {
    _ = @balance(network, settled.linearized, edit changes, draw_changes)
  }

  with_plants(network, changes, draw_changes)
}
