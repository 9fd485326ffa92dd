// Finds the flows and pressures that result when each building draws a given flow.
//
// This is Newton's method on all the pipes' flows and junctions' pressures at once, known as the
// global gradient algorithm. Each step treats the pipes as a linear network. It solves for
// corrections, so a flow stays accurate even if its pressure drop is lost in a pressure's rounding.
import math
import ./linear_network { Factors, Plan }
import ./network { Network }

const max_steps = 200

// A nearly stagnant pipe's huge conductance magnifies the rounding in a pass, which the next
// removes.
const balancing_passes = 3

// These are fractions of the buildings' total flow, the largest pipe's or 1 kg/s, whichever is
// most.
const flow_tolerance = 1e-12
const stagnant_flow = 1e-11

// A pipe's pressure drop may be off by this many kPa, which is a tenth of what the audit allows,
// and by this fraction of itself, for the enormous drops that a search can pass through.
const drop_tolerance = 1e-7
const relative_drop_tolerance = 1e-12

// What's left of the error in the buildings' draws can seem to push an idle plant backward by more
// than a stagnant flow. This much is ignored, which is half of what the audit allows a junction.
const negligible_backflow = 5e-10

// Each list is in the network's order. `sent` and `received` are the plants'.
pub data Flows { pipes: List<F64>, buildings: List<F64>, sent: List<F64>, received: List<F64> }

// A junction's pressure is its offset plus its node's potential. Held junctions all belong to the
// reference node, and the two junctions of a plant with a lift share a node.
pub type Hydraulics { nodes: List<Size>, offsets: List<F64>, plan: Plan }

pub fn Hydraulics.new(network: Network) -> Hydraulics {
  count = network.junctions.size
  var offsets = List.filled(count, 0.0), assigned = Map<Size, Size>(), node_count: Size = 1
  for plant in network.plants {
    var node: Size = 0
    match plant.pressures {
      :held(at_supply, at_return) => {
        offsets[plant.supply_junction] = at_supply
        offsets[plant.return_junction] = at_return
      }
      :lift(lift) => {
        offsets[plant.supply_junction] = lift
        node = node_count
        node_count += 1
      }
    }

    assigned[plant.supply_junction] = node
    assigned[plant.return_junction] = node
  }

  var nodes = List<Size>()
  for junction in 0..count {
    nodes.push(assigned.get(junction) else node_count)
    if not assigned.has(junction) { node_count += 1 }
  }

  links = network.pipes.map(pipe => (nodes[pipe.from], nodes[pipe.to]))
  Hydraulics { nodes, offsets, plan: Plan.new(node_count, links) }
}

// The pipes as a linear network, whose conductances are the slopes of flow against pressure drop.
type Linearized { conductances: List<F64>, factors: Factors }

// A pipe with no flow would conduct infinitely well, so each is taken to have at least
// `least_flow`.
fn Hydraulics.linearize(self, network: Network, flows: [F64], least_flow: F64) -> Linearized {
  conductances = List.filled_by(flows.size, i => {
    0.5 / (network.pipes[i].resistance * max(flows[i].abs(), least_flow))
  })

  Linearized { factors: @plan.factor(conductances), conductances }
}

// Returns the flow that pipes and buildings bring to each junction, less what they take away.
fn surpluses(network: Network, pipe_flows: [F64], draws: [F64]) -> List<F64> {
  var surplus = List.filled(network.junctions.size, 0.0)
  for i, pipe in network.pipes {
    surplus[pipe.from] -= pipe_flows[i]
    surplus[pipe.to] += pipe_flows[i]
  }

  for i, building in network.buildings {
    surplus[building.supply_junction] -= draws[i]
    surplus[building.return_junction] += draws[i]
  }

  surplus
}

fn Hydraulics.node_surpluses(self, network: Network, pipe_flows: [F64], draws: [F64]) -> List<F64> {
  var totals = List.filled(@plan.node_count(), 0.0)
  for junction, surplus in surpluses(network, pipe_flows, draws) {
    totals[@nodes[junction]] += surplus
  }

  totals
}

// Adds the flows that balance every node, and returns the rise in pressure that drives them.
fn Hydraulics.balance(
  self,
  network: Network,
  linearized: Linearized,
  edit flows: [F64],
  draws: [F64],
) -> List<F64> {
  rises = @plan.potentials(linearized.factors, @node_surpluses(network, flows, draws))
  for i, pipe in network.pipes {
    flows[i] += linearized.conductances[i] * (rises[@nodes[pipe.from]] - rises[@nodes[pipe.to]])
  }

  rises
}

// The plants make up the balance at their own junctions.
fn with_plants(network: Network, take pipes: List<F64>, draws: [F64]) -> Flows {
  surplus = surpluses(network, pipes, draws)
  sent = network.plants.map(plant => -surplus[plant.supply_junction])
  received = network.plants.map(plant => {
    if plant.pressures is :lift(_) {
      -surplus[plant.supply_junction]
    } else {
      surplus[plant.return_junction]
    }
  })

  Flows { pipes, buildings: copy draws, sent, received }
}

// A pressure, with what rounding has left out of it. The drop along a wide, slow pipe can be far
// below a plain float's rounding, which would then keep that pipe's flow from settling.
type Pressure { rounded: F64, rest: F64 = 0.0 }

// This is Knuth's two-sum, whose terms mustn't be simplified.
fn Pressure.of_sum(a: F64, b: F64) -> Pressure {
  rounded = a + b
  taken = rounded - a
  Pressure { rounded, rest: (a - (rounded - taken)) + (b - taken) }
}

// The rest is added last, or a huge rise would round it away. Nothing would put that right in a
// plant's lift, which is only kept by raising its two junctions alike.
fn Pressure.raise(edit self, rise: F64) {
  raised = Pressure.of_sum(@rounded, rise)
  self = Pressure.of_sum(raised.rounded, raised.rest + @rest)
}

fn Pressure.above(self, other: Pressure) -> F64 {
  (@rounded - other.rounded) + (@rest - other.rest)
}

// A stagnant pipe's flow is exactly 0 here, and so is an idle plant's.
pub type Settled { pub readonly flows: Flows, precise: List<Pressure>, linearized: Linearized }

pub fn Settled.pressures(self) -> List<F64> { @precise.map(pressure => pressure.rounded) }

fn largest(values: [F64]) -> F64 {
  var size = 0.0
  for value in values { size = max(size, value.abs()) }
  size
}

fn drop_stagnant(edit flows: [F64], scale: F64) {
  for edit flow in flows {
    if flow.abs() <= stagnant_flow * scale { flow = 0.0 }
  }
}

fn drop_idle(edit plant_flows: [F64], scale: F64) {
  for edit flow in plant_flows {
    if -negligible_backflow * scale <= flow <= stagnant_flow * scale { flow = 0.0 }
  }
}

// Says whether each pipe has the pressure drop that its flow gives it, or is stagnant by both
// measures. A tiny step doesn't show that, since all of a closed valve's steps are tiny.
fn drops_match(network: Network, flows: [F64], pressures: [Pressure], scale: F64) -> Bool {
  stagnant = stagnant_flow * scale
  every i, pipe in network.pipes {
    drop = pressures[pipe.from].above(pressures[pipe.to])
    allowed = drop_tolerance + relative_drop_tolerance * drop.abs()
    drop.is_near(pipe.resistance * flows[i] * flows[i].abs(), allowed)
      or (flows[i].abs() <= stagnant and drop.abs() <= pipe.resistance * stagnant * stagnant)
  }
}

// Takes Newton steps from a guess. Returns none if they don't converge.
fn Hydraulics.iterate(
  self,
  network: Network,
  draws: [F64],
  take guessed_flows: List<F64>,
  take guessed_pressures: List<Pressure>,
) -> Settled? {
  var flows = guessed_flows, pressures = guessed_pressures
  for _ in 0..max_steps {
    scale = max(max(largest(flows), math.sum(draws)), 1.0)
    if not scale.is_finite() { return none }
    tolerance = flow_tolerance * scale
    linearized = @linearize(network, flows, if largest(flows) == 0.0 { scale } else { tolerance })
    imbalance = largest(@node_surpluses(network, flows, draws)[1..])

    // Match each pipe's flow to its pressure drop, and then move the pressures to restore balance.
    before = copy flows
    for i, pipe in network.pipes {
      drop = pressures[pipe.from].above(pressures[pipe.to])
      flows[i] += linearized.conductances[i] * (drop - pipe.resistance * flows[i] * flows[i].abs())
    }

    for _ in 0..balancing_passes {
      rises = @balance(network, linearized, edit flows, draws)
      for junction, node in @nodes { pressures[junction].raise(rises[node]) }
    }

    change = largest(List.filled_by(flows.size, i => flows[i] - before[i]))
    if change <= tolerance
        and imbalance <= tolerance
        and drops_match(network, flows, pressures, scale) {
      drop_stagnant(edit flows, scale)
      var all = with_plants(network, flows, draws)
      drop_idle(edit all.sent, scale)
      drop_idle(edit all.received, scale)
      return Settled { flows: all, precise: pressures, linearized }
    }
  }

  none
}

// `draws` has each building's flow. Returns none if the calculation doesn't converge.
pub fn Hydraulics.settle(self, network: Network, draws: [F64]) -> Settled? {
  @iterate(
    network,
    draws,
    List.filled(network.pipes.size, 0.0),
    @offsets.map(offset => Pressure { rounded: offset }),
  )
}

// Does the same in fewer steps, given the answer for similar draws.
pub fn Hydraulics.resettle(self, network: Network, draws: [F64], nearby: Settled) -> Settled? {
  @iterate(network, draws, nearby.flows.pipes, nearby.precise)
}

// Returns how all the flows change, to first order, when the buildings' draws change.
pub fn Hydraulics.response(self, network: Network, settled: Settled, draw_changes: [F64]) -> Flows {
  var changes = List.filled(network.pipes.size, 0.0)
  for _ in 0..balancing_passes {
    _ = @balance(network, settled.linearized, edit changes, draw_changes)
  }

  with_plants(network, changes, draw_changes)
}
