// Finds which plants stand idle behind the check valves at their outlets, for given draws, and
// which fall below their settings because their flows are capped.
//
// Each round frees the idle plants that could send water, and the capped ones that couldn't send so
// much. If there are none, it fixes the flows of plants that run backward or above their caps. Then
// it settles the flows again.
import graph { UnionFind }
import math
import ./hydraulics { Hydraulics, PlantFlows, Settled }
import ./network { Network }

// A pipe that would take more than this to carry some flow is a closed valve, for that flow.
const impossible_drop = 1e12  // kPa

// The zones that a plant pumps between. A zone is a set of junctions that pipes join.
type Ends { inlet: Size, outlet: Size }

// A plant that holds its return pressure can add or drain any amount of water there, so all those
// junctions count as joined.
fn piped_zones(network: Network, flow: F64) -> List<Ends> {
  var zones = UnionFind.new()
  for pipe in network.pipes {
    if pipe.resistance * flow * flow <= impossible_drop { _ = zones.union(pipe.from, pipe.to) }
  }

  outside = network.junctions.size
  for plant in network.plants {
    if plant.pressures is :held(_, _) { _ = zones.union(plant.return_junction, outside) }
  }

  network.plants.map(plant => Ends {
    inlet: zones.find(plant.return_junction),
    outlet: zones.find(plant.supply_junction),
  })
}

fn cap_of(caps: PlantFlows, plant: Size) -> F64 { caps.get(plant) else F64.infinity() }

// A plant that has to send `excess` less than it does, to come to `flow`.
type Cut { plant: Size, flow: F64, excess: F64 }

fn cut_for(settled: Settled, caps: PlantFlows, plant: Size) -> Cut? {
  if settled.fixed_flows().has(plant) { return none }

  sent = settled.flows.sent[plant]
  cap = cap_of(caps, plant)
  if sent < 0.0 or cap == 0.0 { return Cut { plant, flow: 0.0, excess: sent } }
  if sent > cap + settled.stagnant_limit { return Cut { plant, flow: cap, excess: sent - cap } }
  none
}

// Returns the flows that are fixed once this cut is made too.
//
// If its plant alone gives part of the network its pressure, another has to be freed to take over
// the excess. Returns none if none of them can.
fn after_cut(zones: [Ends], caps: PlantFlows, fixed: PlantFlows, cut: Cut) -> PlantFlows? {
  var next = copy fixed
  next[cut.plant] = cut.flow
  var joined = UnionFind.new()
  for i, ends in zones {
    if not next.has(i) { _ = joined.union(ends.inlet, ends.outlet) }
  }

  parts = zones.map(ends => (joined.find(ends.inlet), joined.find(ends.outlet)))
  (inlet, outlet) = parts[cut.plant]
  if inlet == outlet { return next }
  if cut.excess == 0.0 { return none }

  (source, target) = if cut.excess > 0.0 { (inlet, outlet) } else { (outlet, inlet) }
  for i, part in parts {
    flow = fixed.get(i) else continue
    if (part == (source, target) and flow < cap_of(caps, i))
        or (part == (target, source) and flow > 0.0) {
      _ = next.swap_remove(i)
      return next
    }
  }

  none
}

// Says whether a plant's pressure would take it away from its fixed flow, if that were freed.
fn would_move(network: Network, settled: Settled, caps: PlantFlows, plant: Size) -> Bool {
  flow = settled.fixed_flows().get(plant) else return false
  overpressure = settled.overpressure(network.plants[plant])
  (overpressure < 0.0 and flow < cap_of(caps, plant)) or (overpressure > 0.0 and flow > 0.0)
}

// Returns the flows that are to be fixed in the next round. A careful round moves only the first
// plant that it can.
fn next_fixed(
  network: Network,
  settled: Settled,
  caps: PlantFlows,
  is_careful: Bool,
) -> PlantFlows {
  var fixed = copy settled.fixed_flows()
  if not is_careful {
    fixed.retain((plant, _) => not would_move(network, settled, caps, plant))
  }

  if fixed != settled.fixed_flows() { return fixed }

  needed = List.filled_by(network.plants.size, plant => cut_for(settled, caps, plant))
  excesses = needed.filter_map(cut => cut?.excess)
  if excesses.is_empty() and not is_careful { return fixed }

  rerouted = if caps.is_empty() { 0.0 } else { math.sum(excesses.map(excess => excess.abs())) }
  zones = piped_zones(network, rerouted)
  for plant, wanted in needed {
    if would_move(network, settled, caps, plant) { _ = fixed.swap_remove(plant) }
    if wanted is some(cut) and after_cut(zones, caps, fixed, cut) is some(next) { fixed = next }
    if is_careful and fixed != settled.fixed_flows() { break }
  }

  fixed
}

// Moves the valves until no idle plant could send water, and no plant runs backward or above its
// cap unless the water has nowhere else to go. Returns none if that doesn't converge.
pub fn adjusted(network: Network, take start: Settled, caps: PlantFlows = Map()) -> Settled? {
  var settled = start, tried = List<PlantFlows>(), is_careful = false
  loop {
    fixed = next_fixed(network, settled, caps, is_careful)
    if fixed == settled.fixed_flows() { return settled }

    // Moving many plants at once is quicker, but can go around in a circle.
    if tried.has(fixed) {
      if is_careful { return none }
      is_careful = true
      tried.clear()
    }

    settled = try Hydraulics.new(network, fixed).settle(network, settled.flows.buildings)
    tried.push(fixed)
  }
}
