// Finds which plants stand idle behind the check valves at their outlets, for given draws.
//
// Each round opens the valves of idle plants that could send water, or else shuts those of plants
// that run backward, and settles the flows again.
import graph { UnionFind }
import ./hydraulics { Hydraulics, Settled }
import ./network { Network }

// The zones that a plant pumps between. A zone is a set of junctions that pipes join.
type Ends { inlet: Size, outlet: Size }

// A plant that holds its return pressure can add or drain any amount of water there, so all those
// junctions count as joined.
fn piped_zones(network: Network) -> List<Ends> {
  var zones = UnionFind.new()
  for pipe in network.pipes { _ = zones.union(pipe.from, pipe.to) }

  outside = network.junctions.size
  for plant in network.plants {
    if plant.pressures is :held(_, _) { _ = zones.union(plant.return_junction, outside) }
  }

  network.plants.map(plant => Ends {
    inlet: zones.find(plant.return_junction),
    outlet: zones.find(plant.supply_junction),
  })
}

// Returns the plants that are idle once this one's valve is shut too.
//
// If this plant alone gives part of the network its pressure, an idle one has to take over the
// water that was going backward through it. Returns none if none of them faces the right way.
fn after_shutting(zones: [Ends], idle: Set<Size>, plant: Size) -> Set<Size>? {
  var shut = copy idle
  shut.add(plant)
  var joined = UnionFind.new()
  for i, ends in zones {
    if not shut.has(i) { _ = joined.union(ends.inlet, ends.outlet) }
  }

  (inlet, outlet) = (joined.find(zones[plant].inlet), joined.find(zones[plant].outlet))
  if inlet == outlet { return shut }

  relief = try zones.find_where(
    ends => joined.find(ends.inlet) == outlet and joined.find(ends.outlet) == inlet
  )
  shut.swap_remove(relief)
  shut
}

// Returns the plants that are to be idle in the next round.
fn next_idle(network: Network, settled: Settled) -> Set<Size> {
  var idle = copy settled.idle_plants()
  idle.retain(plant => settled.overpressure(network.plants[plant]) >= 0.0)
  if idle != settled.idle_plants() or not settled.has_backflow() { return idle }

  zones = piped_zones(network)
  for plant, sent in settled.flows.sent {
    if sent < 0.0 and after_shutting(zones, idle, plant) is some(shut) { idle = shut }
  }

  idle
}

// Moves the valves until no idle plant could send water, and no plant runs backward unless the
// water has nowhere else to go. Returns none if that doesn't converge.
pub fn adjusted(network: Network, take start: Settled) -> Settled? {
  var settled = start, tried = List<Set<Size>>()
  loop {
    idle = next_idle(network, settled)
    if idle == settled.idle_plants() { return settled }
    if tried.has(idle) { return none }

    settled = try Hydraulics.new(network, idle).settle(network, settled.flows.buildings)
    tried.push(idle)
  }
}
