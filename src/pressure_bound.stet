// Shows how much pressure some buildings need in any steady state, so that there's no search for a
// state that can't exist.
//
// Their water goes downhill from a plant to a plant, so it can't lose more than the plants' span of
// pressure. It loses least, on average, if they draw their least flows, no other building draws
// any, and it may come from any plant and go back to any. If even that's more than the span,
// nothing can serve them, whatever the temperatures and however the plants are run.
import math
import ./bypasses
import ./connectivity
import ./draw_limits
import ./draws { Trial }
import ./hydraulics { Hydraulics }
import ./network { Network, Plant }

// This leaves room for the audit's tolerances, and for rounding.
const margin = 0.99

// Holds all the plants' junctions at a pressure of 0. A pipe beside a building that takes heat is
// left out: water can only go through it the way that it goes through the building.
fn leveled(network: Network) -> Network {
  var beside = Set<(Size, Size)>()
  for building in network.buildings {
    if building.heat == 0.0 { continue }
    beside.add((building.supply_junction, building.return_junction))
    beside.add((building.return_junction, building.supply_junction))
  }

  Network {
    ..network,
    pipes: network.pipes.filter(pipe => not beside.has((pipe.from, pipe.to))),
    plants: network.plants.map(plant => Plant { ..plant, pressures: :held(0.0, 0.0) }),
  }
}

// Returns the least that the water of buildings that draw `flows` could lose on average, counting
// their min_drop.
fn least_loss(level: Network, hydraulics: Hydraulics, flows: [F64]) -> F64? {
  pressures = (try hydraulics.settle(level, flows)).pressures()
  losses = level.buildings.map(building => {
    if building.heat == 0.0 { return 0.0 }
    pressures[building.return_junction] - pressures[building.supply_junction]
  })

  // Water might find a shorter way through another building. More flow adds to the loss of what
  // flows already, three times its own in all, so this is the most that such ways could save.
  shortcuts = 3.0 * math.sum(losses.map(loss => max(-loss, 0.0)))
  needs = List.filled_by(flows.size, i => losses[i] + (level.buildings[i].min_drop else 0.0))
  math.dot(flows, needs) / math.sum(flows) - shortcuts
}

// Tries the suspects together, and then the first quarter of them, for as long as that shows more.
// They have to take heat.
fn bound_from(network: Network, suspects: [Size]) -> F64 {
  level = leveled(network)
  connectivity.check(level) catch _ { return 0.0 }

  hydraulics = Hydraulics.new(level)
  limits = draw_limits.limits(network)
  var found = 0.0, count = suspects.size
  while count > 0 {
    var flows = List.filled(network.buildings.size, 0.0)
    for i in suspects[..count] { flows[i] = limits[i].least }
    loss = least_loss(level, hydraulics, flows) else break
    if not loss > found { break }
    found = loss
    count = if count > 1 { count.ceil_div(4) } else { 0 }
  }

  margin * found
}

// Returns a span that's too little for any steady state, or 0 if it shows none. The buildings that
// lack pressure in `trial` are the suspects.
//
// That can cost as much as a search, so it's only done where a refusal is slowest. With a bypass,
// return water reaches those buildings and makes every search long, and a max_heat doubles them.
pub fn too_little_span(network: Network, trial: Trial) -> F64 {
  // The bound holds whichever buildings are tried, so a suspect needs no tolerance.
  suspects = trial.short_of_pressure(network, tolerance: 0.0).map(shortage => shortage.building)
  if suspects.is_empty() or (bypasses.find(network).is_empty() and not network.has_max_heat()) {
    return 0.0
  }

  bound_from(network, suspects)
}
