// Takes the dead ends out of a network, and puts them back into its solution.
//
// A dead end is a part of any shape that hangs from one junction, and has no plant and no building
// that takes heat. No water can flow there, so all of it has that junction's pressure.
import graph { Graph }
import ./network { Junction, Network, places_among }
import ./solution { BuildingState, JunctionState, PipeState, Solution }

// For each junction, returns the one that its dead end hangs from, or itself if it's in none.
//
// Every route into a dead end passes through that junction, which therefore dominates it.
fn anchors(network: Network) -> List<Junction> {
  source = network.junctions.size  // This leads to wherever water can enter or leave the pipes.
  var routes = List.filled(source + 1, List<Int>())
  for pipe in network.pipes {
    routes[pipe.from].push(pipe.to)
    routes[pipe.to].push(pipe.from)
  }

  for plant in network.plants {
    routes[source].extend([plant.supply_junction, plant.return_junction])
  }

  for building in network.buildings {
    if building.heat == 0.0 { continue }
    routes[source].extend([building.supply_junction, building.return_junction])
  }

  tree = Graph.of_lists(routes).dominators(source).tree
  var found = List.filled_by(source, junction => Size(junction))
  var waiting = copy tree.successors(source)
  while waiting.pop() is some(junction) {
    for beyond in tree.successors(junction) {
      found[beyond] = found[junction]
      waiting.push(beyond)
    }
  }

  found
}

// A network without its dead ends. What's left is in the same order.
pub type Trimmed {
  pub readonly network: Network,
  is_kept: List<Bool>,     // for each junction of the whole network
  places: List<Junction>,  // where that junction is now, or else the one that it hung from
}

pub fn trim(whole: Network) -> Trimmed {
  hung_from = anchors(whole)
  is_kept = List.filled_by(hung_from.size, junction => hung_from[junction] == junction)
  kept_before = places_among(is_kept)
  places = hung_from.map(anchor => kept_before[anchor])
  Trimmed { network: whole.keeping(is_kept), is_kept, places }
}

// Turns a solution for the trimmed network into one for the whole.
pub fn Trimmed.restore(self, whole: Network, solution: Solution) -> Solution {
  ground = whole.ground_temperature
  junctions = List.filled_by(@places.size, junction => {
    state = solution.junctions[@places[junction]]
    if @is_kept[junction] { return state }
    JunctionState { pressure: state.pressure, temperature: ground, is_stagnant: true }
  })

  pipes = spread_out(
    solution.pipes,
    whole.pipes.map(pipe => @is_kept[pipe.from] and @is_kept[pipe.to]),
    PipeState.stagnant(0.0, ground),
  )
  buildings = spread_out(
    solution.buildings,
    whole.buildings.map(building => {
      @is_kept[building.supply_junction] and @is_kept[building.return_junction]
    }),
    BuildingState { flow: 0.0, heat: 0.0 },
  )
  Solution { junctions, pipes, plants: solution.plants, buildings }
}

// Gives each part that was kept the next of the states, and every other part `dead`.
fn spread_out<T: Plain>(states: [T], is_kept: [Bool], dead: T) -> List<T> {
  var all = List.filled(is_kept.size, dead), next = 0
  for i in 0..all.size {
    if not is_kept[i] { continue }
    all[i] = states[next]
    next += 1
  }

  all
}
