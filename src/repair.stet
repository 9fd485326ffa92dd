// Closes pipes for a repair, and leaves out the stretches and plants that this cuts off.
import graph { UnionFind }
import ./diagnosis { Diagnosis }
import ./network { Building, Network, Pipe, Plant }

// Both lists are in the file's order, and both are empty if no pipe was closed.
pub data Closure {
  closed: List<Text> = [],   // pipes
  cut_off: List<Text> = [],  // junctions
}

// The network that's still in service, and what was closed to leave it.
pub data Repair {
  network: Network,
  closure: Closure,
  // whether the file gives any optional setting, even on what's left out
  has_options: Bool = false,
}

// Returns the first of these names that isn't a pipe's.
pub fn unknown_pipe(network: Network, names: [Text]) -> Text? {
  claim (result is none) == every name in names {
    any pipe in network.pipes { pipe.name == name }
  }

  claim if result is some(name) {
    names.has(name) and every pipe in network.pipes { pipe.name != name }
  }

  if names.is_empty() { return none }
  known = Set.of(network.pipes.map(pipe => pipe.name))
  try names.first_where(name => not known.has(name))
}

// For each junction, says whether pipes alone join it to one of the plants' junctions.
fn joined_to_plants(network: Network) -> List<Bool> {
  var pieces = UnionFind.new(), with_plants = Set<Size>()
  for pipe in network.pipes { _ = pieces.union(pipe.from, pipe.to) }
  for plant in network.plants {
    with_plants.extend([pieces.find(plant.supply_junction), pieces.find(plant.return_junction)])
  }

  List.filled_by(network.junctions.size, junction => with_plants.has(pieces.find(junction)))
}

// For each junction, says whether pipes and plants join it to a building that takes heat.
fn joined_to_demand(network: Network) -> List<Bool> {
  var pieces = UnionFind.new(), with_demand = Set<Size>()
  for pipe in network.pipes { _ = pieces.union(pipe.from, pipe.to) }
  for plant in network.plants {
    _ = pieces.union(plant.supply_junction, plant.return_junction)
  }

  for building in network.buildings {
    if building.heat == 0.0 { continue }
    with_demand.extend([
      pieces.find(building.supply_junction),
      pieces.find(building.return_junction),
    ])
  }

  List.filled_by(network.junctions.size, junction => with_demand.has(pieces.find(junction)))
}

// Returns the plants that aren't closed off. One that never had a building to serve stays.
fn plants_in_service(whole: Network, open_pipes: [Pipe]) -> List<Plant> {
  had_demand = joined_to_demand(whole)
  has_demand = joined_to_demand(Network { ..whole, pipes: copy open_pipes })
  whole.plants.filter(
    plant => has_demand[plant.supply_junction] or not had_demand[plant.supply_junction]
  )
}

// A town that leaves a building cold mustn't look solved, so one that takes heat can't be left out.
fn check_buildings(network: Network, is_kept: [Bool]) {
  cold = network.buildings.filter(building => {
    building.heat > 0.0
      and not (is_kept[building.supply_junction] and is_kept[building.return_junction])
  })

  if cold.is_empty() { return }
  fail Diagnosis {
    fault: :disconnected,
    reasons: cold.map(building => "the repair cuts off building {building.name}, which takes heat"),
  }
}

// Says that two buildings differ at most in their junctions' numbers.
spec fn is_same_demand(a: Building, b: Building) -> Bool {
  a.name == b.name
    and identical(a.heat, b.heat)
    and identical(a.return_temperature, b.return_temperature)
    and identical(a.min_drop, b.min_drop)
}

// Takes out the pipes with these names, the plants that they close off, the junctions that are then
// cut off, and whatever is attached to those. A junction that no pipes ever joined to a plant
// stays, for the solver to complain of.
pub fn close(take whole: Network, names: [Text]) -> Repair {
  // With nothing to close, the network is left just as it was.
  claim if names.is_empty() {
    succeeds and identical(result.network, whole) and result.closure == Closure {}
  }

  // A setting anywhere in the file counts.
  claim if succeeds { result.has_options == whole.has_options() }

  // No closed pipe is left to carry water or lose heat.
  claim if succeeds {
    every pipe in result.network.pipes { not names.has(pipe.name) }
  }

  // No building that takes heat is dropped from the town, or asks any less of it.
  claim if succeeds {
    every building in whole.buildings {
      if building.heat > 0.0 {
        any kept in result.network.buildings { is_same_demand(kept, building) }
      }
    }
  }

  has_options = whole.has_options()
  if names.is_empty() {
    return Repair { network: whole, closure: Closure {}, has_options }
  }

  named = Set.of(names)
  pipes = whole.pipes.filter(pipe => not named.has(pipe.name))
  open = Network { ..whole, plants: plants_in_service(whole, pipes), pipes }
  was_joined = joined_to_plants(whole)
  is_joined = joined_to_plants(open)
  is_kept = List.filled_by(is_joined.size, i => is_joined[i] or not was_joined[i])
  check_buildings(open, is_kept)

  closed = whole.pipes.filter(pipe => named.has(pipe.name)).map(pipe => pipe.name)
  var cut_off = List<Text>()
  for junction, name in whole.junctions {
    if not is_kept[junction] { cut_off.push(name) }
  }

  Repair { network: open.keeping(is_kept), closure: Closure { closed, cut_off }, has_options }
}
