// Closes pipes for a repair, and leaves out the stretches and plants that this cuts off.
import graph { UnionFind }
import ./diagnosis { Diagnosis }
import ./network { Building, Network, Pipe, Plant }

// Both lists are in the file's order, and both are empty if no pipe was closed.
pub data Closure {
  closed: List<Text> = [],   // pipes
  cut_off: List<Text> = [],  // junctions
}

// The network that's still in service, and what was closed to leave it.
pub data Repair { network: Network, closure: Closure }

// Returns the first of these names that isn't a pipe's.
pub fn unknown_pipe(network: Network, names: [Text]) -> Text? {
  claim (result is none) == every name in names {
    any pipe in network.pipes { pipe.name == name }
  }

  claim if result is some(name) {
    names.has(name) and every pipe in network.pipes { pipe.name != name }
  }

  if names.is_empty() { return none }
  known = Set.of(network.pipes.map(pipe => pipe.name))
  try names.first_where(name => not known.has(name))
}

// For each junction, says whether pipes alone join it to one of the plants' junctions.
fn joined_to_plants(network: Network) -> List<Bool> {
  var pieces = UnionFind.new(), with_plants = Set<Size>()
  for pipe in network.pipes { _ = pieces.union(pipe.from, pipe.to) }
  for plant in network.plants {
    with_plants.extend([pieces.find(plant.supply_junction), pieces.find(plant.return_junction)])
  }

  List.filled_by(network.junctions.size, junction => with_plants.has(pieces.find(junction)))
}

// Says that a route goes from junction to junction by these pipes and the network's plants, either
// way, and ends at a building that takes heat.
spec fn leads_to_demand(network: Network, pipes: [Pipe], route: [Size]) -> Bool {
  decreases route.size

  at = route.first() else return false
  next = route.get(1) else return network.buildings.any(building => {
    building.heat > 0.0 and (building.supply_junction == at or building.return_junction == at)
  })

  is_linked = pipes.any(
    pipe => (pipe.from, pipe.to) == (at, next) or (pipe.from, pipe.to) == (next, at)
  )
    or network.plants.any(plant => {
      (plant.supply_junction, plant.return_junction) == (at, next)
        or (plant.supply_junction, plant.return_junction) == (next, at)
    })

  is_linked and leads_to_demand(network, pipes, route[1..])
}

spec fn shares_pieces(network: Network, pipes: [Pipe], pieces: UnionFind) -> Bool {
  every pipe in pipes {
    pieces.smallest_in_set(pipe.from) == pieces.smallest_in_set(pipe.to)
  }
    and every plant in network.plants {
      pieces.smallest_in_set(plant.supply_junction) == pieces.smallest_in_set(plant.return_junction)
    }
}

proof fn routes_stay_in_a_piece(network: Network, pipes: [Pipe], pieces: UnionFind, route: [Size]) {
  require shares_pieces(network, pipes, pieces), leads_to_demand(network, pipes, route)
  decreases route.size

  claim any building in network.buildings {
    building.heat > 0.0
      and (pieces.smallest_in_set(building.supply_junction) == pieces.smallest_in_set(route[0])
        or pieces.smallest_in_set(building.return_junction) == pieces.smallest_in_set(route[0]))
  }

  if route.size > 1 { routes_stay_in_a_piece(network, pipes, pieces, route[1..]) }
}

// For each junction, says whether these pipes and the plants join it to a building that takes heat.
fn joined_to_demand(network: Network, pipes: [Pipe]) -> List<Bool> {
  claim result.size == network.junctions.size
  claim every route: List<Size> {
    if leads_to_demand(network, pipes, route) and route[0] < result.size { result[route[0]] }
  }

  var pieces = UnionFind.new()
  for i, pipe in pipes {
    invariant every done in pipes[..i] {
      pieces.smallest_in_set(done.from) == pieces.smallest_in_set(done.to)
    }

    _ = pieces.union(pipe.from, pipe.to)
  }

  for plant in network.plants {
    invariant every done in pipes {
      pieces.smallest_in_set(done.from) == pieces.smallest_in_set(done.to)
    }

    _ = pieces.union(plant.supply_junction, plant.return_junction)
  }

  labels = pieces.labels(network.junctions.size)
  heated = network.buildings.filter(building => building.heat > 0.0)
  supplied = Set.of(heated.map(building => labels[building.supply_junction]))
  returned = Set.of(heated.map(building => labels[building.return_junction]))
  joined = labels.map(label => supplied.has(label) or returned.has(label))
  prove every route: List<Size> {
    if leads_to_demand(network, pipes, route) and route[0] < joined.size { joined[route[0]] }
  } by {
    routes_stay_in_a_piece(network, pipes, pieces, route)
  }

  joined
}

// Returns the plants that aren't closed off. One that never had a building to serve stays.
fn plants_in_service(whole: Network, open_pipes: [Pipe]) -> List<Plant> {
  had_demand = joined_to_demand(whole, whole.pipes)
  has_demand = joined_to_demand(whole, open_pipes)
  whole.plants.filter(plant => {
    has_demand[plant.supply_junction] or not had_demand[plant.supply_junction]
  })
}

// A town that leaves a building cold mustn't look solved, so one that takes heat can't be left out.
fn check_buildings(network: Network, is_kept: [Bool]) {
  cold = network.buildings.filter(building => {
    building.heat > 0.0
      and not (is_kept[building.supply_junction] and is_kept[building.return_junction])
  })

  if cold.is_empty() { return }
  fail Diagnosis {
    fault: :disconnected,
    reasons: cold.map(building => "the repair cuts off building {building.name}, which takes heat"),
  }
}

// Says that two buildings differ at most in their junctions' numbers.
spec fn is_same_demand(a: Building, b: Building) -> Bool {
  a.name == b.name
    and identical(a.heat, b.heat)
    and identical(a.return_temperature, b.return_temperature)
    and identical(a.min_drop, b.min_drop)
}

// Takes out the pipes with these names, the plants that they close off, the junctions that are then
// cut off, and whatever is attached to those. A junction that no pipes ever joined to a plant
// stays, for the solver to complain of.
pub fn close(take whole: Network, names: [Text]) -> Repair {
  // With nothing to close, the network is left just as it was.
  claim if names.is_empty() {
    succeeds and identical(result.network, whole) and result.closure == Closure {}
  }

  // No closed pipe is left to carry water or lose heat.
  claim if succeeds {
    every pipe in result.network.pipes { not names.has(pipe.name) }
  }

  // No building that takes heat is dropped from the town, or asks any less of it.
  claim if succeeds {
    every building in whole.buildings {
      if building.heat > 0.0 {
        any kept in result.network.buildings { is_same_demand(kept, building) }
      }
    }
  }

  // Nor is any plant from which open pipes and plants still lead to such a building.
  claim if succeeds {
    every plant in whole.plants {
      every route: List<Size> {
        if leads_to_demand(whole, whole.pipes.filter(pipe => not names.has(pipe.name)), route)
            and route[0] == plant.supply_junction {
          any kept in result.network.plants { kept.name == plant.name }
        }
      }
    }
  }

  if names.is_empty() { return Repair { network: whole, closure: Closure {} } }

  named = Set.of(names)
  pipes = whole.pipes.filter(pipe => not named.has(pipe.name))
  open = Network { ..whole, plants: plants_in_service(whole, pipes), pipes }
  was_joined = joined_to_plants(whole)
  is_joined = joined_to_plants(open)
  is_kept = List.filled_by(is_joined.size, i => is_joined[i] or not was_joined[i])
  check_buildings(open, is_kept)

  closed = whole.pipes.filter(pipe => named.has(pipe.name)).map(pipe => pipe.name)
  var cut_off = List<Text>()
  for junction, name in whole.junctions {
    if not is_kept[junction] { cut_off.push(name) }
  }

  Repair { network: open.keeping(is_kept), closure: Closure { closed, cut_off } }
}
