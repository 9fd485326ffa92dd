// Finds the pipes that join the supply side to the return side, which a file doesn't mark.
import graph { UnionFind }
import ./network { Network }

type Side = supply | back

// Returns the bypasses' names.
//
// The sides spread from the plants and the heated buildings along the widest pipes first, and a
// pipe at which they meet is a bypass.
pub fn find(network: Network) -> Set<Text> {
  var sides: List<Side?> = List.filled(network.junctions.size, none)
  for building in network.buildings {
    if building.heat == 0.0 { continue }
    sides[building.supply_junction] = :supply
    sides[building.return_junction] = :back
  }

  for plant in network.plants {
    sides[plant.supply_junction] = :supply
    sides[plant.return_junction] = :back
  }

  var pieces = UnionFind.new(), found = Set<Text>()
  for pipe in network.pipes.sorted_by(pipe => pipe.resistance) {
    first = sides[pieces.find(pipe.from)]
    second = sides[pieces.find(pipe.to)]
    if first is not none and second is not none and first != second {
      found.add(pipe.name)
      continue
    }

    _ = pieces.union(pipe.from, pipe.to)
    sides[pieces.find(pipe.from)] = first else second
  }

  found
}

// Returns the network without its bypasses. What's left is in the same order.
pub fn removed(network: Network) -> Network {
  found = find(network)
  Network { ..network, pipes: network.pipes.filter(pipe => not found.has(pipe.name)) }
}
