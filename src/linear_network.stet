// Solves a linear network, in which each link's flow is its conductance times the difference in
// potential between its ends. Node 0 is the reference, whose potential is 0.
//
// Nodes are eliminated one at a time, by replacing a node's links with links among its neighbors.
// That's a sparse Cholesky factorization in which nothing is subtracted, so it stays accurate when
// a stagnant pipe conducts many orders of magnitude better than the pipes around it.
import math
import ./precise { Precise }

// A node that's eliminated earlier, and this node's position among its neighbors.
type Earlier { node: Size, position: Size }

// The part of the work that doesn't depend on the conductances.
pub type Plan {
  order: List<Size>,                // every node but the reference, in order of elimination
  later: List<List<Size>>,          // a node's neighbors when it's eliminated, in that order too
  earlier: List<List<Earlier>>,     // where a node appears in `later`
  links: List<List<(Size, Size)>>,  // a node's links to later nodes, each with its other end
}

// Always eliminates a node with the fewest neighbors, which adds few links. Returns the order, and
// each node's neighbors at its turn.
fn eliminate(node_count: Size, links: [(Size, Size)]) -> (List<Size>, List<List<Size>>) {
  var neighbors = List.filled(node_count, Set<Size>())
  for (a, b) in links {
    if a == b { continue }
    neighbors[a].add(b)
    neighbors[b].add(a)
  }

  var queue = Heap<(Size, Size)>()
  for node in 1..node_count { queue.push((neighbors[node].size, node), (a, b) => a < b) }

  var order = List<Size>(), is_done = List.filled(node_count, false)
  var later = List.filled(node_count, List<Size>())
  while queue.pop((a, b) => a < b) is some((degree, node)) {
    if is_done[node] or degree != neighbors[node].size { continue }  // The entry is out of date.
    is_done[node] = true
    later[node] = replace(edit neighbors[node], Set()).keys()

    // If it has only the neighbors that the last node left it, they're linked to each other
    // already.
    are_linked =
      order.last() is some(last) and later[last].size == degree + 1 and later[last].has(node)
    order.push(node)
    for neighbor in later[node] {
      if neighbor == 0 { continue }
      edit others = neighbors[neighbor]
      others.swap_remove(node)
      if not are_linked {
        for other in later[node] {
          if other != neighbor { others.add(other) }
        }
      }

      queue.push((others.size, neighbor), (a, b) => a < b)
    }
  }

  (order, later)
}

// The links have to join every node to the reference.
pub fn Plan.new(node_count: Size, links: [(Size, Size)]) -> Plan {
  (order, neighbors) = eliminate(node_count, links)
  var turn = List.filled(node_count, order.size)
  for index, node in order { turn[node] = index }

  later = neighbors.map(nodes => nodes.sorted_by(node => turn[node]))
  var earlier = List.filled(node_count, List<Earlier>())
  for node in order {
    for position, neighbor in later[node] { earlier[neighbor].push(Earlier { node, position }) }
  }

  var onward = List.filled(node_count, List<(Size, Size)>())
  for link, (a, b) in links {
    if turn[a] < turn[b] { onward[a].push((link, b)) }
    if turn[b] < turn[a] { onward[b].push((link, a)) }
  }

  Plan { order, later, earlier, links: onward }
}

pub fn Plan.node_count(self) -> Size { @later.size }

// For each node, the conductances to its neighbors when it's eliminated, their total, and the
// neighbor that has the highest.
pub type Factors { conductances: List<List<F64>>, totals: List<F64>, strongest: List<Size> }

// Takes a positive conductance for each link.
pub fn Plan.factor(self, link_conductances: [F64]) -> Factors {
  var conductances = List.filled(@later.size, List<F64>()), totals = List.filled(@later.size, 0.0)
  var place = List.filled(@later.size, Size(0)), strongest = List.filled(@later.size, Size(0))
  for node in @order {
    var own = List.filled(@later[node].size, 0.0)
    for i, other in @later[node] { place[other] = i }
    for (link, other) in @links[node] { own[place[other]] += link_conductances[link] }
    for earlier in @earlier[node] {
      share = conductances[earlier.node][earlier.position] / totals[earlier.node]
      theirs = conductances[earlier.node][earlier.position + 1..]
      neighbors = @later[earlier.node][earlier.position + 1..]

      // Their neighbors are among this node's. Most of the work is where they're all of them.
      if theirs.size == own.size {
        for i in 0..own.size { own[i] += share * theirs[i] }
      } else {
        for i, other in neighbors { own[place[other]] += share * theirs[i] }
      }
    }

    conductances[node] = own
    totals[node] = math.sum(conductances[node])
    position = conductances[node].find_max_by(conductance => conductance)
      else panic("every node is joined to the reference")
    strongest[node] = @later[node][position]
  }

  Factors { conductances, totals, strongest }
}

// Returns the potentials at which the links carry away what's injected at each node. The reference
// takes up whatever is left over.
//
// They're precise because a part that's weakly joined to the rest can have a huge potential, whose
// rounding would hide the differences within that part.
pub fn Plan.potentials(self, factors: Factors, take injected: List<F64>) -> List<Precise> {
  var above_neighbors = injected
  for node in @order {
    above_neighbors[node] /= factors.totals[node]
    for i, other in @later[node] {
      above_neighbors[other] += factors.conductances[node][i] * above_neighbors[node]
    }
  }

  var values = List.filled(@later.size, Precise {})
  for node in reverse @order {
    // Working from a neighbor's potential gives a dead end exactly that potential. A weighted mean
    // would be off by its rounding, which a stagnant pipe's conductance turns into a flow.
    var value = values[factors.strongest[node]], pull = 0.0
    for i, other in @later[node] {
      pull += factors.conductances[node][i] * values[other].above(value)
    }

    value.add(above_neighbors[node] + pull / factors.totals[node])
    values[node] = value
  }

  values
}
