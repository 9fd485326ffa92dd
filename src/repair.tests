import random
import ./helpers { are_near, file_for, random_town, street, with_plant }
import ./network { Plant }
import ./network_file
import ./small_networks { small_network }
import ./solver

test "only a pipe's name can be closed" {
  network = network_file.parse(street)
  expect unknown_pipe(network, []) == none
  expect unknown_pipe(network, ["back", "out", "back"]) == none
  name = each("school", "works", "s1", "Out", "")
  expect unknown_pipe(network, ["out", name, "other"]) == name
}

test "a building that takes heat can't be cut off, on either side" {
  network = network_file.parse(
    street + """
      building empty supply=s1 return=r1 heat=0 return_temperature=40
      building shed supply=s1 return=r1 heat=1e-300 return_temperature=40
      """
  )
  reasons: List<Text> = [
    "the repair cuts off building school, which takes heat",
    "the repair cuts off building shed, which takes heat",
  ]
  expect close(network, [each("out", "back")]) fails diagnosis
    and diagnosis == Diagnosis { fault: :disconnected, reasons }
}

test "a junction that was never joined to a plant isn't cut off" {
  strays = street + "junctions x y\n"
  network = network_file.parse(strays + "pipe stray from=x to=y resistance=1 heat_loss=0")
  expect close(network, ["stray"])
    == Repair { network: network_file.parse(strays), closure: Closure { closed: ["stray"] } }
}

test "a junction that's still joined to either side of any plant isn't cut off" {
  east = """
    junctions s1 r1 near
    plant east supply=s1 return=r1 temperature=80 lift=100
    pipe stub from=near to={each("s1", "r1")} resistance=1 heat_loss=0

    """
  network = with_plant(east + "pipe link from=s0 to=near resistance=1 heat_loss=0")
  expect close(network, ["link"])
    == Repair { network: with_plant(east), closure: Closure { closed: ["link"] } }
}

// A slow, plain model: spreads from some junctions along these links, either way.
fn reached(starts: [Size], links: [(Size, Size)]) -> Set<Size> {
  var found = Set.of(starts)
  for _ in links {
    for (a, b) in links {
      if found.has(a) or found.has(b) { found.extend([a, b]) }
    }
  }

  found
}

fn open_pipes(network: Network, closed: [Text]) -> List<(Size, Size)> {
  network.pipes.filter(pipe => not closed.has(pipe.name)).map(pipe => (pipe.from, pipe.to))
}

// Says whether open pipes and plants join this plant to a building that takes heat.
fn is_joined_to_demand(network: Network, closed: [Text], plant: Plant) -> Bool {
  plants = network.plants.map(other => (other.supply_junction, other.return_junction))
  found = reached([plant.supply_junction], open_pipes(network, closed) + plants)
  network.buildings.any(building => {
    building.heat > 0.0
      and (found.has(building.supply_junction) or found.has(building.return_junction))
  })
}

fn plain_cut_off(network: Network, closed: [Text]) -> List<Text> {
  var all = List<Size>(), closed_off = List<Size>()
  for plant in network.plants {
    ends = [plant.supply_junction, plant.return_junction]
    all.extend(ends)
    if is_joined_to_demand(network, [], plant) and not is_joined_to_demand(network, closed, plant) {
      closed_off.extend(ends)
    }
  }

  open = open_pipes(network, closed)
  lost = reached(all, open_pipes(network, [])).difference(reached(all, open))
  lost.union(reached(closed_off, open)).keys().sorted().map(junction => network.junctions[junction])
}

// Deletes from the network's file, as one would by hand, whatever is closed or cut off.
fn edited_by_hand(network: Network, closed: [Text], cut_off: [Text]) -> Network {
  var file = ""
  for line in file_for(network).lines() {
    words = line.words().list()
    if words[0] == "pipe" and closed.has(words[1]) { continue }
    if words.any(word => word.cut('=').1 is some(value) and cut_off.has(value)) { continue }
    file.add(words.filter(word => not cut_off.has(word)).join(" ") + "\n")
  }

  network_file.parse(file)
}

test "closing pipes in a network of any shape is like editing its file by hand" {
  var whole_count = 0, cut_count = 0, refused_count = 0, closed_off_count = 0
  for seed in 0..4000 {
    whole = small_network(seed)
    var rng = random.new(seed + 4000)
    closed = whole.pipes.map(pipe => pipe.name).filter(_ => rng.chance(0.5))
    var names = closed + closed
    rng.shuffle(edit names)

    cut_off = plain_cut_off(whole, closed)
    edited = edited_by_hand(whole, closed, cut_off)
    cold = whole.buildings.filter(building => {
      building.heat > 0.0 and not edited.buildings.any(kept => kept.name == building.name)
    })

    repair = close(whole, names) catch diagnosis {
      expect not cold.is_empty()
      expect (seed, diagnosis.reasons.size) == (seed, cold.size)
      refused_count += 1
      continue
    }

    expect (seed, cold.size) == (seed, 0)
    expect (seed, repair)
      == (seed, Repair { network: edited, closure: Closure { closed, cut_off } })
    if cut_off.is_empty() { whole_count += 1 } else { cut_count += 1 }
    if edited.plants.size < whole.plants.size { closed_off_count += 1 }
  }

  expect whole_count >= 200 and cut_count >= 200 and refused_count >= 200
  expect closed_off_count >= 50
}

test "a repair keeps every plant that's still joined to a building that takes heat" {
  for seed in 0..4000 {
    whole = small_network(seed)
    var rng = random.new(seed + 8000)
    closed = whole.pipes.map(pipe => pipe.name).filter(_ => rng.chance(0.5))
    rest = (close(whole, closed) catch _ { continue }).network
    for plant in whole.plants {
      if not is_joined_to_demand(whole, closed, plant) { continue }
      expect (seed, rest.plants.any(kept => kept.name == plant.name)) == (seed, true)
    }
  }
}

test "the rest of a town does as it would with a resistance of 1e30 in the closed pipe" {
  var compared = 0
  for seed in 0..100 {
    town = random_town(seed, 1)
    at = seed % town.pipes.size
    rest = (close(town, [town.pipes[at].name]) catch _ { continue }).network
    var shut = copy town
    shut.pipes[at].resistance = 1e30

    closed = solver.solve(rest)
    by_hand = solver.solve(shut)
    expect are_near(closed.buildings.map(b => b.flow), by_hand.buildings.map(b => b.flow), 1e-6)
    expect closed.totals().lost.is_near(by_hand.totals().lost, 1e-4)
    compared += 1
  }

  expect compared >= 50
}
