import ./diagnosis { Fault }
import ./helpers { diagnosis_of, street }
import ./network_file
import ./small_networks { small_network }

fn reasons_for(text: Str) -> List<Text> {
  network = network_file.parse(text)
  check(network) catch diagnosis {
    expect diagnosis.fault == :disconnected
    return diagnosis.reasons
  }

  []
}

expect reasons_for(street).is_empty()
expect reasons_for(street.replace("plant", "#")) == ["it has no plant"]

test "a building needs pipes on both sides" {
  expect reasons_for(street.replace("pipe back", "#")) == [
    "no pipes join junction r1 to a plant that holds its pressures, which cuts off building school",
  ]
  expect reasons_for(street.replace("pipe", "#")).size == 2
}

test "a stray group of junctions is named once" {
  var text = street + "junctions x0 x1 x2 x3 x4 x5 x6\n"
  for i in 0..6 {
    text.add("pipe x{i} from=x{i} to=x{i + 1} resistance=1 heat_loss=0\n")
  }

  expect reasons_for(text)
    == ["no pipes join junctions x0, x1, x2, x3, x4 and 2 more to a plant that holds its pressures"]
}

test "a lift carries a pressure level from one side to the other, but doesn't set one" {
  expect reasons_for(street + "junctions x\nplant east supply=x return=r1 temperature=80 lift=100")
    .is_empty()
  expect reasons_for(street.replace("supply_pressure=600 return_pressure=200", "lift=400")) == [
    "no pipes join junctions s0, s1, r0, r1 to a plant that holds its pressures, which cuts off building school",
  ]
}

test "two networks in one file are disconnected" {
  east = "plant east supply=x return=y temperature=80 supply_pressure=2 return_pressure=1"
  expect reasons_for(street + "junctions x y\n" + east)
    == ["nothing joins plant east to plant works"]
}

// A slow, plain model: spreads from these junctions along the links until nothing more is reached.
pub fn reaches_all(network: Network, starts: [Size], links: [(Size, Size)]) -> Bool {
  var reached = Set.of(starts)
  for _ in network.junctions {
    for (a, b) in links {
      if reached.has(a) or reached.has(b) { reached.extend([a, b]) }
    }
  }

  reached.size == network.junctions.size
}

// README.md's rule: it's in one piece, and every junction's pressure follows from a held one.
pub fn is_connected(network: Network) -> Bool {
  var links = network.pipes.map(pipe => (pipe.from, pipe.to)), held = List<Size>()
  for plant in network.plants {
    if plant.pressures is :lift(_) {
      links.push((plant.supply_junction, plant.return_junction))
    } else {
      held.extend([plant.supply_junction, plant.return_junction])
    }
  }

  all_links = links
    + network.plants.map(plant => (plant.supply_junction, plant.return_junction))
    + network.buildings.map(building => (building.supply_junction, building.return_junction))
  reaches_all(network, held, links) and reaches_all(network, [0], all_links)
}

test "a small network of any shape is called disconnected just when it is, and always converges" {
  set_time_limit(120s)
  var outcomes = Set<Text>()
  for seed in 0..3000 {
    network = small_network(seed)
    fault = diagnosis_of(network)?.fault
    expect (seed, fault == :disconnected) == (seed, not is_connected(network))
    expect (seed, fault) != (seed, some(Fault.no_convergence))
    outcomes.add(fault?.name else "solved")
  }

  expect outcomes.size == 4
}
