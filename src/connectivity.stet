// Checks that a network is in one piece, and that its plants decide every junction's pressure.
import graph { UnionFind }
import ./diagnosis { Diagnosis }
import ./network { Network }

// Returns the junctions that share a pressure level, because pipes or a plant's lift join them.
// Buildings don't count, since their valves absorb any difference in pressure.
fn pressure_zones(network: Network) -> UnionFind {
  var zones = UnionFind.new()
  for pipe in network.pipes { _ = zones.union(pipe.from, pipe.to) }
  for plant in network.plants {
    if plant.pressures is :lift(_) {
      _ = zones.union(plant.supply_junction, plant.return_junction)
    }
  }

  zones
}

// Lists the first few names.
fn some_of(kind: Str, names: [Text]) -> Text {
  shown = names.first_items(5)
  rest = if names.size > shown.size { " and {names.size - shown.size} more" } else { "" }
  plural = if names.size > 1 { "s" } else { "" }
  "{kind}{plural} {shown.join(", ")}{rest}"
}

type Island { junctions: List<Text> = [], buildings: List<Text> = [] }

// Describes each zone in which no plant holds a pressure.
fn unheld_zones(network: Network) -> List<Text> {
  var zones = pressure_zones(network), held = Set<Size>()
  for plant in network.plants {
    if plant.pressures is :lift(_) { continue }
    held.extend([zones.find(plant.supply_junction), zones.find(plant.return_junction)])
  }

  var islands = Map<Size, Island>()
  for junction, name in network.junctions {
    zone = zones.find(junction)
    if not held.has(zone) { islands.get_or_insert(zone, Island {}).junctions.push(name) }
  }

  for building in network.buildings {
    for zone in Set.of([
      zones.find(building.supply_junction),
      zones.find(building.return_junction),
    ]) {
      if edit islands.get(zone) is some(island) { island.buildings.push(building.name) }
    }
  }

  islands.map((_, island) => {
    var reason =
      "no pipes join {some_of("junction", island.junctions)} to a plant that holds its pressures"
    if not island.buildings.is_empty() {
      reason.add(", which cuts off {some_of("building", island.buildings)}")
    }

    reason
  })
}

// Describes each plant that nothing joins to the first one.
fn separate_plants(network: Network) -> List<Text> {
  var pieces = pressure_zones(network), reasons = List<Text>()
  for plant in network.plants {
    _ = pieces.union(plant.supply_junction, plant.return_junction)
  }

  for building in network.buildings {
    _ = pieces.union(building.supply_junction, building.return_junction)
  }

  first = network.plants[0]
  for plant in network.plants {
    if pieces.find(plant.supply_junction) != pieces.find(first.supply_junction) {
      reasons.push("nothing joins plant {plant.name} to plant {first.name}")
    }
  }

  reasons
}

pub fn check(network: Network) {
  if network.plants.is_empty() {
    fail Diagnosis { fault: :disconnected, reasons: ["it has no plant"] }
  }

  var reasons = unheld_zones(network)
  if reasons.is_empty() { reasons = separate_plants(network) }
  if not reasons.is_empty() { fail Diagnosis { fault: :disconnected, reasons } }
}
