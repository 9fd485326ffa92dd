// Writes a solution as JSON, with every digit, for other programs to read.
import json { Json }
import ./network { Network }
import ./solution { BuildingState, HeatTotals, JunctionState, PipeState, PlantState, Solution }
import ./standings { WorstPlaced }

// Each part of the network is under its name, in the file's order.
data Report is Json {
  heat: HeatTotals,
  plants: Map<Text, PlantState>,
  buildings: Map<Text, BuildingState>,
  pipes: Map<Text, PipeState>,
  junctions: Map<Text, JunctionState>,
  worst_placed: WorstPlaced??,  // left out for a file with no optional settings
}

fn by_name<T: Copy + Owned>(names: [Text], states: [T]) -> Map<Text, T> {
  var named = Map<Text, T>()
  for i, name in names { named[name] = states[i] }
  named
}

pub fn document(network: Network, solution: Solution) -> Text {
  report = Report {
    heat: solution.totals(),
    plants: by_name(network.plants.map(plant => plant.name), solution.plants),
    buildings: by_name(network.buildings.map(building => building.name), solution.buildings),
    pipes: by_name(network.pipes.map(pipe => pipe.name), solution.pipes),
    junctions: by_name(network.junctions, solution.junctions),
    worst_placed: if network.has_options() {
      some(standings.worst_placed(network, solution))
    } else {
      none
    },
  }

  json.pretty(json.encode(report)) + "\n"
}
