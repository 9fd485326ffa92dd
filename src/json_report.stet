// Writes a solution as JSON, with every digit, for other programs to read.
import format { Flat }
import json { Json }
import ./network { Network }
import ./repair { Closure }
import ./solution { BuildingState, HeatTotals, JunctionState, PipeState, PlantState, Solution }
import ./standings { Standing, WorstPlaced }

data PlantEntry { numbers: Flat<PlantState>, state: Standing? }

// Each part of the network is under its name, in the file's order. A file with no optional settings
// gets neither `worst_placed` nor the plants' `state`. `closed` and `cut_off` come only with
// `--close`.
data Report is Json {
  heat: HeatTotals,
  plants: Map<Text, PlantEntry>,
  buildings: Map<Text, BuildingState>,
  pipes: Map<Text, PipeState>,
  junctions: Map<Text, JunctionState>,
  worst_placed: WorstPlaced??,
  closed: List<Text>?,
  cut_off: List<Text>?,
}

fn by_name<T: Copy + Owned>(names: [Text], states: [T]) -> Map<Text, T> {
  var named = Map<Text, T>()
  for i, name in names { named[name] = states[i] }
  named
}

pub fn document(
  network: Network,
  solution: Solution,
  closure: Closure,
  file_has_options: Bool,
) -> Text {
  has_closed = not closure.closed.is_empty()
  plants = List.filled_by(network.plants.size, i => PlantEntry {
    numbers: Flat(solution.plants[i]),
    state: if file_has_options { standings.of_plant(network, solution, i) } else { none },
  })

  report = Report {
    heat: solution.totals(),
    plants: by_name(network.plants.map(plant => plant.name), plants),
    buildings: by_name(network.buildings.map(building => building.name), solution.buildings),
    pipes: by_name(network.pipes.map(pipe => pipe.name), solution.pipes),
    junctions: by_name(network.junctions, solution.junctions),
    worst_placed: if file_has_options {
      some(standings.worst_placed(network, solution))
    } else {
      none
    },
    closed: if has_closed { closure.closed } else { none },
    cut_off: if has_closed { closure.cut_off } else { none },
  }

  json.pretty(json.encode(report)) + "\n"
}
