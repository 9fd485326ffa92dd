import ./helpers { with_plant }
import ./planned_town { planned_town }
import ./solver

test "every number reads back to the last digit, under its own part's name" {
  network = planned_town(each(0..20), 0.1).network
  solution = solver.solve(network)
  printed = json.decode<Report>(document(network, solution, Closure {}, file_has_options: false))
  expect printed.heat == solution.totals()
  expect printed.junctions.keys() == network.junctions
  expect printed.junctions.values() == solution.junctions
  expect printed.pipes.keys() == network.pipes.map(pipe => pipe.name)
  expect printed.pipes.values() == solution.pipes
  expect printed.plants.keys() == network.plants.map(plant => plant.name)
  expect printed.plants.values().map(plant => plant.numbers.value) == solution.plants
  expect printed.buildings.keys() == network.buildings.map(building => building.name)
  expect printed.buildings.values() == solution.buildings
}

fn document_for(school: Str) -> Text {
  network = with_plant("building school supply=s0 return=r0 return_temperature=40 {school}")
  printed = document(network, solver.solve(network), Closure {}, network.has_optional_settings())
  printed.words().list().join("")
}

test "the worst placed is given, or null, only if the file has an optional setting" {
  expect document_for("heat=400 min_drop=70.5")
    .contains(`"worst_placed":{"building":"school","spare":329.5}`)
  expect document_for("heat=0 min_drop=0").contains(`"worst_placed":null`)
  expect not document_for("heat=400").contains("worst_placed")
}

test "each plant's state is given only if the file has an optional setting" {
  numbers = `"works":{"sent":2,"received":2,"heat":400,"drained_heat":0`
  expect document_for("heat=400 min_drop=0").contains(numbers + `,"state":"holding"}`)
  expect document_for("heat=400").contains(numbers + "}")
}
