// Lays out a solution as tables, for a person to read.
import unicode { Align }
import ./network { Network }
import ./repair { Closure }
import ./solution { Solution }
import ./standings

// A number that rounds to zero has no minus sign.
fn fixed(value: F64, places: Int) -> Text {
  text = value.to_fixed(places)
  if text.to_float() == 0.0 { text.trim_prefix("-") } else { text }
}

fn flow(value: F64) -> Text { fixed(value, 4) }

fn amount(value: F64) -> Text { fixed(value, 2) }

// The first `name_columns` columns hold names, and the rest hold numbers. An empty table is left
// out.
fn section(headings: [Text], name_columns: Size, rows: [List<Text>]) -> Text {
  if rows.is_empty() { return "" }
  alignments =
    List.filled_by(headings.size, i => if i < name_columns { Align.left } else { Align.right })
  var lines: List<List<Text>> = [copy headings]
  lines.extend(rows)
  "\n" + unicode.format_table(lines, alignments)
}

fn plants(network: Network, solution: Solution) -> Text {
  pressures = solution.pressures()
  rows: List<List<Text>> = List.filled_by(network.plants.size, i => {
    plant = network.plants[i]
    state = solution.plants[i]
    inlet = solution.junctions[plant.return_junction]
    [
      plant.name,
      flow(state.sent),
      flow(state.received),
      amount(plant.real_lift(pressures)),
      amount(plant.temperature),
      amount(inlet.temperature),
      amount(state.heat),
    ]
  })

  section(
    ["Plant", "Sent kg/s", "Received kg/s", "Lift kPa", "Supply °C", "Return °C", "Heat kW"],
    1,
    rows,
  )
}

fn buildings(network: Network, solution: Solution) -> Text {
  rows: List<List<Text>> = List.filled_by(network.buildings.size, i => {
    building = network.buildings[i]
    state = solution.buildings[i]
    inlet = solution.junctions[building.supply_junction]
    drop = inlet.pressure - solution.junctions[building.return_junction].pressure
    [
      building.name,
      flow(state.flow),
      amount(drop),
      amount(inlet.temperature),
      amount(building.return_temperature),
      amount(state.heat),
    ]
  })

  section(["Building", "Flow kg/s", "Drop kPa", "Supply °C", "Return °C", "Heat kW"], 1, rows)
}

fn pipes(network: Network, solution: Solution) -> Text {
  rows: List<List<Text>> = List.filled_by(network.pipes.size, i => {
    pipe = network.pipes[i]
    state = solution.pipes[i]
    [
      pipe.name,
      network.junctions[pipe.from],
      network.junctions[pipe.to],
      flow(state.flow),
      amount(state.pressure_drop),
      amount(state.inlet_temperature),
      amount(state.outlet_temperature),
      amount(state.heat_loss),
      if state.flow == 0.0 { "stagnant" } else { "" },
    ]
  })

  section(["Pipe", "From", "To", "Flow kg/s", "Drop kPa", "In °C", "Out °C", "Loss kW"], 3, rows)
}

fn junctions(network: Network, solution: Solution) -> Text {
  rows: List<List<Text>> = List.filled_by(network.junctions.size, i => {
    state = solution.junctions[i]
    [
      network.junctions[i],
      amount(state.pressure),
      amount(state.temperature),
      if state.is_stagnant { "stagnant" } else { "" },
    ]
  })

  section(["Junction", "Pressure kPa", "Temperature °C"], 1, rows)
}

// Points out each plant that doesn't hold its setting.
fn plant_notes(network: Network, solution: Solution) -> Text {
  pressures = solution.pressures()
  var notes = ""
  for i, plant in network.plants {
    note: Text = match standings.of_plant(network, solution, i) {
      :holding => continue
      :overpowered =>
        "stands idle, overpowered by {amount(standings.overpressure(plant, solution))} kPa"
      :max_heat => "is at its max_heat"
      :following => "follows demand, at a lift of {amount(plant.real_lift(pressures))} kPa"
      :not_needed => "isn't needed"
    }

    notes.add("Plant {plant.name} {note}.\n")
  }

  notes
}

fn worst_placed_note(network: Network, solution: Solution) -> Text {
  worst = standings.worst_placed(network, solution) else return ""
  "Building {worst.building} is worst placed, with {amount(worst.spare)} kPa to spare.\n"
}

// Points out each plant that doesn't get back what it sends, by enough to show in the tables.
fn make_up_notes(network: Network, solution: Solution) -> Text {
  var notes = ""
  for i, plant in network.plants {
    added = solution.plants[i].sent - solution.plants[i].received
    if flow(added) == flow(0.0) { continue }
    action = if added > 0.0 {
      "add {flow(added)} kg/s of make-up water"
    } else {
      "drain {flow(-added)} kg/s"
    }

    notes.add("To hold its pressures, plant {plant.name} has to {action}.\n")
  }

  notes
}

fn summary(solution: Solution) -> Text {
  totals = solution.totals()
  drained = if amount(totals.drained) == amount(0.0) {
    ""
  } else {
    ", {amount(totals.drained)} kW drained"
  }

  "Solved: {amount(totals.produced)} kW produced, {amount(totals.delivered)} kW delivered, {amount(totals.lost)} kW lost from pipes{drained}.\n"
}

fn name_list(label: Str, names: [Text]) -> Text {
  if names.is_empty() { "" } else { "{label}: {names.join(", ")}.\n" }
}

// Only a file that has an optional setting gets a line on the worst placed.
pub fn tables(
  network: Network,
  solution: Solution,
  closure: Closure,
  file_has_options: Bool,
) -> Text {
  summary(solution)
    + name_list("Closed", closure.closed)
    + name_list("Cut off", closure.cut_off)
    + plant_notes(network, solution)
    + (if file_has_options { worst_placed_note(network, solution) } else { "" })
    + make_up_notes(network, solution)
    + plants(network, solution)
    + buildings(network, solution)
    + pipes(network, solution)
    + junctions(network, solution)
}
