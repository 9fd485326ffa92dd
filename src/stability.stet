// Tells a steady state that thermostats could hold from one that they'd drift away from.
//
// A cold building's thermostat opens its valve. If that draws in so much cool water that it gets
// less heat, it keeps on opening, and so leaves the state that it was in.
import ./draws { Trial }
import ./network { Network }

// For each building that takes heat, returns how all of their excesses change as its flow grows.
fn effects(network: Network, trial: Trial) -> List<List<F64>> {
  flows = trial.settled.flows
  drawing = List.filled_by(flows.buildings.size, i => i).filter(i => flows.buildings[i] > 0.0)
  drawing.map(opened => {
    var draw_changes = List.filled(flows.buildings.size, 0.0)
    draw_changes[opened] = flows.buildings[opened]
    rises = trial.mixed.response(network, flows, trial.settled.response(network, draw_changes))
    drawing.map(i => {
      own = if i == opened { trial.intakes[i].cooling } else { 0.0 }
      own + rises[network.buildings[i].supply_junction]
    })
  })
}

// Says whether each building gains by opening its valve, while those before it adjust theirs to
// keep their heat. Those gains are the pivots of Gaussian elimination. If they're all positive,
// then valves of suitable speeds hold the state, by the Fisher-Fuller theorem.
//
// The time that this takes grows as the cube of the number of buildings.
pub fn is_stable(network: Network, trial: Trial) -> Bool {
  var rows = effects(network, trial)
  for i in 0..rows.size {
    pivot = copy rows[i]
    if not pivot[i] > 0.0 { return false }
    for edit row in rows[i + 1..] {
      share = row[i] / pivot[i]
      for k in i..row.size { row[k] -= share * pivot[k] }
    }
  }

  true
}
