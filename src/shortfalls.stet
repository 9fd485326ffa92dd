// Explains why a connected network has no steady state that does its job.
import printf
import ./audit
import ./diagnosis { Diagnosis }
import ./draw_limits
import ./draws { Trial }
import ./network { Building, Network }

// A flow of this many times the stagnant limit can still be lost, if parallel pipes share it.
const trickle_factor = 100.0

fn number(value: F64) -> Text { printf.format_double(value, 'g', 6) }

fn arriving_temperature(network: Network, trial: Trial, building: Building) -> F64 {
  network.ground_temperature + trial.mixed.warmths[building.supply_junction]
}

// Fails if a building couldn't take heat from even the hottest water.
pub fn check_temperatures(network: Network) {
  hottest = draw_limits.hottest(network)
  reasons = network.buildings
    .filter(building => building.heat > 0.0 and building.return_temperature >= hottest)
    .map(building => {
      "building {building.name} returns water at {number(building.return_temperature)} °C, but no water is hotter than {number(hottest)} °C"
    })

  if not reasons.is_empty() { fail Diagnosis { fault: :unmet_demand, reasons } }
}

fn starved_buildings(network: Network, trial: Trial) -> List<Text> {
  var reasons = List<Text>()
  for i, building in network.buildings {
    if not trial.intakes[i].is_starved { continue }
    flow = number(trial.settled.flows.buildings[i])
    arriving = number(arriving_temperature(network, trial, building))
    reasons.push(
      "building {building.name} can't get {number(building.heat)} kW: even at {flow} kg/s, its water would arrive at {arriving} °C, and it returns water at {number(building.return_temperature)} °C"
    )
  }

  reasons
}

// Lists the worst first.
fn buildings_short_of_pressure(network: Network, trial: Trial) -> List<Text> {
  pressures = trial.settled.pressures()
  var found = List<(F64, Text)>()
  for i, building in network.buildings {
    short = -building.spare(pressures)
    if building.heat == 0.0 or short <= audit.pressure_tolerance { continue }
    flow = number(trial.settled.flows.buildings[i])
    lack = if (building.min_drop else 0.0) > 0.0 {
      "would then be {number(short)} kPa short of its min_drop"
    } else {
      "its supply would then be {number(short)} kPa below its return"
    }

    found.push((short, "building {building.name} needs {flow} kg/s, but {lack}"))
  }

  found.sorted_by(((short, _)) => -short).map(((_, reason)) => reason)
}

fn backward_plants(network: Network, trial: Trial) -> List<Text> {
  flows = trial.settled.flows
  var reasons = List<Text>()
  for i, plant in network.plants {
    if flows.sent[i] < 0.0 {
      reasons.push(
        "{number(-flows.sent[i])} kg/s would be pushed into plant {plant.name} at its supply junction"
      )
    } else if flows.received[i] < 0.0 {
      reasons.push(
        "{number(-flows.received[i])} kg/s would be drawn out of plant {plant.name} at its return junction"
      )
    }
  }

  reasons
}

// Finds the buildings that can't settle because their pipes count as stagnant at the flow that they
// need. The search stops on either side of that limit, so a building's last flow may be above it.
fn tiny_buildings(network: Network, trial: Trial) -> List<Text> {
  stagnant = trial.settled.stagnant_limit
  trickling = List.filled_by(network.buildings.size, i => i).filter(i => {
    arriving = trial.mixed.inflows[network.buildings[i].supply_junction]
    flow = trial.settled.flows.buildings[i]
    has_underflowed = flow < F64.smallest_normal()
    not trial.intakes[i].is_settled()
      and (max(arriving, flow) <= trickle_factor * stagnant or has_underflowed)
  })

  // One such building holds up the whole search, so a larger one may only be waiting for it.
  limits = draw_limits.limits(network)
  tiniest = trickling.filter(i => limits[i].least <= stagnant)
  blamed = if tiniest.is_empty() { trickling } else { tiniest }
  blamed.map(i => {
    "building {network.buildings[i].name} takes too little heat to solve for. Give it heat=0"
  })
}

// Names the building that's furthest from its answer.
fn furthest_building(network: Network, trial: Trial) -> Text {
  worst = trial.intakes.find_max_by(intake => if intake.is_settled() {
    -1.0
  } else {
    intake.excess.abs()
  }) else panic("a trial that isn't settled has a building")

  building = network.buildings[worst]
  flow = number(trial.settled.flows.buildings[worst])
  arriving = number(arriving_temperature(network, trial, building))
  needed = number(building.return_temperature + trial.intakes[worst].cooling)
  "when the search stopped, building {building.name} drew {flow} kg/s at {arriving} °C, but that flow gives its heat at {needed} °C"
}

// Fails unless the search ended in a state that's settled, and that a real network could be in.
pub fn check_outcome(network: Network, trial: Trial) {
  // A starved building draws an impossible flow, so the state of the rest means nothing, and may
  // not even have settled.
  starved = starved_buildings(network, trial)
  if not starved.is_empty() { fail Diagnosis { fault: :unmet_demand, reasons: starved } }

  if not trial.intakes.all(intake => intake.is_settled()) {
    tiny = tiny_buildings(network, trial)
    if not tiny.is_empty() { fail Diagnosis { fault: :no_convergence, reasons: tiny } }
    fail Diagnosis { fault: :no_convergence, reasons: [furthest_building(network, trial)] }
  }

  short = buildings_short_of_pressure(network, trial)
  backward = backward_plants(network, trial)
  if not short.is_empty() {
    fail Diagnosis { fault: :unmet_demand, reasons: short + backward }
  }

  if not backward.is_empty() { fail Diagnosis { fault: :backward_plant, reasons: backward } }
}
