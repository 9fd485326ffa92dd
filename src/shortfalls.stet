// Explains why a connected network has no steady state that does its job. What its plants' max_heat
// has to do with that is left to src/max_heat_blame.stet.
import ./audit
import ./diagnosis { Diagnosis, number }
import ./draw_limits
import ./draws { Trial }
import ./network { Building, Network }

// A flow of this many times the stagnant limit can still be lost, if parallel pipes share it.
const trickle_factor = 100.0

fn arriving_temperature(network: Network, trial: Trial, building: Building) -> F64 {
  network.ground_temperature + trial.mixed.warmths[building.supply_junction]
}

// Fails if a building couldn't take heat from even the hottest water.
pub fn check_temperatures(network: Network) {
  hottest = draw_limits.hottest(network)
  reasons = network.buildings
    .filter(building => building.heat > 0.0 and building.return_temperature >= hottest)
    .map(building => {
      "building {building.name} returns water at {number(building.return_temperature)} °C, but no water is hotter than {number(hottest)} °C"
    })

  if not reasons.is_empty() { fail Diagnosis { fault: :unmet_demand, reasons } }
}

// This is for a network in which not even a first trial could be worked out.
pub fn unsettled_pipes() -> Diagnosis {
  Diagnosis {
    fault: :no_convergence,
    reasons: [
      "the pipes' flows didn't settle. Look for a resistance, heat or pressure that's far too large or small",
    ],
  }
}

fn starved_buildings(network: Network, trial: Trial) -> List<Text> {
  var reasons = List<Text>()
  for i, building in network.buildings {
    if not trial.intakes[i].is_starved { continue }
    flow = number(trial.settled.flows.buildings[i])
    arriving = number(arriving_temperature(network, trial, building))
    reasons.push(
      "building {building.name} can't get {number(building.heat)} kW: even at {flow} kg/s, its water would arrive at {arriving} °C, and it returns water at {number(building.return_temperature)} °C"
    )
  }

  reasons
}

// Lists the worst first. A lack that the audit would allow is no reason to refuse a network.
pub fn buildings_short_of_pressure(network: Network, trial: Trial) -> List<Text> {
  trial.short_of_pressure(network, audit.pressure_tolerance).map(shortage => {
    building = network.buildings[shortage.building]
    flow = number(trial.settled.flows.buildings[shortage.building])
    lack = if (building.min_drop else 0.0) > 0.0 {
      "would then be {number(shortage.lack)} kPa short of its min_drop"
    } else {
      "its supply would then be {number(shortage.lack)} kPa below its return"
    }

    "building {building.name} needs {flow} kg/s, but {lack}"
  })
}

fn backward_plants(network: Network, trial: Trial) -> List<Text> {
  flows = trial.settled.flows
  var reasons = List<Text>()
  for i, plant in network.plants {
    if flows.sent[i] < 0.0 {
      reasons.push(
        "{number(-flows.sent[i])} kg/s would be pushed into plant {plant.name} at its supply junction"
      )
    } else if flows.received[i] < 0.0 {
      reasons.push(
        "{number(-flows.received[i])} kg/s would be drawn out of plant {plant.name} at its return junction"
      )
    }
  }

  reasons
}

// Finds the buildings that can't settle because their pipes count as stagnant at the flow that they
// need. The search stops on either side of that limit, so a building's last flow may be above it.
fn tiny_buildings(network: Network, trial: Trial) -> List<Text> {
  stagnant = trial.settled.stagnant_limit
  trickling = List.filled_by(network.buildings.size, i => i).filter(i => {
    arriving = trial.mixed.inflows[network.buildings[i].supply_junction]
    flow = trial.settled.flows.buildings[i]
    has_underflowed = flow < F64.smallest_normal()
    not trial.intakes[i].is_settled()
      and (max(arriving, flow) <= trickle_factor * stagnant or has_underflowed)
  })

  // One such building holds up the whole search, so a larger one may only be waiting for it.
  limits = draw_limits.limits(network)
  tiniest = trickling.filter(i => limits[i].least <= stagnant)
  blamed = if tiniest.is_empty() { trickling } else { tiniest }
  blamed.map(i => {
    "building {network.buildings[i].name} takes too little heat to solve for. Give it heat=0"
  })
}

// Names the building that's furthest from its answer.
fn furthest_building(network: Network, trial: Trial) -> Text {
  worst = trial.intakes.find_max_by(intake => if intake.is_settled() {
    -1.0
  } else {
    intake.excess.abs()
  }) else panic("a trial that isn't settled has a building")

  building = network.buildings[worst]
  flow = number(trial.settled.flows.buildings[worst])
  arriving = number(arriving_temperature(network, trial, building))
  needed = number(building.return_temperature + trial.intakes[worst].cooling)
  "when the search stopped, building {building.name} drew {flow} kg/s at {arriving} °C, but that flow gives its heat at {needed} °C"
}

// Names the plant that should be following demand, if it leaves every building pressure to spare.
fn eager_plant(network: Network, trial: Trial) -> Text? {
  order = network.calling_order()
  last = try order.last_where(plant => trial.settled.flows.sent[plant] > 0.0)
  spare = trial.least_spare(network)
  if spare <= audit.pressure_tolerance { return none }
  "plant {network.plants[last].name} can't follow demand: it leaves {number(spare)} kPa to spare, and no lower lift was found to work"
}

// What can keep a trial from being a state that a real network could be in.
pub type Flaw = starved | unsettled | short_of_pressure | backward | eager

// Returns the flaw that the trial would be diagnosed with.
pub fn first_flaw(network: Network, trial: Trial) -> Flaw? {
  // A starved building draws an impossible flow, so the state of the rest means nothing, and may
  // not even have settled.
  if trial.intakes.any(intake => intake.is_starved) { return :starved }
  if not trial.intakes.all(intake => intake.is_settled()) { return :unsettled }
  if not trial.short_of_pressure(network, audit.pressure_tolerance).is_empty() {
    return :short_of_pressure
  }

  if not backward_plants(network, trial).is_empty() { return :backward }
  if eager_plant(network, trial) is not none { return :eager }
  none
}

// Puts the trial's first flaw into words.
pub fn diagnose(network: Network, trial: Trial) -> Diagnosis? {
  match try first_flaw(network, trial) {
    :starved => Diagnosis { fault: :unmet_demand, reasons: starved_buildings(network, trial) }
    :unsettled => {
      var reasons = tiny_buildings(network, trial)
      if reasons.is_empty() { reasons.push(furthest_building(network, trial)) }
      Diagnosis { fault: :no_convergence, reasons }
    }
    :short_of_pressure => Diagnosis {
      fault: :unmet_demand,
      reasons: buildings_short_of_pressure(network, trial) + backward_plants(network, trial),
    }
    :backward => Diagnosis { fault: :backward_plant, reasons: backward_plants(network, trial) }
    :eager => {
      reason = eager_plant(network, trial) else panic("that's its flaw")
      Diagnosis { fault: :no_convergence, reasons: [reason] }
    }
  }
}
