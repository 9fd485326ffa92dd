// Explains why a connected network has no steady state that does its job.
import printf
import ./audit
import ./bypasses
import ./connectivity
import ./diagnosis { Diagnosis }
import ./dispatch
import ./draw_limits
import ./draws { Trial }
import ./heat_caps
import ./network { Building, Network }
import ./solution { Solution }

// A flow of this many times the stagnant limit can still be lost, if parallel pipes share it.
const trickle_factor = 100.0

fn number(value: F64) -> Text { printf.format_double(value, 'g', 6) }

fn arriving_temperature(network: Network, trial: Trial, building: Building) -> F64 {
  network.ground_temperature + trial.mixed.warmths[building.supply_junction]
}

// Fails if a building couldn't take heat from even the hottest water.
pub fn check_temperatures(network: Network) {
  hottest = draw_limits.hottest(network)
  reasons = network.buildings
    .filter(building => building.heat > 0.0 and building.return_temperature >= hottest)
    .map(building => {
      "building {building.name} returns water at {number(building.return_temperature)} °C, but no water is hotter than {number(hottest)} °C"
    })

  if not reasons.is_empty() { fail Diagnosis { fault: :unmet_demand, reasons } }
}

// This is for a network in which not even a first trial could be worked out.
pub fn unsettled_pipes() -> Diagnosis {
  Diagnosis {
    fault: :no_convergence,
    reasons: [
      "the pipes' flows didn't settle. Look for a resistance, heat or pressure that's far too large or small",
    ],
  }
}

fn too_little_capacity(network: Network) -> Text {
  "the plants' max_heat, {number(heat_caps.capacity(network.plants))} kW in all, isn't enough"
}

// Fails if the buildings alone take more heat than the plants can make.
pub fn check_capacity(network: Network) {
  if heat_caps.are_too_small(network, network.plants) {
    fail Diagnosis { fault: :unmet_demand, reasons: [too_little_capacity(network)] }
  }
}

// Names the plants that are over their max_heat, unless the others have too little to spare anyway.
fn overloaded_plants(network: Network, trial: Trial) -> List<Text> {
  overloads = trial.overloads(network)
  if not overloads.is_empty()
      and heat_caps.exceeds_capacity(network, trial.settled.flows, trial.mixed) {
    return [too_little_capacity(network)]
  }

  overloads.map((i, factor) => {
    plant = network.plants[i]
    most = plant.max_heat else panic("an overloaded plant has a max_heat")
    "plant {plant.name} would have to make {number((factor - 1.0) * most)} kW more than its max_heat"
  })
}

// Holding a hot plant to its max_heat can leave buildings with cool water, and their flows then say
// nothing of the heat that's needed. So this asks what the plants would make if they were free to.
pub fn check_free_output(network: Network, refused: Trial, max_steps: Size) {
  if refused.heats_every_building() or not heat_caps.capacity(network.plants).is_finite() { return }

  free = draws.search(network.without_max_heat(), max_steps) else return
  if free.heats_every_building()
      and heat_caps.exceeds_capacity(network, free.settled.flows, free.mixed) {
    fail Diagnosis { fault: :unmet_demand, reasons: [too_little_capacity(network)] }
  }
}

// A bypass lets a plant keep to its max_heat even if no other can relieve it. The pressure then
// collapses, and buildings draw return water. So this asks whether, with the bypasses shut, the
// plants that were capped would have to make more.
pub fn check_without_bypasses(network: Network, refused: Trial, max_steps: Size) {
  is_served =
    refused.heats_every_building() and refused.least_spare(network) >= -audit.pressure_tolerance
  if is_served or refused.loads.is_empty() { return }

  shut = bypasses.removed(network)
  if shut.pipes.size == network.pipes.size { return }
  connectivity.check(shut) catch _ { return }

  trial = dispatch.search(shut, max_steps) else return
  if trial.heats_every_building()
      and trial.overloads(shut).any((plant, _) => refused.loads.has(plant)) {
    fail Diagnosis { fault: :unmet_demand, reasons: overloaded_plants(shut, trial) }
  }
}

// Names the plants that can make no more, in the file's order.
pub fn plants_at_max_heat(network: Network, trial: Trial) -> List<Text> {
  overloads = trial.overloads(network)
  var reasons = List<Text>()
  for i, plant in network.plants {
    if plant.max_heat is not none and (trial.is_capped(i) or overloads.has(i)) {
      reasons.push("plant {plant.name} is at its max_heat")
    }
  }

  reasons
}

// `free` is the network's solution without its max_heat settings.
pub fn plants_above_max_heat(network: Network, free: Solution) -> List<Text> {
  var reasons = List<Text>()
  for i, plant in network.plants {
    excess = free.plants[i].heat - (plant.max_heat else continue)
    if excess <= 0.0 { continue }
    reasons.push(
      "demand is met with no max_heat, but plant {plant.name} then makes {number(excess)} kW more than its max_heat"
    )
  }

  reasons
}

fn starved_buildings(network: Network, trial: Trial) -> List<Text> {
  var reasons = List<Text>()
  for i, building in network.buildings {
    if not trial.intakes[i].is_starved { continue }
    flow = number(trial.settled.flows.buildings[i])
    arriving = number(arriving_temperature(network, trial, building))
    reasons.push(
      "building {building.name} can't get {number(building.heat)} kW: even at {flow} kg/s, its water would arrive at {arriving} °C, and it returns water at {number(building.return_temperature)} °C"
    )
  }

  reasons
}

// Lists the worst first. A lack that the audit would allow is no reason to refuse a network.
fn buildings_short_of_pressure(network: Network, trial: Trial) -> List<Text> {
  trial.short_of_pressure(network, audit.pressure_tolerance).map(shortage => {
    building = network.buildings[shortage.building]
    flow = number(trial.settled.flows.buildings[shortage.building])
    lack = if (building.min_drop else 0.0) > 0.0 {
      "would then be {number(shortage.lack)} kPa short of its min_drop"
    } else {
      "its supply would then be {number(shortage.lack)} kPa below its return"
    }

    "building {building.name} needs {flow} kg/s, but {lack}"
  })
}

fn backward_plants(network: Network, trial: Trial) -> List<Text> {
  flows = trial.settled.flows
  var reasons = List<Text>()
  for i, plant in network.plants {
    if flows.sent[i] < 0.0 {
      reasons.push(
        "{number(-flows.sent[i])} kg/s would be pushed into plant {plant.name} at its supply junction"
      )
    } else if flows.received[i] < 0.0 {
      reasons.push(
        "{number(-flows.received[i])} kg/s would be drawn out of plant {plant.name} at its return junction"
      )
    }
  }

  reasons
}

// Finds the buildings that can't settle because their pipes count as stagnant at the flow that they
// need. The search stops on either side of that limit, so a building's last flow may be above it.
fn tiny_buildings(network: Network, trial: Trial) -> List<Text> {
  stagnant = trial.settled.stagnant_limit
  trickling = List.filled_by(network.buildings.size, i => i).filter(i => {
    arriving = trial.mixed.inflows[network.buildings[i].supply_junction]
    flow = trial.settled.flows.buildings[i]
    has_underflowed = flow < F64.smallest_normal()
    not trial.intakes[i].is_settled()
      and (max(arriving, flow) <= trickle_factor * stagnant or has_underflowed)
  })

  // One such building holds up the whole search, so a larger one may only be waiting for it.
  limits = draw_limits.limits(network)
  tiniest = trickling.filter(i => limits[i].least <= stagnant)
  blamed = if tiniest.is_empty() { trickling } else { tiniest }
  blamed.map(i => {
    "building {network.buildings[i].name} takes too little heat to solve for. Give it heat=0"
  })
}

// Names the building that's furthest from its answer.
fn furthest_building(network: Network, trial: Trial) -> Text {
  worst = trial.intakes.find_max_by(intake => if intake.is_settled() {
    -1.0
  } else {
    intake.excess.abs()
  }) else panic("a trial that isn't settled has a building")

  building = network.buildings[worst]
  flow = number(trial.settled.flows.buildings[worst])
  arriving = number(arriving_temperature(network, trial, building))
  needed = number(building.return_temperature + trial.intakes[worst].cooling)
  "when the search stopped, building {building.name} drew {flow} kg/s at {arriving} °C, but that flow gives its heat at {needed} °C"
}

// Names the plant that should be following demand, if it leaves every building pressure to spare.
fn eager_plant(network: Network, trial: Trial) -> Text? {
  order = network.calling_order()
  last = try order.last_where(plant => trial.settled.flows.sent[plant] > 0.0)
  spare = trial.least_spare(network)
  if spare <= audit.pressure_tolerance { return none }
  "plant {network.plants[last].name} can't follow demand: it leaves {number(spare)} kPa to spare, and no lower lift was found to work"
}

// Fails unless the search ended in a state that's settled, and that a real network could be in.
pub fn check_outcome(network: Network, trial: Trial) {
  starved = starved_buildings(network, trial)
  short = buildings_short_of_pressure(network, trial)

  // With a bypass, every plant can be at its max_heat at once. If that's too little, the pressure
  // collapses and the buildings draw return water, so their own troubles aren't the cause.
  is_all_capped = every i in 0..network.plants.size { trial.is_capped(i) }
  if is_all_capped and not short.is_empty() {
    var reasons: List<Text> = [too_little_capacity(network)]
    if starved.is_empty() and trial.is_settled() { reasons.extend(short) }
    fail Diagnosis { fault: :unmet_demand, reasons }
  }

  // A starved building draws an impossible flow, so the state of the rest means nothing, and may
  // not even have settled.
  if not starved.is_empty() { fail Diagnosis { fault: :unmet_demand, reasons: starved } }

  if not trial.intakes.all(intake => intake.is_settled()) {
    tiny = tiny_buildings(network, trial)
    if not tiny.is_empty() { fail Diagnosis { fault: :no_convergence, reasons: tiny } }
    fail Diagnosis { fault: :no_convergence, reasons: [furthest_building(network, trial)] }
  }

  overloaded = overloaded_plants(network, trial)
  if not overloaded.is_empty() { fail Diagnosis { fault: :unmet_demand, reasons: overloaded } }

  backward = backward_plants(network, trial)
  if not short.is_empty() {
    fail Diagnosis { fault: :unmet_demand, reasons: short + backward }
  }

  if not backward.is_empty() { fail Diagnosis { fault: :backward_plant, reasons: backward } }
  if eager_plant(network, trial) is some(reason) {
    fail Diagnosis { fault: :no_convergence, reasons: [reason] }
  }
}
