// Decides what part the plants' max_heat settings have in a refusal, and words it.
//
// `check_capacity` is asked before any search, and `find` after they've all failed. That has every
// other way to blame a max_heat, in the order in which they win.
import ./audit
import ./bypasses
import ./connectivity
import ./diagnosis { Diagnosis, number }
import ./dispatch
import ./draws { Trial }
import ./heat_caps
import ./laws
import ./network { Network }
import ./searches { max_steps }
import ./shortfalls
import ./solution { Solution }

// Fails if the buildings alone take more heat than the plants can make.
pub fn check_capacity(network: Network) {
  if heat_caps.are_too_small(network, network.plants) {
    fail Diagnosis { fault: :unmet_demand, reasons: [too_little_capacity(network)] }
  }
}

pub type Blame =
  | blameless
  | cause(List<Text>)   // These are the reasons that demand can't be met, in place of the trial's.
  | factor(List<Text>)  // These go before the trial's own reasons.
  | solved(Solution)    // Looking into it turned up a solution after all.

// A step whose name begins with `search` solves a changed network, so it can take as long as the
// refusal has so far. A hopeless network would be no better off without its max_heat settings.
pub fn find(network: Network, refused: Trial, is_hopeless: Bool) -> Blame {
  claim if result is :solved(found) { laws.is_steady_state(network, found) }

  if not network.has_max_heat() { return :blameless }

  cause = search_for_free_output(network, refused)
    else all_at_max_heat(network, refused)
    else unrelieved_plants(network, refused)
    else search_without_bypasses(network, refused)
  if cause is some(reasons) { return :cause(reasons) }

  // The rest only add to a list of buildings that go short.
  if shortfalls.first_flaw(network, refused) is not some(:starved | :short_of_pressure) {
    return :blameless
  }

  at_max_heat = plants_at_max_heat(network, refused)
  if not at_max_heat.is_empty() { return :factor(at_max_heat) }
  if is_hopeless { :blameless } else { search_without_max_heat(network) }
}

fn too_little_capacity(network: Network) -> Text {
  "the plants' max_heat, {number(heat_caps.capacity(network.plants))} kW in all, isn't enough"
}

// Holding a hot plant to its max_heat can leave buildings with cool water, and their flows then say
// nothing of the heat that's needed. So this asks what the plants would make if they were free to.
fn search_for_free_output(network: Network, refused: Trial) -> List<Text>? {
  if refused.heats_every_building() or not heat_caps.capacity(network.plants).is_finite() {
    return none
  }

  free = try draws.search(network.without_max_heat(), max_steps)
  is_too_much = free.heats_every_building()
    and heat_caps.exceeds_capacity(network, free.settled.flows, free.mixed)
  if is_too_much { [too_little_capacity(network)] } else { none }
}

// With a bypass, every plant can be at its max_heat at once. If that's too little, the pressure
// collapses and the buildings draw return water, so their own troubles aren't the cause.
fn all_at_max_heat(network: Network, refused: Trial) -> List<Text>? {
  if any i in 0..network.plants.size { not refused.is_capped(i) } { return none }

  short = shortfalls.buildings_short_of_pressure(network, refused)
  if short.is_empty() { return none }

  var reasons: List<Text> = [too_little_capacity(network)]
  if refused.heats_every_building() { reasons.extend(short) }
  reasons
}

// Names the plants that are over their max_heat, unless the others have too little to spare anyway.
// What they make means nothing until every building has the flow that it needs.
fn unrelieved_plants(network: Network, trial: Trial) -> List<Text>? {
  overloads = trial.overloads(network)
  if overloads.is_empty() or shortfalls.first_flaw(network, trial) is some(:starved | :unsettled) {
    return none
  }

  if heat_caps.exceeds_capacity(network, trial.settled.flows, trial.mixed) {
    return [too_little_capacity(network)]
  }

  overloads.map((i, factor) => {
    plant = network.plants[i]
    most = plant.max_heat else panic("an overloaded plant has a max_heat")
    "plant {plant.name} would have to make {number((factor - 1.0) * most)} kW more than its max_heat"
  })
}

// A bypass lets a plant keep to its max_heat even if no other can relieve it. The pressure then
// collapses, and buildings draw return water. So this asks whether, with the bypasses shut, the
// plants that were capped would have to make more.
fn search_without_bypasses(network: Network, refused: Trial) -> List<Text>? {
  is_served =
    refused.heats_every_building() and refused.least_spare(network) >= -audit.pressure_tolerance
  if is_served or refused.loads.is_empty() { return none }

  shut = bypasses.removed(network)
  if shut.pipes.size == network.pipes.size { return none }
  connectivity.check(shut) catch _ { return none }

  trial = try dispatch.search(shut, max_steps)
  was_hidden = trial.heats_every_building()
    and trial.overloads(shut).any((plant, _) => refused.loads.has(plant))
  if was_hidden { unrelieved_plants(shut, trial) } else { none }
}

// Names the plants that can make no more, in the file's order.
fn plants_at_max_heat(network: Network, refused: Trial) -> List<Text> {
  overloads = refused.overloads(network)
  var reasons = List<Text>()
  for i, plant in network.plants {
    if plant.max_heat is not none and (refused.is_capped(i) or overloads.has(i)) {
      reasons.push("plant {plant.name} is at its max_heat")
    }
  }

  reasons
}

// A max_heat can be to blame though no plant is at it in the trial that's diagnosed, as when it
// gets a cool plant called on. Only solving the network without them shows that.
fn search_without_max_heat(network: Network) -> Blame {
  claim if result is :solved(found) { laws.is_steady_state(network, found) }

  free = searches.any_solution(network.without_max_heat()) else return :blameless
  if audit.first_breach(network, free) is none { return :solved(free) }

  var reasons = List<Text>()
  for i, plant in network.plants {
    excess = free.plants[i].heat - (plant.max_heat else continue)
    if excess <= 0.0 { continue }
    reasons.push(
      "demand is met with no max_heat, but plant {plant.name} then makes {number(excess)} kW more than its max_heat"
    )
  }

  :factor(reasons)
}
