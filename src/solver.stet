// Solves a network, or says why it can't.
import random
import ./acceptance { accepted, audited }
import ./audit
import ./connectivity
import ./dead_ends
import ./diagnosis { Diagnosis }
import ./dispatch
import ./draw_limits
import ./draws { Trial }
import ./laws
import ./network { Network }
import ./orientation
import ./pressure_bound
import ./shortfalls
import ./solution { Solution }
import ./stability

// Most networks take about ten steps, and the hardest random ones a few hundred.
const max_steps = 2000

// The later searches are for a rare case, so they mustn't hold up a diagnosis for long.
const max_later_steps = 100
const scattered_starts = 64
const max_scattered_parts = 1000  // pipes and buildings

fn usable(network: Network, trial: Trial, must_be_stable: Bool) -> Solution? {
  claim if result is some(found) { laws.is_steady_state(network, found) }

  found = accepted(network, trial) catch _ { return none }
  if must_be_stable and not stability.is_stable(network, trial) { none } else { found }
}

// Says whether a search would go differently with the plants' valves, which also cap their flows.
fn may_need_valves(network: Network, open: Trial) -> Bool {
  open.has_met_backflow or network.has_controls()
}

fn may_use_valves(network: Network, solution: Solution) -> Bool {
  network.has_controls() or solution.plants.any(plant => plant.sent == 0.0)
}

// Makes a later search from these openings, first without check valves, as `working_state` does.
fn state_from(network: Network, openings: [F64], must_be_stable: Bool) -> Solution? {
  claim if result is some(found) { laws.is_steady_state(network, found) }

  if not network.calling_order().is_empty() {
    return usable(network, try dispatch.search(network, max_later_steps, openings), must_be_stable)
  }

  open = try draws.search(network, max_later_steps, openings, has_check_valves: false)
  if usable(network, open, must_be_stable) is some(found) { return found }
  if not may_need_valves(network, open) { return none }

  checked = try draws.search(network, max_later_steps, openings, has_check_valves: true)
  found = try usable(network, checked, must_be_stable)
  if may_use_valves(network, found) { found } else { none }
}

// Under a light load, one building can end up drawing enough to keep the pipes warm for all, and
// run out of pressure, though the network works if the others do that job. Starting again with
// their valves wide open usually finds that state.
fn rival_openings(network: Network, refused: Trial) -> List<F64>? {
  if not refused.may_have_rival(network) { return none }

  pressures = refused.settled.pressures()
  openings = network.buildings.map(building => {
    if pressures[building.supply_junction] >= pressures[building.return_junction] {
      1.0
    } else {
      0.0
    }
  })

  if openings.has(1.0) { openings } else { none }  // Otherwise the search would only repeat itself.
}

// `earlier` is a trial whose rival has been looked for already.
fn rival_state(network: Network, refused: Trial, earlier: Trial? = none) -> Solution? {
  claim if result is some(rival) { laws.is_steady_state(network, rival) }

  openings = try rival_openings(network, refused)
  if earlier is some(other) and rival_openings(network, other) == openings { return none }
  state_from(network, openings, must_be_stable: false)
}

fn is_small(network: Network) -> Bool {
  network.pipes.size + network.buildings.size <= max_scattered_parts
}

// Where hot and cool water meet, a state that works can lie anywhere between those two starts, so
// this tries many more. They're the same on every run. A search from such a start can also land on
// a state that no real network would stay in, and that's no reason to withhold a diagnosis.
fn scattered_state(network: Network) -> Solution? {
  claim if result is some(found) { laws.is_steady_state(network, found) }

  if not is_small(network) { return none }

  // Each priority adds a search to every start.
  starts = scattered_starts.ceil_div(1 + network.calling_order().size)
  var rng = random.new(0)
  for _ in 0..starts {
    openings = List.filled_by(network.buildings.size, _ => rng.float())
    if state_from(network, openings, must_be_stable: true) is some(found) { return found }
  }

  none
}

fn later_state(network: Network, refused: Trial, earlier: Trial? = none) -> Solution? {
  claim if result is some(found) { laws.is_steady_state(network, found) }

  rival_state(network, refused, earlier) else scattered_state(network)
}

fn started(found: Trial?) -> Trial {
  found else fail Diagnosis {
    fault: :no_convergence,
    reasons: [
      "the pipes' flows didn't settle. Look for a resistance, heat or pressure that's far too large or small",
    ],
  }
}

fn start_of(network: Network) -> Trial {
  started(draws.search(network, 0, has_check_valves: false))
}

fn gentler_state(network: Network) -> Solution? {
  claim if result is some(found) { laws.is_steady_state(network, found) }

  usable(network, try dispatch.search_below_settings(network), must_be_stable: false)
}

// Brings out any part that the plants' max_heat has in a refusal.
fn with_max_heat(network: Network, refused: Trial, diagnosis: Diagnosis) -> Diagnosis {
  shortfalls.check_free_output(network, refused, max_steps) catch cause { return cause }
  if diagnosis.mentions_max_heat() { return diagnosis }

  shortfalls.check_without_bypasses(network, refused, max_steps) catch cause { return cause }
  if diagnosis.fault != :unmet_demand { return diagnosis }
  diagnosis.after(shortfalls.plants_at_max_heat(network, refused))
}

fn state_with_check_valves(network: Network, checked: Trial?) -> Solution {
  claim if succeeds { laws.is_steady_state(network, result) }

  trial = started(checked)
  accepted(network, trial) catch diagnosis {
    if (gentler_state(network) else rival_state(network, trial)) is some(found) { return found }
    fail with_max_heat(network, trial, diagnosis)
  }
}

// Returns the first search's state if it works, or else a later one's.
//
// That search, `open`, ignores the check valves. One that shuts for a few steps can steer a search
// to another steady state, and a valve that ends up open mustn't change a network's answer. So they
// come in only if the search fails after meeting backflow, and a state in which they all end up
// open is the last resort. With a max_heat, they come in after any failure.
fn working_state(network: Network, open: Trial) -> Solution {
  claim if succeeds { laws.is_steady_state(network, result) }

  // `open` runs every plant, and the audit can't tell whether fewer would have done.
  if not network.calling_order().is_empty() {
    checked = dispatch.search(network, max_steps)
    return state_with_check_valves(network, checked) catch diagnosis {
      later_state(network, open, checked) else fail diagnosis
    }
  }

  accepted(network, open) catch open_diagnosis {
    if not may_need_valves(network, open) {
      return later_state(network, open) else fail open_diagnosis
    }

    checked = dispatch.search(network, max_steps)
    found = state_with_check_valves(network, checked) catch diagnosis {
      return later_state(network, open, checked) else fail diagnosis
    }

    if may_use_valves(network, found) { found } else { later_state(network, open) else found }
  }
}

// Dead ends carry no water, but they add to a network's size and raise the limits on its buildings'
// flows. Those decide which later searches are made, and where they start. So where dead ends made
// a difference, the network also gets the searches that it would have had without them.
fn state_without_dead_ends(network: Network, refused: Trial) -> Solution? {
  claim if result is some(found) { laws.is_steady_state(network, found) }

  trimmed = dead_ends.trim(network)
  live = trimmed.network
  gets_later_searches = is_small(live) or refused.may_have_rival(network)
  has_had_them =
    is_small(live) == is_small(network) and draw_limits.limits(live) == draw_limits.limits(network)
  if has_had_them or not gets_later_searches { return none }

  open = try draws.search(live, max_steps, has_check_valves: false)
  found = working_state(live, open) catch _ { return none }
  audited(network, trimmed.restore(network, found)) catch _ { return none }
}

// `start` has the buildings' least flows, and ignores the check valves.
fn searched_state(network: Network, take start: Trial) -> Solution {
  claim if succeeds { laws.is_steady_state(network, result) }

  open = draws.search_on(network, max_steps, start)
  working_state(network, open) catch diagnosis {
    state_without_dead_ends(network, open) else fail diagnosis
  }
}

// A max_heat can be the cause though no plant is at it in the state that's diagnosed, as when it
// gets a cool plant called on. Only solving the network without them shows that.
fn state_without_max_heat(network: Network, diagnosis: Diagnosis) -> Solution {
  claim if succeeds { laws.is_steady_state(network, result) }

  if not network.has_max_heat()
      or diagnosis.fault != :unmet_demand
      or diagnosis.mentions_max_heat() {
    fail diagnosis
  }

  unlimited = network.without_max_heat()
  free = searched_state(unlimited, start_of(unlimited)) catch _ { fail diagnosis }
  audited(network, free) catch _ {
    fail diagnosis.after(shortfalls.plants_above_max_heat(network, free))
  }
}

fn steady_state(network: Network) -> Solution {
  claim if succeeds { laws.is_steady_state(network, result) }

  connectivity.check(network)
  shortfalls.check_temperatures(network)
  shortfalls.check_capacity(network)
  start = start_of(network)
  if draw_limits.pressure_span(network) < pressure_bound.too_little_span(network, start) {
    // No search can succeed, so this makes just the one that's diagnosed.
    flat_out = started(draws.search(network, max_steps))
    return accepted(network, flat_out) catch diagnosis {
      fail with_max_heat(network, flat_out, diagnosis)
    }
  }

  searched_state(network, start) catch diagnosis { state_without_max_heat(network, diagnosis) }
}

pub fn solve(network: Network) -> Solution {
  // Only an answer that has passed the audit is a solution.
  claim if succeeds { audit.first_breach(network, result) is none }

  // It obeys the laws at every junction, pipe, plant and building.
  claim if succeeds { laws.is_steady_state(network, result) }

  // No building is said to be heated by water that's too cool, or with less than its min_drop.
  // That's never below 0, so none is heated by water that would have to run uphill.
  claim if succeeds {
    every i, building in network.buildings {
      if building.heat > 0.0 {
        inlet = result.junctions[building.supply_junction]
        outlet = result.junctions[building.return_junction]
        result.buildings[i].flow > 0.0
          and inlet.temperature > building.return_temperature
          and inlet.pressure - outlet.pressure >= (building.min_drop else 0.0) - 1e-6
      }
    }
  }

  // No plant is said to run backward.
  claim if succeeds {
    every i in 0..network.plants.size {
      result.plants[i].sent >= 0.0 and result.plants[i].received >= 0.0
    }
  }

  // No plant is said to send water against more pressure than it was given. Unless the file asks
  // for that, none is said to let the pressure at its outlet fall short.
  claim if succeeds {
    every i, plant in network.plants {
      outlet = result.junctions[plant.supply_junction].pressure
      inlet = result.junctions[plant.return_junction].pressure
      is_sending = result.plants[i].sent > 0.0
      may_fall = plant.max_heat is not none or plant.priority is not none
      match plant.pressures {
        :held(at_supply, at_return) => inlet == at_return
          and (may_fall or outlet >= at_supply)
          and not (is_sending and outlet > at_supply)
        :lift(lift) => (outlet - inlet - lift).abs() <= 1e-6
          or if outlet - inlet > lift { not is_sending } else { may_fall }
      }
    }
  }

  // No plant is said to make more heat than it can, beyond what a millionth of a kelvin is worth.
  claim if succeeds {
    every i, plant in network.plants {
      made = result.plants[i]
      if plant.max_heat is some(most) and made.heat > most {
        (made.heat - most).abs() <= network.heat_capacity * max(made.sent, 1.0) * 1e-6
      }
    }
  }

  // No plant with a priority is said to run for a town in which every building that takes heat has
  // more pressure than it needs.
  claim if succeeds and network.buildings.any(building => building.heat > 0.0) {
    every i, plant in network.plants {
      if plant.priority is not none and result.plants[i].sent > 0.0 {
        any building in network.buildings {
          building.heat > 0.0
            and result.junctions[building.supply_junction].pressure
                - result.junctions[building.return_junction].pressure
              <= (building.min_drop else 0.0) + 1e-6
        }
      }
    }
  }

  forward = steady_state(orientation.drawn_forward(network))
  proof orientation.laws_hold_as_drawn(network, forward)
  orientation.as_drawn(network, forward)
}

// Redrawing pipes never decides whether a network is solved. It changes the signs of their flows,
// and not a bit of anything else in a solution or a diagnosis.
pub proof fn redrawing_changes_only_signs(a: Network, b: Network) {
  require orientation.is_redrawing(a, b)

  claim if solve(a) returns first { orientation.differ_by_signs(a, b, first, solve(b)) }
  claim if solve(a) fails diagnosis { solve(b) fails other and other == diagnosis }

  orientation.drawing_is_hidden(a, b)
  if steady_state(orientation.drawn_forward(a)) returns forward {
    orientation.only_signs_change(a, b, forward)
  }
}
