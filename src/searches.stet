// Decides which searches for a steady state are made, and in what order. Each is a run of
// src/draws.stet, or with priorities, several by way of src/dispatch.stet.
//
// A network can have several steady states, and a search may reach one that doesn't work though
// another does. So these are tried in turn, and the first solution is the answer:
//
//   1. From the buildings' least flows. Nearly every network that works is solved here.
//   2. Below the settings of the plants that have a priority.
//   3. From a rival start, with the buildings' valves wide open, if one of them drew a lot in 1.
//   4. From scattered starts, if the network is small.
//   5. All of those again without the dead ends, if they made a difference.
//
// `Start.finish` says when a search uses the plants' check valves, and `Outcome.is_last_resort`
// when that makes a solution wait for a better one. If all fail, the trial that's diagnosed is
// always the last of search 1.
//
// Bypasses slow every search. They tie the two sides together, so each step in a dense grid takes
// longer, and where buildings lack pressure, return water runs back through them and there are more
// steps. So searches are skipped where src/pressure_bound.stet shows that they'd be in vain.
import random
import ./acceptance { accepted, audited }
import ./dead_ends
import ./dispatch
import ./draw_limits
import ./draws { Trial }
import ./laws
import ./network { Network }
import ./pressure_bound
import ./solution { Solution }
import ./stability

// Most networks take about ten steps, and the hardest random ones a few hundred.
pub const max_steps = 2000

// The later searches are for a rare case, so they mustn't hold up a diagnosis for long.
const max_later_steps = 100
const scattered_starts = 64
const max_scattered_parts = 1000  // pipes and buildings

pub data Refusal {
  trial: Trial?,              // the one to diagnose, or none if the pipes' flows didn't settle
  is_hopeless: Bool = false,  // whether the pressure is too little, however the plants are run
}

// Returns the first solution that's found, or fails with a Refusal.
pub fn first_solution(network: Network) -> Solution {
  claim if succeeds { laws.is_steady_state(network, result) }

  least = least_flows(network) else fail Refusal { trial: none }
  if draw_limits.pressure_span(network) < pressure_bound.too_little_span(network, least) {
    // No search can succeed, so this makes just the one that's diagnosed.
    flat_out = draws.search(network, max_steps) else fail Refusal { trial: none }
    return accepted(network, flat_out) else fail Refusal { trial: flat_out, is_hopeless: true }
  }

  search_from(network, least)
}

// Does the same without first asking whether it's hopeless, for a caller that needs no diagnosis.
pub fn any_solution(network: Network) -> Solution? {
  search_from(network, try least_flows(network)) catch _ { return none }
}

// Returns the trial in which every building draws its least flow, ignoring the check valves.
fn least_flows(network: Network) -> Trial? { draws.search(network, 0, has_check_valves: false) }

// Makes searches 1 to 5.
fn search_from(network: Network, take least: Trial) -> Solution {
  claim if succeeds { laws.is_steady_state(network, result) }

  open = draws.search_on(network, max_steps, least)
  Outcome { solution, tried_valves, checked } = take search_as_given(network, open)
  solution
    else without_dead_ends(network, open)
    else fail Refusal { trial: if tried_valves { checked } else { open } }
}

// Makes searches 1 to 4. `open` is where the first ended without the check valves. Whichever gives
// the solution, the rest of the outcome is the first's.
fn search_as_given(network: Network, open: Trial) -> Outcome {
  claim if result.solution is some(found) { laws.is_steady_state(network, found) }

  var outcome = Start { max_steps }.finish(network, open), rivals = Rivals {}
  if outcome.solution is none and outcome.checked is some(checked) {
    outcome.solution = below_settings(network) else rivals.search(network, checked)
  }

  if outcome.solution is none or outcome.is_last_resort(network) {
    later = rivals.search(network, open) else from_scattered_starts(network)
    if later is not none { outcome.solution = later }
  }

  outcome
}

// Where a search begins, and what's asked of it.
type Start {
  openings: List<F64> = [],  // for the buildings' valves, or empty for their least flows
  max_steps: Size = max_later_steps,
  must_be_stable: Bool = false,
}

// What came of a search.
type Outcome {
  solution: Solution?,
  tried_valves: Bool = false,  // whether it was made again with the plants' check valves
  checked: Trial? = none,      // where it then ended, if the pipes' flows settled
}

// Every search is first made without the plants' check valves, which also cap their flows. One that
// shuts for a few steps can steer a search to another steady state, and a valve that ends up open
// mustn't change a network's answer. So this takes that trial, `open`, and searches again with the
// valves only if it doesn't work and they could make a difference.
fn Start.finish(self, network: Network, open: Trial?) -> Outcome {
  claim if result.solution is some(found) { laws.is_steady_state(network, found) }

  if can_ignore_valves(network) and open is some(trial) {
    solution = @accepted(network, trial)
    may_need_valves = trial.has_met_backflow or network.has_controls()
    if solution is not none or not may_need_valves { return Outcome { solution } }
  }

  checked = dispatch.search(network, @max_steps, @openings)
    else return Outcome { solution: none, tried_valves: true }
  Outcome { solution: @accepted(network, checked), tried_valves: true, checked }
}

// With priorities, a search without the valves can't give a solution. It runs every plant, and the
// audit can't tell whether fewer would have done.
fn can_ignore_valves(network: Network) -> Bool { network.calling_order().is_empty() }

// Says whether the valves led to a solution in which they're all open. They only steered the search
// there, so the first search's is kept until no other is found, and a later one's is dropped.
fn Outcome.is_last_resort(self, network: Network) -> Bool {
  found = @solution else return false
  @tried_valves and not network.has_controls() and found.plants.all(plant => plant.sent != 0.0)
}

// Makes one of the later searches.
fn Start.search(self, network: Network) -> Solution? {
  claim if result is some(found) { laws.is_steady_state(network, found) }

  var open: Trial? = none
  if can_ignore_valves(network) {
    open = try draws.search(network, @max_steps, @openings, has_check_valves: false)
  }

  outcome = @finish(network, open)
  if outcome.is_last_resort(network) { none } else { outcome.solution }
}

fn Start.accepted(self, network: Network, trial: Trial) -> Solution? {
  claim if result is some(found) { laws.is_steady_state(network, found) }

  found = try accepted(network, trial)
  if @must_be_stable and not stability.is_stable(network, trial) { none } else { found }
}

// Search 2. A cool plant may serve the buildings only while it runs gently.
fn below_settings(network: Network) -> Solution? {
  claim if result is some(found) { laws.is_steady_state(network, found) }

  accepted(network, try dispatch.search_below_settings(network))
}

// The first search's two trials usually give the same rival start, and with bypasses the search
// from there is the slowest of all. So one that has failed isn't tried again.
type Rivals { failed_openings: List<List<F64>> = [] }

// Search 3. Under a light load, one building can end up drawing enough to keep the pipes warm for
// all, and run out of pressure, though the network works if the others do that job. Starting again
// with their valves wide open usually finds that state.
fn Rivals.search(edit self, network: Network, refused: Trial) -> Solution? {
  claim if result is some(found) { laws.is_steady_state(network, found) }

  if not refused.may_have_rival(network) { return none }

  pressures = refused.settled.pressures()
  openings = network.buildings.map(building => {
    has_pressure = pressures[building.supply_junction] >= pressures[building.return_junction]
    if has_pressure { 1.0 } else { 0.0 }
  })

  // With no valve opened, this would only repeat the first search.
  if not openings.has(1.0) or @failed_openings.has(openings) { return none }

  found = Start { openings }.search(network)
  if found is none { @failed_openings.push(openings) }
  found
}

fn is_small(network: Network) -> Bool {
  network.pipes.size + network.buildings.size <= max_scattered_parts
}

// Search 4. Where hot and cool water meet, a state that works can lie anywhere between the least
// flows and a rival start, so this tries many more. They're the same on every run. A search from
// such a start can also land on a state that no real network would stay in, and that's no reason to
// withhold a diagnosis.
fn from_scattered_starts(network: Network) -> Solution? {
  claim if result is some(found) { laws.is_steady_state(network, found) }

  if not is_small(network) { return none }

  // Each priority adds a search to every start.
  starts = scattered_starts.ceil_div(1 + network.calling_order().size)
  var rng = random.new(0)
  for _ in 0..starts {
    openings = List.filled_by(network.buildings.size, _ => rng.float())
    if Start { openings, must_be_stable: true }.search(network) is some(found) { return found }
  }

  none
}

// Search 5. Dead ends carry no water, but they add to a network's size and raise the limits on its
// buildings' flows. Those decide which later searches are made, and where they start. So where dead
// ends made a difference, the network also gets the searches that it would have had without them.
fn without_dead_ends(network: Network, refused: Trial) -> Solution? {
  claim if result is some(found) { laws.is_steady_state(network, found) }

  trimmed = dead_ends.trim(network)
  live = trimmed.network
  gets_later_searches = is_small(live) or refused.may_have_rival(network)
  has_had_them =
    is_small(live) == is_small(network) and draw_limits.limits(live) == draw_limits.limits(network)
  if has_had_them or not gets_later_searches { return none }

  open = try draws.search(live, max_steps, has_check_valves: false)
  found = try search_as_given(live, open).solution
  audited(network, trimmed.restore(network, found)) catch _ { return none }
}
