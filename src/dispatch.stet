// Calls on the plants that have a priority, until the buildings are served.
//
// Each in turn is run flat out, with the later ones shut off. The first that leaves pressure to
// spare is then turned down until there's none.
import math
import ./draw_limits
import ./draws { Trial, spare_tolerance }
import ./heat_caps
import ./network { Network }
import ./pressure_bound

const max_rounds = 40

// A scan first halves every gap between the lifts that it has tried, and then only some.
const even_halvings = 3
const max_halvings = 14

// A search whose state won't be diagnosed gets no more steps than this.
const max_passing_steps = 100

// A steady state that a real network could be in, if its buildings could do without pressure.
type Probe { trial: Trial, spare: F64 }

fn Probe.serves(self) -> Bool { @spare >= -spare_tolerance }

type Dispatch { network: read Network, order: List<Size> }

fn Dispatch.probe(self, found: Trial?) -> Probe? {
  trial = try found
  is_sound = trial.heats_every_building()
    and trial.overloads(@network).is_empty()
    and not trial.settled.has_backflow()
    and trial.caps.all((plant, cap) => cap > 0.0 or trial.settled.flows.sent[plant] == 0.0)
  if is_sound { Probe { trial, spare: trial.least_spare(@network) } } else { none }
}

fn Dispatch.real_lift(self, probe: Probe, index: Size) -> F64 {
  @network.plants[index].real_lift(probe.trial.settled.pressures())
}

// Returns the last of the plants with a priority that sends water.
fn Dispatch.last_called(self, probe: Probe) -> Size? {
  @order.last_where(plant => probe.trial.settled.flows.sent[plant] > 0.0)
}

fn Dispatch.is_balanced(self, probe: Probe) -> Bool {
  probe.serves() and (probe.spare <= spare_tolerance or @last_called(probe) is none)
}

// Runs this many of the plants with a priority flat out, and shuts off the rest.
fn Dispatch.flat_out(self, called: Size, max_steps: Size, openings: [F64]) -> Trial? {
  shut = @order[called..]
  if shut.is_empty() { return draws.search(@network, max_steps, openings) }

  running = List.filled_by(@network.plants.size, i => Size(i)).filter(i => not shut.has(i))
  if heat_caps.are_too_small(@network, running.map(i => @network.plants[i])) { return none }
  draws.search(@network, min(max_steps, max_passing_steps), openings, shut: shut)
}

// Returns a number of the plants with a priority. No fewer could give the buildings their pressure.
fn Dispatch.fewest_needed(self) -> Size {
  start = draws.search(@network, 0, has_check_valves: false) else return 0
  too_little = pressure_bound.too_little_span(@network, start)
  for called in 0..@order.size {
    if draw_limits.pressure_span(@network, shut: @order[called..]) >= too_little { return called }
  }

  @order.size
}

// Lowers a plant's lift from a state that serves the buildings, toward `too_low`, which doesn't.
// Returns the lowest state that it finds to serve them.
//
// This is the secant method, with bisection where that strays or stalls.
fn Dispatch.turned_down(self, plant: Size, take start: Probe, too_low: F64) -> Probe {
  var served = start, latest = copy served
  var low = too_low, high = @real_lift(served, plant)
  var fall = served.spare  // For a plant that runs by itself, this is just right.
  for round in 0..max_rounds {
    if @is_balanced(served) or @last_called(served) != plant { break }

    var lift = @real_lift(latest, plant) - fall
    if not low.is_finite() {
      furthest = high - served.spare * 2.0.powi(round)
      if not (furthest <= lift < high) { lift = furthest }
    } else if not (low < lift < high) {
      lift = (low + high) / 2.0
    }

    next = @probe(
      draws.search_at_lift(@network, max_passing_steps, latest.trial, plant, lift)
    ) else {
      low = lift
      continue
    }

    reached = @real_lift(next, plant)
    fall = next.spare * (reached - @real_lift(latest, plant)) / (next.spare - latest.spare)
    if next.spare.abs() > 0.75 * latest.spare.abs() { fall = F64.infinity() }
    if next.serves() {
      high = min(lift, reached)
      served = next
    } else {
      low = max(lift, reached)
    }

    latest = next
  }

  served
}

// Turns down the last plant that was called on. `before` is the state without it, if there is one.
fn Dispatch.following(self, take start: Probe, before: Probe?) -> Probe {
  plant = @last_called(start) else return start
  too_low = if before is some(short) and not short.serves() {
    @real_lift(short, plant)
  } else {
    -F64.infinity()
  }

  found = @turned_down(plant, start, too_low)

  // On the way down, the buildings may reach another steady state, in which it isn't needed.
  if @last_called(found) != plant { return @following(found, none) }
  if @is_balanced(found) { return found }

  // No steady lift may give the state that's sought. Thermostats might leave it unless the plant
  // answered them, or a wide pipe to another plant might make the last digit of a lift too coarse.
  joint = @probe(draws.search_following(@network, max_passing_steps, found.trial, plant))
  if joint is some(probe) and @is_balanced(probe) { probe } else { found }
}

// Returns a state that keeps to the priorities, or else the one to diagnose. That's the nearest
// that serves the buildings, or if there's none, the one with every plant flat out.
pub fn search(network: Network, max_steps: Size, openings: [F64] = []) -> Trial? {
  dispatch = Dispatch { network, order: network.calling_order() }
  if dispatch.order.is_empty() { return draws.search(network, max_steps, openings) }

  fewest = dispatch.fewest_needed()
  var last: Trial? = none, before: Probe? = none
  for called in fewest..=dispatch.order.size {
    last = dispatch.flat_out(called, max_steps, openings)
    top = dispatch.probe(last)
    if top is some(probe) and probe.serves() {
      if called == fewest and called > 0 {
        before = dispatch.probe(dispatch.flat_out(called - 1, max_steps, openings))
      }

      return dispatch.following(probe, before).trial
    }

    before = top
  }

  last
}

// The state at one of the lifts that a scan tries, unless it's unsound.
type Sample { lift: F64, probe: Probe? }

fn Sample.spare(self) -> F64 { @probe?.spare else -F64.infinity() }

// Says whether a sample is a peak, and a steep enough one that the buildings may be served nearby.
fn is_high_peak(samples: [Sample], at: Size) -> Bool {
  spare = samples[at].spare()
  around = samples[max(at - 1, 0)..min(at + 2, samples.size)].map(sample => sample.spare())
  spare.is_finite()
    and around.all(other => other <= spare)
    and around.any(other => spare + 2.0 * (spare - other) >= 0.0)
}

// Says whether the gap after a sample is next to a peak, or would serve the buildings if the trend
// before it went on.
fn is_promising(samples: [Sample], at: Size) -> Bool {
  if is_high_peak(samples, at) or is_high_peak(samples, at + 1) { return true }
  if at == 0 or samples[at - 1].probe is none { return false }

  slope =
    (samples[at].spare() - samples[at - 1].spare()) / (samples[at].lift - samples[at - 1].lift)
  samples[at].spare() + slope * (samples[at + 1].lift - samples[at].lift) >= 0.0
}

// Tries evenly spaced lifts between the two ends, and then closes in on the promising ones, until
// some lift serves the buildings.
fn Dispatch.scan(self, plant: Size, take ends: List<Sample>, fresh: Trial) -> List<Sample> {
  var samples = ends
  for round in 0..max_halvings {
    if round >= even_halvings and samples.any(sample => sample.spare() >= 0.0) { break }

    gaps = List
      .filled_by(samples.size - 1, i => Size(i))
      .filter(i => round < even_halvings or is_promising(samples, i))
    for i in reverse gaps {
      lift = (samples[i].lift + samples[i + 1].lift) / 2.0
      from = samples[i].probe?.trial else samples[i + 1].probe?.trial else fresh
      probe = @probe(draws.search_at_lift(@network, max_passing_steps, from, plant, lift))
      samples.insert(i + 1, Sample { lift, probe })
    }
  }

  samples
}

// A plant can do harm by running flat out, as a cool one does if it drives back a hot one's water.
// So this looks below each plant's setting for a state that `search` passed over.
pub fn search_below_settings(network: Network) -> Trial? {
  dispatch = Dispatch { network, order: network.calling_order() }
  if dispatch.order.is_empty() { return none }

  all_lifts = math.sum(network.plants.map(plant => plant.full_lift()))
  first_turn = max(dispatch.fewest_needed() - 1, 0)
  var before = dispatch.probe(dispatch.flat_out(first_turn, max_passing_steps, []))
  for turn in first_turn..dispatch.order.size {
    plant = dispatch.order[turn]
    fresh = dispatch.flat_out(turn + 1, 0, []) else continue
    top = dispatch.probe(dispatch.flat_out(turn + 1, max_passing_steps, []))
    full = network.plants[plant].full_lift()
    ends: List<Sample> = [
      Sample {
        lift: before.map(probe => dispatch.real_lift(probe, plant)) else (full - all_lifts),
        probe: before,
      },
      Sample { lift: top.map(probe => dispatch.real_lift(probe, plant)) else full, probe: top },
    ]

    samples = dispatch.scan(plant, ends, fresh)
    for i in 1..samples.size {
      probe = samples[i].probe else continue
      if not probe.serves() or samples[i - 1].spare() >= 0.0 { continue }
      found = dispatch.following(probe, samples[i - 1].probe)
      if dispatch.is_balanced(found)
          and found.trial.settled.flows.received.all(flow => flow >= 0.0) {
        return found.trial
      }
    }

    before = top
  }

  none
}
