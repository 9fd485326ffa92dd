// Finds the flow that each building draws. That depends on how warm its water arrives, which in
// turn depends on every building's flow.
//
// Recomputing each flow from its temperature diverges under a light load, when most of the water's
// warmth is lost on the way. Plain Newton steps can cycle, because in a loop, drawing more may
// bring in cold water from a pipe that was nearly stagnant. So this imitates thermostats, which
// open a valve while its building is cold, by implicit steps in the logarithms of the flows. As the
// steps prove predictable their damping falls away, and they become Newton's. This is known as
// pseudo-transient continuation.
//
// A plant that's held to its max_heat has its flow found in the same steps, and so may one that
// follows demand.
import ./check_valves
import ./draw_limits { Limits }
import ./gmres
import ./heat_caps { Load }
import ./hydraulics { Hydraulics, PlantFlows, Settled }
import ./network { Finite, Network }
import ./thermal { Mixed }

const temperature_tolerance = 1e-9  // K
pub const spare_tolerance = 1e-7    // kPa, which is a tenth of what the audit allows

const first_damping = 0.1
const least_damping_after_miss = 0.01
const hopeless_damping = 1e12

// A search that hasn't recovered from a collapse in this many steps would only spend the rest on
// ever larger flows of return water.
const max_collapsed_steps = 10

// This weighs a follower's error against the others', and doesn't affect the state that's sought.
const typical_loss = 100.0  // kPa

// A cap at this share of a plant's flow takes it off its setting, so that the steps can move it.
const slight_cut = 0.999

const linear_tolerance = 1e-3
const max_linear_steps = 100

// How one building fares at its present flow.
pub data Intake {
  cooling: F64,      // how far it has to cool that flow to get its heat
  excess: F64,       // how much warmer its water arrives than that requires
  is_starved: Bool,  // whether it's short of heat at the most flow that it could have
}

pub fn Intake.is_settled(self) -> Bool { @is_starved or @excess.abs() <= temperature_tolerance }

// The whole network's state for one choice of the buildings' flows.
pub data Trial {
  settled: Settled,
  mixed: Mixed,
  intakes: List<Intake>,
  caps: PlantFlows,
  loads: Map<Size, Load>,  // how each plant with a cap and a max_heat would fare at that cap
  has_met_backflow: Bool,  // whether a plant ran backward here, or in a trial that led here
}

// Says whether a plant is below its setting, and sends all that its cap allows.
pub fn Trial.is_capped(self, plant: Size) -> Bool {
  @settled.fixed_flows().get(plant) is some(flow) and flow > 0.0
}

pub fn Trial.is_settled(self) -> Bool {
  @intakes.all(intake => intake.is_settled())
    and @loads.all(
      (plant, load) => not @is_capped(plant) or load.excess.abs() <= temperature_tolerance
    )
}

pub fn Trial.heats_every_building(self) -> Bool {
  @is_settled() and not @intakes.any(intake => intake.is_starved)
}

// This is infinite if no building takes heat.
pub fn Trial.least_spare(self, network: Network) -> F64 {
  pressures = @settled.pressures()
  network.least_supplied(pressures)?.spare(pressures) else F64.infinity()
}

pub data Shortage { building: Size, lack: F64 }

// Returns the buildings that take heat and lack more than `tolerance` kPa, with the worst first.
pub fn Trial.short_of_pressure(self, network: Network, tolerance: F64) -> List<Shortage> {
  pressures = @settled.pressures()
  var found = List<Shortage>()
  for i, building in network.buildings {
    lack = -building.spare(pressures)
    if building.heat == 0.0 or lack <= tolerance { continue }
    found.push(Shortage { building: i, lack })
  }

  found.sorted_by(shortage => -shortage.lack)
}

// Says whether every plant is at its cap, and a building is left with no pressure at all.
fn Trial.has_collapsed(self, network: Network) -> Bool {
  if @caps.size < network.plants.size or @settled.fixed_flows() != @caps { return false }

  pressures = @settled.pressures()
  network.buildings.any(building => {
    building.heat > 0.0
      and pressures[building.supply_junction] < pressures[building.return_junction]
  })
}

pub fn Trial.overloads(self, network: Network) -> Map<Size, F64> {
  heat_caps.overloads(network, @settled.flows, @mixed)
}

type Search {
  network: read Network,
  limits: List<Limits>,
  has_check_valves: Bool = true,
  follower: Size? = none,  // a plant whose cap is to leave the buildings nothing to spare
}

fn Search.trial(self, take start: Settled, take caps: PlantFlows, had_backflow: Bool) -> Trial? {
  settled = if @has_check_valves { try check_valves.adjusted(@network, start, caps) } else { start }
  has_met_backflow = had_backflow or settled.has_backflow()
  mixed = try thermal.mix(@network, settled.flows)
  intakes = List.filled_by(@network.buildings.size, i => {
    building = @network.buildings[i]
    if building.heat == 0.0 {
      return Intake { cooling: 0.0, excess: 0.0, is_starved: false }
    }

    draw = settled.flows.buildings[i]
    cooling = building.heat / (@network.heat_capacity * draw)
    arriving = @network.ground_temperature + mixed.warmths[building.supply_junction]
    excess = arriving - building.return_temperature - cooling
    is_starved = draw >= @limits[i].most and excess < -temperature_tolerance
    Intake { cooling, excess, is_starved }
  })

  var loads = Map<Size, Load>()
  for plant, cap in caps {
    if @follower == plant { continue }
    if heat_caps.load(@network, settled.flows, mixed, plant, cap) is some(load) {
      loads[plant] = load
    }
  }

  Trial { settled, mixed, intakes, caps, loads, has_met_backflow }
}

// Caps the flow of each plant that has gone over its max_heat. Returns none if there's no such
// plant, other than those that are above their caps already, since no other can relieve them.
fn Search.with_new_caps(self, current: Trial) -> Trial? {
  var caps = copy current.caps
  for plant, factor in current.overloads(@network) {
    sent = current.settled.flows.sent[plant]
    cap = current.caps.get(plant) else {
      caps[plant] = sent / factor
      continue
    }

    // A step has raised its cap too far. The same deep cut could lead to the same step, forever.
    if cap > sent { caps[plant] = sent * max(1.0 / factor, slight_cut) }
  }

  if caps == current.caps { none } else { @trial(current.settled, caps, current.has_met_backflow) }
}

// A building's flow has to give its heat, a plant's its max_heat, and a follower's no pressure to
// spare.
type Part = building(Size) | plant(Size) | follower(Size)

// It's positive if the part should have less flow.
fn Search.excess(self, trial: Trial, part: Part) -> F64 {
  match part {
    :building(i) => trial.intakes[i].excess
    :plant(i) => trial.loads[i].excess
    :follower(_) => trial.least_spare(@network)
  }
}

// A follower that has reached its setting can do no more.
fn Search.is_done(self, trial: Trial) -> Bool {
  is_following = @follower is some(plant) and trial.is_capped(plant)
  trial.is_settled() and not (is_following and trial.least_spare(@network).abs() > spare_tolerance)
}

// A building or a capped plant, whose flow a step may change.
type Valve {
  part: Part,
  scale: F64,  // roughly the kelvins of excess that it gains when its flow grows by a factor of e
  drag: F64,   // the same measure of how much the step is held back
}

fn Search.valves(self, current: Trial, damping: F64) -> List<Valve> {
  sensitivities = current.mixed.sensitivities()
  var valves = List<Valve>()
  for i, building in @network.buildings {
    intake = current.intakes[i]
    if building.heat == 0.0 or intake.is_starved { continue }
    warming = current.settled.flows.buildings[i] * sensitivities[building.supply_junction]

    // Counting the excess in both keeps a building that's far from its answer from leaping.
    scale = intake.cooling + warming + intake.excess.abs()
    valves.push(Valve { part: :building(i), scale, drag: damping * scale + intake.excess.abs() })
  }

  for i, load in current.loads {
    if not current.is_capped(i) { continue }
    scale = load.allowed + load.excess.abs()
    valves.push(Valve { part: :plant(i), scale, drag: damping * scale + load.excess.abs() })
  }

  if @follower is some(plant) and current.is_capped(plant) {
    spare = current.least_spare(@network).abs()
    valves.push(Valve {
      part: :follower(plant),
      scale: spare + typical_loss,
      drag: (1.0 + damping) * spare,
    })
  }

  valves
}

fn Search.extra_spare(self, current: Trial, draw_changes: [F64], sent_changes: PlantFlows) -> F64 {
  worst =
    @network.least_supplied(current.settled.pressures()) else panic("there's demand to follow")
  current.settled.drop_response(@network, draw_changes, sent_changes, worst)
}

// Returns the growth in the logarithm of each valve's flow, after which the linearized network's
// excess is what the drag holds back.
fn Search.step(self, current: Trial, valves: [Valve]) -> List<F64> {
  flows = current.settled.flows
  target = valves.map(valve => -@excess(current, valve.part) / valve.scale)
  gmres.solve(target, linear_tolerance, max_linear_steps, growths => {
    var draw_changes = List.filled(flows.buildings.size, 0.0), sent_changes = PlantFlows()
    for i, valve in valves {
      match valve.part {
        :building(at) => draw_changes[at] = growths[i] * flows.buildings[at]
        :plant(at) | :follower(at) => sent_changes[at] = growths[i] * flows.sent[at]
      }
    }

    changes = current.settled.response(@network, draw_changes, sent_changes)
    rises = current.mixed.response(@network, flows, changes)
    List.filled_by(valves.size, i => {
      valve = valves[i]
      (own, indirect) = match valve.part {
        :building(at) =>
          (current.intakes[at].cooling, rises[@network.buildings[at].supply_junction])
        :plant(at) => (
          current.loads[at].allowed,
          heat_caps.extra_warming(@network, flows, current.mixed, at, changes, rises),
        )
        :follower(_) => (0.0, @extra_spare(current, draw_changes, sent_changes))
      }

      ((own + valve.drag) * growths[i] + indirect) / valve.scale
    })
  })
}

fn Search.after(self, current: Trial, valves: [Valve], growths: [F64]) -> Trial? {
  var draws = current.settled.flows.buildings, caps = current.caps, moved = PlantFlows()
  for i, valve in valves {
    if growths[i].is_nan() { return none }
    factor = growths[i].clamp(-1.0, 1.0).exp()
    match valve.part {
      :building(at) => draws[at] = min(max(draws[at] * factor, @limits[at].least), @limits[at].most)
      :plant(at) | :follower(at) => {
        caps[at] *= factor
        moved[at] = caps[at]
      }
    }
  }

  @trial(try current.settled.resettle(@network, draws, moved), caps, current.has_met_backflow)
}

// What a step's outcome does to the damping.
table Verdict | damping_factor: F64 {
  converging  | 0.25
  predictable | 0.5
  tolerable   | 1.0
  missed      | 4.0
}

// A step may make the excesses worse, as thermostats do while they get past a cold pipe, provided
// that it moves the valves their way and the linearized network foresaw the outcome.
fn Search.judge(self, current: Trial, next: Trial, valves: [Valve], growths: [F64]) -> Verdict {
  var before = 0.0, after = 0.0, surprise = 0.0, agreement = 0.0
  for i, valve in valves {
    old_excess = @excess(current, valve.part) / valve.scale
    new_excess = @excess(next, valve.part) / valve.scale
    before += old_excess.powi(2)
    after += new_excess.powi(2)
    surprise += (new_excess + growths[i] * valve.drag / valve.scale).powi(2)
    agreement -= old_excess * growths[i]
  }

  if after < 0.25 * before and surprise < 0.25 * before { return :converging }
  if agreement > 0.0 and surprise < 0.5 * before { return :predictable }
  if agreement > 0.0 and surprise < 2.0 * before { return :tolerable }
  :missed
}

fn Search.run(self, take start: Trial, max_steps: Size) -> Trial {
  var current = start, damping = first_damping, collapsed_steps = 0
  for _ in 0..max_steps {
    if @has_check_valves and @with_new_caps(current) is some(capped) {
      current = capped
      continue
    }

    if @is_done(current) or damping > hopeless_damping { break }

    collapsed_steps = if current.has_collapsed(@network) { collapsed_steps + 1 } else { 0 }
    if collapsed_steps > max_collapsed_steps { break }

    valves = @valves(current, damping)
    growths = @step(current, valves)
    var verdict = Verdict.missed
    if @after(current, valves, growths) is some(next) {
      verdict = @judge(current, next, valves, growths)
      if verdict != :missed { current = next }
    }

    damping *= verdict.damping_factor
    if verdict == :missed { damping = max(damping, least_damping_after_miss) }
  }

  current
}

// Starts from the least flows, or else with each building's valve opened as in `openings`. Returns
// the first settled trial, or else the last one that it reached. Returns none if even the first
// can't be worked out. Without check valves, plants hold their settings even if they run backward
// or exceed their max_heat.
pub fn search(
  network: Network,
  max_steps: Size,
  openings: [F64] = [],
  has_check_valves: Bool = true,
  shut: [Size] = [],  // the plants that are to send nothing
) -> Trial? {
  state = Search { network, limits: draw_limits.limits(network), has_check_valves }
  var first = state.limits.map(limits => limits.least)
  for i, opening in openings { first[i] = state.limits[i].between(opening) }

  start = try Hydraulics.new(network).settle(network, first)
  state.run(
    try state.trial(start, Map.of(shut, plant => (plant, 0.0)), had_backflow: false),
    max_steps,
  )
}

// Carries on from a trial of a search without check valves.
pub fn search_on(network: Network, max_steps: Size, take from: Trial) -> Trial {
  Search { network, limits: draw_limits.limits(network), has_check_valves: false }.run(
    from, max_steps,
  )
}

// Keeps the caps that other plants are at, and shuts off those that are called on after this one.
fn caps_around(network: Network, from: Trial, plant: Size) -> PlantFlows {
  var caps = copy from.caps
  caps.retain((other, _) => other != plant and from.is_capped(other))
  for later in network.called_after(plant) { caps[later] = 0.0 }
  caps
}

// Carries on from a trial, with one plant's setting turned down to give this lift.
pub fn search_at_lift(
  network: Network,
  max_steps: Size,
  from: Trial,
  plant: Size,
  lift: F64,
) -> Trial? {
  var lowered = copy network
  lowered.plants[plant].pressures = match network.plants[plant].pressures {
    :held(_, at_return) => :held(try Finite.of(at_return + lift), at_return)
    :lift(_) => :lift(try Finite.of(lift))
  }

  var fixed = copy from.settled.fixed_flows()
  _ = fixed.swap_remove(plant)

  state = Search { network: lowered, limits: draw_limits.limits(network) }
  caps = caps_around(network, from, plant)
  start = try Hydraulics.new(lowered, fixed).settle(lowered, from.settled.flows.buildings)
  state.run(try state.trial(start, caps, had_backflow: false), max_steps)
}

// Carries on from a trial in which this plant sends water, and moves its flow together with the
// buildings' until there's no pressure to spare. Some other plant has to be able to relieve it.
pub fn search_following(network: Network, max_steps: Size, from: Trial, plant: Size) -> Trial? {
  var caps = caps_around(network, from, plant)
  caps[plant] = from.settled.flows.sent[plant]
    * if from.is_capped(plant) { 1.0 } else { slight_cut }

  state = Search { network, limits: draw_limits.limits(network), follower: plant }
  start = try Hydraulics.new(network, from.settled.fixed_flows())
    .settle(network, from.settled.flows.buildings)
  state.run(try state.trial(start, caps, had_backflow: false), max_steps)
}

// Says whether some building draws over twice the flow that the hottest water would take. Its water
// then has much to gain from its neighbors' flows, so the network may have another steady state.
pub fn Trial.may_have_rival(self, network: Network) -> Bool {
  limits = draw_limits.limits(network)
  any i, flow in @settled.flows.buildings { flow > 2.0 * limits[i].least }
}
