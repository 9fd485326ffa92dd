import random
import ./acceptance { accepted }
import ./diagnosis { Fault }
import ./draws
import ./heat_caps
import ./helpers { add_stub, are_near, random_town, shift_setting, spread, with_plant }
import ./network { Building, Pipe, Plant }
import ./network_file
import ./planned_town { PlannedTown, planned_town }
import ./searches { max_steps }
import ./small_networks { rival_plants, small_network }
import ./solution { JunctionState, PlantState }
import ./worked_example { village, village_answer }

test "a stagnant stub is at the ground's temperature, and loses no heat" {
  answer = solve(with_plant("""
    junctions s1 end
    pipe main from=s0 to=s1 resistance=10 heat_loss=0
    pipe stub from=s1 to=end resistance=1 heat_loss=5
    building school supply=s1 return=r0 heat=400 return_temperature=40
    building empty supply=end return=r0 heat=0 return_temperature=40
    """))
  expect answer.junctions[3]
    == JunctionState { pressure: 560.0, temperature: 10.0, is_stagnant: true }
  expect answer.pipes[1].flow == 0.0 and answer.pipes[1].heat_loss == 0.0
  expect answer.plants == [PlantState { sent: 2.0, received: 2.0, heat: 400.0, drained_heat: 0.0 }]
}

test "a plant by itself is idle" {
  expect solve(with_plant("")).plants
    == [PlantState { sent: 0.0, received: 0.0, heat: 0.0, drained_heat: 0.0 }]
}

test "a building may be fed by another's return" {
  answer = solve(with_plant("""
    junctions r1 r2
    pipe upper from=r1 to=r2 resistance=1 heat_loss=0
    pipe lower from=r2 to=r0 resistance=1 heat_loss=0
    building school supply=s0 return=r1 heat=400 return_temperature=65
    building pool supply=r1 return=r2 heat=140 return_temperature=30
    """))
  expect are_near(answer.buildings.map(building => building.flow), [4.0, 1.0])
  expect answer.junctions[1].temperature.is_near((3.0 * 65.0 + 30.0) / 4.0, 1e-9)
}

test "plants that both hold their pressures add and drain water" {
  answer = solve(with_plant("""
    junctions s1 r1
    plant east supply=s1 return=r1 temperature=80 supply_pressure=600 return_pressure=199
    pipe back from=r0 to=r1 resistance=1 heat_loss=0
    building school supply=s0 return=r0 heat=400 return_temperature=40
    """))
  expect are_near(answer.plants.map(plant => plant.sent - plant.received), [1.0, -1.0])
  totals = answer.totals()
  expect are_near([totals.produced, totals.delivered, totals.drained], [520.0, 400.0, 120.0])
}

test "a small building may need a large flow, to draw in a hot plant's water" {
  // The cool plant pushes 10 kg/s at 50 °C into s0, where the hot one has to add 10 more.
  answer = solve(with_plant("""
    junctions s1 r1
    plant cool supply=s1 return=r1 temperature=50 supply_pressure=700 return_pressure=100
    pipe out from=s1 to=s0 resistance=1 heat_loss=0
    pipe back from=r0 to=r1 resistance=1 heat_loss=0
    building shed supply=s0 return=r0 heat=0.001 return_temperature=70
    """))
  expect answer.buildings[0].flow.is_near(20.0, 1e-4)
}

test "a plant that gets back hotter water than it sends has negative heat" {
  answer = solve(with_plant("""
    junctions s1 r1
    plant cool supply=s1 return=r1 temperature=50 lift=401
    pipe out from=s1 to=s0 resistance=0.5 heat_loss=0
    pipe back from=r0 to=r1 resistance=0.5 heat_loss=0
    building school supply=s0 return=r0 heat=200 return_temperature=60
    """))
  expect are_near(answer.plants.map(plant => plant.heat), [240.0, -40.0], 1e-6)
}

test "a town with one plant and ample pressure is always solved" {
  answer = solve(random_town(each(0..300), 1))
  expect answer.plants[0].sent > 0.0
}

// The supply side of a network that's built backward from its answer, with no solving.
type Known {
  network: Network,
  pressures: List<F64>,
  temperatures: List<F64>,
  flows: List<F64> = [],
}

// Adds the pipes that bring these flows to a junction from earlier ones, drawn either way.
fn Known.feed(edit self, edit rng: random.Rng, at: Size, arrivals: [(Size, F64)]) {
  var carried = 0.0, total = 0.0
  for (source, flow) in arrivals {
    heat_loss = flow * spread(edit rng, 0.001, 0.05)
    resistance = (@pressures[source] - @pressures[at]) / (flow * flow)
    is_backward = rng.chance(0.5)
    (from, to) = if is_backward { (at, source) } else { (source, at) }
    @network.pipes.push(Pipe { name: "p", from, to, resistance, heat_loss })
    @flows.push(if is_backward { -flow } else { flow })
    carried += flow * (10.0 + (@temperatures[source] - 10.0) * (-heat_loss / (4.0 * flow)).exp())
    total += flow
  }

  @temperatures[at] = carried / total
}

// Junctions 0 and 2 are the supplies of two plants, whose returns are 1 and 3. Pressure falls along
// the rest, each of which has a building that takes what the junction doesn't pass on.
fn known_network(seed: u32) -> Known {
  var rng = random.new(seed)
  count = Size(5 + rng.below(20))
  var known = Known {
    network: with_plant(
      "junctions s1 r1\nplant east supply=s1 return=r1 temperature=82 supply_pressure=595 return_pressure=200"
    ),
    pressures: [600.0, 200.0, 595.0, 200.0],
    temperatures: [90.0, 40.0, 82.0, 10.0] + List.filled(count - 4, 0.0),
  }

  for at in 4..count {
    known.network.junctions.push("j{at}")
    known.pressures.push(590.0 - 10.0 * (F64(at) + 0.5 * rng.float()))
  }

  drawn = List.filled_by(count, _ => spread(edit rng, 0.5, 5.0))
  var needed = copy drawn, arrivals = List.filled(count, List<(Size, F64)>())
  for at in reverse 4..count {
    earlier: List<Size> = [0, 2] + List.filled_by(at - 4, i => Size(4 + i))
    share = 0.2 + 0.6 * rng.float()
    for i, source in rng.sample(earlier, 2) {
      flow = needed[at] * (if i == 0 { share } else { 1.0 - share })
      arrivals[at].push((source, flow))
      needed[source] += flow
    }
  }

  for at in 4..count {
    known.feed(edit rng, at, arrivals[at])
    heat = 4.0 * drawn[at] * (known.temperatures[at] - 40.0)
    known.network.buildings.push(Building {
      name: "b",
      supply_junction: at,
      return_junction: 1,
      heat,
      return_temperature: 40.0,
    })
  }

  known
}

test "finds the answer that a looped network with two plants was built from" (seed: u32) {
  known = known_network(seed)
  answer = solve(known.network)
  expect are_near(answer.pipes.map(pipe => pipe.flow), known.flows, 1e-7)
  expect are_near(answer.junctions.map(junction => junction.pressure), known.pressures, 1e-6)
  expect are_near(answer.junctions.map(junction => junction.temperature), known.temperatures, 1e-7)
}

fn diagnosis_of(network: Network) -> Diagnosis? {
  _ = solve(network) catch diagnosis { return diagnosis }
  none
}

test "redrawing pipes changes only their flows' signs, to the last bit" (seed: u32) {
  var rng = random.new(seed)
  var network = random_town(Int(seed), 1 + rng.below(2))
  if rng.chance(0.1) { network.buildings[0].heat = 1e7 }  // This usually gets it refused.
  is_redrawn = List.filled_by(network.pipes.size, _ => rng.chance(0.5))
  var redrawn = copy network
  for i, pipe in network.pipes {
    if is_redrawn[i] {
      redrawn.pipes[i] = Pipe { ..pipe, from: pipe.to, to: pipe.from }
    }
  }

  var expected = solve(network) catch diagnosis {
    expect diagnosis_of(redrawn) == diagnosis
    return
  }

  for i, is_flipped in is_redrawn {
    if is_flipped { expected.pipes[i].flow = -expected.pipes[i].flow }
  }

  expect solve(redrawn) == expected
}

test "numbers of any size get a solution or a diagnosis" {
  extreme = each(5e-324, 1e-300, 1e-30, 1e30, 1e300, F64.max_value())
  var network = random_town(each(0..3), 2)
  match each(0..8) {
    0 => network.heat_capacity = extreme
    1 => network.ground_temperature = extreme
    2 => network.pipes[0].resistance = extreme
    3 => network.pipes[0].heat_loss = extreme
    4 => network.buildings[0].heat = extreme
    5 => network.plants[0].temperature = extreme
    6 => network.plants[0].pressures = :held(extreme, -extreme)
    else => network.plants[1].pressures = :lift(extreme)
  }

  answer = solve(network) catch diagnosis {
    expect not diagnosis.reasons.is_empty()
    return
  }

  expect answer.junctions.all(
    junction => junction.pressure.is_finite() and junction.temperature.is_finite()
  )
}

test "finds the village's answer that was worked out by hand" {
  answer = solve(village())
  right = village_answer()
  expect are_near(answer.pipes.map(pipe => pipe.flow), right.pipes.map(pipe => pipe.flow))
  expect are_near(
    answer.plants.map(plant => plant.heat),
    right.plants.map(plant => plant.heat),
    1e-6,
  )
}

fn expect_planned_flows(town: PlannedTown, answer: Solution) {
  expect are_near(answer.pipes.map(pipe => pipe.flow), town.flows, 1e-7)
  expect are_near(answer.junctions.map(junction => junction.pressure), town.pressures, 1e-6)
  expect are_near(answer.buildings.map(building => building.flow), town.draws, 1e-7)
  expect are_near(answer.plants.map(plant => plant.sent), town.sent, 1e-7)
  expect are_near(answer.plants.map(plant => plant.received), town.received, 1e-7)
}

fn expect_as_planned(town: PlannedTown) {
  answer = solve(town.network)
  expect_planned_flows(town, answer)
  expect answer.pipes.map(pipe => pipe.flow == 0.0) == town.flows.map(flow => flow == 0.0)
  expect are_near(answer.junctions.map(junction => junction.temperature), town.temperatures, 1e-7)
}

// The seeds are fixed, since a rare town has a second steady state that's just as right.
test "finds the answer that a whole town was planned from" {
  expect_as_planned(planned_town(each(0..150), each(0.02, 0.3), each(false, true)))
}

test "planned towns have lifts, make-up water, stagnant pipes and pipes drawn either way" {
  towns = List.filled_by(20, seed => planned_town(seed, 0.02))
  expect towns.any(town => town.network.plants.any(plant => plant.pressures is :lift(_)))
  expect towns.any(town => (town.sent[0] - town.received[0]).abs() > 0.01)
  expect towns.any(town => town.flows.has(0.0))
  expect towns.any(
    town => town.flows.any(flow => flow < 0.0) and town.flows.any(flow => flow > 0.0)
  )
}

// With no bypass, this lowers the whole supply side's pressure and changes no flow.
fn with_less_lift(take network: Network, by: F64) -> Network {
  for edit plant in network.plants { shift_setting(edit plant, -by) }
  network
}

test "a planned town is refused just when a building runs out of pressure, and that one is named" {
  town = planned_town(each(0..100), 0.1)
  drops = town.network.buildings.map(building => {
    town.pressures[building.supply_junction] - town.pressures[building.return_junction]
  })

  least = drops.min_by(drop => drop) else panic("it has no building")
  expect solve(with_less_lift(town.network, least - 1e-5)) succeeds

  diagnosis = diagnosis_of(with_less_lift(town.network, least + 1e-5)) else panic("it was solved")
  expect diagnosis.fault == :unmet_demand
  expect diagnosis.reasons.size == drops.count(drop => drop == least)
  for i, building in town.network.buildings {
    is_named = diagnosis.reasons.any(reason => reason.starts_with("building {building.name} needs"))
    expect is_named == (drops[i] == least)
  }
}

test "a plant that gets no water back isn't said to run backward" {
  expect_as_planned(planned_town(each(2124, 3193), 0.01))
}

// Returns a street with a second plant at its end, whose lift is `short` below the pressure there.
fn street_with_standby(heat_loss: F64, short: F64) -> Network {
  arriving = 10.0 + 80.0 * (-heat_loss / 8.0).exp()
  with_plant("""
    junctions s1 r1
    plant standby supply=s1 return=r1 temperature=90 lift={392.0 - short}
    pipe out from=s0 to=s1 resistance=1 heat_loss={heat_loss}
    pipe back from=r1 to=r0 resistance=1 heat_loss=0
    building school supply=s1 return=r1 heat={8.0 * (arriving - 40.0)} return_temperature=40
    """)
}

test "a standby plant that just matches the network's pressure is idle, and so is a weaker one" {
  heat_loss = 0.1 * F64(each(0..40))
  expect solve(street_with_standby(heat_loss, each(0.0, 2e-9))).plants[1].sent.is_near(0.0, 1e-9)
  expect solve(street_with_standby(heat_loss, 1e-7)).plants[1].sent == 0.0
}

test "a lightly loaded town isn't refused because the first steady state found is short of pressure" {
  network = planned_town(each(1578, 4617), 1.0).network
  first = draws.search(network, max_steps) else panic("it couldn't start")
  expect shortfalls.diagnose(network, first)?.fault == :unmet_demand
  expect solve(network) succeeds
}

test "planned towns are solved even if a pipe can lose most of its water's warmth" {
  expect solve(planned_town(each(0..300), 1.0, each(false, true)).network) succeeds
}

// A slow, plain model: spreads from these junctions along the links until nothing more is reached.
fn reaches_all(network: Network, starts: [Size], links: [(Size, Size)]) -> Bool {
  var reached = Set.of(starts)
  for _ in network.junctions {
    for (a, b) in links {
      if reached.has(a) or reached.has(b) { reached.extend([a, b]) }
    }
  }

  reached.size == network.junctions.size
}

// README.md's rule: it's in one piece, and every junction's pressure follows from a held one.
fn is_connected(network: Network) -> Bool {
  var links = network.pipes.map(pipe => (pipe.from, pipe.to)), held = List<Size>()
  for plant in network.plants {
    if plant.pressures is :lift(_) {
      links.push((plant.supply_junction, plant.return_junction))
    } else {
      held.extend([plant.supply_junction, plant.return_junction])
    }
  }

  all_links = links
    + network.plants.map(plant => (plant.supply_junction, plant.return_junction))
    + network.buildings.map(building => (building.supply_junction, building.return_junction))
  reaches_all(network, held, links) and reaches_all(network, [0], all_links)
}

test "a small network of any shape is called disconnected just when it is, and always converges" {
  set_time_limit(120s)
  var outcomes = Set<Text>()
  for seed in 0..3000 {
    network = small_network(seed)
    fault = diagnosis_of(network)?.fault
    expect (seed, fault == :disconnected) == (seed, not is_connected(network))
    expect (seed, fault) != (seed, some(Fault.no_convergence))
    outcomes.add(fault?.name else "solved")
  }

  expect outcomes.size == 4
}

test "a closed valve, written as a huge resistance, lets its trickle through" {
  answer = solve(with_plant("""
    pipe valve from=s0 to=r0 resistance=1e16 heat_loss=0
    building school supply=s0 return=r0 heat=400 return_temperature=40
    """))
  expect answer.pipes[0].flow.is_near(2e-7, 1e-15) and answer.buildings[0].flow == 2.0
}

test "a town is solved with a valve closed to any degree, whether or not it's taking heat" {
  seed = each(0..20)
  var rng = random.new(seed), town = random_town(seed, 1)
  if each(false, true) {
    for edit building in town.buildings { building.heat = 0.0 }
  }

  ends = rng.sample(List.filled_by(town.junctions.size, i => Size(i)), 2)
  resistance = 10.0.powi(each(8..40))
  town.pipes.push(Pipe { name: "valve", from: ends[0], to: ends[1], resistance, heat_loss: 0.0 })
  expect solve(town) succeeds
}

// The valves are alike, so each takes half of the 100 kPa by which the plants' lifts differ.
test "a district that's shut off by valves, and runs on its own plant, has the right pressures" {
  answer = solve(with_plant("""
    junctions s1 r1 s2 r2
    pipe valve_out from=s0 to=s1 resistance=1e30 heat_loss=0
    pipe valve_back from=r1 to=r0 resistance=1e30 heat_loss=0
    plant east supply=s1 return=r1 temperature=80 lift=300
    pipe out from=s1 to=s2 resistance=1.3 heat_loss=0.1
    pipe back from=r2 to=r1 resistance=1.1 heat_loss=0.1
    building school supply=s2 return=r2 heat=333 return_temperature=41
    building shop supply=s1 return=r2 heat=133 return_temperature=41
    """))
  expect are_near(answer.junctions[2..4].map(junction => junction.pressure), [550.0, 250.0], 1e-6)
}

// Leaves a random town's plant with only its lift, and adds a busy plant that holds two new
// junctions at 600 and 200 kPa. Nothing joins the two yet.
fn with_neighbor(take town: Network) -> Network {
  (supply_junction, return_junction) = (town.junctions.size, town.junctions.size + 1)
  town.junctions.extend(["neighbor_supply", "neighbor_return"])
  town.plants[0].pressures = :lift(1e6)
  town.plants.push(Plant {
    name: "neighbor",
    supply_junction,
    return_junction,
    temperature: 90.0,
    pressures: :held(600.0, 200.0),
  })

  town.buildings.push(Building {
    name: "school",
    supply_junction,
    return_junction,
    heat: 400.0,
    return_temperature: 40.0,
  })

  town
}

// What leaks out through two valves has to come back through one, which takes four times the drop.
test "a town behind closed valves has the pressure at which their leaks balance, however small" {
  seed = each(0..10)
  var rng = random.new(seed), town = random_town(seed, 1)
  if each(false, true) {
    for edit building in town.buildings { building.heat = 0.0 }
  }

  count = town.junctions.size
  (outlet, inlet) = (2 * rng.below(count / 2), 2 * rng.below(count / 2) + 1)
  resistance = each(1e8, 1e14, 1e18, 1e22, 1e26, 1e30, 1e35, 1e40, 1e50, 1e99, 1e300)
  town = with_neighbor(town)
  for (from, to) in [(outlet, count), (outlet, count), (count + 1, inlet)] {
    town.pipes.push(Pipe { name: "valve", from, to, resistance, heat_loss: 0.0 })
  }

  pressures = solve(town).junctions.map(junction => junction.pressure)
  expect (200.0 - pressures[inlet]).is_near(4.0 * (pressures[outlet] - 600.0), 1e-5)
}

// A supply pipe and a return pipe between two crossings.
fn pipe_pair(name: Str, from: Int, to: Int, resistance: F64) -> Text {
  """
    pipe s{name} from=s{from} to=s{to} resistance={resistance} heat_loss=0.05
    pipe r{name} from=r{from} to=r{to} resistance={resistance} heat_loss=0.05

    """
}

// Returns four looped districts of eight crossings, each joined to an earlier one by closed valves.
// Some have a plant with ample pressure for their buildings, and the rest have neither.
fn districts(seed: Int, least_resistance: F64, valve_resistance: F64) -> Network {
  var rng = random.new(seed), lines = ""
  for at in 1..32 { lines.add("junctions s{at} r{at}\n") }
  for first in 0..32 by 8 {
    is_heated = first == 0 or rng.chance(0.5)
    if first > 0 {
      lines.add(pipe_pair("valve{first}", first + rng.below(8), rng.below(first), valve_resistance))
      if is_heated {
        lines.add("plant p{first} supply=s{first} return=r{first} temperature=90 lift=350\n")
      }
    }

    for at in first + 1..first + 8 {
      for i in 0..1 + rng.below(2) {
        resistance = spread(edit rng, least_resistance, 1.0)
        lines.add(pipe_pair("{at}_{i}", at, first + rng.below(at - first), resistance))
      }

      if is_heated and (at == first + 1 or rng.chance(0.5)) {
        heat = spread(edit rng, 10.0, 100.0)
        lines.add("building b{at} supply=s{at} return=r{at} heat={heat} return_temperature=40\n")
      }
    }
  }

  with_plant(lines)
}

test "a town that closed valves split into districts is solved, even if some are shut down" {
  expect solve(districts(each(0..40), each(1e-4, 1e-12), each(1e12, 1e20, 1e30, 1e99))) succeeds
}

// Hangs a dead end from every junction, as a stub or as a ring of two pipes. It changes no flow.
fn with_dead_ends(take town: PlannedTown, resistance: F64, is_ring: Bool) -> PlannedTown {
  for at in 0..town.pressures.size {
    end = add_stub(edit town.network, at, resistance)
    town.pressures.push(town.pressures[at])
    town.temperatures.push(10.0)
    if is_ring {
      town.network.pipes.push(Pipe {
        name: "ring{end}",
        from: at,
        to: end,
        resistance: 3.0 * resistance,
        heat_loss: 0.1,
      })
    }
  }

  town.flows.grow_to(town.network.pipes.size, 0.0)
  town
}

test "stubs with next to no resistance don't stop a town from being solved" {
  expect_as_planned(with_dead_ends(planned_town(5, 0.02), 1e-9, is_ring: false))
}

test "dead ends change nothing else in a town's answer, whatever their resistance" {
  town = planned_town(each(0..20), 0.02)
  resistance = each(1e-15, 1e-12, 1e-9, 1e-6, 1.0, 1e12, 1e30)
  expect_as_planned(with_dead_ends(town, resistance, is_ring: each(false, true)))
}

// The school can get its heat from a little of the hot plant's water, and that plant then
// overpowers the cool one. It can also get it from 0.85 kg/s of a mixture, with both running
// forward.
fn cool_and_hot() -> Network {
  network_file.parse("""
    water heat_capacity=4
    ground temperature=10
    junctions s0 s1 s2 r0 r1 r2
    plant cool supply=s0 return=r0 temperature=52 supply_pressure=590 return_pressure=250
    plant hot supply=s1 return=r1 temperature=71 lift=400
    pipe s10 from=s1 to=s0 resistance=95 heat_loss=0.0049
    pipe s02 from=s0 to=s2 resistance=85 heat_loss=0.014
    pipe r20 from=r2 to=r0 resistance=200 heat_loss=0.021
    pipe r21 from=r2 to=r1 resistance=720 heat_loss=0.036
    building school supply=s2 return=r2 heat=13 return_temperature=56
    """)
}

test "a well insulated network isn't refused because its first steady state overpowers a plant" {
  answer = solve(cool_and_hot())
  expect answer.plants[0].sent == 0.0 and answer.buildings[0].flow.is_near(0.2357, 1e-4)
}

test "nor is it refused with 1,000 dead ends" {
  var network = cool_and_hot()
  for _ in 0..1000 { _ = add_stub(edit network, 2) }
  expect solve(network) succeeds
}

// Hangs about this many pipes from the network, as stubs, branching streets and rings. Some lead to
// buildings that take no heat.
fn add_dead_ends(edit network: Network, edit rng: random.Rng, count: Size) {
  enough = network.pipes.size + count
  while network.pipes.size < enough {
    from = Size(rng.below(network.junctions.size))
    resistance = spread(edit rng, 1e-4, 1.0)
    end = add_stub(edit network, from, resistance)
    if rng.chance(0.3) {
      to = add_stub(edit network, end)
      network.pipes.push(Pipe { name: "ring{to}", from, to, resistance, heat_loss: 0.1 })
    }

    if rng.chance(0.1) {
      network.buildings.insert(0, Building {
        name: "empty{end}",
        supply_junction: end,
        return_junction: Size(rng.below(end)),
        heat: 0.0,
        return_temperature: 40.0,
      })
    }
  }
}

fn is_solved_at_once(network: Network) -> Bool {
  trial = draws.search(network, max_steps, has_check_valves: false) else return false
  accepted(network, trial) is not none
}

test "a town that only a later search solves is solved with dead ends of any number and shape" {
  set_time_limit(120s)
  count = each(40, 1100)
  var tried = 0
  for seed in 0..400 {
    var town = planned_town(seed, 3.0, style: :lukewarm).network, rng = random.new(seed)
    if is_solved_at_once(town) or diagnosis_of(town) is not none { continue }
    add_dead_ends(edit town, edit rng, count)
    expect (seed, diagnosis_of(town)) == (seed, none)
    tried += 1
  }

  expect tried >= 10
}

// A stub raises the limit on a building's flow, and so moves the later searches' starts.
test "a few wide stubs don't lead the later searches astray" {
  seed = each(2532, 4550, 6977, 7569, 8791)
  town = planned_town(seed, 3.0, style: :lukewarm)
  expect solve(town.network) succeeds

  expect solve(with_dead_ends(town, 1e-3, is_ring: false).network) succeeds
}

test "a lightly loaded town isn't refused because two searches both miss the state that works" {
  expect solve(planned_town(2085, 3.0).network) succeeds
}

test "a town is refused only if thermostats couldn't hold the state that it was planned from" {
  town = planned_town(each(0..500), each(0.02, 1.0, 3.0), style: :lukewarm)
  expect diagnosis_of(town.network) is none or not town.is_stable()
}

test "most planned towns are stable, even lukewarm ones" {
  towns = List.filled_by(100, seed => planned_town(seed, 0.3, style: :lukewarm))
  expect 90 <= towns.count(town => town.is_stable()) < 100
}

// The hot plant pushes 2 kg/s at 90 °C into s1, which would give the laundry 240 kW. It needs only
// 160, so it overpowers the cool plant, unless it also draws 1 kg/s of that plant's water at 40 °C.
// That balances, but a thermostat would leave it, since drawing more gives less heat.
const laundry = """
  junctions s1 r1
  plant cool supply=s1 return=r1 temperature=40 supply_pressure=596 return_pressure=204
  pipe main from=s0 to=s1 resistance=1 heat_loss=0
  building laundry supply=s1 return=r1 heat=160 return_temperature=60

  """

test "a steady state that thermostats would leave doesn't replace one with an idle plant" {
  expect are_near(solve(with_plant(laundry)).plants.map(plant => plant.sent), [4.0 / 3.0, 0.0])
}

// The return pipe takes 2 kg/s from r1, which the laundry brings only in the unstable state.
test "nor does it replace a diagnosis" {
  network = with_plant(laundry + "pipe back from=r1 to=r0 resistance=1 heat_loss=0")
  expect diagnosis_of(network)?.fault == :backward_plant
}

test "a check valve that ends up open doesn't steer a town to another steady state" {
  network = planned_town(each(97, 169, 188), 3.0, style: :lukewarm).network
  trial = draws.search(network, max_steps, has_check_valves: false) else panic("it couldn't start")
  open = accepted(network, trial) else panic("it needs its valves")
  expect are_near(
    solve(network).buildings.map(building => building.flow),
    open.buildings.map(building => building.flow),
  )
}

test "or away from the only one that's found to work" {
  expect solve(planned_town(each(4954, 6181, 6458), 3.0, style: :lukewarm).network) succeeds
}

// Adds a plant of either kind beside a building, with too little pressure to send any water there.
fn add_standby(edit town: PlannedTown, edit rng: random.Rng) {
  building = town.network.buildings[rng.below(town.draws.size)]
  high = town.pressures[building.supply_junction]
  low = town.pressures[building.return_junction]
  short = (high - low) * spread(edit rng, 1e-4, 0.9)
  supply_junction = add_stub(edit town.network, building.supply_junction)
  return_junction = add_stub(edit town.network, building.return_junction)
  town.network.plants.push(Plant {
    name: "standby",
    supply_junction,
    return_junction,
    temperature: 60.0 + 40.0 * rng.float(),
    pressures: if rng.chance(0.7) { :lift(high - low - short) } else { :held(high - short, low) },
  })

  town.pressures.extend([high, low])
  town.flows.extend([0.0, 0.0])
  town.sent.push(0.0)
  town.received.push(0.0)
}

// A few have a second steady state, in which a building draws enough to start a cool standby plant.
test "a town is solved with any standby plants, which change nothing while they're idle" {
  var unchanged = 0
  for seed in 0..300 {
    var town = planned_town(seed, 0.1, has_bypass: seed % 2 == 0), rng = random.new(seed)
    working = town.sent.size
    for _ in 0..1 + rng.below(4) { add_standby(edit town, edit rng) }
    expect (seed, diagnosis_of(town.network)) == (seed, none)
    answer = solve(town.network)
    if answer.plants[working..].any(plant => plant.sent > 0.0) { continue }
    expect_planned_flows(town, answer)
    temperatures = answer.junctions.map(junction => junction.temperature)
    expect are_near(temperatures[..town.temperatures.size], town.temperatures, 1e-7)
    unchanged += 1
  }

  expect unchanged >= 280
}

// Says whether every junction's pressure follows from settings that plants really hold.
fn has_pressure_from_plants(network: Network, answer: Solution) -> Bool {
  var links = network.pipes.map(pipe => (pipe.from, pipe.to)), held = List<Size>()
  for plant in network.plants {
    high = answer.junctions[plant.supply_junction].pressure
    low = answer.junctions[plant.return_junction].pressure
    match plant.pressures {
      :held(at_supply, _) => {
        held.push(plant.return_junction)
        if high == at_supply { held.push(plant.supply_junction) }
      }
      :lift(lift) => if (high - low).is_near(lift, 1e-6) {
        links.push((plant.supply_junction, plant.return_junction))
      }
    }
  }

  reaches_all(network, held, links)
}

test "however plants are joined, none pushes water into another, and all pressure comes from them" {
  var solved = 0
  for seed in 0..600 {
    network = rival_plants(seed)
    if not is_connected(network) { continue }
    answer = solve(network) catch diagnosis {
      expect diagnosis.reasons.filter(reason => not reason.contains("drawn out of")) == []
      continue
    }

    expect (seed, has_pressure_from_plants(network, answer)) == (seed, true)
    solved += 1
  }

  expect solved >= 300
}

// Adds a building at the end of up to four parallel pipes that lose no heat.
fn add_shed(edit network: Network, edit rng: random.Rng, take name: Text, heat: F64) {
  neighbor = copy network.buildings[0]
  (from, to) = (neighbor.supply_junction, network.junctions.size)
  network.junctions.push(name)
  for _ in 0..1 + rng.below(4) {
    resistance = spread(edit rng, 0.5, 2.0)
    network.pipes.push(Pipe { name, from, to, resistance, heat_loss: 0.0 })
  }

  network.buildings.push(Building { ..neighbor, name, supply_junction: to, heat })
}

test "if tiny buildings get a town refused, the diagnosis names them, and its advice works" {
  set_time_limit(120s)
  first = 20 * each(0..6)
  var refused = 0
  for seed in first..first + 20 {
    var town = planned_town(seed, 0.1).network, rng = random.new(seed)
    for i in 0..1 + rng.below(2) {
      heat = if rng.chance(0.1) { 5e-324 } else { spread(edit rng, 1e-12, 1e-6) }
      add_shed(edit town, edit rng, "shed{i}", heat)
    }

    while diagnosis_of(town) is some(diagnosis) {
      var followed = List<Text>()
      for edit building in town.buildings {
        advice = "building {building.name} takes too little heat to solve for. Give it heat=0"
        if not (0.0 < building.heat <= 1e-6 and diagnosis.reasons.has(advice)) { continue }
        building.heat = 0.0
        followed.push(advice)
      }

      expect (seed, diagnosis) == (seed, Diagnosis { fault: :no_convergence, reasons: followed })
      refused += 1
    }
  }

  expect refused >= 7
}

test "finds the planned state of a town whose plants are all at their max_heat but one" {
  seed = each(0..150)
  var town = planned_town(seed, 0.02, has_bypass: each(false, true)), rng = random.new(seed)
  free = rng.below(town.sent.size)
  for plant in 0..town.sent.size {
    if plant != free { town.hold_to_plan(edit rng, plant) }
  }

  expect_planned_flows(town, solve(town.network))
}

test "a max_heat that's just enough, or more, changes nothing" {
  var town = planned_town(each(0..100), 0.3)
  expected = solve(town.network)
  margin = each(1.0, 1.5)
  for i, plant in expected.plants {
    town.network.plants[i].max_heat = max(margin * plant.heat, 1e-3)
  }

  expect solve(town.network) == expected
}

// At 1 kg/s the bypass halves its water's warmth, and so loses 160 kW.
test "a plant by itself keeps to its max_heat by sending less through a bypass" {
  var network = with_plant("pipe bypass from=s0 to=r0 resistance=25 heat_loss={4.0 * 2.0.ln()}")
  network.plants[0].max_heat = 160.0
  expect solve(network).junctions[0].pressure.is_near(225.0, 1e-6)
}

// The school and its main take 480 kW.
fn lossy_street(max_heat: F64, lines: Str = "") -> Network {
  var network = with_plant("""
    junctions s1
    pipe main from=s0 to=s1 resistance=10 heat_loss={-8.0 * 0.875.ln()}
    building school supply=s1 return=r0 heat=400 return_temperature=30
    {lines}
    """)
  network.plants[0].max_heat = max_heat
  network
}

test "the plants' max_heat has to cover the pipes' losses too, with any bypass or closed valve" {
  expect solve(lossy_street(480.0)) succeeds

  max_heat = each(1.0, 399.0, 401.0, 470.0, 479.0)
  bypass = "pipe bypass from=s1 to=r0 resistance={each(1e2, 1e6, 1e12, 1e20, 1e30)} heat_loss=0"
  diagnosis = diagnosis_of(lossy_street(max_heat, each("", bypass))) else panic("it was solved")
  expect diagnosis.fault == :unmet_demand
  expect diagnosis.reasons[0] == "the plants' max_heat, {max_heat} kW in all, isn't enough"
}

test "a plant that no other can relieve is named" {
  network = lossy_street(450.0, """
    junctions s2 r2
    plant east supply=s2 return=r2 temperature=90 lift=400 {each("", "max_heat=900")}
    pipe back from=r0 to=r2 resistance=1 heat_loss=0
    """)
  expect diagnosis_of(network) == Diagnosis {
    fault: :unmet_demand,
    reasons: ["plant works would have to make 30 kW more than its max_heat"],
  }
}

test "heat that cold water gains from the ground counts toward the demand" {
  var network = with_plant("""
    junctions r1
    pipe back from=r1 to=r0 resistance=1 heat_loss=100
    building rink supply=s0 return=r1 heat=360 return_temperature=0
    """)
  network.plants[0].max_heat = 330.0
  expect solve(network).plants[0].heat.is_near(320.0, 1e-6)
}

test "too little max_heat is the reason even if it leaves a building with a cool plant's water" {
  network = lossy_street(300.0, """
    junctions s2 r2
    plant cool supply=s2 return=r2 temperature=25 lift=100 max_heat=150
    pipe out from=s2 to=s0 resistance=1 heat_loss=0
    pipe back from=r0 to=r2 resistance=1 heat_loss=0
    """)
  expect diagnosis_of(network)?.reasons == ["the plants' max_heat, 450 kW in all, isn't enough"]
}

// Returns a town that only its local plant can serve, since no pipe on one side reaches the works.
// The local plant's max_heat is too low.
fn town_with_small_plant(edit rng: random.Rng) -> Network {
  var town = random_town(rng.below(1_000_000), 1, most_resistance: 0.1)
  works = copy town.plants[0]
  town.plants[0] = Plant { ..works, name: "local", pressures: :lift(1000.0) }

  far = town.junctions.size
  town.junctions.extend(["far_supply", "far_return"])
  town.plants.push(Plant {
    ..works,
    supply_junction: far,
    return_junction: far + 1,
    pressures: :held(600.0, 200.0),
  })

  side = rng.below(2)
  to = 2 * rng.below(far / 2) + side
  town.pipes.push(Pipe { name: "link", from: far + side, to, resistance: 1.0, heat_loss: 0.1 })

  needed = solve(town).plants[0].heat
  town.plants[0].max_heat = needed * (0.2 + 0.79 * rng.float())
  if rng.chance(0.5) { town.plants[1].max_heat = 2.0 * needed }
  town
}

test "bypasses, wherever they are, don't hide a plant that no other can relieve" {
  set_time_limit(120s)
  seed = each(0..40)
  var rng = random.new(seed), town = town_with_small_plant(edit rng)
  expected = diagnosis_of(town) else {
    // Under a light load, the town may have another steady state that loses less.
    expect solve(town).plants[0].heat <= (town.plants[0].max_heat else 0.0)
    return
  }

  expect expected.reasons[0].starts_with("plant local would have to make")

  corners = town.junctions.size / 2 - 1
  for i in 0..1 + rng.below(3) {
    at = rng.below(corners)
    across = if rng.chance(0.7) { at } else { rng.below(corners) }
    town.pipes.push(Pipe {
      name: "bypass{i}",
      from: 2 * at,
      to: 2 * across + 1,
      resistance: spread(edit rng, 10.0, 1e9),
      heat_loss: if rng.chance(0.5) { 0.0 } else { 0.01 },
    })
  }

  // What the bypasses lose can be more than both plants' max_heat, and that's then the reason.
  diagnosis = diagnosis_of(town) else panic("it was solved")
  if diagnosis.reasons[0].starts_with("the plants' max_heat") {
    expect solve(town.without_max_heat()).totals().produced > heat_caps.capacity(town.plants)
  } else {
    expect diagnosis == expected
  }
}

// Gives some of a planned town's plants less max_heat than they were planned to make. That may get
// a standby plant called on, which overpowers them all with water that's too cool.
fn town_short_of_heat(seed: Int, has_standby: Bool) -> Network {
  var town = planned_town(seed, 0.1, seed % 3 == 0, if seed % 2 == 0 { :hot } else { :lukewarm })
  var rng = random.new(seed + 1)
  for plant in 0..town.sent.size {
    heat = town.heat_from(plant)
    if heat > 0.0 and rng.chance(0.5) {
      town.network.plants[plant].max_heat = heat * spread(edit rng, 0.05, 1.0)
    }
  }

  if has_standby {
    beside = copy town.network.buildings[0]
    town.network.plants.push(Plant {
      name: "standby",
      supply_junction: beside.supply_junction,
      return_junction: beside.return_junction,
      temperature: beside.return_temperature,
      pressures: :lift(1000.0),
      priority: 1,
    })
  }

  town.network
}

test "a town that can't meet demand only because of its max_heat is told so" {
  set_time_limit(120s)
  var with_buildings = 0
  for seed in 0..120 {
    town = town_short_of_heat(seed, has_standby: seed >= 100)
    diagnosis = diagnosis_of(town) else continue
    if diagnosis.fault != :unmet_demand or diagnosis_of(town.without_max_heat()) is not none {
      continue
    }

    expect (seed, diagnosis.reasons[0].contains("max_heat")) == (seed, true)
    if diagnosis.reasons.any(reason => reason.starts_with("building")) { with_buildings += 1 }
  }

  expect with_buildings >= 10
}

// Flat out, the cool plant overpowers the works, which then isn't at its max_heat.
test "so is one in which the max_heat gets a cool plant called on" {
  var network = with_plant("""
    junctions s1 r1
    plant cool supply=s1 return=r1 temperature=40 lift=500 priority=1
    pipe out from=s0 to=s1 resistance=10 heat_loss=0
    pipe back from=r1 to=r0 resistance=10 heat_loss=0
    building school supply=s1 return=r1 heat=400 return_temperature=40
    """)
  network.plants[0].max_heat = 300.0
  expect diagnosis_of(network)?.reasons == [
    "demand is met with no max_heat, but plant works then makes 100 kW more than its max_heat",
    "building school can't get 400 kW: even at 400000 kg/s, its water would arrive at 40 °C, and it returns water at 40 °C",
  ]
}
