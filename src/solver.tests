// Solves ordinary networks, and compares the answers with ones that are known beforehand. Each
// harder kind of network has its tests beside the module that handles it, or in a file of its own.
import random
import ./helpers { are_near, diagnosis_of, random_town, spread, with_plant }
import ./network { Building, Pipe }
import ./planned_town { expect_as_planned, planned_town }
import ./solution { JunctionState, PlantState }
import ./worked_example { village, village_answer }

test "a stagnant stub is at the ground's temperature, and loses no heat" {
  answer = solve(with_plant("""
    junctions s1 end
    pipe main from=s0 to=s1 resistance=10 heat_loss=0
    pipe stub from=s1 to=end resistance=1 heat_loss=5
    building school supply=s1 return=r0 heat=400 return_temperature=40
    building empty supply=end return=r0 heat=0 return_temperature=40
    """))
  expect answer.junctions[3]
    == JunctionState { pressure: 560.0, temperature: 10.0, is_stagnant: true }
  expect answer.pipes[1].flow == 0.0 and answer.pipes[1].heat_loss == 0.0
  expect answer.plants == [PlantState { sent: 2.0, received: 2.0, heat: 400.0, drained_heat: 0.0 }]
}

test "a plant by itself is idle" {
  expect solve(with_plant("")).plants
    == [PlantState { sent: 0.0, received: 0.0, heat: 0.0, drained_heat: 0.0 }]
}

test "a building may be fed by another's return" {
  answer = solve(with_plant("""
    junctions r1 r2
    pipe upper from=r1 to=r2 resistance=1 heat_loss=0
    pipe lower from=r2 to=r0 resistance=1 heat_loss=0
    building school supply=s0 return=r1 heat=400 return_temperature=65
    building pool supply=r1 return=r2 heat=140 return_temperature=30
    """))
  expect are_near(answer.buildings.map(building => building.flow), [4.0, 1.0])
  expect answer.junctions[1].temperature.is_near((3.0 * 65.0 + 30.0) / 4.0, 1e-9)
}

test "plants that both hold their pressures add and drain water" {
  answer = solve(with_plant("""
    junctions s1 r1
    plant east supply=s1 return=r1 temperature=80 supply_pressure=600 return_pressure=199
    pipe back from=r0 to=r1 resistance=1 heat_loss=0
    building school supply=s0 return=r0 heat=400 return_temperature=40
    """))
  expect are_near(answer.plants.map(plant => plant.sent - plant.received), [1.0, -1.0])
  totals = answer.totals()
  expect are_near([totals.produced, totals.delivered, totals.drained], [520.0, 400.0, 120.0])
}

test "a small building may need a large flow, to draw in a hot plant's water" {
  // The cool plant pushes 10 kg/s at 50 °C into s0, where the hot one has to add 10 more.
  answer = solve(with_plant("""
    junctions s1 r1
    plant cool supply=s1 return=r1 temperature=50 supply_pressure=700 return_pressure=100
    pipe out from=s1 to=s0 resistance=1 heat_loss=0
    pipe back from=r0 to=r1 resistance=1 heat_loss=0
    building shed supply=s0 return=r0 heat=0.001 return_temperature=70
    """))
  expect answer.buildings[0].flow.is_near(20.0, 1e-4)
}

test "a plant that gets back hotter water than it sends has negative heat" {
  answer = solve(with_plant("""
    junctions s1 r1
    plant cool supply=s1 return=r1 temperature=50 lift=401
    pipe out from=s1 to=s0 resistance=0.5 heat_loss=0
    pipe back from=r0 to=r1 resistance=0.5 heat_loss=0
    building school supply=s0 return=r0 heat=200 return_temperature=60
    """))
  expect are_near(answer.plants.map(plant => plant.heat), [240.0, -40.0], 1e-6)
}

test "a town with one plant and ample pressure is always solved" {
  answer = solve(random_town(each(0..300), 1))
  expect answer.plants[0].sent > 0.0
}

// The supply side of a network that's built backward from its answer, with no solving.
type Known {
  network: Network,
  pressures: List<F64>,
  temperatures: List<F64>,
  flows: List<F64> = [],
}

// Adds the pipes that bring these flows to a junction from earlier ones, drawn either way.
fn Known.feed(edit self, edit rng: random.Rng, at: Size, arrivals: [(Size, F64)]) {
  var carried = 0.0, total = 0.0
  for (source, flow) in arrivals {
    heat_loss = flow * spread(edit rng, 0.001, 0.05)
    resistance = (@pressures[source] - @pressures[at]) / (flow * flow)
    is_backward = rng.chance(0.5)
    (from, to) = if is_backward { (at, source) } else { (source, at) }
    @network.pipes.push(Pipe { name: "p", from, to, resistance, heat_loss })
    @flows.push(if is_backward { -flow } else { flow })
    carried += flow * (10.0 + (@temperatures[source] - 10.0) * (-heat_loss / (4.0 * flow)).exp())
    total += flow
  }

  @temperatures[at] = carried / total
}

// Junctions 0 and 2 are the supplies of two plants, whose returns are 1 and 3. Pressure falls along
// the rest, each of which has a building that takes what the junction doesn't pass on.
fn known_network(seed: u32) -> Known {
  var rng = random.new(seed)
  count = Size(5 + rng.below(20))
  var known = Known {
    network: with_plant(
      "junctions s1 r1\nplant east supply=s1 return=r1 temperature=82 supply_pressure=595 return_pressure=200"
    ),
    pressures: [600.0, 200.0, 595.0, 200.0],
    temperatures: [90.0, 40.0, 82.0, 10.0] + List.filled(count - 4, 0.0),
  }

  for at in 4..count {
    known.network.junctions.push("j{at}")
    known.pressures.push(590.0 - 10.0 * (F64(at) + 0.5 * rng.float()))
  }

  drawn = List.filled_by(count, _ => spread(edit rng, 0.5, 5.0))
  var needed = copy drawn, arrivals = List.filled(count, List<(Size, F64)>())
  for at in reverse 4..count {
    earlier: List<Size> = [0, 2] + List.filled_by(at - 4, i => Size(4 + i))
    share = 0.2 + 0.6 * rng.float()
    for i, source in rng.sample(earlier, 2) {
      flow = needed[at] * (if i == 0 { share } else { 1.0 - share })
      arrivals[at].push((source, flow))
      needed[source] += flow
    }
  }

  for at in 4..count {
    known.feed(edit rng, at, arrivals[at])
    heat = 4.0 * drawn[at] * (known.temperatures[at] - 40.0)
    known.network.buildings.push(Building {
      name: "b",
      supply_junction: at,
      return_junction: 1,
      heat,
      return_temperature: 40.0,
    })
  }

  known
}

test "finds the answer that a looped network with two plants was built from" (seed: u32) {
  known = known_network(seed)
  answer = solve(known.network)
  expect are_near(answer.pipes.map(pipe => pipe.flow), known.flows, 1e-7)
  expect are_near(answer.junctions.map(junction => junction.pressure), known.pressures, 1e-6)
  expect are_near(answer.junctions.map(junction => junction.temperature), known.temperatures, 1e-7)
}

test "finds the village's answer that was worked out by hand" {
  answer = solve(village())
  right = village_answer()
  expect are_near(answer.pipes.map(pipe => pipe.flow), right.pipes.map(pipe => pipe.flow))
  expect are_near(
    answer.plants.map(plant => plant.heat),
    right.plants.map(plant => plant.heat),
    1e-6,
  )
}

// The seeds are fixed, since a rare town has a second steady state that's just as right.
test "finds the answer that a whole town was planned from" {
  expect_as_planned(planned_town(each(0..150), each(0.02, 0.3), each(false, true)))
}

test "a plant that gets no water back isn't said to run backward" {
  expect_as_planned(planned_town(each(2124, 3193), 0.01))
}

test "redrawing pipes changes only their flows' signs, to the last bit" (seed: u32) {
  var rng = random.new(seed)
  var network = random_town(Int(seed), 1 + rng.below(2))
  if rng.chance(0.1) { network.buildings[0].heat = 1e7 }  // This usually gets it refused.
  is_redrawn = List.filled_by(network.pipes.size, _ => rng.chance(0.5))
  var redrawn = copy network
  for i, pipe in network.pipes {
    if is_redrawn[i] {
      redrawn.pipes[i] = Pipe { ..pipe, from: pipe.to, to: pipe.from }
    }
  }

  var expected = solve(network) catch diagnosis {
    expect diagnosis_of(redrawn) == diagnosis
    return
  }

  for i, is_flipped in is_redrawn {
    if is_flipped { expected.pipes[i].flow = -expected.pipes[i].flow }
  }

  expect solve(redrawn) == expected
}

test "numbers of any size get a solution or a diagnosis" {
  extreme = each(5e-324, 1e-300, 1e-30, 1e30, 1e300, F64.max_value())
  var network = random_town(each(0..3), 2)
  match each(0..8) {
    0 => network.heat_capacity = extreme
    1 => network.ground_temperature = extreme
    2 => network.pipes[0].resistance = extreme
    3 => network.pipes[0].heat_loss = extreme
    4 => network.buildings[0].heat = extreme
    5 => network.plants[0].temperature = extreme
    6 => network.plants[0].pressures = :held(extreme, -extreme)
    else => network.plants[1].pressures = :lift(extreme)
  }

  answer = solve(network) catch diagnosis {
    expect not diagnosis.reasons.is_empty()
    return
  }

  expect answer.junctions.all(
    junction => junction.pressure.is_finite() and junction.temperature.is_finite()
  )
}
