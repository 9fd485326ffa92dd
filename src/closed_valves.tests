// Solves networks with closed valves, which a file writes as pipes of a huge resistance.
import random
import ./helpers { are_near, random_town, spread, with_plant }
import ./network { Building, Network, Pipe, Plant }
import ./solver

test "a closed valve, written as a huge resistance, lets its trickle through" {
  answer = solver.solve(with_plant("""
    pipe valve from=s0 to=r0 resistance=1e16 heat_loss=0
    building school supply=s0 return=r0 heat=400 return_temperature=40
    """))
  expect answer.pipes[0].flow.is_near(2e-7, 1e-15) and answer.buildings[0].flow == 2.0
}

test "a town is solved with a valve closed to any degree, whether or not it's taking heat" {
  seed = each(0..20)
  var rng = random.new(seed), town = random_town(seed, 1)
  if each(false, true) {
    for edit building in town.buildings { building.heat = 0.0 }
  }

  ends = rng.sample(List.filled_by(town.junctions.size, i => Size(i)), 2)
  resistance = 10.0.powi(each(8..40))
  town.pipes.push(Pipe { name: "valve", from: ends[0], to: ends[1], resistance, heat_loss: 0.0 })
  expect solver.solve(town) succeeds
}

// The valves are alike, so each takes half of the 100 kPa by which the plants' lifts differ.
test "a district that's shut off by valves, and runs on its own plant, has the right pressures" {
  answer = solver.solve(with_plant("""
    junctions s1 r1 s2 r2
    pipe valve_out from=s0 to=s1 resistance=1e30 heat_loss=0
    pipe valve_back from=r1 to=r0 resistance=1e30 heat_loss=0
    plant east supply=s1 return=r1 temperature=80 lift=300
    pipe out from=s1 to=s2 resistance=1.3 heat_loss=0.1
    pipe back from=r2 to=r1 resistance=1.1 heat_loss=0.1
    building school supply=s2 return=r2 heat=333 return_temperature=41
    building shop supply=s1 return=r2 heat=133 return_temperature=41
    """))
  expect are_near(answer.junctions[2..4].map(junction => junction.pressure), [550.0, 250.0], 1e-6)
}

// Leaves a random town's plant with only its lift, and adds a busy plant that holds two new
// junctions at 600 and 200 kPa. Nothing joins the two yet.
fn with_neighbor(take town: Network) -> Network {
  (supply_junction, return_junction) = (town.junctions.size, town.junctions.size + 1)
  town.junctions.extend(["neighbor_supply", "neighbor_return"])
  town.plants[0].pressures = :lift(1e6)
  town.plants.push(Plant {
    name: "neighbor",
    supply_junction,
    return_junction,
    temperature: 90.0,
    pressures: :held(600.0, 200.0),
  })

  town.buildings.push(Building {
    name: "school",
    supply_junction,
    return_junction,
    heat: 400.0,
    return_temperature: 40.0,
  })

  town
}

// What leaks out through two valves has to come back through one, which takes four times the drop.
test "a town behind closed valves has the pressure at which their leaks balance, however small" {
  seed = each(0..10)
  var rng = random.new(seed), town = random_town(seed, 1)
  if each(false, true) {
    for edit building in town.buildings { building.heat = 0.0 }
  }

  count = town.junctions.size
  (outlet, inlet) = (2 * rng.below(count / 2), 2 * rng.below(count / 2) + 1)
  resistance = each(1e8, 1e14, 1e18, 1e22, 1e26, 1e30, 1e35, 1e40, 1e50, 1e99, 1e300)
  town = with_neighbor(town)
  for (from, to) in [(outlet, count), (outlet, count), (count + 1, inlet)] {
    town.pipes.push(Pipe { name: "valve", from, to, resistance, heat_loss: 0.0 })
  }

  pressures = solver.solve(town).junctions.map(junction => junction.pressure)
  expect (200.0 - pressures[inlet]).is_near(4.0 * (pressures[outlet] - 600.0), 1e-5)
}

// A supply pipe and a return pipe between two crossings.
fn pipe_pair(name: Str, from: Int, to: Int, resistance: F64) -> Text {
  """
    pipe s{name} from=s{from} to=s{to} resistance={resistance} heat_loss=0.05
    pipe r{name} from=r{from} to=r{to} resistance={resistance} heat_loss=0.05

    """
}

// Returns four looped districts of eight crossings, each joined to an earlier one by closed valves.
// Some have a plant with ample pressure for their buildings, and the rest have neither.
fn districts(seed: Int, least_resistance: F64, valve_resistance: F64) -> Network {
  var rng = random.new(seed), lines = ""
  for at in 1..32 { lines.add("junctions s{at} r{at}\n") }
  for first in 0..32 by 8 {
    is_heated = first == 0 or rng.chance(0.5)
    if first > 0 {
      lines.add(pipe_pair("valve{first}", first + rng.below(8), rng.below(first), valve_resistance))
      if is_heated {
        lines.add("plant p{first} supply=s{first} return=r{first} temperature=90 lift=350\n")
      }
    }

    for at in first + 1..first + 8 {
      for i in 0..1 + rng.below(2) {
        resistance = spread(edit rng, least_resistance, 1.0)
        lines.add(pipe_pair("{at}_{i}", at, first + rng.below(at - first), resistance))
      }

      if is_heated and (at == first + 1 or rng.chance(0.5)) {
        heat = spread(edit rng, 10.0, 100.0)
        lines.add("building b{at} supply=s{at} return=r{at} heat={heat} return_temperature=40\n")
      }
    }
  }

  with_plant(lines)
}

test "a town that closed valves split into districts is solved, even if some are shut down" {
  expect solver.solve(
    districts(each(0..40), each(1e-4, 1e-12), each(1e12, 1e20, 1e30, 1e99))
  ) succeeds
}
