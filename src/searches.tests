import random
import ./helpers { add_stub, are_near, diagnosis_of, spread, with_plant }
import ./network { Building, Pipe }
import ./network_file
import ./planned_town { planned_town, with_dead_ends }
import ./shortfalls
import ./solver

test "a check valve that ends up open doesn't steer a town to another steady state" {
  network = planned_town(each(97, 169, 188), 3.0, style: :lukewarm).network
  trial = draws.search(network, max_steps, has_check_valves: false) else panic("it couldn't start")
  open = accepted(network, trial) else panic("it needs its valves")
  expect are_near(
    solver.solve(network).buildings.map(building => building.flow),
    open.buildings.map(building => building.flow),
  )
}

test "a check valve that ends up open doesn't steer a town from the only state found to work" {
  expect solver.solve(planned_town(each(4954, 6181, 6458), 3.0, style: :lukewarm).network) succeeds
}

// The school can get its heat from a little of the hot plant's water, and that plant then
// overpowers the cool one. It can also get it from 0.85 kg/s of a mixture, with both running
// forward.
fn cool_and_hot() -> Network {
  network_file.parse("""
    water heat_capacity=4
    ground temperature=10
    junctions s0 s1 s2 r0 r1 r2
    plant cool supply=s0 return=r0 temperature=52 supply_pressure=590 return_pressure=250
    plant hot supply=s1 return=r1 temperature=71 lift=400
    pipe s10 from=s1 to=s0 resistance=95 heat_loss=0.0049
    pipe s02 from=s0 to=s2 resistance=85 heat_loss=0.014
    pipe r20 from=r2 to=r0 resistance=200 heat_loss=0.021
    pipe r21 from=r2 to=r1 resistance=720 heat_loss=0.036
    building school supply=s2 return=r2 heat=13 return_temperature=56
    """)
}

test "a well insulated network isn't refused because its first steady state overpowers a plant" {
  answer = solver.solve(cool_and_hot())
  expect answer.plants[0].sent == 0.0 and answer.buildings[0].flow.is_near(0.2357, 1e-4)
}

test "1,000 dead ends don't get a network refused whose first steady state overpowers a plant" {
  var network = cool_and_hot()
  for _ in 0..1000 { _ = add_stub(edit network, 2) }
  expect solver.solve(network) succeeds
}

test "a lightly loaded town isn't refused because the first steady state found is short of pressure" {
  network = planned_town(each(1578, 4617), 1.0).network
  first = draws.search(network, max_steps) else panic("it couldn't start")
  expect shortfalls.diagnose(network, first)?.fault == :unmet_demand
  expect solver.solve(network) succeeds
}

test "planned towns are solved even if a pipe can lose most of its water's warmth" {
  expect solver.solve(planned_town(each(0..300), 1.0, each(false, true)).network) succeeds
}

test "a lightly loaded town isn't refused because two searches both miss the state that works" {
  expect solver.solve(planned_town(2085, 3.0).network) succeeds
}

test "a town is refused only if thermostats couldn't hold the state that it was planned from" {
  town = planned_town(each(0..500), each(0.02, 1.0, 3.0), style: :lukewarm)
  expect diagnosis_of(town.network) is none or not town.is_stable()
}

// The hot plant pushes 2 kg/s at 90 °C into s1, which would give the laundry 240 kW. It needs only
// 160, so it overpowers the cool plant, unless it also draws 1 kg/s of that plant's water at 40 °C.
// That balances, but a thermostat would leave it, since drawing more gives less heat.
const laundry = """
  junctions s1 r1
  plant cool supply=s1 return=r1 temperature=40 supply_pressure=596 return_pressure=204
  pipe main from=s0 to=s1 resistance=1 heat_loss=0
  building laundry supply=s1 return=r1 heat=160 return_temperature=60

  """

test "a steady state that thermostats would leave doesn't replace one with an idle plant" {
  expect are_near(solver.solve(with_plant(laundry)).plants.map(plant => plant.sent), [
    4.0 / 3.0,
    0.0,
  ])
}

// The return pipe takes 2 kg/s from r1, which the laundry brings only in the unstable state.
test "a steady state that thermostats would leave doesn't replace a diagnosis" {
  network = with_plant(laundry + "pipe back from=r1 to=r0 resistance=1 heat_loss=0")
  expect diagnosis_of(network)?.fault == :backward_plant
}

// Hangs about this many pipes from the network, as stubs, branching streets and rings. Some lead to
// buildings that take no heat.
fn add_dead_ends(edit network: Network, edit rng: random.Rng, count: Size) {
  enough = network.pipes.size + count
  while network.pipes.size < enough {
    from = Size(rng.below(network.junctions.size))
    resistance = spread(edit rng, 1e-4, 1.0)
    end = add_stub(edit network, from, resistance)
    if rng.chance(0.3) {
      to = add_stub(edit network, end)
      network.pipes.push(Pipe { name: "ring{to}", from, to, resistance, heat_loss: 0.1 })
    }

    if rng.chance(0.1) {
      network.buildings.insert(0, Building {
        name: "empty{end}",
        supply_junction: end,
        return_junction: Size(rng.below(end)),
        heat: 0.0,
        return_temperature: 40.0,
      })
    }
  }
}

fn is_solved_at_once(network: Network) -> Bool {
  trial = draws.search(network, max_steps, has_check_valves: false) else return false
  accepted(network, trial) is not none
}

test "a town that only a later search solves is solved with dead ends of any number and shape" {
  set_time_limit(120s)
  count = each(40, 1100)
  var tried = 0
  for seed in 0..400 {
    var town = planned_town(seed, 3.0, style: :lukewarm).network, rng = random.new(seed)
    if is_solved_at_once(town) or diagnosis_of(town) is not none { continue }
    add_dead_ends(edit town, edit rng, count)
    expect (seed, diagnosis_of(town)) == (seed, none)
    tried += 1
  }

  expect tried >= 10
}

// A stub raises the limit on a building's flow, and so moves the later searches' starts.
test "a few wide stubs don't lead the later searches astray" {
  seed = each(2532, 4550, 6977, 7569, 8791)
  town = planned_town(seed, 3.0, style: :lukewarm)
  expect solver.solve(town.network) succeeds

  expect solver.solve(with_dead_ends(town, 1e-3, is_ring: false).network) succeeds
}
