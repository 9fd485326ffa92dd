import ./helpers { with_plant }
import ./network { Pressures }
import ./worked_example { village, village_answer }

// The main halves the warmth of 2 kg/s, and is drawn against its flow.
fn main_and_stub() -> Network {
  with_plant("""
    junctions s1 end
    pipe main from=s1 to=s0 resistance=10 heat_loss={8.0 * 2.0.ln()}
    pipe stub from=s1 to=end resistance=1 heat_loss=1
    building school supply=s1 return=r0 heat=160 return_temperature=30
    """)
}

fn worked_by_hand() -> Solution {
  Solution {
    junctions: [
      JunctionState { pressure: 600.0, temperature: 90.0, is_stagnant: false },
      JunctionState { pressure: 200.0, temperature: 30.0, is_stagnant: false },
      JunctionState { pressure: 560.0, temperature: 50.0, is_stagnant: false },
      JunctionState { pressure: 560.0, temperature: 10.0, is_stagnant: true },
    ],
    pipes: [
      PipeState {
        flow: -2.0,
        pressure_drop: 40.0,
        inlet_temperature: 90.0,
        outlet_temperature: 50.0,
        heat_loss: 320.0,
      },
      PipeState {
        flow: 0.0,
        pressure_drop: 0.0,
        inlet_temperature: 10.0,
        outlet_temperature: 10.0,
        heat_loss: 0.0,
      },
    ],
    plants: [PlantState { sent: 2.0, received: 2.0, heat: 480.0, drained_heat: 0.0 }],
    buildings: [BuildingState { flow: 2.0, heat: 160.0 }],
  }
}

expect first_breach(main_and_stub(), worked_by_hand()) is none
expect first_breach(village(), village_answer()) is none

test "an error in any one number is caught" {
  (network, right) = each((main_and_stub(), worked_by_hand()), (village(), village_answer()))
  error = each(1e-4, -1e-4, F64.nan(), F64.infinity())
  var wrong = copy right
  match each(0..13) {
    0 => wrong.junctions[each(0..right.junctions.size)].pressure += error
    1 => wrong.junctions[each(0..right.junctions.size)].temperature += error
    2 => wrong.pipes[each(0..right.pipes.size)].flow += error
    3 => wrong.pipes[each(0..right.pipes.size)].pressure_drop += error
    4 => wrong.pipes[each(0..right.pipes.size)].inlet_temperature += error
    5 => wrong.pipes[each(0..right.pipes.size)].outlet_temperature += error
    6 => wrong.pipes[each(0..right.pipes.size)].heat_loss += error
    7 => wrong.plants[each(0..right.plants.size)].sent += error
    8 => wrong.plants[each(0..right.plants.size)].received += error
    9 => wrong.plants[each(0..right.plants.size)].heat += error
    10 => wrong.plants[each(0..right.plants.size)].drained_heat += error
    11 => wrong.buildings[each(0..right.buildings.size)].flow += error
    else => wrong.buildings[each(0..right.buildings.size)].heat += error
  }

  expect first_breach(network, wrong) is not none
}

test "a flow with the wrong sign is caught" {
  var wrong = worked_by_hand()
  wrong.pipes[0].flow = 2.0
  expect first_breach(main_and_stub(), wrong) == "pipe main"
}

test "a junction that leaks or mixes wrongly is caught" {
  var leaking = worked_by_hand()
  leaking.plants[0] = PlantState { sent: 3.0, received: 3.0, heat: 720.0, drained_heat: 0.0 }
  expect first_breach(main_and_stub(), leaking) == "junction s0"

  var network = main_and_stub()
  network.plants[0].temperature = 95.0
  var too_cool = worked_by_hand()
  too_cool.plants[0].heat = 520.0
  expect first_breach(network, too_cool) == "junction s0"
}

test "a building whose water would have to run uphill is caught" {
  var network = main_and_stub(), uphill = worked_by_hand()
  network.plants[0].pressures = :held(600.0, 570.0)
  uphill.junctions[1].pressure = 570.0
  expect first_breach(network, uphill) == "building school"
}

// Each test below breaks one law and keeps the others, so that no other check can stand in for it.
// Where there's a tolerance, `share` is the error as a fraction of the one in README.md.
fn breach_if_over(share: F64, take place: Text) -> Text? {
  if share.abs() > 1.0 { place } else { none }
}

fn any_share() -> F64 { each(0.9, -0.9, 1.1, -1.1) }

test "a pipe's pressure drop has to follow from its resistance" {
  share = any_share()
  var network = village()
  network.pipes[1].resistance += share * 1e-6
  expect first_breach(network, village_answer()) == breach_if_over(share, "pipe narrow")
}

test "a pipe's cooling has to follow from its heat loss" {
  share = any_share()
  var network = village()
  network.pipes[1].heat_loss = 4.0 * (80.0 / (40.0 + share * 1e-6)).ln()
  expect first_breach(network, village_answer()) == breach_if_over(share, "pipe narrow")
}

test "a stagnant pipe can't have a pressure across it" {
  share = any_share()
  var answer = village_answer()
  answer.junctions[8].pressure += share * 1e-6
  answer.pipes[7].pressure_drop = share.abs() * 1e-6
  expect first_breach(village(), answer) == breach_if_over(share, "pipe stub")
}

test "a plant has to hold both of its pressures exactly" {
  var network = village()
  network.plants[2].pressures =
    each(Pressures.held(572.0 + 1e-9, 218.0), :held(572.0, 218.0 + 1e-9))
  expect first_breach(network, village_answer()) == "plant north"
}

test "a plant with a lift has to hold it" {
  share = any_share()
  var network = village()
  network.plants[1].pressures = :lift(336.0 + share * 1e-6)
  expect first_breach(network, village_answer()) == breach_if_over(share, "plant east")
}

test "a plant with a lift can't add or drain water" {
  (plant, lift, place) = each((0, 400.0, "plant works"), (2, 354.0, "plant north"))
  var network = village()
  network.plants[plant].pressures = :lift(lift)
  expect first_breach(network, village_answer()) == place
}

// Adds a plant that sends nothing, with 560 kPa at its supply junction and 200 at its return.
fn with_standby(pressures: Pressures) -> (Network, Solution) {
  var network = main_and_stub(), answer = worked_by_hand()
  network.junctions.push("r1")
  network.pipes.push(Pipe { ..network.pipes[1], from: 1, to: 4 })
  network.plants.push(Plant {
    name: "standby",
    supply_junction: 3,
    return_junction: 4,
    temperature: 80.0,
    pressures,
  })

  answer.junctions.push(JunctionState { ..answer.junctions[3], pressure: 200.0 })
  answer.pipes.push(answer.pipes[1])
  answer.plants.push(PlantState { sent: 0.0, received: 0.0, heat: 0.0, drained_heat: 0.0 })
  (network, answer)
}

test "a plant may stand idle if it's overpowered or just matched" {
  (network, answer) = with_standby(
    each(Pressures.lift(1.0), :lift(360.0 + 0.9e-6), :held(300.0, 200.0), :held(560.0, 200.0))
  )
  expect first_breach(network, answer) is none
}

test "a plant can't stand idle if it could send water, or let go of its return pressure" {
  (network, answer) = with_standby(
    each(Pressures.lift(360.0 + 1.1e-6), :held(560.0 + 1e-9, 200.0), :held(300.0, 200.0 + 1e-9))
  )
  expect first_breach(network, answer) == "plant standby"
}

test "an overpowered plant can't send water, and one with a lift can't receive any" {
  (pressures, state) = each(
    (
      Pressures.lift(300.0),
      PlantState { sent: 1.0, received: 1.0, heat: 280.0, drained_heat: 0.0 },
    ),
    (Pressures.lift(300.0), PlantState { sent: 0.0, received: 1.0, heat: 0.0, drained_heat: 0.0 }),
    (
      Pressures.held(500.0, 200.0),
      PlantState { sent: 1.0, received: 0.0, heat: 280.0, drained_heat: 0.0 },
    ),
  )
  (network, right) = with_standby(pressures)
  expect first_breach(network, Solution { ..right, plants: [right.plants[0], state] })
    == "plant standby"
}

test "pressure has to come from a plant" {
  var network = main_and_stub(), answer = worked_by_hand()
  network.buildings[0].heat = 0.0
  answer.junctions = [601.0, 200.0, 601.0, 601.0].map(pressure => JunctionState {
    pressure,
    temperature: 10.0,
    is_stagnant: true,
  })

  answer.pipes[0] = answer.pipes[1]
  answer.plants[0] = PlantState { sent: 0.0, received: 0.0, heat: 0.0, drained_heat: 0.0 }
  answer.buildings[0] = BuildingState { flow: 0.0, heat: 0.0 }
  expect first_breach(network, answer) == "the plants' pressures"
}

test "drained water's heat can't be left out, or taken off its plant's" {
  var wrong = village_answer()
  wrong.plants[2].heat = -40.0
  wrong.plants[2].drained_heat = each(0.0, 120.0)
  expect first_breach(village(), wrong) == "plant north"
}

test "a plant can't run backward, even if its heat adds up" {
  var wrong = village_answer()
  wrong.plants[0] = each(
    PlantState { sent: -1.0, received: 3.0, heat: -200.0, drained_heat: 480.0 },
    PlantState { sent: 4.0, received: -1.0, heat: 1400.0, drained_heat: 0.0 },
  )
  expect first_breach(village(), wrong) == "plant works"
}

test "a building has to get its stated heat" {
  share = any_share()
  var network = village()
  network.buildings[0].heat += share * 4.0 * 8.0 * 1e-6
  expect first_breach(network, village_answer()) == breach_if_over(share, "building school")
}

test "a building that takes no heat can't draw water" {
  var network = village(), wrong = village_answer()
  network.buildings[0].heat = 0.0
  wrong.buildings[0].heat = 0.0
  expect first_breach(network, wrong) == "building school"
}

test "a building can't be heated by water that's no warmer than it returns, however little it needs" {
  var network = village(), wrong = village_answer()
  network.buildings[0].heat = 1e-9
  network.buildings[0].return_temperature = 70.0
  wrong.buildings[0].heat = 0.0
  expect first_breach(network, wrong) == "building school"
}

test "mass has to balance, to a billionth of the largest flow" {
  share = any_share()
  var answer = village_answer()
  answer.plants[0].received += share * 8.0 * 1e-9
  expect first_breach(village(), answer) == breach_if_over(share, "junction r0")
}

test "streams have to mix by their flows" {
  // The north plant's water is a quarter of what arrives at a.
  share = any_share()
  rise = 4.0 * share * 1e-6
  var network = village(), answer = village_answer()
  network.plants[2].temperature += rise
  answer.plants[2].heat += 8.0 * rise
  answer.junctions[4].temperature += rise
  answer.pipes[3].inlet_temperature += rise
  answer.pipes[3].outlet_temperature += rise
  expect first_breach(network, answer) == breach_if_over(share, "junction a")
}

test "a junction is called stagnant only if nothing arrives, and always then" {
  network = village()
  at = each(0..network.junctions.size)
  var wrong = village_answer()
  wrong.junctions[at].is_stagnant = not wrong.junctions[at].is_stagnant
  expect first_breach(network, wrong) == "junction {network.junctions[at]}"
}

test "errors that each plant is allowed can't add up to more than the total is" {
  share = any_share()
  var answer = village_answer()
  for edit plant in answer.plants { plant.heat += share * 4.0 * plant.sent * 1e-6 }
  expect first_breach(village(), answer) == breach_if_over(share, "the total heat")
}

test "an answer has one state for each part of the network" {
  var wrong = village_answer()
  match each(0..4) {
    0 => wrong.junctions.truncate(8)
    1 => wrong.pipes.push(wrong.pipes[7])
    2 => wrong.plants.truncate(2)
    else => wrong.buildings.push(wrong.buildings[1])
  }

  expect first_breach(village(), wrong) == "the number of parts"
}

test "a building has to have its min_drop, unless it takes no heat" {
  share = each(0.9, 1.1)
  var network = village()
  network.buildings[0].min_drop = 328.0 + share * 1e-6
  network.buildings[1].min_drop = 900.0
  expect first_breach(network, village_answer()) == breach_if_over(share, "building school")
}

test "a plant can't make more than its max_heat" {
  share = each(-1e6, 0.9, 1.1)
  var network = village()
  network.plants[1].max_heat = 240.0 - share * 4.0 * 2.0 * 1e-6
  expect first_breach(network, village_answer()) == breach_if_over(max(share, 0.0), "plant east")
}

test "a plant may fall below its setting only if it makes its max_heat" {
  share = any_share()
  var network = village()
  network.plants[0].pressures = :held(700.0, 200.0)
  network.plants[0].max_heat = 920.0
  network.plants[1].pressures = :lift(400.0)
  network.plants[1].max_heat = 240.0 + share * 4.0 * 2.0 * 1e-6
  expect first_breach(network, village_answer()) == breach_if_over(share, "plant east")
}

test "a plant at its max_heat can't go above its setting, or let go of its return pressure" {
  var network = village()
  network.plants[0].pressures = each(Pressures.held(599.0, 200.0), :held(700.0, 201.0))
  network.plants[0].max_heat = 920.0
  expect first_breach(network, village_answer()) == "plant works"
}

// The east plant is called on last, and follows demand at 336 kPa.
fn village_on_demand() -> Network {
  var network = village()
  network.buildings[0].min_drop = 328.0
  network.buildings[1].min_drop = 328.0
  network.plants[2].priority = 3
  network.plants[1].priority = 10
  network.plants[1].pressures = :lift(400.0)
  network
}

test "a plant with a priority sends water only if a building that takes heat has nothing to spare" {
  share = each(0.0, 0.9, 1.1)
  var network = village_on_demand()
  network.buildings[0].min_drop = 328.0 - share * 1e-6
  expect first_breach(network, village_answer()) == breach_if_over(share, "plant east")
}

test "a plant with a priority sends water only once those before it are flat out" {
  var network = village_on_demand()
  network.plants[2].priority = 11
  expect first_breach(network, village_answer()) == "plant north"

  network.plants[1].max_heat = 240.0
  expect first_breach(network, village_answer()) is none
}

test "an overpowered plant counts as flat out, and one that isn't needed doesn't" {
  (lift, priority, is_right) = each((300.0, 1, true), (380.0, 1, false), (380.0, 3, true))
  (plain, answer) = with_standby(:lift(lift))
  var network = plain
  network.buildings[0].min_drop = 360.0
  network.plants[0].priority = 2
  network.plants[1].priority = priority
  expect (first_breach(network, answer) is none) == is_right
}

test "priorities count for nothing if no building takes heat" {
  var network = village_on_demand()
  network.buildings[0].heat = 0.0
  expect first_breach(network, village_answer()) == "plant east"
}
