import ./helpers { with_plant }

// The main halves the warmth of 2 kg/s, and is drawn against its flow.
fn street() -> Network {
  with_plant("""
    junctions s1 end
    pipe main from=s1 to=s0 resistance=10 heat_loss={8.0 * 2.0.ln()}
    pipe stub from=s1 to=end resistance=1 heat_loss=1
    building school supply=s1 return=r0 heat=160 return_temperature=30
    """)
}

fn worked_by_hand() -> Solution {
  Solution {
    junctions: [
      JunctionState { pressure: 600.0, temperature: 90.0, is_stagnant: false },
      JunctionState { pressure: 200.0, temperature: 30.0, is_stagnant: false },
      JunctionState { pressure: 560.0, temperature: 50.0, is_stagnant: false },
      JunctionState { pressure: 560.0, temperature: 10.0, is_stagnant: true },
    ],
    pipes: [
      PipeState {
        flow: -2.0,
        pressure_drop: 40.0,
        inlet_temperature: 90.0,
        outlet_temperature: 50.0,
        heat_loss: 320.0,
      },
      PipeState {
        flow: 0.0,
        pressure_drop: 0.0,
        inlet_temperature: 10.0,
        outlet_temperature: 10.0,
        heat_loss: 0.0,
      },
    ],
    plants: [PlantState { sent: 2.0, received: 2.0, heat: 480.0, drained_heat: 0.0 }],
    buildings: [BuildingState { flow: 2.0, heat: 160.0 }],
  }
}

expect first_breach(street(), worked_by_hand()) is none

test "an error in any one number is caught" {
  error = each(1e-4, -1e-4, F64.nan(), F64.infinity())
  var wrong = worked_by_hand()
  match each(0..13) {
    0 => wrong.junctions[each(0..4)].pressure += error
    1 => wrong.junctions[each(0..4)].temperature += error
    2 => wrong.pipes[each(0..2)].flow += error
    3 => wrong.pipes[each(0..2)].pressure_drop += error
    4 => wrong.pipes[each(0..2)].inlet_temperature += error
    5 => wrong.pipes[each(0..2)].outlet_temperature += error
    6 => wrong.pipes[each(0..2)].heat_loss += error
    7 => wrong.plants[0].sent += error
    8 => wrong.plants[0].received += error
    9 => wrong.plants[0].heat += error
    10 => wrong.plants[0].drained_heat += error
    11 => wrong.buildings[0].flow += error
    else => wrong.buildings[0].heat += error
  }

  expect first_breach(street(), wrong) is not none
}

test "a flow with the wrong sign is caught" {
  var wrong = worked_by_hand()
  wrong.pipes[0].flow = 2.0
  expect first_breach(street(), wrong) == "pipe main"
}

test "a junction that leaks or mixes wrongly is caught" {
  var leaking = worked_by_hand()
  leaking.plants[0] = PlantState { sent: 3.0, received: 3.0, heat: 720.0, drained_heat: 0.0 }
  expect first_breach(street(), leaking) == "junction s0"

  var network = street()
  network.plants[0].temperature = 95.0
  var too_cool = worked_by_hand()
  too_cool.plants[0].heat = 520.0
  expect first_breach(network, too_cool) == "junction s0"
}

test "a building whose water would have to run uphill is caught" {
  var network = street(), uphill = worked_by_hand()
  network.plants[0].pressures = :held(600.0, 570.0)
  uphill.junctions[1].pressure = 570.0
  expect first_breach(network, uphill) == "building school"
}
