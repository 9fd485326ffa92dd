import ./helpers { are_near, with_plant }

// Water from two plants meets at a, and the pipe from the east plant is drawn against its flow.
fn two_plants(heat_loss: F64) -> Network {
  with_plant("""
    junctions a s1 r1 dead_end
    plant east supply=s1 return=r1 temperature=70 lift=400
    pipe west from=s0 to=a resistance=1 heat_loss={heat_loss}
    pipe east from=a to=s1 resistance=1 heat_loss={heat_loss}
    pipe back from=r0 to=r1 resistance=1 heat_loss={heat_loss}
    pipe stub from=a to=dead_end resistance=1 heat_loss={heat_loss}
    building house supply=a return=r0 heat=1 return_temperature=40
    """)
}

fn sharing(west: F64, east: F64) -> Flows {
  Flows {
    pipes: [west, -east, east, 0.0],
    buildings: [west + east],
    sent: [west, east],
    received: [west, east],
  }
}

fn mixed(network: Network, flows: Flows) -> Mixed { mix(network, flows) else panic("a loop") }

test "a junction mixes what arrives, weighted by flow" {
  answer = mixed(two_plants(0.0), sharing(3.0, 1.0))
  expect are_near(answer.warmths, [80.0, 30.0, 75.0, 60.0, 30.0, 0.0])
  expect answer.inflows == [3.0, 4.0, 4.0, 1.0, 1.0, 0.0]
}

test "a pipe that reverses takes the mixed water the other way" {
  answer = mixed(two_plants(0.0), sharing(3.0, -1.0))
  expect answer.warmths[2] == 80.0 and answer.warmths[3] == 80.0
}

test "water cools toward the ground's temperature, and slow water cools more" {
  // A heat loss of 8 ln 2 halves the warmth of 2 kg/s, and quarters that of 1 kg/s.
  answer = mixed(two_plants(8.0 * 2.0.ln()), sharing(2.0, 1.0))
  expect answer.warmths[2].is_near((2.0 * 40.0 + 15.0) / 3.0, 1e-9)
  expect answer.warmths[4].is_near(7.5, 1e-9)
  expect mixed(two_plants(1e6), sharing(2.0, 1.0)).warmths[2] == 0.0
}

test "the temperatures' response predicts a small change in the flows" {
  network = two_plants(3.0)
  east = each(1.0, -1.0)
  before = mixed(network, sharing(3.0, east))
  after = mixed(network, sharing(3.0 + 2e-5, east - 1e-5))
  predicted = before.response(network, sharing(3.0, east), sharing(2e-5, -1e-5))
  expect are_near(List.filled_by(6, i => after.warmths[i] - before.warmths[i]), predicted, 1e-8)
}

test "the sensitivities are exact for a single route" {
  network = two_plants(3.0)
  answer = mixed(network, sharing(3.0, 0.0))
  exact = answer.response(network, sharing(3.0, 0.0), sharing(1.0, 0.0))
  expect exact[2] > 1.0 and answer.sensitivities()[2].is_near(exact[2], 1e-12)
}

test "water that runs around a loop of pipes has no temperature" {
  network = with_plant("""
    junctions a
    pipe there from=s0 to=a resistance=1 heat_loss=0
    pipe back from=a to=s0 resistance=1 heat_loss=0
    """)
  expect mix(network, Flows { pipes: [1.0, 1.0], buildings: [], sent: [0.0], received: [0.0] })
    is none
}
