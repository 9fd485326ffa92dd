import random
import ./helpers { are_near, random_town, with_plant }
import ./planned_town { planned_town }

fn settled(network: Network, draws: [F64]) -> Settled {
  Hydraulics.new(network).settle(network, draws) else panic("it didn't converge")
}

const parallel = """
  junctions a
  pipe wide from=s0 to=a resistance=1 heat_loss=0
  pipe narrow from=a to=s0 resistance=4 heat_loss=0
  building house supply=a return=r0 heat=1 return_temperature=40

  """

test "parallel pipes share a flow so that their pressure drops match" {
  answer = settled(with_plant(parallel), [6.0])
  expect are_near(answer.flows.pipes, [4.0, -2.0])
  expect are_near(answer.pressures(), [600.0, 200.0, 584.0])
  expect are_near(answer.flows.sent, [6.0]) and are_near(answer.flows.received, [6.0])
}

test "parallel pipes share a flow rightly even if their drop is too small to show" {
  network = with_plant(parallel.replace("=1 heat", "=1e-9 heat").replace("=4 heat", "=4e-9 heat"))
  expect are_near(settled(network, [0.003]).flows.pipes, [0.002, -0.001], 1e-12)
}

test "a bypass carries water when no building does" {
  answer =
    settled(with_plant(parallel + "pipe bypass from=s0 to=r0 resistance=100 heat_loss=0"), [0.0])
  expect answer.flows.pipes[..2] == [0.0, 0.0] and are_near(answer.flows.sent, [2.0])
}

test "a balanced bridge and a dead-end ring are exactly stagnant" {
  network = with_plant("""
    junctions a b c x y
    pipe bridge from=a to=b resistance=0.3 heat_loss=0
    pipe ring1 from=c to=x resistance=1 heat_loss=0
    pipe ring2 from=x to=y resistance=2 heat_loss=0
    pipe ring3 from=y to=c resistance=3 heat_loss=0
    pipe sa from=s0 to=a resistance=1 heat_loss=0
    pipe sb from=s0 to=b resistance=4 heat_loss=0
    pipe ac from=a to=c resistance=3 heat_loss=0
    pipe bc from=b to=c resistance=12 heat_loss=0
    building house supply=c return=r0 heat=1 return_temperature=40
    """)
  flows = settled(network, [3.0]).flows.pipes
  expect flows[..4] == [0.0, 0.0, 0.0, 0.0] and are_near(flows[4..], [2.0, 1.0, 2.0, 1.0])
}

const second_plant = """
  junctions a s1 r1
  pipe west from=s0 to=a resistance=1 heat_loss=0
  pipe east from=s1 to=a resistance=3 heat_loss=0
  pipe back from=r0 to=r1 resistance=1 heat_loss=0
  building house supply=a return=r0 heat=1 return_temperature=40
  plant east supply=s1 return=r1 temperature=70
  """

test "a plant with a lift gets back what it sends" {
  answer = settled(with_plant("{second_plant} lift=400"), [6.0])
  expect are_near(answer.flows.sent, [4.0, 2.0]) and are_near(answer.flows.received, [4.0, 2.0])
  expect are_near(answer.pressures(), [600.0, 200.0, 584.0, 596.0, 196.0])
}

test "plants that both hold their pressures need not get back what they send" {
  answer = settled(with_plant("{second_plant} supply_pressure=596 return_pressure=199"), [6.0])
  expect are_near(answer.flows.sent, [4.0, 2.0]) and are_near(answer.flows.received, [5.0, 1.0])
}

test "the flows' response predicts a small change in a draw" {
  network = with_plant("{second_plant} lift=410")
  before = settled(network, [6.0])
  after = before.resettle(network, [6.001]) else panic("it didn't converge")
  response = before.response(network, [0.001])
  expect are_near(
    List.filled_by(3, i => after.flows.pipes[i] - before.flows.pipes[i]),
    response.pipes,
    1e-7,
  )
  expect are_near(
    List.filled_by(2, i => after.flows.sent[i] - before.flows.sent[i]),
    response.sent,
    1e-7,
  )
}

test "flows that overflow don't converge" {
  network = with_plant(parallel)
  expect Hydraulics.new(network).settle(network, [1e200]) is none
}

test "flows settle between plants, and among resistances that differ by 14 orders of magnitude" {
  network = random_town(each(0..200), 3, 1e-9, 1e5)
  expect Hydraulics.new(network)
      .settle(network, network.buildings.map(building => building.heat / 200.0))
    is not none
}

test "rounding in a sum of many small flows doesn't start an idle plant" {
  var lines = """
    junctions s r
    plant east supply=s return=r temperature=90 lift=400
    pipe link from=r0 to=r resistance=1 heat_loss=0

    """
  var rng = random.new(each(0..3)), order = List.filled_by(10_000, i => i)
  for i in order {
    lines.add("junctions j{i}\npipe {i} from=s to=j{i} resistance=1 heat_loss=0\n")
  }

  rng.shuffle(edit order)
  for i in order {
    lines.add("building {i} supply=j{i} return=r heat=1 return_temperature=40\n")
  }

  flows = settled(with_plant(lines), List.filled_by(order.size, _ => rng.float())).flows
  expect flows.pipes[0] == 0.0 and flows.received[0] == 0.0
}

test "a plant keeps its lift after the search has tried an enormous draw" {
  network = with_plant("{second_plant} lift=400.1")
  enormous = settled(network, [each(4e5, 4e9, 4e13, 4e17)])
  after = enormous.resettle(network, [6.0]) else panic("it didn't converge")
  pressures = after.pressures()
  expect (pressures[3] - pressures[4]).is_near(400.1, 1e-9)
}

test "flows and pressures don't depend on the draws that were tried before" {
  network = planned_town(each(0..40), 0.1).network
  draws = network.buildings.map(building => building.heat / 100.0)
  factor = each(1e-3, 1e3, 1e6)
  before = settled(network, draws.map(draw => draw * factor))
  after = before.resettle(network, draws) else panic("it didn't converge")
  direct = settled(network, draws)
  expect are_near(after.pressures(), direct.pressures(), 1e-6)
  expect are_near(after.flows.pipes, direct.flows.pipes)
}

test "a plant whose flow is fixed has whatever lift that takes, and keeps any return pressure" {
  (pressures, received, at_return) =
    each(("lift=900", 2.0, 196.0), ("supply_pressure=900 return_pressure=199", 1.0, 199.0))
  network = with_plant("{second_plant} {pressures}")
  answer = Hydraulics.new(network, Map.of_pairs([(1, 2.0)])).settle(network, [6.0])
    else panic("it didn't converge")
  expect are_near(answer.flows.sent, [4.0, 2.0])
    and answer.flows.received[1].is_near(received, 1e-9)
  expect are_near(answer.pressures(), [600.0, 200.0, 584.0, 596.0, at_return])

  after =
    answer.resettle(network, [6.0], Map.of_pairs([(1, 2.001)])) else panic("it didn't converge")
  response = answer.response(network, [0.0], Map.of_pairs([(1, 0.001)]))
  expect are_near(response.sent, [-0.001, 0.001])
  expect are_near(
    List.filled_by(3, i => after.flows.pipes[i] - answer.flows.pipes[i]),
    response.pipes,
  )
}
