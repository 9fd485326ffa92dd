import ./helpers { random_town, school_on_main, with_plant }

fn searched(network: Network) -> Trial { search(network, 500) else panic("it couldn't start") }

expect searched(with_plant(school_on_main(1.0))).settled.flows.buildings == [2.0]

expect searched(with_plant(school_on_main(1.0, heat_loss: 1.0, heat: 0.0))).settled.flows.buildings
  == [0.0]

test "one building draws the flow that bisection finds, however light its load" {
  heat = each(0.001, 1.0, 400.0)
  heat_loss = each(0.001, 0.3, 20.0)
  var low = 0.0, high = 100.0
  for _ in 0..100 {
    flow = (low + high) / 2.0
    arriving = 10.0 + 80.0 * (-heat_loss / (4.0 * flow)).exp()
    if 4.0 * flow * (arriving - 40.0) < heat { low = flow } else { high = flow }
  }

  trial = searched(with_plant(school_on_main(1.0, heat_loss, heat)))
  expect trial.settled.flows.buildings[0].is_near(low, 1e-9 * low)
}

test "a building stops at its limit if its pipe can't bring warm enough water" {
  // The pipe could carry 1 kg/s, and the limit is four times that.
  trial = searched(with_plant(school_on_main(400.0, heat_loss: 100.0, heat: 40.0)))
  expect trial.intakes[0].is_starved and trial.settled.flows.buildings == [4.0]
}

test "every building in a random town settles" {
  trial = searched(random_town(each(0..300), each(1, 3)))
  expect trial.is_settled() and not trial.intakes.any(intake => intake.is_starved)
}
