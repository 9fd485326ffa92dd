import random
import ./diagnosis { Diagnosis }
import ./helpers { add_stub, are_near, shift_setting, spread, with_plant }
import ./network { Plant, Pressures }
import ./planned_town { PlannedTown, Style, planned_town }
import ./small_networks { small_network }
import ./solver
import ./standings { Standing }

// Gives a planned town the settings that fit its planned state. Its plants come in a random
// order, of which the first few have no priority, and the last has to follow demand.
fn town_on_demand(seed: Int, most_decay: F64, style: Style = :hot) -> PlannedTown {
  var town = planned_town(seed, most_decay, seed % 3 == 0, style), rng = random.new(seed + 1)
  var order = List.filled_by(town.sent.size, i => Size(i))
  rng.shuffle(edit order)
  unranked = rng.below(order.size)
  for turn, plant in order {
    if turn >= unranked { town.network.plants[plant].priority = turn + 1 }
    if turn == order.size - 1 {
      shift_setting(edit town.network.plants[plant], spread(edit rng, 1.0, 1000.0))
    } else if rng.chance(0.5) {
      town.hold_to_plan(edit rng, plant)
    }
  }

  worst = rng.below(town.draws.size)
  town.network.buildings[worst].min_drop = town.network.buildings[worst].spare(town.pressures)
  town
}

// Where several plants hold their return pressures, the first plants may serve the buildings only
// by drawing water out of another's return. The rules call for that state, and not the planned one.
fn is_served_backward(network: Network) -> Bool {
  trial = search(network, 2000) else return false
  spare = trial.least_spare(network)
  none_is_called = network.calling_order().all(plant => trial.settled.flows.sent[plant] == 0.0)
  trial.settled.flows.received.any(flow => flow < 0.0)
    and (spare.abs() <= 1e-6 or (spare > 0.0 and none_is_called))
}

test "a town that was planned on demand is solved, even if it fails with every plant flat out" {
  set_time_limit(120s)
  var as_planned = 0
  for seed in 0..300 {
    town = town_on_demand(seed, 0.02)
    answer = solver.solve(town.network) catch diagnosis {
      expect (seed, diagnosis.fault, is_served_backward(town.network))
        == (seed, :backward_plant, true)
      continue
    }

    if are_near(answer.plants.map(plant => plant.sent), town.sent, 1e-4) { as_planned += 1 }
  }

  expect as_planned >= 260
}

// Returns how each plant stands, and its real lift to two places.
fn outcome(network: Network) -> List<(Standing, F64)> {
  answer = solver.solve(network)
  List.filled_by(network.plants.size, i => {
    plant = network.plants[i]
    lift = answer.junctions[plant.supply_junction].pressure
      - answer.junctions[plant.return_junction].pressure
    (standings.of_plant(network, answer, i), (100.0 * lift).round() / 100.0)
  })
}

// The school draws 2 kg/s, so the works alone leaves it 320 kPa.
fn works_and_peak(heat: Int, min_drop: Int, peak_lift: F64 = 500.0) -> Network {
  with_plant("""
    junctions s1 r1
    plant peak supply=s1 return=r1 temperature=90 lift={peak_lift} priority=2
    pipe out from=s0 to=s1 resistance=10 heat_loss=0
    pipe back from=r1 to=r0 resistance=10 heat_loss=0
    building school supply=s1 return=r1 heat={heat} return_temperature=40 min_drop={min_drop}
    """)
}

test "a plant is called on only if the others don't serve every building, however strong it is" {
  lift = each(500.0, 1e6, 1e30)
  expect outcome(works_and_peak(400, 320, lift)) == [(:holding, 400.0), (:not_needed, 320.0)]
  expect outcome(works_and_peak(400, 321, lift)) == [(:holding, 400.0), (:following, 321.0)]
  expect outcome(works_and_peak(400, 450, lift)) == [(:overpowered, 450.0), (:following, 450.0)]
}

test "priorities are ignored if no building takes heat" {
  expect outcome(works_and_peak(0, 70)) == [(:overpowered, 500.0), (:holding, 500.0)]
}

test "a plant that's just large enough needs no help, and a smaller one does" {
  var network = works_and_peak(400, 70)
  network.plants[0].priority = 1
  network.plants[0].max_heat = 400.0
  expect outcome(network) == [(:following, 150.0), (:not_needed, 70.0)]

  network.plants[0].max_heat = 200.0
  expect outcome(network) == [(:max_heat, 90.0), (:following, 70.0)]
}

test "a plant in series follows demand at a negative lift" {
  network = with_plant("""
    junctions a b
    pipe main from=s0 to=a resistance=10 heat_loss=0
    plant booster supply=b return=a temperature=90 lift=100 priority=1
    building school supply=b return=r0 heat=400 return_temperature=40 min_drop=70
    """)
  expect outcome(network) == [(:holding, 400.0), (:following, -290.0)]
}

test "a plant that isn't needed holds its setting if nothing else gives a junction its pressure" {
  network = with_plant("""
    junctions a b
    pipe main from=s0 to=a resistance=10 heat_loss=0
    plant booster supply=b return=a temperature=90 lift=100 priority=1
    building school supply=a return=r0 heat=400 return_temperature=40
    """)
  expect outcome(network) == [(:holding, 400.0), (:holding, 100.0)]
}

// Flat out, the cool plant would overpower the works, and leave the laundry with water at 50 °C.
test "a cool plant may serve the buildings only while it runs gently" {
  network = with_plant("""
    junctions s1 r1
    plant cool supply=s1 return=r1 temperature=50 lift={each(500, 5000)} priority=1
    pipe out from=s0 to=s1 resistance=10 heat_loss=0
    pipe back from=r1 to=r0 resistance=10 heat_loss=0
    building school supply=s1 return=r1 heat=400 return_temperature=40 min_drop=330
    building laundry supply=s0 return=r0 heat=100 return_temperature=60
    """)
  expect outcome(network) == [(:holding, 400.0), (:following, 330.0)]
}

// The estate has nothing to spare at 5 kg/s, and so needs its water at 85 °C.
fn boiler_behind(first_temperature: Int, resistance: F64) -> Network {
  var network = with_plant("""
    junctions s1 r1 s2
    plant boiler supply=s1 return=r1 temperature=100 lift=500 priority=1
    pipe out from=s1 to=s0 resistance={resistance} heat_loss=0
    pipe back from=r0 to=r1 resistance={resistance} heat_loss=0
    pipe main from=s0 to=s2 resistance=12 heat_loss=0
    building estate supply=s2 return=r0 heat=800 return_temperature=45 min_drop=100
    """)
  network.plants[0].temperature = F64(first_temperature)
  network
}

test "a boiler tops up a cool plant's water, however cool that is and however wide their link" {
  cool = each(30, 40, 45, 50, 70, 84)
  answer = solver.solve(boiler_behind(cool, each(1.0, 1e-3, 1e-6, 1e-9, 1e-12)))
  boiled = 5.0 * F64(85 - cool) / F64(100 - cool)
  expect are_near(answer.plants.map(plant => plant.sent), [5.0 - boiled, boiled], 1e-6)
}

// The works keeps 400 kPa across the laundry, but only the boiler's water is warm enough for it.
test "a plant that's needed only for its warmth can't follow demand, and is named" {
  var network = with_plant("""
    junctions s1 r1
    plant boiler supply=s1 return=r1 temperature=120 lift=500 priority=1
    pipe out from=s1 to=s0 resistance=1 heat_loss=0
    pipe back from=r0 to=r1 resistance=1 heat_loss=0
    building laundry supply=s0 return=r0 heat=100 return_temperature=95 min_drop=70
    """)
  expect solver.solve(network) fails Diagnosis {
    fault: :no_convergence,
    reasons: [
      "plant boiler can't follow demand: it leaves 330 kPa to spare, and no lower lift was found to work",
    ],
  }

  network.plants[1].priority = none
  expect solver.solve(network) succeeds
}

test "a town that works is left as it is by plants with a priority, however strong" {
  seed = each(0..100)
  town = planned_town(seed, 0.1, has_bypass: seed % 2 == 0)
  var network = copy town.network, rng = random.new(seed)
  for priority in 1..=1 + rng.below(3) {
    beside = copy network.buildings[rng.below(town.draws.size)]
    supply_junction = add_stub(edit network, beside.supply_junction)
    return_junction = add_stub(edit network, beside.return_junction)
    network.plants.push(Plant {
      name: "spare",
      supply_junction,
      return_junction,
      temperature: 90.0,
      pressures: :lift(spread(edit rng, 10.0, 2000.0)),
      priority,
    })
  }

  sent = solver.solve(network).plants.map(plant => plant.sent)
  expect are_near(sent[..town.sent.size], town.sent, 1e-7)
  expect sent[town.sent.size..].all(flow => flow == 0.0)
}

test "a small network of any shape and settings is solved or diagnosed, and fails no audit" {
  set_time_limit(120s)
  var solved = 0, unexplained = List<(Int, Text)>()
  for seed in 0..3000 {
    var network = small_network(seed), rng = random.new(seed + 1)
    for i in 0..network.plants.size {
      if rng.chance(0.5) { network.plants[i].max_heat = 200.0 * F64(1 + rng.below(4)) }
      if rng.chance(0.5) { network.plants[i].priority = 1 + i + 10 * rng.below(3) }
    }

    for edit building in network.buildings { building.min_drop = 100.0 * F64(rng.below(5)) }

    _ = solver.solve(network) catch diagnosis {
      if diagnosis.fault == :no_convergence and not diagnosis.reasons[0].contains("can't follow") {
        unexplained.push((seed, diagnosis.reasons[0]))
      }

      continue
    }

    solved += 1
  }

  expect unexplained == []
  expect solved >= 800
}

test "settings of any size get a solution or a diagnosis" {
  extreme = each(5e-324, 1e-300, 1e-30, 1e-9, 1e30, 1e300, F64.max_value())
  var network = works_and_peak(400, 330)
  match each(0..5) {
    0 => network.plants[0].max_heat = extreme
    1 => network.plants[1].max_heat = extreme
    2 => network.plants[1].pressures = each(Pressures.held(extreme, -extreme), :lift(extreme))
    3 => network.buildings[0].heat = extreme
    else => network.buildings[0].min_drop = extreme
  }

  answer = solver.solve(network) catch diagnosis {
    expect not diagnosis.reasons.is_empty()
    return
  }

  expect standings.worst_placed(network, answer) is not none
}

test "a building that has nothing to spare whatever runs doesn't get a plant called on" {
  var network = works_and_peak(400, 70, peak_lift: 390.0)
  network.buildings.extend(
    with_plant(
      "building hall supply=s0 return=r0 heat=200 return_temperature=40 min_drop=400"
    ).buildings
  )
  expect outcome(network) == [(:holding, 400.0), (:not_needed, 320.0)]
}

// The school's own pipe loses 400 kPa. The works gives it 400, and each other plant's lift is 700.
test "turns at which the plants have too little pressure are passed over" {
  (min_drop, fewest) = each((0, 0), (100, 1), (699, 1), (900, 2))
  network = with_plant("""
    junctions s1 r1 s2 r2 s3
    plant first supply=s1 return=r1 temperature=90 lift=700 priority=1
    plant second supply=s2 return=r2 temperature=90 lift=700 priority=2
    pipe s01 from=s0 to=s1 resistance=1e-4 heat_loss=0
    pipe r01 from=r0 to=r1 resistance=1e-4 heat_loss=0
    pipe s02 from=s0 to=s2 resistance=1e-4 heat_loss=0
    pipe r02 from=r0 to=r2 resistance=1e-4 heat_loss=0
    pipe own from=s0 to=s3 resistance=100 heat_loss=0
    pipe bypass from=s3 to=r0 resistance=1e12 heat_loss=0
    building school supply=s3 return=r0 heat=400 return_temperature=40 min_drop={min_drop}
    """)
  expect Dispatch { network, order: network.calling_order() }.fewest_needed() == fewest
  if min_drop == 100 {
    expect outcome(network) == [(:overpowered, 500.0), (:following, 500.0), (:not_needed, 500.0)]
  }
}
