import ./helpers { with_plant }
import ./solver
import ./standings { Standing }

// Returns how each plant stands, and its real lift to two places.
fn outcome(network: Network) -> List<(Standing, F64)> {
  answer = solver.solve(network)
  List.filled_by(network.plants.size, i => {
    plant = network.plants[i]
    lift = answer.junctions[plant.supply_junction].pressure
      - answer.junctions[plant.return_junction].pressure
    (standings.of_plant(network, answer, i), (100.0 * lift).round() / 100.0)
  })
}

// The school draws 2 kg/s, so the works alone leaves it 320 kPa.
fn street(heat: Int, min_drop: Int, peak_lift: F64 = 500.0) -> Network {
  with_plant("""
    junctions s1 r1
    plant peak supply=s1 return=r1 temperature=90 lift={peak_lift} priority=2
    pipe out from=s0 to=s1 resistance=10 heat_loss=0
    pipe back from=r1 to=r0 resistance=10 heat_loss=0
    building school supply=s1 return=r1 heat={heat} return_temperature=40 min_drop={min_drop}
    """)
}

test "a plant is called on only if the others don't serve every building, however strong it is" {
  lift = each(500.0, 1e6, 1e30)
  expect outcome(street(400, 320, lift)) == [(:holding, 400.0), (:not_needed, 320.0)]
  expect outcome(street(400, 321, lift)) == [(:holding, 400.0), (:following, 321.0)]
  expect outcome(street(400, 450, lift)) == [(:overpowered, 450.0), (:following, 450.0)]
}

test "priorities are ignored if no building takes heat" {
  expect outcome(street(0, 70)) == [(:overpowered, 500.0), (:holding, 500.0)]
}

test "a plant that's just large enough needs no help, and a smaller one does" {
  var network = street(400, 70)
  network.plants[0].priority = 1
  network.plants[0].max_heat = 400.0
  expect outcome(network) == [(:following, 150.0), (:not_needed, 70.0)]

  network.plants[0].max_heat = 200.0
  expect outcome(network) == [(:max_heat, 90.0), (:following, 70.0)]
}

test "a plant in series follows demand at a negative lift" {
  network = with_plant("""
    junctions a b
    pipe main from=s0 to=a resistance=10 heat_loss=0
    plant booster supply=b return=a temperature=90 lift=100 priority=1
    building school supply=b return=r0 heat=400 return_temperature=40 min_drop=70
    """)
  expect outcome(network) == [(:holding, 400.0), (:following, -290.0)]
}

test "a plant that isn't needed holds its setting if nothing else gives a junction its pressure" {
  network = with_plant("""
    junctions a b
    pipe main from=s0 to=a resistance=10 heat_loss=0
    plant booster supply=b return=a temperature=90 lift=100 priority=1
    building school supply=a return=r0 heat=400 return_temperature=40
    """)
  expect outcome(network) == [(:holding, 400.0), (:holding, 100.0)]
}
