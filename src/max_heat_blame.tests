import random
import ./helpers { diagnosis_of, random_town, spread, with_plant }
import ./network { Pipe, Plant }
import ./planned_town { planned_town }
import ./solver

// The school and its main take 480 kW.
fn lossy_street(max_heat: F64, lines: Str = "") -> Network {
  var network = with_plant("""
    junctions s1
    pipe main from=s0 to=s1 resistance=10 heat_loss={-8.0 * 0.875.ln()}
    building school supply=s1 return=r0 heat=400 return_temperature=30
    {lines}
    """)
  network.plants[0].max_heat = max_heat
  network
}

test "the plants' max_heat has to cover the pipes' losses too, with any bypass or closed valve" {
  expect solver.solve(lossy_street(480.0)) succeeds

  max_heat = each(1.0, 399.0, 401.0, 470.0, 479.0)
  bypass = "pipe bypass from=s1 to=r0 resistance={each(1e2, 1e6, 1e12, 1e20, 1e30)} heat_loss=0"
  diagnosis = diagnosis_of(lossy_street(max_heat, each("", bypass))) else panic("it was solved")
  expect diagnosis.fault == :unmet_demand
  expect diagnosis.reasons[0] == "the plants' max_heat, {max_heat} kW in all, isn't enough"
}

test "too little max_heat is the reason even if it leaves a building with a cool plant's water" {
  network = lossy_street(300.0, """
    junctions s2 r2
    plant cool supply=s2 return=r2 temperature=25 lift=100 max_heat=150
    pipe out from=s2 to=s0 resistance=1 heat_loss=0
    pipe back from=r0 to=r2 resistance=1 heat_loss=0
    """)
  expect diagnosis_of(network)?.reasons == ["the plants' max_heat, 450 kW in all, isn't enough"]
}

test "a plant that's over its max_heat is named if no other can relieve it" {
  network = lossy_street(450.0, """
    junctions s2 r2
    plant east supply=s2 return=r2 temperature=90 lift=400 {each("", "max_heat=900")}
    pipe back from=r0 to=r2 resistance=1 heat_loss=0
    """)
  expect diagnosis_of(network) == Diagnosis {
    fault: :unmet_demand,
    reasons: ["plant works would have to make 30 kW more than its max_heat"],
  }
}

// Returns a town that only its local plant can serve, since no pipe on one side reaches the works.
// The local plant's max_heat is too low.
fn town_with_small_plant(edit rng: random.Rng) -> Network {
  var town = random_town(rng.below(1_000_000), 1, most_resistance: 0.1)
  works = copy town.plants[0]
  town.plants[0] = Plant { ..works, name: "local", pressures: :lift(1000.0) }

  far = town.junctions.size
  town.junctions.extend(["far_supply", "far_return"])
  town.plants.push(Plant {
    ..works,
    supply_junction: far,
    return_junction: far + 1,
    pressures: :held(600.0, 200.0),
  })

  side = rng.below(2)
  to = 2 * rng.below(far / 2) + side
  town.pipes.push(Pipe { name: "link", from: far + side, to, resistance: 1.0, heat_loss: 0.1 })

  needed = solver.solve(town).plants[0].heat
  town.plants[0].max_heat = needed * (0.2 + 0.79 * rng.float())
  if rng.chance(0.5) { town.plants[1].max_heat = 2.0 * needed }
  town
}

test "bypasses, wherever they are, don't hide a plant that no other can relieve" {
  set_time_limit(120s)
  seed = each(0..40)
  var rng = random.new(seed), town = town_with_small_plant(edit rng)
  expected = diagnosis_of(town) else {
    // Under a light load, the town may have another steady state that loses less.
    expect solver.solve(town).plants[0].heat <= (town.plants[0].max_heat else 0.0)
    return
  }

  expect expected.reasons[0].starts_with("plant local would have to make")

  corners = town.junctions.size / 2 - 1
  for i in 0..1 + rng.below(3) {
    at = rng.below(corners)
    across = if rng.chance(0.7) { at } else { rng.below(corners) }
    town.pipes.push(Pipe {
      name: "bypass{i}",
      from: 2 * at,
      to: 2 * across + 1,
      resistance: spread(edit rng, 10.0, 1e9),
      heat_loss: if rng.chance(0.5) { 0.0 } else { 0.01 },
    })
  }

  // What the bypasses lose can be more than both plants' max_heat, and that's then the reason.
  diagnosis = diagnosis_of(town) else panic("it was solved")
  if diagnosis.reasons[0].starts_with("the plants' max_heat") {
    expect solver.solve(town.without_max_heat()).totals().produced > heat_caps.capacity(town.plants)
  } else {
    expect diagnosis == expected
  }
}

// Gives some of a planned town's plants less max_heat than they were planned to make. That may get
// a standby plant called on, which overpowers them all with water that's too cool.
fn town_short_of_heat(seed: Int, has_standby: Bool) -> Network {
  var town = planned_town(seed, 0.1, seed % 3 == 0, if seed % 2 == 0 { :hot } else { :lukewarm })
  var rng = random.new(seed + 1)
  for plant in 0..town.sent.size {
    heat = town.heat_from(plant)
    if heat > 0.0 and rng.chance(0.5) {
      town.network.plants[plant].max_heat = heat * spread(edit rng, 0.05, 1.0)
    }
  }

  if has_standby {
    beside = copy town.network.buildings[0]
    town.network.plants.push(Plant {
      name: "standby",
      supply_junction: beside.supply_junction,
      return_junction: beside.return_junction,
      temperature: beside.return_temperature,
      pressures: :lift(1000.0),
      priority: 1,
    })
  }

  town.network
}

test "a diagnosis mentions max_heat if that's all that keeps a town from meeting demand" {
  set_time_limit(120s)
  var with_buildings = 0
  for seed in 0..120 {
    town = town_short_of_heat(seed, has_standby: seed >= 100)
    diagnosis = diagnosis_of(town) else continue
    if diagnosis.fault != :unmet_demand or diagnosis_of(town.without_max_heat()) is not none {
      continue
    }

    expect (seed, diagnosis.reasons[0].contains("max_heat")) == (seed, true)
    if diagnosis.reasons.any(reason => reason.starts_with("building")) { with_buildings += 1 }
  }

  expect with_buildings >= 10
}

// Flat out, the cool plant overpowers the works, which then isn't at its max_heat.
test "a diagnosis mentions a max_heat that gets a cool plant called on" {
  var network = with_plant("""
    junctions s1 r1
    plant cool supply=s1 return=r1 temperature=40 lift=500 priority=1
    pipe out from=s0 to=s1 resistance=10 heat_loss=0
    pipe back from=r1 to=r0 resistance=10 heat_loss=0
    building school supply=s1 return=r1 heat=400 return_temperature=40
    """)
  network.plants[0].max_heat = 300.0
  expect diagnosis_of(network)?.reasons == [
    "demand is met with no max_heat, but plant works then makes 100 kW more than its max_heat",
    "building school can't get 400 kW: even at 400000 kg/s, its water would arrive at 40 °C, and it returns water at 40 °C",
  ]
}
