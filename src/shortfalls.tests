import random
import ./draws
import ./helpers { diagnosis_of, school_on_main, shift_setting, spread, with_plant }
import ./network { Pipe }
import ./planned_town { planned_town }
import ./solver

// Diagnoses the first search, with no later ones.
fn first_diagnosis(lines: Str, max_steps: Size = 500) -> Diagnosis? {
  network = with_plant(lines)
  check_temperatures(network) catch diagnosis { return diagnosis }
  diagnose(network, draws.search(network, max_steps) else panic("it couldn't start"))
}

fn unmet(take reason: Text) -> Diagnosis { Diagnosis { fault: :unmet_demand, reasons: [reason] } }

test "a building has to return its water cooler than a plant sends it, unless it takes no heat" {
  expect first_diagnosis("building sauna supply=s0 return=r0 heat=1 return_temperature=90")
    == unmet("building sauna returns water at 90 °C, but no water is hotter than 90 °C")
  expect first_diagnosis("building sauna supply=s0 return=r0 heat=0 return_temperature=95") is none
  expect first_diagnosis("building sauna supply=s0 return=r0 heat=1 return_temperature=89.999")
    is none
}

test "a building may use up all the pressure, but no more" {
  expect first_diagnosis(school_on_main(100.0)) is none
  expect first_diagnosis(school_on_main(100.25))
    == unmet("building school needs 2 kg/s, but its supply would then be 1 kPa below its return")
}

test "a building with its junctions swapped is short of pressure" {
  expect first_diagnosis("building school supply=r0 return=s0 heat=400 return_temperature=40")
    == Diagnosis {
      fault: :unmet_demand,
      reasons: [
        "building school needs 2 kg/s, but its supply would then be 400 kPa below its return",
        "2 kg/s would be pushed into plant works at its supply junction",
      ],
    }
}

test "water may cool too much on the way, at any flow that the pipe could carry" {
  expect first_diagnosis(school_on_main(100.0, heat_loss: 32.0)) == unmet(
    "building school can't get 400 kW: even at 8 kg/s, its water would arrive at 39.4304 °C, and it returns water at 40 °C"
  )
}

fn east(settings: Str) -> Text {
  """
    junctions s1 r1
    plant east supply=s1 return=r1 {settings}
    pipe out from=s0 to=s1 resistance=1 heat_loss=0
    pipe back from=r0 to=r1 resistance=1 heat_loss=0

    """
}

test "a building at a plant that's too cool for it is starved, though no pipe limits its flow" {
  building = "building school supply=s1 return=r1 heat=400 return_temperature=60"
  expect first_diagnosis(east("temperature=50 lift=400") + building) == unmet(
    "building school can't get 400 kW: even at 400000 kg/s, its water would arrive at 50 °C, and it returns water at 60 °C"
  )
}

test "a starved building's huge flow doesn't drown a small one's" {
  diagnosis = first_diagnosis(
    east("temperature=50 lift=400") + """
      junctions s2
      pipe service from=s0 to=s2 resistance=1 heat_loss=0
      building shed supply=s2 return=r0 heat=0.1 return_temperature=40
      building school supply=s1 return=r1 heat=400 return_temperature=60
      """
  ) else panic("it was solved")
  expect diagnosis.fault == :unmet_demand
  expect diagnosis.reasons.size == 1 and diagnosis.reasons[0].starts_with("building school")
}

test "a starved building is diagnosed even if another hasn't settled" {
  lines = school_on_main(100.0, heat_loss: 100.0) + """
    junctions s2
    pipe service from=s0 to=s2 resistance=1 heat_loss=1
    building shed supply=s2 return=r0 heat=0.0001 return_temperature=40
    """
  trial = draws.search(with_plant(lines), 6) else panic("it couldn't start")
  expect not trial.is_settled()
  expect first_diagnosis(lines, max_steps: 6)?.fault == :unmet_demand
}

// With its valve open, the weak plant would take so much water that the school had no pressure.
test "a shortfall is judged with the idle plants shut" {
  weak = east("temperature=90 lift=8") + """
    junctions s2
    building school supply=s2 return=r1 heat=400 return_temperature=40
    pipe service from=s1 to=s2 heat_loss=0
    """
  expect first_diagnosis("{weak} resistance=98") is none
  expect first_diagnosis("{weak} resistance=99")
    == unmet("building school needs 2 kg/s, but its supply would then be 4 kPa below its return")
}

test "a plant would run backward only if water has nowhere else to go, or is drawn from its return" {
  expect first_diagnosis(east("temperature=90 lift=392")) is none
  expect first_diagnosis("""
    junctions s1 r1
    plant east supply=s1 return=r1 temperature=90 lift=100
    pipe back from=r0 to=r1 resistance=1 heat_loss=0
    building school supply=s0 return=s1 heat=400 return_temperature=40
    """)
    == Diagnosis {
      fault: :backward_plant,
      reasons: ["2 kg/s would be pushed into plant east at its supply junction"],
    }

  expect first_diagnosis(east("temperature=90 supply_pressure=600 return_pressure=209"))
    == Diagnosis {
      fault: :backward_plant,
      reasons: ["3 kg/s would be drawn out of plant east at its return junction"],
    }

  expect first_diagnosis(east("temperature=90 lift=400")) is none
}

test "a search that runs out of steps names the building that's furthest off" {
  expect first_diagnosis(school_on_main(1.0, heat_loss: 8.0 * 2.0.ln()), max_steps: 0)
    == Diagnosis {
      fault: :no_convergence,
      reasons: [
        "when the search stopped, building school drew 2 kg/s at 50 °C, but that flow gives its heat at 90 °C",
      ],
    }
}

test "only the buildings that are too small to solve for are told so" {
  diagnosis = first_diagnosis(
    school_on_main(1.0, heat_loss: 1.0) + """
      junctions s2 s3
      pipe to_shed from=s1 to=s2 resistance=1 heat_loss=0
      pipe to_kiosk from=s1 to=s3 resistance=1 heat_loss=0
      building porch supply=s1 return=r0 heat=1e-9 return_temperature=40
      building shed supply=s2 return=r0 heat=1e-9 return_temperature=40
      building kiosk supply=s3 return=r0 heat=1e-7 return_temperature=40
      """
  ) else panic("it was solved")
  expect diagnosis.reasons == ["building shed takes too little heat to solve for. Give it heat=0"]
}

test "buildings that lack pressure are listed with the least to spare first" {
  diagnosis = first_diagnosis(
    school_on_main(6.5) + """
      building shop supply=s1 return=r0 heat=400 return_temperature=40 min_drop=0
      building clinic supply=s1 return=r0 heat=800 return_temperature=40 min_drop=70
      building hall supply=s0 return=r0 heat=200 return_temperature=40 min_drop=401
      building inn supply=s0 return=r0 heat=200 return_temperature=40 min_drop=400
      building empty supply=s1 return=r0 heat=0 return_temperature=40 min_drop=900
      """
  ) else panic("it was solved")
  expect diagnosis.fault == :unmet_demand
  expect diagnosis.reasons == [
    "building clinic needs 4 kg/s, but would then be 86 kPa short of its min_drop",
    "building school needs 2 kg/s, but its supply would then be 16 kPa below its return",
    "building shop needs 2 kg/s, but its supply would then be 16 kPa below its return",
    "building hall needs 1 kg/s, but would then be 1 kPa short of its min_drop",
  ]
}

// With no bypass, this lowers the whole supply side's pressure and changes no flow.
fn with_less_lift(take network: Network, by: F64) -> Network {
  for edit plant in network.plants { shift_setting(edit plant, -by) }
  network
}

test "a planned town is refused just when a building runs out of pressure, and that one is named" {
  town = planned_town(each(0..100), 0.1)
  drops = town.network.buildings.map(building => {
    town.pressures[building.supply_junction] - town.pressures[building.return_junction]
  })

  least = drops.min_by(drop => drop) else panic("it has no building")
  expect solver.solve(with_less_lift(town.network, least - 1e-5)) succeeds

  diagnosis = diagnosis_of(with_less_lift(town.network, least + 1e-5)) else panic("it was solved")
  expect diagnosis.fault == :unmet_demand
  expect diagnosis.reasons.size == drops.count(drop => drop == least)
  for i, building in town.network.buildings {
    is_named = diagnosis.reasons.any(reason => reason.starts_with("building {building.name} needs"))
    expect is_named == (drops[i] == least)
  }
}

// Adds a building at the end of up to four parallel pipes that lose no heat.
fn add_shed(edit network: Network, edit rng: random.Rng, take name: Text, heat: F64) {
  neighbor = copy network.buildings[0]
  (from, to) = (neighbor.supply_junction, network.junctions.size)
  network.junctions.push(name)
  for _ in 0..1 + rng.below(4) {
    resistance = spread(edit rng, 0.5, 2.0)
    network.pipes.push(Pipe { name, from, to, resistance, heat_loss: 0.0 })
  }

  network.buildings.push(Building { ..neighbor, name, supply_junction: to, heat })
}

test "if tiny buildings get a town refused, the diagnosis names them, and its advice works" {
  set_time_limit(120s)
  first = 20 * each(0..6)
  var refused = 0
  for seed in first..first + 20 {
    var town = planned_town(seed, 0.1).network, rng = random.new(seed)
    for i in 0..1 + rng.below(2) {
      heat = if rng.chance(0.1) { 5e-324 } else { spread(edit rng, 1e-12, 1e-6) }
      add_shed(edit town, edit rng, "shed{i}", heat)
    }

    while diagnosis_of(town) is some(diagnosis) {
      var followed = List<Text>()
      for edit building in town.buildings {
        advice = "building {building.name} takes too little heat to solve for. Give it heat=0"
        if not (0.0 < building.heat <= 1e-6 and diagnosis.reasons.has(advice)) { continue }
        building.heat = 0.0
        followed.push(advice)
      }

      expect (seed, diagnosis) == (seed, Diagnosis { fault: :no_convergence, reasons: followed })
      refused += 1
    }
  }

  expect refused >= 7
}
