// Networks and comparisons that several modules' tests share.
import random { Rng }
import ./diagnosis { Diagnosis }
import ./network { Network, Pipe, Plant }
import ./network_file
import ./solver

// Adds these lines to a plant that holds s0 at 600 kPa and 90 °C, and r0 at 200 kPa. Water's heat
// capacity is 4, to keep the sums easy, and the ground is at 10 °C.
pub fn with_plant(lines: Str) -> Network {
  start = """
    water heat_capacity=4
    ground temperature=10
    junctions s0 r0
    plant works supply=s0 return=r0 temperature=90 supply_pressure=600 return_pressure=200

    """
  network_file.parse(start + lines) catch mistake { panic("{mistake.message}") }
}

// A whole file, in which that plant heats a school. The return pipe is drawn against its flow.
pub const street = """
  water heat_capacity=4
  ground temperature=10
  junctions s0 s1 r0 r1
  plant works supply=s0 return=r0 temperature=90 supply_pressure=600 return_pressure=200
  pipe out from=s0 to=s1 resistance=10 heat_loss=0
  pipe back from=r0 to=r1 resistance=5 heat_loss=0
  building school supply=s1 return=r1 heat=400 return_temperature=40

  """

// Returns lines for `with_plant`, in which one pipe leads to a school. Its water goes straight back
// to the plant.
pub fn school_on_main(resistance: F64, heat_loss: F64 = 0.0, heat: F64 = 400.0) -> Text {
  """
    junctions s1
    pipe main from=s0 to=s1 resistance={resistance} heat_loss={heat_loss}
    building school supply=s1 return=r0 heat={heat} return_temperature=40

    """
}

// Writes an optional setting, or nothing if it isn't given.
fn optional<T: Shown>(key: Str, value: T?) -> Text {
  if value is some(given) { " {key}={given}" } else { "" }
}

// Writes the file that describes a network.
pub fn file_for(network: Network) -> Text {
  names = network.junctions
  var file = "water heat_capacity={network.heat_capacity}\n"
  file.add("ground temperature={network.ground_temperature}\njunctions {names.join(" ")}\n")
  for pipe in network.pipes {
    file.add("pipe {pipe.name} from={names[pipe.from]} to={names[pipe.to]}")
    file.add(" resistance={pipe.resistance} heat_loss={pipe.heat_loss}\n")
  }

  for plant in network.plants {
    file.add("plant {plant.name} temperature={plant.temperature}")
    file.add(" supply={names[plant.supply_junction]} return={names[plant.return_junction]}")
    file.add(optional("max_heat", plant.max_heat) + optional("priority", plant.priority))
    file.add(match plant.pressures {
      :held(at_supply, at_return) => " supply_pressure={at_supply} return_pressure={at_return}\n"
      :lift(lift) => " lift={lift}\n"
    })
  }

  for building in network.buildings {
    file.add("building {building.name} supply={names[building.supply_junction]}")
    file.add(" return={names[building.return_junction]} heat={building.heat}")
    file.add(optional("min_drop", building.min_drop))
    file.add(" return_temperature={building.return_temperature}\n")
  }

  file
}

// Hangs a new junction from this one by a pipe, and returns it.
pub fn add_stub(edit network: Network, from: Size, resistance: F64 = 1.0) -> Size {
  to = network.junctions.size
  network.junctions.push("end{to}")
  network.pipes.push(Pipe { name: "to_end{to}", from, to, resistance, heat_loss: 0.1 })
  to
}

// Adds this much to a plant's lift or supply_pressure.
pub fn shift_setting(edit plant: Plant, by: F64) {
  plant.pressures = match plant.pressures {
    :held(at_supply, at_return) => :held(at_supply + by, at_return)
    :lift(lift) => :lift(lift + by)
  }
}

pub fn are_near(actual: [F64], expected: [F64], tolerance: F64 = 1e-9) -> Bool {
  actual.size == expected.size
    and every i in 0..actual.size { actual[i].is_near(expected[i], tolerance) }
}

// Each order of magnitude in the range is as likely as another.
pub fn spread(edit rng: Rng, low: F64, high: F64) -> F64 { low * (high / low).pow(rng.float()) }

// Returns a looped network with unlike supply and return sides, and a load anywhere from a winter's
// to one so light that most of the heat is lost. Its pressures are ample, and every plant is hot
// enough for every building, though one plant may overpower another.
pub fn random_town(
  seed: Int,
  plant_count: Int,
  least_resistance: F64 = 0.01,
  most_resistance: F64 = 10.0,
) -> Network {
  var rng = random.new(seed)
  size = plant_count + 1 + rng.below(20)
  var streets = List<(Int, Int)>(), lines = ""
  for i in 1..size {
    lines.add("junctions s{i} r{i}\n")
    streets.push((i, rng.below(i)))
    if rng.chance(0.5) { streets.push((rng.below(i), i)) }
  }

  for i, (a, b) in streets {
    for side in ["s", "r"] {
      resistance = spread(edit rng, least_resistance, most_resistance)
      heat_loss = if rng.chance(0.1) { 0.0 } else { spread(edit rng, 0.005, 0.5) }
      lines.add(
        "pipe {side}{i} from={side}{a} to={side}{b} resistance={resistance} heat_loss={heat_loss}\n"
      )
    }
  }

  for i in 1..plant_count {
    at = size - i
    temperature = 66.0 + 50.0 * rng.float()
    lines.add(
      "plant p{i} supply=s{at} return=r{at} temperature={temperature} lift={1e6 + 0.01 * rng.normal()}\n"
    )
  }

  load = spread(edit rng, 0.001, 1.0)
  for i in 0..1 + rng.below(size) {
    at = rng.below(size)
    heat = load * spread(edit rng, 10.0, 1000.0)
    lines.add(
      "building b{i} supply=s{at} return=r{at} heat={heat} return_temperature={25.0 + 40.0 * rng.float()}\n"
    )
  }

  var town = with_plant(lines)
  town.plants[0].pressures = :held(1e6 + 200.0, 200.0)
  town
}

pub fn diagnosis_of(network: Network) -> Diagnosis? {
  _ = solver.solve(network) catch diagnosis { return diagnosis }
  none
}
