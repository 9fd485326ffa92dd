import random
import ./helpers { file_for }
import ./planned_town { planned_town }

const start = "water heat_capacity=4.2\nground temperature=-2\njunctions a b c\n"

const whole = """
  # Lines may come in any order.
  pipe main to=a from=c resistance=2.5e-1 heat_loss=0  # So may settings.
  plant works supply=a return=b temperature=90 supply_pressure=600 return_pressure=200
  plant east supply=c return=d temperature=80 lift=350
  building école supply=c return=b heat=500 return_temperature=45

  junctions a b
  junctions c\td
  water heat_capacity=4.2
  ground temperature=-2
  """

test "reads every kind of line" {
  network = parse(whole)
  expect network.heat_capacity == 4.2 and network.ground_temperature == -2.0
  expect network.junctions == ["a", "b", "c", "d"]
  expect network.pipes == [Pipe { name: "main", from: 2, to: 0, resistance: 0.25, heat_loss: 0.0 }]
  expect network.plants == [
    Plant {
      name: "works",
      supply_junction: 0,
      return_junction: 1,
      temperature: 90.0,
      pressures: :held(600.0, 200.0),
    },
    Plant {
      name: "east",
      supply_junction: 2,
      return_junction: 3,
      temperature: 80.0,
      pressures: :lift(350.0),
    },
  ]
  expect network.buildings == [
    Building {
      name: "école",
      supply_junction: 2,
      return_junction: 1,
      heat: 500.0,
      return_temperature: 45.0,
    },
  ]
}

expect parse("\u{feff}" + whole.replace("\n", "\r\n")) == parse(whole)

test "a town's file reads back as that town, to the last digit" (seed: u32) {
  var network = planned_town(seed, 0.1).network
  expect parse(file_for(network)) == network

  network.plants[0].max_heat = 1000.0 / 3.0
  network.plants[0].priority = 7
  network.buildings[0].min_drop = 0.1 * F64(seed % 3)
  expect parse(file_for(network)) == network
}

// Returns what's wrong with the last of these lines, which follow a valid start.
fn mistake_in(lines: Str) -> Text {
  _ = parse(start + lines) catch mistake {
    expect mistake.line == 3 + lines.lines().size
    return mistake.message
  }

  "no mistake"
}

test "refuses a line that's malformed" {
  expect mistake_in("valve v")
    == `expected water, ground, junctions, pipe, plant or building, but found "valve"`
  expect mistake_in("pipe") == "a pipe needs a name"
  expect mistake_in("pipe from=a") == `expected a pipe's name, but found "from=a"`
  expect mistake_in("pipe p\u{1b}") == "a name can't have a control character"
  expect mistake_in("pipe p from a") == `expected key=value, but found "from"`
  expect mistake_in("pipe p length=3")
    == `pipe has no setting "length". It takes from, to, resistance, heat_loss`
  expect mistake_in("pipe p from=a from=b") == "from is given twice"
  expect mistake_in("pipe p from=a to=b resistance=1") == "heat_loss is missing"
}

test "refuses a name that's unknown or used twice" {
  expect mistake_in("pipe p from=a to=x") == `no junctions line lists "x"`
  expect mistake_in("pipe p from=a to=a") == "from and to are the same junction"
  expect mistake_in("junctions d a") == "junction a is already on line 3"
  expect mistake_in("pipe a from=a to=b resistance=1 heat_loss=0\npipe a")
    == "pipe a is already on line 4"
  expect mistake_in("ground temperature=5") == "ground is already on line 2"
  expect mistake_in("plant x supply=a return=b temperature=90 lift=1\nplant y supply=c return=b")
    == "plant y shares a junction with plant x. Put a pipe between them"
}

test "refuses a number that's out of range" {
  word = each("nan", "inf", "1e999", "1,5", "")
  expect mistake_in("pipe p from=a to=b resistance={word}")
    == "resistance must be a number, but is \"{word}\""
  expect mistake_in("pipe p from=a to=b resistance=0") == "resistance must be above 0"
  expect mistake_in("pipe p from=a to=b resistance=1 heat_loss=-1") == "heat_loss can't be negative"
  expect mistake_in("building h supply=a return=b heat=-1") == "heat can't be negative"
  expect mistake_in("plant x supply=a return=b temperature=-274")
    == "temperature is below absolute zero"
}

test "a plant has two pressures or a lift" {
  plant = "plant x supply=a return=b temperature=90"
  expect mistake_in(plant) == "supply_pressure is missing"
  expect mistake_in("{plant} lift=0") == "lift must be above 0"
  expect mistake_in("{plant} lift=1 return_pressure=2")
    == "give either lift, or supply_pressure and return_pressure"
  expect mistake_in("{plant} supply_pressure=2 return_pressure=2")
    == "supply_pressure must be above return_pressure"
}

expect parse("") fails Mistake {
  line: none,
  message: `the line "water heat_capacity=..." is missing`,
}

test "a building may have a min_drop of 0 or more" {
  building = "building h supply=a return=b heat=1 return_temperature=40"
  expect parse("{start}{building} min_drop=70.5").buildings[0].min_drop == 70.5
  expect parse("{start}{building} min_drop=0").buildings[0].min_drop == 0.0
  expect mistake_in("{building} min_drop=-1") == "min_drop can't be negative"
  expect mistake_in("{building} min_drop=") == `min_drop must be a number, but is ""`
}

test "a plant may have a max_heat above 0" {
  plant = "plant x supply=a return=b temperature=90 lift=1"
  expect parse("{start}{plant} max_heat=1.5e4").plants[0].max_heat == 15000.0
  expect mistake_in("{plant} max_heat={each(0, -1)}") == "max_heat must be above 0"
  expect mistake_in("{plant} max_heat=inf") == `max_heat must be a number, but is "inf"`
}

test "a plant may have a priority, which is a whole number from 1 that no other has" {
  plant = "plant x supply=a return=b temperature=90 lift=1"
  expect parse("{start}{plant} priority=10").plants[0].priority == 10

  word = each("0", "-1", "1.5", "first", "", "99999999999999999999")
  expect mistake_in("{plant} priority={word}")
    == "priority must be a whole number from 1, but is \"{word}\""

  second = "junctions d\nplant y supply=c return=d temperature=90 lift=1"
  expect mistake_in("{plant} priority=2\n{second} priority=02")
    == "plant y shares priority 2 with plant x"
}

type Reading = network(Network) | mistake(Mistake)

fn reading_of(text: Str) -> Reading {
  :network(parse(text) catch mistake { return :mistake(mistake) })
}

test "a file reads the same whichever line ends it has, down to a mistake's line" {
  var mistakes = 0
  for seed in 0..200 {
    var rng = random.new(seed), plain = "", mixed = ""
    for statement in file_for(planned_town(seed, 0.1).network).lines() {
      var lines: List<Text> = [if rng.chance(0.3) { "{statement} # a note" } else { statement }]
      while rng.chance(0.3) { lines.push(["", " ", "#", "# pipe"][rng.below(4)]) }
      if rng.chance(0.02) { lines.push("valve v") }
      for line in lines {
        // An LF straight after a CR would be part of the same line end.
        is_after_cr = line == "" and mixed.ends_with("\r")
        plain.add("{line}\n")
        mixed.add(line + ["\r", "\r\n", "\n"][rng.below(if is_after_cr { 2 } else { 3 })])
      }
    }

    expect (seed, reading_of(mixed) == reading_of(plain)) == (seed, true)
    if reading_of(plain) is :mistake(_) { mistakes += 1 }
  }

  expect 50 <= mistakes <= 150
}
