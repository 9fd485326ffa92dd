// Reads a network's file. README.md describes the format.
import ./network {
  Building, Celsius, Finite, Junction, Network, NonNegative, Pipe, Plant, Positive, Pressures,
  Priority,
}

// `line` is none if the mistake is something that the whole file lacks.
pub data Mistake { line: Int?, message: Text }

// One line of the file: its keyword, and the words after that.
type Statement { line: Int, keyword: Str, words: List<Str> }

fn Statement.mistake(self, take message: Text) -> Mistake { Mistake { line: @line, message } }

// A line ends with LF, CR LF or a lone CR.
fn lines(text: Str) -> List<Str> { text.lines().flat_map(line => line.split('\r').list()) }

fn statements(text: Str) -> List<Statement> {
  var found = List<Statement>()
  for index, line in lines(text.trim_prefix("\u{feff}")) {
    (code, _) = line.cut('#')
    var words = code.words().list()
    if words.is_empty() { continue }
    keyword = words.remove(0)
    found.push(Statement { line: index + 1, keyword, words })
  }

  found
}

// A statement's `key=value` settings.
type Settings { line: Int, values: Map<Text, Text> }

fn Statement.settings(self, words: [Str], keys: [Str]) -> Settings {
  var values = Map<Text, Text>()
  for word in words {
    (key, some(value)) =
      word.cut('=') else fail @mistake("expected key=value, but found \"{word}\"")
    if not keys.has(key) {
      fail @mistake("{@keyword} has no setting \"{key}\". It takes {keys.join(", ")}")
    }

    if values.has(key) { fail @mistake("{key} is given twice") }
    values[key] = value
  }

  Settings { line: @line, values }
}

fn Settings.mistake(self, take message: Text) -> Mistake { Mistake { line: @line, message } }

fn Settings.text(self, key: Str) -> Str { @values.get(key) else fail @mistake("{key} is missing") }

fn Settings.number(self, key: Str) -> Finite {
  text = @text(key)
  if text.to_float() is some(number) and Finite.of(number) is some(finite) { return finite }
  fail @mistake("{key} must be a number, but is \"{text}\"")
}

fn Settings.positive(self, key: Str) -> Positive {
  Positive.of(@number(key)) else fail @mistake("{key} must be above 0")
}

fn Settings.non_negative(self, key: Str) -> NonNegative {
  NonNegative.of(@number(key)) else fail @mistake("{key} can't be negative")
}

fn Settings.celsius(self, key: Str) -> Celsius {
  Celsius.of(@number(key)) else fail @mistake("{key} is below absolute zero")
}

fn Settings.pressures(self) -> Pressures {
  if @values.has("lift") {
    if @values.has("supply_pressure") or @values.has("return_pressure") {
      fail @mistake("give either lift, or supply_pressure and return_pressure")
    }

    return :lift(@positive("lift"))
  }

  at_supply = @number("supply_pressure")
  at_return = @number("return_pressure")
  if at_supply <= at_return {
    fail @mistake("supply_pressure must be above return_pressure")
  }

  :held(at_supply, at_return)
}

// The names that the file has declared so far.
type Names {
  junctions: Map<Text, Junction> = Map(),
  lines: Map<Text, Int> = Map(),  // The keys look like "pipe main", so each kind has its own names.
  plant_at: Map<Junction, Text> = Map(),
  plant_with: Map<Priority, Text> = Map(),
}

fn Names.declare(edit self, statement: Statement, kind: Str, name: Str) {
  if name.has('=') {
    fail statement.mistake("expected a {kind}'s name, but found \"{name}\"")
  }

  if name.chars.any(c => c.is_unsafe_to_print()) {
    fail statement.mistake("a name can't have a control character")
  }

  key = "{kind} {name}"
  if @lines.get(key) is some(line) { fail statement.mistake("{key} is already on line {line}") }
  @lines[key] = statement.line
}

// Declares the name that follows the keyword, and returns it with the settings after it.
fn Names.item(edit self, statement: Statement, keys: [Str]) -> (Text, Settings) {
  name = statement.words.first() else fail statement.mistake("a {statement.keyword} needs a name")
  @declare(statement, statement.keyword, name)
  (name, statement.settings(statement.words[1..], keys))
}

fn Names.junction(self, settings: Settings, key: Str) -> Junction {
  name = settings.text(key)
  @junctions.get(name) else fail settings.mistake("no junctions line lists \"{name}\"")
}

fn Names.ends(self, settings: Settings, first_key: Str, second_key: Str) -> (Junction, Junction) {
  first = @junction(settings, first_key)
  second = @junction(settings, second_key)
  if first == second {
    fail settings.mistake("{first_key} and {second_key} are the same junction")
  }

  (first, second)
}

fn Names.pipe(edit self, statement: Statement) -> Pipe {
  (name, settings) = @item(statement, ["from", "to", "resistance", "heat_loss"])
  (from, to) = @ends(settings, "from", "to")
  resistance = settings.positive("resistance")
  Pipe { name, from, to, resistance, heat_loss: settings.non_negative("heat_loss") }
}

fn Names.priority(edit self, settings: Settings, plant: Str) -> Priority? {
  text = try settings.values.get("priority")
  bad_value = settings.mistake("priority must be a whole number from 1, but is \"{text}\"")
  priority = Priority.of(text.to_int() else fail bad_value) else fail bad_value
  if @plant_with.get(priority) is some(other) {
    fail settings.mistake("plant {plant} shares priority {priority} with plant {other}")
  }

  @plant_with[priority] = plant
  priority
}

fn Names.plant(edit self, statement: Statement) -> Plant {
  (name, settings) = @item(statement, [
    "supply", "return", "temperature", "supply_pressure", "return_pressure", "lift", "max_heat",
    "priority",
  ])
  (supply_junction, return_junction) = @ends(settings, "supply", "return")
  for junction in [supply_junction, return_junction] {
    // Nothing would decide how two plants at one junction share its flow.
    if @plant_at.get(junction) is some(other) {
      fail settings.mistake(
        "plant {name} shares a junction with plant {other}. Put a pipe between them"
      )
    }

    @plant_at[junction] = name
  }

  temperature = settings.celsius("temperature")
  pressures = settings.pressures()
  max_heat: Positive? = if settings.values.has("max_heat") {
    settings.positive("max_heat")
  } else {
    none
  }

  priority = @priority(settings, name)
  Plant { name, supply_junction, return_junction, temperature, pressures, max_heat, priority }
}

fn Names.building(edit self, statement: Statement) -> Building {
  (name, settings) =
    @item(statement, ["supply", "return", "heat", "return_temperature", "min_drop"])
  (supply_junction, return_junction) = @ends(settings, "supply", "return")
  heat = settings.non_negative("heat")
  return_temperature = settings.celsius("return_temperature")
  min_drop: NonNegative? = if settings.values.has("min_drop") {
    settings.non_negative("min_drop")
  } else {
    none
  }

  Building { name, supply_junction, return_junction, heat, return_temperature, min_drop }
}

// Returns the settings of a line that the file has to have exactly once.
fn only_line(all: [Statement], keyword: Str, key: Str) -> Settings {
  found = all.filter(statement => statement.keyword == keyword)
  first = found.first()
    else fail Mistake { line: none, message: "the line \"{keyword} {key}=...\" is missing" }
  if found.get(1) is some(second) {
    fail second.mistake("{keyword} is already on line {first.line}")
  }

  first.settings(first.words, [key])
}

pub fn parse(text: Str) -> Network {
  all = statements(text)
  var names = Names {}
  for statement in all {
    if statement.keyword != "junctions" { continue }
    for name in statement.words {
      names.declare(statement, "junction", name)
      names.junctions[name] = names.junctions.size
    }
  }

  var pipes = List<Pipe>(), plants = List<Plant>(), buildings = List<Building>()
  for statement in all {
    match statement.keyword {
      "pipe" => pipes.push(names.pipe(statement))
      "plant" => plants.push(names.plant(statement))
      "building" => buildings.push(names.building(statement))
      "junctions" | "water" | "ground" => {}
      else => fail statement.mistake(
        "expected water, ground, junctions, pipe, plant or building, but found \"{statement.keyword}\""
      )
    }
  }

  Network {
    heat_capacity: only_line(all, "water", "heat_capacity").positive("heat_capacity"),
    ground_temperature: only_line(all, "ground", "temperature").celsius("temperature"),
    junctions: names.junctions.keys(),
    pipes,
    plants,
    buildings,
  }
}
