// A district heating network, as its file describes it. Throughout the program, flows are in kg/s,
// pressures in kPa, temperatures in °C and heat in kW.

pub type Finite = F64 where it.is_finite()
pub type Positive = F64 where it.is_finite() and it > 0.0
pub type NonNegative = F64 where it.is_finite() and it >= 0.0
pub type Celsius = F64 where it.is_finite() and it >= -273.15
pub type Priority = Int where it >= 1

// A position in a network's list of junctions.
pub type Junction = Size

// A pipe's flow is positive when it runs from `from` to `to`.
pub data Pipe {
  name: Text,
  from: Junction,
  to: Junction,
  resistance: Positive,    // The pressure drop, in kPa, is this times the square of the flow.
  heat_loss: NonNegative,  // kW for each kelvin that the water is above the ground's temperature
}

// A plant either holds both of its pressures, or only the difference between them. A file's
// differences are above 0, but a search may turn a plant down further.
pub type Pressures = held(at_supply: Finite, at_return: Finite) | lift(Finite)

// A plant takes water from its return junction, heats it and sends it to its supply junction.
pub data Plant {
  name: Text,
  supply_junction: Junction,
  return_junction: Junction,
  temperature: Celsius,
  pressures: Pressures,
  max_heat: Positive? = none,
  priority: Priority? = none,  // With one, its setting is only its ceiling.
}

// Returns the difference across it while it holds its settings.
pub fn Plant.full_lift(self) -> F64 {
  match @pressures {
    :held(at_supply, at_return) => at_supply - at_return
    :lift(lift) => lift
  }
}

// Returns the difference that there really is across it, given every junction's pressure.
pub fn Plant.real_lift(self, pressures: [F64]) -> F64 {
  pressures[@supply_junction] - pressures[@return_junction]
}

// A building draws as much water from its supply junction as it takes to get its heat.
pub data Building {
  name: Text,
  supply_junction: Junction,
  return_junction: Junction,
  heat: NonNegative,
  return_temperature: Celsius,
  min_drop: NonNegative? = none,  // none if the file leaves it out, which asks as much as 0 does
}

// Returns how much more pressure it has than it needs, given every junction's.
pub fn Building.spare(self, pressures: [F64]) -> F64 {
  pressures[@supply_junction] - pressures[@return_junction] - (@min_drop else 0.0)
}

// No junction or priority belongs to two plants, and nothing has both ends at one junction.
pub data Network {
  heat_capacity: Positive,  // kJ/(kg·K)
  ground_temperature: Celsius,
  junctions: List<Text>,
  pipes: List<Pipe>,
  plants: List<Plant>,
  buildings: List<Building>,
}

// Says whether any plant may fall below its setting.
pub fn Network.has_controls(self) -> Bool {
  @plants.any(plant => plant.max_heat is not none or plant.priority is not none)
}

pub fn Network.has_max_heat(self) -> Bool { @plants.any(plant => plant.max_heat is not none) }

pub fn Network.without_max_heat(self) -> Network {
  Network { ..self, plants: @plants.map(plant => Plant { ..plant, max_heat: none }) }
}

// Returns the plants that have a priority, lowest number first. It's empty if no building takes
// heat, since priorities are then ignored.
pub fn Network.calling_order(self) -> List<Size> {
  if @buildings.all(building => building.heat == 0.0) { return [] }

  var ranked = List<(Priority, Size)>()
  for i, plant in @plants {
    if plant.priority is some(priority) { ranked.push((priority, i)) }
  }

  ranked.sorted().map(((_, i)) => i)
}

pub fn Network.called_after(self, plant: Size) -> List<Size> {
  order = @calling_order()
  turn = order.find(plant) else panic("the plant has a turn")
  copy order[turn + 1..]
}

// Says whether any of its plants or buildings has a max_heat, a priority or a min_drop.
pub fn Network.has_optional_settings(self) -> Bool {
  @has_controls() or @buildings.any(building => building.min_drop is not none)
}

// Of the buildings that take heat, returns the one with the least pressure to spare.
pub fn Network.least_supplied(self, pressures: [F64]) -> read Building? {
  found = try @buildings.min_by(building => (building.heat == 0.0, building.spare(pressures)))
  if found.heat > 0.0 { found } else { none }
}

// For each junction, returns how many before it are kept. For one that's kept, that's its new
// place.
pub fn places_among(is_kept: [Bool]) -> List<Junction> {
  var places = List<Junction>(), kept = 0
  for keeps in is_kept {
    places.push(kept)
    if keeps { kept += 1 }
  }

  places
}

// Returns the network with only these junctions, and without whatever is attached to the others.
// What's left is in the same order.
pub fn Network.keeping(self, is_kept: [Bool]) -> Network {
  require @plants.all(plant => is_kept[plant.supply_junction] and is_kept[plant.return_junction])

  var junctions = List<Text>()
  for junction, name in @junctions {
    if is_kept[junction] { junctions.push(name) }
  }

  places = places_among(is_kept)
  pipes = @pipes
    .filter(pipe => is_kept[pipe.from] and is_kept[pipe.to])
    .map(pipe => Pipe { ..pipe, from: places[pipe.from], to: places[pipe.to] })
  plants = @plants.map(plant => Plant {
    ..plant,
    supply_junction: places[plant.supply_junction],
    return_junction: places[plant.return_junction],
  })

  buildings = @buildings
    .filter(building => is_kept[building.supply_junction] and is_kept[building.return_junction])
    .map(building => Building {
      ..building,
      supply_junction: places[building.supply_junction],
      return_junction: places[building.return_junction],
    })

  Network { ..self, junctions, pipes, plants, buildings }
}
