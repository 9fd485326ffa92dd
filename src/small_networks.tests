// Networks of any shape at all that a file could describe, with few enough junctions that parts
// often meet in odd ways. Round numbers make ties common.
import random { Rng }
import ./network { Building, Network, Pipe, Plant, Pressures }

fn one_of(edit rng: Rng, values: [F64]) -> F64 { values[rng.below(values.size)] }

pub fn small_network(seed: Int) -> Network {
  var rng = random.new(seed)
  count = Size(2 + rng.below(6))
  var order = List.filled_by(count, i => Size(i))
  rng.shuffle(edit order)
  plants = List.filled_by(1 + rng.below(count / 2), i => Plant {
    name: "p{i}",
    supply_junction: order[2 * i],
    return_junction: order[2 * i + 1],
    temperature: one_of(edit rng, [50.0, 90.0, 90.0]),
    pressures: if rng.chance(0.3) {
      Pressures.lift(one_of(edit rng, [390.0, 400.0]))
    } else {
      :held(one_of(edit rng, [590.0, 600.0]), one_of(edit rng, [200.0, 210.0]))
    },
  })

  pipes = List.filled_by(rng.below(9), i => {
    ends = rng.sample(order, 2)
    resistance = one_of(edit rng, [1.0, 1.0, 100.0])
    heat_loss = one_of(edit rng, [0.0, 0.1, 10.0])
    Pipe { name: "{i}", from: ends[0], to: ends[1], resistance, heat_loss }
  })

  buildings = List.filled_by(rng.below(3), i => {
    ends = rng.sample(order, 2)
    Building {
      name: "b{i}",
      supply_junction: ends[0],
      return_junction: ends[1],
      heat: one_of(edit rng, [0.0, 1.0, 400.0]),
      return_temperature: one_of(edit rng, [5.0, 40.0, 50.0]),
    }
  })

  junctions = List.filled_by(count, i => "j{i}")
  Network { heat_capacity: 4.0, ground_temperature: 10.0, junctions, pipes, plants, buildings }
}

// Returns up to five plants that pump beside, into and against each other, and no buildings. It may
// be disconnected.
pub fn rival_plants(seed: Int) -> Network {
  var rng = random.new(seed)
  plants = List.filled_by(2 + rng.below(4), i => Plant {
    name: "p{i}",
    supply_junction: 2 * i,
    return_junction: 2 * i + 1,
    temperature: 90.0,
    pressures: if i > 0 and rng.chance(0.8) {
      Pressures.lift(one_of(edit rng, [100.0, 200.0, 390.0, 400.0, 600.0]))
    } else {
      :held(one_of(edit rng, [500.0, 600.0, 900.0]), 200.0)
    },
  })

  all = List.filled_by(2 * plants.size, i => Size(i))
  pipes = List.filled_by(plants.size - 1 + rng.below(all.size), i => {
    ends = rng.sample(all, 2)
    resistance = one_of(edit rng, [0.01, 1.0, 1.0, 100.0])
    Pipe { name: "{i}", from: ends[0], to: ends[1], resistance, heat_loss: 0.1 }
  })

  junctions = all.map(i => "j{i}")
  Network { heat_capacity: 4.0, ground_temperature: 10.0, junctions, pipes, plants, buildings: [] }
}
