// Turns a plant's max_heat into a cap on its flow. Much as a building does, a capped plant needs
// the flow that carries just its heat, which depends on how warm its water comes back.
import math
import ./hydraulics { Flows }
import ./network { Network, Plant }
import ./thermal { Mixed }

// A plant may warm its water this much too far before it's capped, so that the error in the
// buildings' draws doesn't cap one that's just large enough. It's a tenth of what the audit allows.
const negligible_excess = 1e-7  // K

// How a plant fares at some flow.
pub data Load {
  allowed: F64,  // how far its max_heat could warm that flow
  excess: F64,   // how much further it has to warm it
}

// Returns the share of `flow` that a plant gets back. The rest is make-up water.
fn reheated_share(flows: Flows, plant: Size, flow: F64) -> F64 {
  made_up = flows.sent[plant] - flows.received[plant]
  (1.0 - made_up / flow).clamp(0.0, 1.0)
}

// Returns none if the plant has no max_heat, or no flow.
pub fn load(network: Network, flows: Flows, mixed: Mixed, index: Size, flow: F64) -> Load? {
  if flow <= 0.0 { return none }

  plant = network.plants[index]
  allowed = (try plant.max_heat) / (network.heat_capacity * flow)
  returned = reheated_share(flows, index, flow) * mixed.warmths[plant.return_junction]
  Load { allowed, excess: plant.temperature - network.ground_temperature - returned - allowed }
}

// Returns how much further a plant has to warm its water, to first order, after these changes in
// the flows and rises in the junctions' temperatures.
pub fn extra_warming(
  network: Network,
  flows: Flows,
  mixed: Mixed,
  plant: Size,
  changes: Flows,
  rises: [F64],
) -> F64 {
  inlet = network.plants[plant].return_junction
  sent = flows.sent[plant]
  if sent <= flows.received[plant] { return -rises[inlet] }
  if flows.received[plant] <= 0.0 { return 0.0 }

  share = flows.received[plant] / sent
  extra_share = (changes.received[plant] - share * changes.sent[plant]) / sent
  -share * rises[inlet] - extra_share * mixed.warmths[inlet]
}

// For each plant that makes more than its max_heat, returns how many times as much it makes.
pub fn overloads(network: Network, flows: Flows, mixed: Mixed) -> Map<Size, F64> {
  var found = Map<Size, F64>()
  for plant, sent in flows.sent {
    if load(network, flows, mixed, plant, sent) is some(now) and now.excess > negligible_excess {
      found[plant] = 1.0 + now.excess / now.allowed
    }
  }

  found
}

// Says whether the plants make more heat between them than all their max_heat comes to.
pub fn exceeds_capacity(network: Network, flows: Flows, mixed: Mixed) -> Bool {
  var total = 0.0
  for plant, sent in flows.sent {
    now = load(network, flows, mixed, plant, sent) else continue
    total += network.heat_capacity * sent * (now.allowed + now.excess)
  }

  total > capacity(network.plants)
}

// This is infinite if any of them has no max_heat.
pub fn capacity(plants: [Plant]) -> F64 {
  math.sum(plants.map(plant => if plant.max_heat is some(most) {
    F64(most)
  } else {
    F64.infinity()
  }))
}

// Says whether these plants are too small for the buildings, however little the pipes lose.
pub fn are_too_small(network: Network, plants: [Plant]) -> Bool {
  ground = network.ground_temperature
  may_gain_heat = plants.any(plant => plant.temperature < ground)
    or network.buildings.any(building => building.return_temperature < ground)
  demand = math.sum(network.buildings.map(building => F64(building.heat)))
  not may_gain_heat and capacity(plants) < (1.0 - 1e-9) * demand  // The margin is for rounding.
}
