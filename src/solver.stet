// Solves a network, or says why it can't.
import ./acceptance
import ./audit
import ./connectivity
import ./diagnosis { Diagnosis }
import ./laws
import ./max_heat_blame
import ./network { Network }
import ./orientation
import ./searches
import ./shortfalls
import ./solution { Solution }

fn steady_state(network: Network) -> Solution {
  claim if succeeds { laws.is_steady_state(network, result) }

  connectivity.check(network)
  shortfalls.check_temperatures(network)
  max_heat_blame.check_capacity(network)

  searches.first_solution(network) catch refusal {
    refused = refusal.trial else fail shortfalls.unsettled_pipes()
    match take max_heat_blame.find(network, refused, refusal.is_hopeless) {
      :blameless => fail acceptance.diagnose(network, refused)
      :cause(reasons) => fail Diagnosis { fault: :unmet_demand, reasons }
      :factor(reasons) => fail acceptance.diagnose(network, refused).after(reasons)
      :solved(found) => found
    }
  }
}

pub fn solve(network: Network) -> Solution {
  // Only an answer that has passed the audit is a solution.
  claim if succeeds { audit.first_breach(network, result) is none }

  // It obeys the laws at every junction, pipe, plant and building.
  claim if succeeds { laws.is_steady_state(network, result) }

  // No building is said to be heated by water that's too cool, or with less than its min_drop.
  // That's never below 0, so none is heated by water that would have to run uphill.
  claim if succeeds {
    every i, building in network.buildings {
      if building.heat > 0.0 {
        inlet = result.junctions[building.supply_junction]
        outlet = result.junctions[building.return_junction]
        result.buildings[i].flow > 0.0
          and inlet.temperature > building.return_temperature
          and inlet.pressure - outlet.pressure >= (building.min_drop else 0.0) - 1e-6
      }
    }
  }

  // No plant is said to run backward.
  claim if succeeds {
    every i in 0..network.plants.size {
      result.plants[i].sent >= 0.0 and result.plants[i].received >= 0.0
    }
  }

  // No plant is said to send water against more pressure than it was given. Unless the file asks
  // for that, none is said to let the pressure at its outlet fall short.
  claim if succeeds {
    every i, plant in network.plants {
      outlet = result.junctions[plant.supply_junction].pressure
      inlet = result.junctions[plant.return_junction].pressure
      is_sending = result.plants[i].sent > 0.0
      may_fall = plant.max_heat is not none or plant.priority is not none
      match plant.pressures {
        :held(at_supply, at_return) => inlet == at_return
          and (may_fall or outlet >= at_supply)
          and not (is_sending and outlet > at_supply)
        :lift(lift) => (outlet - inlet - lift).abs() <= 1e-6
          or if outlet - inlet > lift { not is_sending } else { may_fall }
      }
    }
  }

  // No plant is said to make more heat than it can, beyond what a millionth of a kelvin is worth.
  claim if succeeds {
    every i, plant in network.plants {
      made = result.plants[i]
      if plant.max_heat is some(most) and made.heat > most {
        (made.heat - most).abs() <= network.heat_capacity * max(made.sent, 1.0) * 1e-6
      }
    }
  }

  // No plant with a priority is said to run for a town in which every building that takes heat has
  // more pressure than it needs.
  claim if succeeds and network.buildings.any(building => building.heat > 0.0) {
    every i, plant in network.plants {
      if plant.priority is not none and result.plants[i].sent > 0.0 {
        any building in network.buildings {
          building.heat > 0.0
            and result.junctions[building.supply_junction].pressure
                - result.junctions[building.return_junction].pressure
              <= (building.min_drop else 0.0) + 1e-6
        }
      }
    }
  }

  forward = steady_state(orientation.drawn_forward(network))
  proof orientation.laws_hold_as_drawn(network, forward)
  orientation.as_drawn(network, forward)
}

// Redrawing pipes never decides whether a network is solved. It changes the signs of their flows,
// and not a bit of anything else in a solution or a diagnosis.
pub proof fn redrawing_changes_only_signs(a: Network, b: Network) {
  require orientation.is_redrawing(a, b)

  claim if solve(a) returns first { orientation.differ_by_signs(a, b, first, solve(b)) }
  claim if solve(a) fails diagnosis { solve(b) fails other and other == diagnosis }

  orientation.drawing_is_hidden(a, b)
  if steady_state(orientation.drawn_forward(a)) returns forward {
    orientation.only_signs_change(a, b, forward)
  }
}
