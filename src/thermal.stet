// Finds the temperatures that result from given flows, by following the water downstream.
//
// A pipe's water runs from high pressure to low, so it can only come around again through a plant
// or a building, and those set its temperature afresh. One pass is therefore enough.
import graph { Graph }
import ./hydraulics { Flows }
import ./network { Junction, Network, Pipe }

// Water's warmth above the ground falls by a factor of e to this power along a flowing pipe.
pub fn decay(network: Network, pipe: Pipe, flow: F64) -> F64 {
  pipe.heat_loss / (network.heat_capacity * flow.abs())
}

// A pipe that's flowing, taken the way that its water goes.
type Stream {
  pipe: Size,
  upstream: Junction,
  downstream: Junction,
  flow: F64,  // signed as the pipe's is
  decay: F64,
  kept: F64,  // the fraction of the water's warmth that gets to the end
}

// Returns the streams so that all those into a junction come before any out of it. Returns none if
// water runs around a loop of pipes, which settled flows don't.
fn streams_in_order(network: Network, flows: [F64]) -> List<Stream>? {
  var leaving = List.filled(network.junctions.size, List<Stream>())
  for index, pipe in network.pipes {
    flow = flows[index]
    if flow == 0.0 { continue }
    (upstream, downstream) = if flow > 0.0 { (pipe.from, pipe.to) } else { (pipe.to, pipe.from) }
    exponent = decay(network, pipe, flow)
    leaving[upstream].push(Stream {
      pipe: index,
      upstream,
      downstream,
      flow,
      decay: exponent,
      kept: (-exponent).exp(),
    })
  }

  routes = Graph.of(leaving, (edit routes_so_far, streams) => {
    for stream in streams { routes_so_far.add(stream.downstream) }
  })

  last_first = routes.reverse_toposort() catch _ { return none }
  last_first.reversed().flat_map(junction => copy leaving[junction])
}

// Water that enters the pipes from a plant or a building.
type Source { junction: Junction, flow: F64, warmth: F64 }

// Finds the sources by `flows`, and gives each its entry in `amounts`, which may be changes.
//
// A plant whose return flow is backward counts as a source there too. That's never reported as a
// solution, but it lets the search pass through such a state, or settle on it for a diagnosis.
fn sources(network: Network, flows: Flows, amounts: Flows) -> List<Source> {
  var found = List<Source>()
  for i, plant in network.plants {
    warmth = plant.temperature - network.ground_temperature
    if flows.sent[i] > 0.0 {
      found.push(Source { junction: plant.supply_junction, flow: amounts.sent[i], warmth })
    }

    if flows.received[i] < 0.0 {
      found.push(Source { junction: plant.return_junction, flow: -amounts.received[i], warmth })
    }
  }

  for i, building in network.buildings {
    if flows.buildings[i] == 0.0 { continue }
    warmth = building.return_temperature - network.ground_temperature
    found.push(Source { junction: building.return_junction, flow: amounts.buildings[i], warmth })
  }

  found
}

// For each junction, the flow that arrives and its mixed warmth, which is its temperature less the
// ground's. Where nothing arrives, the water has cooled to the ground's temperature.
pub type Mixed {
  pub readonly inflows: List<F64>,
  pub readonly warmths: List<F64>,
  streams: List<Stream>,
}

// Returns none if water runs around a loop of pipes.
pub fn mix(network: Network, flows: Flows) -> Mixed? {
  streams = try streams_in_order(network, flows.pipes)
  entering = sources(network, flows, flows)
  var inflows = List.filled(network.junctions.size, 0.0)
  for source in entering { inflows[source.junction] += source.flow }
  for stream in streams { inflows[stream.downstream] += stream.flow.abs() }

  var warmths = List.filled(network.junctions.size, 0.0)
  for source in entering {
    warmths[source.junction] += source.flow / inflows[source.junction] * source.warmth
  }

  for stream in streams {
    share = stream.flow.abs() / inflows[stream.downstream]
    warmths[stream.downstream] += share * stream.kept * warmths[stream.upstream]
  }

  Mixed { inflows, warmths, streams }
}

// Returns how each junction's temperature changes, to first order, when these flows change.
pub fn Mixed.response(self, network: Network, flows: Flows, changes: Flows) -> List<F64> {
  var rises = List.filled(@warmths.size, 0.0)
  for source in sources(network, flows, changes) {
    at = source.junction
    rises[at] += source.flow * (source.warmth - @warmths[at]) / @inflows[at]
  }

  for stream in @streams {
    at = stream.downstream
    arriving = stream.kept * @warmths[stream.upstream]
    extra_flow = changes.pipes[stream.pipe] * stream.flow.sign()

    // More flow gives this stream more weight in the mix, and also less time to cool.
    from_flow = extra_flow * (arriving - @warmths[at] + arriving * stream.decay)
    from_upstream = stream.flow.abs() * stream.kept * rises[stream.upstream]
    rises[at] += (from_flow + from_upstream) / @inflows[at]
  }

  rises
}

// Estimates how much each junction's temperature changes for each extra kg/s that's drawn there,
// supposing that the extra water comes by the same routes, in the same shares.
pub fn Mixed.sensitivities(self) -> List<F64> {
  var slopes = List.filled(@warmths.size, 0.0)
  for stream in @streams {
    share = stream.flow.abs() / @inflows[stream.downstream]
    own = @warmths[stream.upstream].abs() * stream.decay / stream.flow.abs()
    slopes[stream.downstream] += share * share * stream.kept * (own + slopes[stream.upstream])
  }

  slopes
}
