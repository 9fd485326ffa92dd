// Keeps the way that pipes were drawn from the calculation, so that not even its rounding can
// depend on that.
import ./laws
import ./network { Network, Pipe }
import ./solution { JunctionState, PipeState, Solution }

fn is_backward(pipe: Pipe) -> Bool { pipe.from > pipe.to }

// Returns the same network, with each pipe drawn from whichever of its junctions is listed first.
pub fn drawn_forward(network: Network) -> Network {
  pipes = network.pipes.map(pipe => Pipe {
    ..pipe,
    from: min(pipe.from, pipe.to),
    to: max(pipe.from, pipe.to),
  })

  Network { ..network, pipes }
}

// A stagnant pipe's flow stays 0, and doesn't become -0.
fn opposite(flow: F64) -> F64 {
  if flow == 0.0 { flow } else { -flow }
}

// Turns a solution for `drawn_forward(network)` into one for the network as it was drawn.
pub fn as_drawn(network: Network, forward: Solution) -> Solution {
  require forward.pipes.size == network.pipes.size

  pipes = List.filled_by(network.pipes.size, i => {
    state = forward.pipes[i]
    PipeState {
      ..state,
      flow: if is_backward(network.pipes[i]) { opposite(state.flow) } else { state.flow },
    }
  })

  Solution { ..forward, pipes }
}

// Says that two networks differ only in which way some of their pipes were drawn.
pub spec fn is_redrawing(a: Network, b: Network) -> Bool {
  identical(b, Network { ..a, pipes: b.pipes })
    and a.pipes.size == b.pipes.size
    and every i in 0..a.pipes.size {
      identical(b.pipes[i], a.pipes[i])
        or identical(b.pipes[i], Pipe { ..a.pipes[i], from: a.pipes[i].to, to: a.pipes[i].from })
    }
}

// The calculation is given the very same network, however the pipes were drawn.
pub proof fn drawing_is_hidden(a: Network, b: Network) {
  require is_redrawing(a, b)

  claim identical(drawn_forward(a), drawn_forward(b))
}

// Says that the answers for two drawings differ in the signs of the redrawn pipes' flows, and in
// nothing else.
pub spec fn differ_by_signs(a: Network, b: Network, first: Solution, second: Solution) -> Bool {
  count = a.pipes.size
  b.pipes.size == count
    and first.pipes.size == count
    and second.pipes.size == count
    and identical(second, Solution { ..first, pipes: second.pipes })
    and every i in 0..count {
      flow = first.pipes[i].flow
      identical(second.pipes[i], PipeState { ..first.pipes[i], flow: second.pipes[i].flow })
        and if not flow.is_nan() {
          second.pipes[i].flow == if a.pipes[i].from == b.pipes[i].from { flow } else { -flow }
        }
    }
}

// Of the calculation's answer, redrawing changes only those signs.
pub proof fn only_signs_change(a: Network, b: Network, forward: Solution) {
  require is_redrawing(a, b), forward.pipes.size == a.pipes.size

  claim differ_by_signs(a, b, as_drawn(a, forward), as_drawn(b, forward))
}

// An answer that obeys the laws still does when it's turned back to the way the pipes were drawn.
pub proof fn laws_hold_as_drawn(network: Network, forward: Solution) {
  require laws.is_steady_state(drawn_forward(network), forward)

  claim laws.is_steady_state(network, as_drawn(network, forward))

  spec turned = drawn_forward(network)
  spec answer = as_drawn(network, forward)
  prove identical(
    answer.pipes.map(pipe => pipe.flow.abs()),
    forward.pipes.map(pipe => pipe.flow.abs()),
  )
  prove identical(
    answer.pipes.map(pipe => pipe.heat_loss),
    forward.pipes.map(pipe => pipe.heat_loss),
  )
  prove identical(laws.flow_error(answer), laws.flow_error(forward))
  prove laws.heat_adds_up(network, answer)
  spec allowed = laws.flow_error(forward)
  prove every i, pipe in network.pipes {
    laws.pipe_obeys(network, pipe, answer.pipes[i], answer.junctions, allowed)
  } by {
    prove laws.pipe_obeys(turned, turned.pipes[i], forward.pipes[i], forward.junctions, allowed)
    prove identical(answer.pipes[i].flow.abs(), forward.pipes[i].flow.abs())
    cases is_backward(pipe)
  }

  prove every i, plant in network.plants {
    laws.plant_obeys(network, plant, answer.plants[i], answer.junctions)
  } by {
    prove laws.plant_obeys(turned, plant, forward.plants[i], forward.junctions)
  }

  prove identical(laws.streams(network, answer), laws.streams(turned, forward))
}
