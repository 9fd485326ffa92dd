// Keeps the way that pipes were drawn from the calculation, so that not even its rounding can
// depend on that.
import ./network { Network, Pipe }
import ./solution { PipeState, Solution }

fn is_backward(pipe: Pipe) -> Bool { pipe.from > pipe.to }

// Returns the same network, with each pipe drawn from whichever of its junctions is listed first.
pub fn drawn_forward(network: Network) -> Network {
  pipes = network.pipes.map(pipe => Pipe {
    ..pipe,
    from: min(pipe.from, pipe.to),
    to: max(pipe.from, pipe.to),
  })

  Network { ..network, pipes }
}

// A stagnant pipe's flow stays 0, and doesn't become -0.
fn opposite(flow: F64) -> F64 {
  if flow == 0.0 { flow } else { -flow }
}

// Turns a solution for `drawn_forward(network)` into one for the network as it was drawn.
pub fn as_drawn(network: Network, forward: Solution) -> Solution {
  require forward.pipes.size == network.pipes.size

  pipes = List.filled_by(network.pipes.size, i => {
    state = forward.pipes[i]
    PipeState {
      ..state,
      flow: if is_backward(network.pipes[i]) { opposite(state.flow) } else { state.flow },
    }
  })

  Solution { ..forward, pipes }
}

// Says that two networks differ only in which way some of their pipes were drawn.
pub spec fn is_redrawing(a: Network, b: Network) -> Bool {
  identical(b, Network { ..a, pipes: b.pipes })
    and a.pipes.size == b.pipes.size
    and every i in 0..a.pipes.size {
      identical(b.pipes[i], a.pipes[i])
        or identical(b.pipes[i], Pipe { ..a.pipes[i], from: a.pipes[i].to, to: a.pipes[i].from })
    }
}

// The calculation is given the very same network, however the pipes were drawn.
pub proof fn drawing_is_hidden(a: Network, b: Network) {
  require is_redrawing(a, b)

  claim identical(drawn_forward(a), drawn_forward(b))
}

// Of the calculation's answer, redrawing changes the signs of the redrawn pipes' flows, and nothing
// else.
pub proof fn only_signs_change(a: Network, b: Network, forward: Solution) {
  require is_redrawing(a, b), forward.pipes.size == a.pipes.size

  spec first = as_drawn(a, forward)
  spec second = as_drawn(b, forward)
  claim identical(second, Solution { ..first, pipes: second.pipes })
  claim first.pipes.size == a.pipes.size and second.pipes.size == a.pipes.size
  claim every i in 0..a.pipes.size {
    identical(second.pipes[i], PipeState { ..first.pipes[i], flow: second.pipes[i].flow })
  }

  claim every i in 0..a.pipes.size {
    if forward.pipes[i].flow.is_finite() {
      second.pipes[i].flow
        == if a.pipes[i].from == b.pipes[i].from {
          first.pipes[i].flow
        } else {
          -first.pipes[i].flow
        }
    }
  }
}
