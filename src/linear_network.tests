import random

fn solve(links: [(Size, Size)], conductances: [F64], injected: [F64]) -> List<F64> {
  plan = Plan.new(injected.size, links)
  plan.potentials(plan.factor(conductances), copy injected).map(value => value.rounded)
}

expect solve([], [], [5.0]) == [0.0]
expect solve([(0, 1), (2, 1), (1, 2)], [2.0, 1.0, 3.0], [0.0, 0.0, 8.0]) == [0.0, 4.0, 6.0]

test "a weak link isn't lost beside a very strong one" {
  potentials = solve([(0, 2), (1, 2)], [1e-10, 1e10], [0.0, 1e-10, 0.0])
  expect potentials[1].is_near(1.0, 1e-14) and potentials[2].is_near(1.0, 1e-14)
}

test "the links carry away what's injected at each node" (seed: u32) {
  var rng = random.new(seed)
  count = Size(1 + rng.below(40))
  var links = List<(Size, Size)>()
  for node in 1..count { links.push((node, rng.below(node))) }
  for _ in 0..rng.below(60) { links.push((rng.below(count), rng.below(count))) }
  conductances = List.filled_by(links.size, _ => 0.01 + rng.float())
  var left = List.filled_by(count, _ => rng.normal())

  potentials = solve(links, conductances, left)
  for link, (a, b) in links {
    flow = conductances[link] * (potentials[a] - potentials[b])
    left[a] -= flow
    left[b] += flow
  }

  expect potentials[0] == 0.0 and left[1..].all(flow => flow.abs() < 1e-9)
}
