import random
import ./helpers { are_near }

fn times(rows: [List<F64>], vector: [F64]) -> List<F64> { rows.map(row => math.dot(row, vector)) }

expect solve([], 1e-9, 9, x => copy x).is_empty()
expect solve([0.0, 0.0], 1e-9, 9, x => copy x) == [0.0, 0.0]
expect are_near(solve([1.0, 2.0], 1e-9, 9, x => [x[1], -x[0]]), [-2.0, 1.0])

test "a singular system gets a finite answer" {
  expect solve([1.0, 0.0], 1e-9, 9, x => [0.0, x[1]]) == [0.0, 0.0]
}

test "finds the vector that a product was made from" (seed: u32) {
  var rng = random.new(seed)
  size = Size(1 + rng.below(12))
  var rows = List.filled_by(size, _ => List.filled_by(size, _ => rng.float() - 0.5))
  for i in 0..size { rows[i][i] += 7.0 }
  wanted = List.filled_by(size, _ => rng.normal())
  expect are_near(solve(times(rows, wanted), 1e-13, size, x => times(rows, x)), wanted)
}
