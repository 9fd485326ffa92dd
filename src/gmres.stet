// Solves a linear system that's only known by its product with a vector, by the GMRES method.
import math

fn length(vector: [F64]) -> F64 { math.dot(vector, vector).sqrt() }

fn add_multiple(edit sum: [F64], factor: F64, vector: [F64]) {
  for i, value in vector { sum[i] += factor * value }
}

// A Givens rotation of two neighboring entries.
type Rotation { cos: F64, sin: F64 }

fn Rotation.apply(self, edit values: [F64], at: Size) {
  first = values[at]
  second = values[at + 1]
  values[at] = @cos * first + @sin * second
  values[at + 1] = @cos * second - @sin * first
}

// Returns an x for which `multiply(x)` differs from `target` by at most `tolerance` of its length,
// or the best x that it found in `max_steps` products.
pub fn solve(
  target: [F64],
  tolerance: F64,
  max_steps: Size,
  multiply: fn([F64]) -> List<F64>,
) -> List<F64> {
  // The rotations keep the system triangular in an orthonormal basis. `goal` is the target in those
  // terms, and its last entry is the part that the basis doesn't reach yet.
  var basis = List<List<F64>>(), columns = List<List<F64>>(), rotations = List<Rotation>()
  var next = copy target, next_length = length(target)
  var goal: List<F64> = [next_length]
  allowed = tolerance * next_length
  for step in 0..max_steps {
    if not goal[step].abs() > allowed { break }
    basis.push(next.map(value => value / next_length))
    next = multiply(basis[step])
    var column = List<F64>()
    for direction in basis {
      overlap = math.dot(next, direction)
      add_multiple(edit next, -overlap, direction)
      column.push(overlap)
    }

    next_length = length(next)
    column.push(next_length)
    for at, rotation in rotations { rotation.apply(edit column, at) }
    diagonal = column[step].hypot(next_length)
    if diagonal == 0.0 { break }  // The system is singular, and no more steps would help.
    rotation = Rotation { cos: column[step] / diagonal, sin: next_length / diagonal }
    goal.push(0.0)
    rotation.apply(edit goal, step)
    rotation.apply(edit column, step)
    rotations.push(rotation)
    columns.push(column)
  }

  var answer = List.filled(target.size, 0.0)
  for step, column in reverse columns {
    weight = goal[step] / column[step]
    add_multiple(edit goal, -weight, column[..step])
    add_multiple(edit answer, weight, basis[step])
  }

  answer
}
