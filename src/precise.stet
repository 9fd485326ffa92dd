// A number with about twice a float's digits, for sums in which large terms nearly cancel.

// `rest` is what rounding has left out.
pub data Precise { rounded: F64 = 0.0, rest: F64 = 0.0 }

// This is Knuth's two-sum, whose terms mustn't be simplified.
fn exact_sum(a: F64, b: F64) -> Precise {
  rounded = a + b
  taken = rounded - a
  Precise { rounded, rest: (a - (rounded - taken)) + (b - taken) }
}

// The rest is added last, or a huge term would round it away.
pub fn Precise.add(edit self, term: F64) {
  sum = exact_sum(@rounded, term)
  self = exact_sum(sum.rounded, sum.rest + @rest)
}

pub fn Precise.add_precise(edit self, term: Precise) {
  @add(term.rounded)
  @add(term.rest)
}

pub fn Precise.above(self, other: Precise) -> F64 {
  (@rounded - other.rounded) + (@rest - other.rest)
}
