// The bounds that have been accepted. A machine has none of this until it reaches a bound on an
// unknown.

import ./fraction { Fraction }
import ./linear { Linear, Unknown }
import ./problem { Conflict, Place }
import ./solver { Solver }
import ./tableau { Tableau }

pub type Bounds {
  tableau: Tableau,
  places: List<List<Place>> = [],  // Where each of the tableau's bounds was given.
}

// Starts from a solver's equations.
pub fn Bounds.new(solver: Solver) -> Bounds {
  amounts = List.filled_by(solver.unknown_count(), number => copy solver.amount(Unknown(number)))
  Bounds { tableau: Tableau.new(amounts) }
}

pub fn Bounds.add_unknown(edit self) { @tableau.add_unknown() }

// Imposes `value >= 0`.
pub fn Bounds.add(edit self, value: Linear, take places: List<Place>) fails Conflict {
  @check_reaches_zero(value)
  @tableau.add_bound(value)
  @places.push(places)
}

// Imposes `difference = 0`.
pub fn Bounds.equate(edit self, difference: Linear) fails Conflict {
  @check_reaches_zero(difference)
  @check_reaches_zero(difference.negated()) catch conflict { fail conflict.reversed() }
  @tableau.equate(difference)
}

// Fails if the value is negative in every solution.
fn Bounds.check_reaches_zero(self, value: Linear) fails Conflict {
  peak = @tableau.peak_unless_positive(value) else return
  if peak.height.sign() < 0 {
    fail Conflict { mismatch: peak.height, in_the_way: peak.bounds.map(bound => @places[bound]) }
  }
}
