// The bounds that have been accepted. A machine has none of this until it reaches a bound on an
// unknown.
//
// The equations that bounds force are kept out of the tableau, and out of the machine's memory. A
// refusal has to name the bounds that it rests on, and those would be lost in the elimination.

import ./fraction { Fraction }
import ./linear { Linear, Weights }
import ./problem { Conflict }
import ./rational { zero }
import ./solver { Solver, satisfies }
import ./tableau { Ceiling, Tableau }
import ./trail { Trail }

pub type Bounds {
  pub readonly tableau: Tableau,
  trails: List<Trail> = [],  // Where each of the tableau's bounds was given.

  // Has the equations that were given, and also those that the bounds force.
  pub readonly settled: Solver,
}
  claim every method except [add_unknown] {
    @settled.unknown_count() == (old @settled).unknown_count()
  }

  // There's always a solution, and every solution satisfies each equation that's said to be forced.
  claim @tableau.is_feasible()
  claim every weights: Weights {
    not @tableau.allows(weights) or satisfies(weights, @settled.equations)
  }

// Starts from a solver's equations.
pub fn Bounds.new(solver: Solver) -> Bounds {
  Bounds { tableau: Tableau.new(solver), settled: solver }
}

pub fn Bounds.add_unknown(edit self) {
  @tableau.add_unknown()
  @settled.add_unknown(@settled.add_cells(1))
}

// Imposes `value >= 0`.
pub fn Bounds.add(edit self, value: Linear, take given_at: Trail) fails Conflict {
  claim if fails conflict {
    identical(self, old self) and @falls_short(value, conflict.mismatch)
  }

  claim if succeeds {
    identical(@tableau.bounds, old @tableau.bounds + [value])
      and identical(@tableau.equations, old @tableau.equations)
  }

  room = @room_above_zero(value)
  @tableau.add_bound(value)
  @trails.push(given_at)
  if room is :to_spare { return }
  prove every weights: Weights {
    if @tableau.allows(weights) { value.at(weights) == zero() }
  } by {
    rational.signs(value.at(weights))
  }

  if @settle(value) { @settle_tight_bounds() }
}

// Fails if no solution has `difference = 0`.
pub fn Bounds.room_around_zero(self, difference: Linear) -> Room fails Conflict {
  claim if fails {
    every weights: Weights {
      not @tableau.allows(weights) or difference.at(weights) != zero()
    }
  } by {
    rational.signs(difference.at(weights))
  }

  above = @room_above_zero(difference)
  below = @room_above_zero(difference.negated()) catch conflict { fail conflict.reversed() }
  if above is :to_spare { below } else { :none_to_spare }
}

// Imposes `difference = 0`, given the room that was just found for it.
pub fn Bounds.equate(edit self, difference: Linear, room: Room) {
  claim identical(@tableau.equations, old @tableau.equations + [difference])
    and identical(@tableau.bounds, old @tableau.bounds)

  @tableau.equate(difference)
  if @settle(difference) and room is :none_to_spare { @settle_tight_bounds() }
}

pub fn Bounds.highest(edit self, value: Linear) -> Ceiling {
  claim @tableau.follows(old @tableau) and @tableau.has_ceiling(value, result)
  claim if result is :no_limit { identical(self, old self) }

  var trial = copy @tableau
  ceiling = trial.highest(value)

  // An equation with that height then has no climbing to do.
  if ceiling is :at(_) { @tableau = trial }
  ceiling
}

// A statement that's met with room to spare cuts through the inside of the solutions, and so can't
// make any bound tight in all those that remain.
pub type Room = to_spare | none_to_spare

// Fails if the value is negative in every solution.
fn Bounds.room_above_zero(self, value: Linear) -> Room fails Conflict {
  claim if fails conflict { @falls_short(value, conflict.mismatch) }
  claim if succeeds and result is :none_to_spare {
    every weights: Weights {
      not @tableau.allows(weights) or value.at(weights).sign() <= 0
    }
  }

  peak = @tableau.peak_unless_positive(value) else return :to_spare
  if peak.height.sign() > 0 { panic("a climb stops before it passes 0") }
  prove every weights: Weights {
    if @tableau.allows(weights) { value.at(weights).sign() <= peak.height.value().sign() }
  } by {
    rational.sign_under_limit(value.at(weights), peak.height.value())
  }

  if peak.height.sign() < 0 {
    in_the_way = peak.bounds.map(bound => @trails[bound].places())
    fail Conflict { mismatch: peak.height, in_the_way }
  }

  :none_to_spare
}

// Records that a value is 0 in every solution, and returns whether that's new.
fn Bounds.settle(edit self, value: Linear) -> ignorable Bool {
  proved require @tableau.is_always_zero(value)

  var difference = @settled.reduced(value)
  verdict = @settled.equate(edit difference)
  if verdict is :contradictory(_) { panic("there's always a solution") }
  verdict is :solved
}

// Whatever the bounds leave just one value follows from those that are tight in every solution.
fn Bounds.settle_tight_bounds(edit self) {
  claim @tableau.follows(old @tableau)

  for bound in 0..@tableau.bounds.size {
    if not @tableau.is_tight(bound) or @settled.reduced(@tableau.bounds[bound]).is_known() {
      continue
    }

    if @tableau.is_always_tight(bound) { @settle(@tableau.bounds[bound]) }
  }
}

// The claims above are written in terms of these definitions.

// Whether a value is negative in every solution, and the mismatch is the nearest that it gets to 0.
spec fn Bounds.falls_short(self, value: Linear, mismatch: Fraction) -> Bool {
  @tableau.never_exceeds(value, mismatch)
    and @tableau.reaches(value, mismatch)
    and every weights: Weights { not @tableau.allows(weights) or value.at(weights).sign() < 0 }
}
