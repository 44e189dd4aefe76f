// The bounds that have been accepted. A machine has none of this until it reaches a bound on an
// unknown.
//
// The equations that bounds force are kept out of the tableau, and out of the machine's memory. A
// refusal has to name the bounds that it rests on, and those would be lost in the elimination.

import ./fraction { Fraction }
import ./linear { Linear, Unknown }
import ./problem { Conflict }
import ./solution { Range }
import ./solver { Solver }
import ./tableau { Tableau }
import ./trail { Trail }

pub type Bounds {
  tableau: Tableau,
  trails: List<Trail> = [],  // Where each of the tableau's bounds was given.

  // Has the equations that were given, and also those that the bounds force.
  pub readonly settled: Solver,
}

// Starts from a solver's equations.
pub fn Bounds.new(solver: Solver) -> Bounds {
  Bounds { tableau: Tableau.new(solver), settled: solver }
}

pub fn Bounds.add_unknown(edit self) {
  @tableau.add_unknown()
  @settled.add_unknown(@settled.add_cells(1))
}

// Imposes `value >= 0`.
pub fn Bounds.add(edit self, value: Linear, take given_at: Trail) fails Conflict {
  room = @room_above_zero(value)
  @tableau.add_bound(value)
  @trails.push(given_at)
  if room is :none_to_spare and @settle(value) { @settle_tight_bounds() }
}

// Imposes `difference = 0`.
pub fn Bounds.equate(edit self, difference: Linear) fails Conflict {
  above = @room_above_zero(difference)
  below = @room_above_zero(difference.negated()) catch conflict { fail conflict.reversed() }
  @tableau.equate(difference)
  is_new = @settle(difference)
  if is_new and (above is :none_to_spare or below is :none_to_spare) { @settle_tight_bounds() }
}

// Returns the highest that a value can be, or none if there's no limit.
pub fn Bounds.highest(edit self, value: Linear) -> Fraction? {
  var trial = copy @tableau
  height = try trial.highest(value)
  @tableau = trial  // An equation with that height then has no climbing to do.
  height
}

// Returns the range of each of these unknowns.
pub fn Bounds.ranges(self, unknowns: [Unknown]) -> List<Range> {
  // Each search starts where the last one ended. Many amounts tend to be lowest in the same
  // solution, so those ends are all found first.
  var trial = copy @tableau, ranges = List<Range>()
  for unknown in unknowns {
    depth = trial.highest(Linear.unknown(unknown).negated())
    ranges.push(Range { lowest: depth?.negated(), highest: none })
  }

  for at, unknown in unknowns { ranges[at].highest = trial.highest(Linear.unknown(unknown)) }
  ranges
}

// A statement that's met with room to spare cuts through the inside of the solutions, and so can't
// make any bound tight in all those that remain.
type Room = to_spare | none_to_spare

// Fails if the value is negative in every solution.
fn Bounds.room_above_zero(self, value: Linear) -> Room fails Conflict {
  peak = @tableau.peak_unless_positive(value) else return :to_spare
  if peak.height.sign() < 0 {
    in_the_way = peak.bounds.map(bound => @trails[bound].places())
    fail Conflict { mismatch: peak.height, in_the_way }
  }

  :none_to_spare
}

// Records that a value is 0 in every solution, and returns whether that's new.
fn Bounds.settle(edit self, value: Linear) -> ignorable Bool {
  var difference = @settled.reduced(value)
  verdict = @settled.equate(edit difference)
  if verdict is :contradictory(_) { panic("there's always a solution") }
  verdict is :solved
}

// Whatever the bounds leave just one value follows from those that are tight in every solution.
fn Bounds.settle_tight_bounds(edit self) {
  for bound in 0..@tableau.bounds.size {
    if not @tableau.is_tight(bound) or @settled.reduced(@tableau.bounds[bound]).is_known() {
      continue
    }

    if @tableau.is_always_tight(bound) { @settle(@tableau.bounds[bound]) }
  }
}
