// Finds the ends of many ranges, on its own copy of a tableau. There are two ways to find an end.
//
// A climb has the tableau pivot to it, from where the last climb ended. That always works, and is
// quickest if the peaks are close together.
//
// Once they turn out not to be, the survey tries a shortcut first. A copy of the tableau in floats
// guesses the end (sketch.stet), the guess is worked out in exact fractions (shortcut.stet), and
// the tableau checks that (../evidence.stet).

import ../fraction { Fraction }
import ../linear { Linear, Unknown, Weights }
import ../rational
import ../solution { Range }
import ../tableau { Ceiling, Tableau }
import ./shortcut
import ./sketching { Sketching }

// Returns the range of each of these unknowns.
pub fn ranges(start: Tableau, unknowns: [Unknown]) -> List<Range> {
  proved require start.is_feasible()
  claim result.size == unknowns.size
  claim every at, range in result { has_ends(start, unknowns[at], range) }

  // Many amounts tend to be lowest in the same solution, so those ends are all found first.
  var search = Survey.new(start), found = List<Range>()
  for unknown in unknowns {
    found.push(Range { lowest: search.lowest_weight(unknown), highest: none })
  }

  for at, unknown in unknowns { found[at].highest = search.highest_weight(unknown) }

  found
}

type Survey { tableau: Tableau, sketching: Sketching = :waiting(0) }
  claim @tableau.is_feasible()
  claim every method { @tableau.follows(old @tableau) }

fn Survey.new(take start: Tableau) -> Survey {
  proved require start.is_feasible()

  Survey { tableau: start }
}

// These two give an end as a Range has it, which is none if there's no limit.
fn Survey.highest_weight(edit self, unknown: Unknown) -> Fraction? {
  claim if result is some(end) { @tableau.is_highest(unknown, end) }

  :at(end) = @highest(Linear.unknown(unknown)) else return none
  end
}

fn Survey.lowest_weight(edit self, unknown: Unknown) -> Fraction? {
  claim if result is some(end) { @tableau.is_lowest(unknown, end) }

  opposite = Linear.unknown(unknown).negated()
  :at(depth) = @highest(opposite) else return none
  end = depth.negated()
  prove every weights: Weights {
    opposite.at(weights).minus(depth.value()) == end.value().minus(weights.of(unknown))
      and (opposite.at(weights) != depth.value() or weights.of(unknown) == end.value())
  } by {
    rational.negating_twice(weights.of(unknown))
  }

  end
}

fn Survey.highest(edit self, value: Linear) -> Ceiling {
  claim @tableau.has_ceiling(value, result)

  :ready(rough) = @sketching else return @climb(value)
  shortcut.ceiling(@tableau, rough, value) catch _ { @climb(value) }
}

fn Survey.climb(edit self, value: Linear) -> Ceiling {
  claim @tableau.has_ceiling(value, result)

  before = @tableau.pivots
  ceiling = @tableau.highest(value)
  @sketching.note_climb(@tableau, @tableau.pivots - before)
  ceiling
}

// The claims above are written in terms of this definition.

// Whether each end that a range has is exact.
pub spec fn has_ends(exact: Tableau, unknown: Unknown, range: Range) -> Bool {
  (if range.lowest is some(end) { exact.is_lowest(unknown, end) } else { true })
    and (if range.highest is some(end) { exact.is_highest(unknown, end) } else { true })
}
