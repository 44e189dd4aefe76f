// Finds the ends of many ranges, on its own copy of a tableau.
//
// Each climb starts where the last one ended, which is quickest if the peaks are close together.
// Once they turn out not to be, it takes shortcuts instead.

import ./fraction { Fraction }
import ./linear { Linear, Unknown, Weights }
import ./rational
import ./sketch { Sketch }
import ./tableau { Ceiling, Tableau }

// A shortcut would save little on a climb of this many pivots.
const max_short_climb = 2

// The first lowest end may be far away even if the peaks are close, and so may the first highest.
const expected_long_climbs = 2

pub type Survey { pub readonly tableau: Tableau, long_climbs: Int = 0, sketch: Sketch? = none }
  claim @tableau.is_feasible()
  claim every method { @tableau.follows(old @tableau) }

pub fn Survey.new(take start: Tableau) -> Survey {
  proved require start.is_feasible()

  Survey { tableau: start }
}

pub fn Survey.highest_weight(edit self, unknown: Unknown) -> Fraction? {
  claim if result is some(end) { @tableau.is_highest(unknown, end) }

  :at(end) = @highest(Linear.unknown(unknown)) else return none
  end
}

pub fn Survey.lowest_weight(edit self, unknown: Unknown) -> Fraction? {
  claim if result is some(end) { @tableau.is_lowest(unknown, end) }

  opposite = Linear.unknown(unknown).negated()
  :at(depth) = @highest(opposite) else return none
  end = depth.negated()
  prove every weights: Weights {
    opposite.at(weights).minus(depth.value()) == end.value().minus(weights.of(unknown))
      and (opposite.at(weights) != depth.value() or weights.of(unknown) == end.value())
  } by {
    rational.negating_twice(weights.of(unknown))
  }

  end
}

fn Survey.highest(edit self, value: Linear) -> Ceiling {
  claim @tableau.has_ceiling(value, result)

  rough = @sketch else return @climb(value)
  @tableau.shortcut(value, rough) catch _ { @climb(value) }
}

fn Survey.climb(edit self, value: Linear) -> Ceiling {
  claim @tableau.has_ceiling(value, result)

  before = @tableau.pivots
  ceiling = @tableau.highest(value)
  pivots = @tableau.pivots - before
  if @sketch is not none {
    if pivots > 0 { @sketch = @tableau.sketch() }
  } else if pivots > max_short_climb {
    if @long_climbs == expected_long_climbs { @sketch = @tableau.sketch() }
    @long_climbs += 1
  }

  ceiling
}
