// Decides when a survey sketches its tableau. That affects only how long the survey takes.

import ../tableau { Tableau }
import ./sketch { Sketch }

// A shortcut would save little on a climb of this many pivots.
const max_short_climb = 2

// The first lowest end may be far away even if the peaks are close, and so may the first highest.
const expected_long_climbs = 2

pub type Sketching =
  | waiting(Int)  // How many long climbs there have been.
  | ready(Sketch)
  | given_up  // The tableau doesn't suit a sketch.

// Call this after each climb, with the tableau as the climb left it.
pub fn Sketching.note_climb(edit self, exact: Tableau, pivots: Int) {
  match self {
    :waiting(long_climbs) => if pivots > max_short_climb {
      self = if long_climbs < expected_long_climbs {
        :waiting(long_climbs + 1)
      } else {
        sketched(exact)
      }
    }
    :ready(_) => if pivots > 0 { self = sketched(exact) }  // A pivot leaves a sketch out of date.
    :given_up => {}
  }
}

fn sketched(exact: Tableau) -> Sketching {
  :ready(Sketch.of(exact.slacks.values, exact.owners) else return :given_up)
}
