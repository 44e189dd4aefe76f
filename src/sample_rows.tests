import ./fraction { Fraction }
import ./linear { Linear, Unknown }
import ./solver { Solver }
import ./tableau { Tableau }

// Returns `constant` plus a multiple of each of the first unknowns.
pub fn row(constant: Int, multiples: [Int]) -> Linear {
  var sum = Linear.known(Fraction(constant))
  for at, multiple in multiples {
    if multiple != 0 {
      sum = sum.plus_multiple(Linear.unknown(Unknown(at)), Fraction(multiple))
    }
  }

  sum
}

pub fn tableau_with(unknowns: Size, bounds: [Linear]) -> Tableau {
  var tableau = Tableau.new(Solver.new())
  for _ in 0..unknowns { tableau.add_unknown() }
  for bound in bounds { tableau.add_bound(bound) }
  tableau
}
