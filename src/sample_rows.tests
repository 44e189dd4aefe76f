import ./fraction { Fraction }
import ./linear { Linear, Unknown }

// Returns `constant` plus a multiple of each of the first unknowns.
pub fn row(constant: Int, multiples: [Int]) -> Linear {
  var sum = Linear.known(Fraction(constant))
  for at, multiple in multiples {
    if multiple != 0 {
      sum = sum.plus_multiple(Linear.unknown(Unknown(at)), Fraction(multiple))
    }
  }

  sum
}
