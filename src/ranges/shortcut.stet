// Finds how high a value can go without an exact pivot. A sketch's guess is turned into exact
// numbers for the tableau to check, which takes about as long as one or two of its pivots. A bad
// guess just gives numbers that fail the check.

import ../fraction { Fraction }
import ../linear { Linear, Unknown }
import ../solver { Solver }
import ../tableau { BadEvidence, Ceiling, Evidence, Multiple, Point, Tableau }
import ./sketch { Guess, Sketch }

pub data NoGuess {}

// Fails if the sketch has no guess, or a wrong one.
pub fn ceiling(exact: Tableau, rough: Sketch, value: Linear) -> Ceiling
    fails NoGuess | BadEvidence {
  claim if succeeds { exact.has_ceiling(value, result) }

  row = exact.amounts.combined(value)
  guess = rough.guess(row) else fail NoGuess {}
  exact.checked(evidence_for(guess, row, exact), row, proof_only(value))
}

fn evidence_for(guess: Guess, row: Linear, exact: Tableau) -> Evidence {
  columns = exact.owners.size
  rise = in_moved_columns(row, guess)
  tight = guess.tight.map(bound => in_moved_columns(exact.slacks.values[bound], guess))
  if not guess.has_peak {
    var changes = tight.map(slack => slack.minus(Linear.known(slack.constant)))
    changes.push(rise.minus(Linear.known(rise.constant.plus(Fraction.whole(1)))))
    return :no_limit(point_where_zero(changes, guess, columns))
  }

  // The multiples have to cancel the row's term for each column that has moved.
  var sums = List.filled(guess.moved.size, Linear.zero())
  for term in rise.terms { sums[Int(term.unknown)] = Linear.known(term.coefficient) }
  for at, slack in tight {
    for term in slack.terms {
      edit sum = sums[Int(term.unknown)]
      sum = sum.plus_multiple(Linear.unknown(Unknown(at)), term.coefficient)
    }
  }

  factors = solved(sums, tight.size)
  multiples =
    List.filled_by(tight.size, at => Multiple { bound: guess.tight[at], factor: factors[at] })
  :peak(point_where_zero(tight, guess, columns), multiples)
}

// Leaves out the columns that stay at 0, and numbers the others from 0.
fn in_moved_columns(row: Linear, guess: Guess) -> Linear {
  var short = Linear.known(row.constant)
  for term in row.terms {
    at = guess.moved.position(term.unknown) else continue
    short = short.plus_multiple(Linear.unknown(Unknown(at)), term.coefficient)
  }

  short
}

fn point_where_zero(values: [Linear], guess: Guess, columns: Size) -> Point {
  var point = List.filled(columns, Fraction.whole(0))
  for at, number in solved(values, guess.moved.size) { point[Int(guess.moved.key_at(at))] = number }
  point
}

// The numbers that make each of the values 0, if any do.
fn solved(values: [Linear], unknowns: Size) -> List<Fraction> {
  var solver = Solver.new()
  for _ in 0..unknowns { solver.add_unknown(solver.add_cells(1)) }
  for value in values {
    var difference = solver.reduced(value)
    _ = solver.equate(edit difference)
  }

  List.filled_by(unknowns, number => solver.amount(Unknown(number)).constant)
}
