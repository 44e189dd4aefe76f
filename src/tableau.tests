import ./sample_rows { row }

fn tableau_with(unknowns: Size, bounds: [Linear]) -> Tableau {
  var tableau = Tableau.new(Solver.new())
  for _ in 0..unknowns { tableau.add_unknown() }
  for bound in bounds { tableau.add_bound(bound) }
  tableau
}

// x >= 1, y >= 2 and x + y <= 10.
fn triangle() -> Tableau {
  tableau_with(2, [row(-1, [1]), row(-2, [0, 1]), row(10, [-1, -1])])
}

test "a value is highest at a corner" {
  var tableau = triangle()
  expect tableau.highest(row(0, [3, 1])) == :at(Fraction(26))
  expect tableau.highest(row(0, [1, 3])) == :at(Fraction(28))
  expect tableau.highest(row(0, [-1, -1])) == :at(Fraction(-3))
}

test "a value that no bound holds down has no highest" {
  var tableau = triangle()
  tableau.add_unknown()
  expect tableau.highest(row(0, [1, 0, each(1, -1)])) == :no_limit
}

test "a peak that isn't positive names just the bounds that hold it down" {
  expect triangle().peak_unless_positive(row(-7, [1])) is none
  expect triangle().peak_unless_positive(row(-8, [1]))
    == Peak { height: Fraction(0), bounds: [1, 2] }
  expect triangle().peak_unless_positive(row(-12, [1, 1]))
    == Peak { height: Fraction(-2), bounds: [2] }
  expect triangle().peak_unless_positive(row(-1, [])) == Peak { height: Fraction(-1), bounds: [] }
}

test "an equation keeps every bound, whichever way round it's written" {
  var tableau = triangle()
  tableau.equate(each(row(0, [1, -1]), row(0, [-1, 1])))
  expect tableau.highest(row(0, [1])) == :at(Fraction(5))
  expect tableau.highest(row(0, [-1])) == :at(Fraction(-2))
}

// This is Chvátal's example, on which always taking the steepest column never ends.
test "moves of no distance don't go round in a circle" {
  var tableau = tableau_with(4, List.filled_by(4, number => Linear.unknown(Unknown(number))))
  expect tableau.highest(row(0, [-1, -1, -1, -1])) == :at(Fraction(0))
  tableau.add_bound(row(0, [-1, 11, 5, -18]).times(Fraction(1, 2)))
  tableau.add_bound(row(0, [-1, 3, 1, -2]).times(Fraction(1, 2)))
  tableau.add_bound(row(1, [-1]))
  expect tableau.highest(row(0, [10, -57, -9, -24])) == :at(Fraction(1))
}

type Digit = Int where -2 <= it <= 2
type Multiples = [Digit; 4]

fn small_row(constant: Int, multiples: Multiples) -> Linear {
  row(constant, multiples.map(digit => Int(digit)))
}

// Small figures make for ties, unowned columns, and values that have no limit.
fn small_tableau(statements: [(Digit, Multiples)]) -> Tableau {
  var tableau = tableau_with(4, [])
  for at, (constant, multiples) in statements {
    value = small_row(constant, multiples)
    if tableau.peak_unless_positive(value) is some(peak) {
      if peak.height.is_zero() { tableau.add_bound(value) }
    } else if at == 5 and tableau.peak_unless_positive(value.negated()) is none {
      tableau.equate(value)
    } else {
      tableau.add_bound(value)
    }
  }

  tableau
}

fn Tableau.climbed(take self, value: Linear) -> Ceiling { @highest(value) }

test "with small figures, every guess is right" (
  statements: List<(Digit, Multiples)>,
  multiples: Multiples,
) {
  (tableau, value) = (small_tableau(statements), small_row(1, multiples))
  rough = tableau.sketch() else panic("the tableau is small")
  if rough.guess(tableau.amounts.combined(value)) is none {
    expect tableau.climbed(value) == :no_limit
  } else {
    expect tableau.shortcut(value, rough) == tableau.climbed(value)
  }
}

test "of all the guesses that could be made, none passes with a wrong answer" (
  statements: [(Digit, Multiples); 4],
  multiples: Multiples,
) {
  (tableau, value) = (small_tableau(statements), small_row(1, multiples))
  expected = tableau.climbed(value)
  for choice in 0..32 << tableau.bounds.size {
    var guess = Guess { moved: Set(), tight: [], has_peak: (choice & 16) == 0 }
    for at in 0..4 {
      if (choice & (1 << at)) != 0 { guess.moved.add(Unknown(at)) }
      if (choice & (32 << at)) != 0 { guess.tight.push(at) }
    }

    ceiling = tableau.checked(guess, tableau.amounts.combined(value), proof_only(value)) catch _ {
      continue
    }

    expect ceiling == expected
  }
}

test "a guess is rejected if floats can't tell which bound comes first" {
  hair = Fraction.parse("1/1" + "0".repeat(30))
  nearer = row(1, [-1]).minus(Linear.known(hair))
  tableau = tableau_with(1, [row(0, [1]), row(1, [-1]), nearer])
  expect tableau.sketch() is some(rough) and tableau.shortcut(row(0, [1]), rough) fails _
}
