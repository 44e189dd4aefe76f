import ./sample_rows { row, tableau_with }

// x >= 1, y >= 2 and x + y <= 10.
fn triangle() -> Tableau {
  tableau_with(2, [row(-1, [1]), row(-2, [0, 1]), row(10, [-1, -1])])
}

test "a value is highest at a corner" {
  var tableau = triangle()
  expect tableau.highest(row(0, [3, 1])) == :at(Fraction(26))
  expect tableau.highest(row(0, [1, 3])) == :at(Fraction(28))
  expect tableau.highest(row(0, [-1, -1])) == :at(Fraction(-3))
}

test "a value that no bound holds down has no highest" {
  var tableau = triangle()
  tableau.add_unknown()
  expect tableau.highest(row(0, [1, 0, each(1, -1)])) == :no_limit
}

test "a peak that isn't positive names just the bounds that hold it down" {
  expect triangle().peak_unless_positive(row(-7, [1])) is none
  expect triangle().peak_unless_positive(row(-8, [1]))
    == Peak { height: Fraction(0), bounds: [1, 2] }
  expect triangle().peak_unless_positive(row(-12, [1, 1]))
    == Peak { height: Fraction(-2), bounds: [2] }
  expect triangle().peak_unless_positive(row(-1, [])) == Peak { height: Fraction(-1), bounds: [] }
}

test "an equation keeps every bound, whichever way round it's written" {
  var tableau = triangle()
  tableau.equate(each(row(0, [1, -1]), row(0, [-1, 1])))
  expect tableau.highest(row(0, [1])) == :at(Fraction(5))
  expect tableau.highest(row(0, [-1])) == :at(Fraction(-2))
}

// This is Chvátal's example, on which always taking the steepest column never ends.
test "moves of no distance don't go round in a circle" {
  var tableau = tableau_with(4, List.filled_by(4, number => Linear.unknown(Unknown(number))))
  expect tableau.highest(row(0, [-1, -1, -1, -1])) == :at(Fraction(0))
  tableau.add_bound(row(0, [-1, 11, 5, -18]).times(Fraction(1, 2)))
  tableau.add_bound(row(0, [-1, 3, 1, -2]).times(Fraction(1, 2)))
  tableau.add_bound(row(1, [-1]))
  expect tableau.highest(row(0, [10, -57, -9, -24])) == :at(Fraction(1))
}
