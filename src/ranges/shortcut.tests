import ../sample_rows { row, tableau_with }

type Digit = Int where -2 <= it <= 2
type Multiples = [Digit; 4]

fn small_row(constant: Int, multiples: Multiples) -> Linear {
  row(constant, multiples.map(digit => Int(digit)))
}

// Small figures make for ties, unowned columns, and values that have no limit.
fn small_tableau(statements: [(Digit, Multiples)]) -> Tableau {
  var tableau = tableau_with(4, [])
  for at, (constant, multiples) in statements {
    value = small_row(constant, multiples)
    if tableau.peak_unless_positive(value) is some(peak) {
      if peak.height.is_zero() { tableau.add_bound(value) }
    } else if at == 5 and tableau.peak_unless_positive(value.negated()) is none {
      tableau.equate(value)
    } else {
      tableau.add_bound(value)
    }
  }

  tableau
}

fn Tableau.climbed(take self, value: Linear) -> Ceiling { @highest(value) }

fn Tableau.sketched(self) -> Sketch {
  Sketch.of(@slacks.values, @owners) else panic("the tableau is small")
}

test "with small figures, every guess is right" (
  statements: List<(Digit, Multiples)>,
  multiples: Multiples,
) {
  (tableau, value) = (small_tableau(statements), small_row(1, multiples))
  rough = tableau.sketched()
  if rough.guess(tableau.amounts.combined(value)) is none {
    expect tableau.climbed(value) == :no_limit
  } else {
    expect ceiling(tableau, rough, value) == tableau.climbed(value)
  }
}

test "of all the guesses that could be made, none passes with a wrong answer" (
  statements: [(Digit, Multiples); 4],
  multiples: Multiples,
) {
  (tableau, value) = (small_tableau(statements), small_row(1, multiples))
  (combined, expected) = (tableau.amounts.combined(value), tableau.climbed(value))
  for choice in 0..32 << tableau.bounds.size {
    var guess = Guess { moved: Set(), tight: [], has_peak: (choice & 16) == 0 }
    for at in 0..4 {
      if (choice & (1 << at)) != 0 { guess.moved.add(Unknown(at)) }
      if (choice & (32 << at)) != 0 { guess.tight.push(at) }
    }

    evidence = evidence_for(guess, combined, tableau)
    passed = tableau.checked(evidence, combined, proof_only(value)) catch _ { continue }
    expect passed == expected
  }
}

test "a guess is rejected if floats can't tell which bound comes first" {
  hair = Fraction.parse("1/1" + "0".repeat(30))
  nearer = row(1, [-1]).minus(Linear.known(hair))
  tableau = tableau_with(1, [row(0, [1]), row(1, [-1]), nearer])
  expect ceiling(tableau, tableau.sketched(), row(0, [1])) fails BadEvidence {}
}
