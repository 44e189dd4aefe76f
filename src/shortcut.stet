// Finds how high a value can go without an exact pivot. A sketch guesses the answer, and that's
// used only if it passes an exact check.

part of tableau

pub data BadGuess {}

// It's of use only until the tableau next changes.
pub fn Tableau.sketch(self) -> Sketch? { Sketch.of(@slacks.values, @owners) }

// Fails if the sketch has no guess, or a wrong one.
pub fn Tableau.shortcut(self, value: Linear, rough: Sketch) -> Ceiling fails BadGuess {
  claim if succeeds { @has_ceiling(value, result) }

  row = @amounts.combined(value)
  guess = rough.guess(row) else fail BadGuess {}
  @checked(guess, row, proof_only(value))
}

fn Tableau.checked(self, guess: Guess, row: Linear, value: ProofOnly<Linear>) -> Ceiling
    fails BadGuess {
  proved require @amounts.stands_for(row, value)
  claim if succeeds { @has_ceiling(value, result) }

  match Evidence.of(guess, row, @slacks.values, @owners.size) {
    :peak(point, multiples) => {
      height = @limit_from(multiples, row, proof_only(value))
      if @height_at(point, row, proof_only(value)) == height { return :at(height) }
    }
    :no_limit(point) => if @rises_forever(point, row) { return :no_limit }
  }

  fail BadGuess {}
}

// No slack is negative in a solution, so adding them to a row can only raise its limit.
fn Tableau.limit_from(
  self,
  multiples: [Multiple],
  row: Linear,
  value: ProofOnly<Linear>,
) -> Fraction fails BadGuess {
  proved require @amounts.stands_for(row, value)
  claim if succeeds { @never_exceeds(value, result) }

  var raised = copy row
  for multiple in multiples {
    invariant @is_never_below(raised, value)

    if multiple.factor.sign() <= 0 { continue }
    spec before = raised
    raised = raised.plus_multiple(@slacks.values[multiple.bound], multiple.factor)
    proof a_slack_only_raises(self, before, raised, multiple, value)
  }

  can_rise =
    raised.terms.any(term => @owners[Int(term.unknown)] is none or term.coefficient.sign() > 0)
  if can_rise { fail BadGuess {} }
  proof a_peak_is_a_limit(self, raised, value)
  raised.constant
}

// Fails if the point breaks a bound.
fn Tableau.height_at(self, point: Point, row: Linear, value: ProofOnly<Linear>) -> Fraction
    fails BadGuess {
  proved require @amounts.stands_for(row, value)
  claim if succeeds { @reaches(value, result) }

  for slack in @slacks.values {
    if slack.evaluated(point).sign() < 0 { fail BadGuess {} }
  }

  height = row.evaluated(point)
  proof a_point_is_reached(self, Weights.from(point), row, value, height)
  height
}

fn Tableau.rises_forever(self, point: Point, row: Linear) -> Bool {
  row.evaluated(point).compare(row.constant) > 0
    and @slacks.values.all(slack => slack.evaluated(point).compare(slack.constant) >= 0)
}
