// Checks evidence of how high a value can go, in exact fractions and with no pivot. Nothing has to
// be known about where the evidence came from.

part of tableau

// A number for each of the tableau's columns.
pub type Point = List<Fraction>

pub data Multiple { bound: BoundNumber, factor: Fraction }

pub type Evidence =
  // The row is highest at this point. With these multiples of slacks added, no column raises it.
  | peak(Point, List<Multiple>)
  // On the line from the tableau's corner through this point, the row rises and no slack falls.
  | no_limit(Point)

pub data BadEvidence {}

// The row is the value in terms of the tableau's columns.
pub fn Tableau.checked(self, evidence: Evidence, row: Linear, value: ProofOnly<Linear>) -> Ceiling
    fails BadEvidence {
  proved require @amounts.stands_for(row, value)
  claim if succeeds { @has_ceiling(value, result) }

  match evidence {
    :peak(point, multiples) => {
      height = @height_never_exceeded(multiples, row, proof_only(value))
      if @height_at(point, row, proof_only(value)) == height { return :at(height) }
    }
    :no_limit(point) => if @rises_forever(point, row) { return :no_limit }
  }

  fail BadEvidence {}
}

// Returns a height that the value never exceeds. No slack is negative in a solution, so adding them
// to a row can only raise it.
fn Tableau.height_never_exceeded(
  self,
  multiples: [Multiple],
  row: Linear,
  value: ProofOnly<Linear>,
) -> Fraction fails BadEvidence {
  proved require @amounts.stands_for(row, value)
  claim if succeeds { @never_exceeds(value, result) }

  var raised = copy row
  for multiple in multiples {
    invariant @is_never_below(raised, value)

    if multiple.factor.sign() <= 0 { continue }
    spec before = raised
    raised = raised.plus_multiple(@slacks.values[multiple.bound], multiple.factor)
    proof a_slack_only_raises(self, before, raised, multiple, value)
  }

  can_rise =
    raised.terms.any(term => @owners[Int(term.unknown)] is none or term.coefficient.sign() > 0)
  if can_rise { fail BadEvidence {} }
  proof a_peak_is_a_limit(self, raised, value)
  raised.constant
}

// Fails if the point breaks a bound.
fn Tableau.height_at(self, point: Point, row: Linear, value: ProofOnly<Linear>) -> Fraction
    fails BadEvidence {
  proved require @amounts.stands_for(row, value)
  claim if succeeds { @reaches(value, result) }

  for slack in @slacks.values {
    if slack.evaluated(point).sign() < 0 { fail BadEvidence {} }
  }

  height = row.evaluated(point)
  proof a_point_is_reached(self, Weights.from(point), row, value, height)
  height
}

fn Tableau.rises_forever(self, point: Point, row: Linear) -> Bool {
  row.evaluated(point).compare(row.constant) > 0
    and @slacks.values.all(slack => slack.evaluated(point).compare(slack.constant) >= 0)
}
