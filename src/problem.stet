// The reasons why a machine stops before the end of its recipe, or refuses to fix a weight or
// take one back.

import ./fraction { Fraction }
import ./solution { Formula }

pub type Problem =
  | contradiction(Fraction)  // The mismatch, which is the equation's left side minus its right.
  | out_of_bounds(Conflict)  // An equation that the earlier equations alone would allow.
  | impossible_bound(Conflict)
  | no_least(Formula)
  | no_greatest(Formula)
  | product_of_unknowns(Formula, Formula)
  | division_by_unknown(Formula)
  | division_by_zero
  | branch_on_unknown(Formula)  // The difference between the two sides of the condition.
  | unknown_count(Formula)
  | bad_count(Fraction)
  | unknown_position(Formula)
  | bad_position(Fraction, Size)  // The position, and how many there are.
  | out_of_steps

// Whether it's an equation or a bound that no solution meets. A run that resumes leaves such a
// statement out, unless a weight has been taken back since the stop.
internal fn Problem.is_refusal(self) -> Bool {
  self is :contradiction(_) | :out_of_bounds(_) | :impossible_bound(_)
}

Problem is Shown {
  fn text(self) -> Text {
    match self {
      :contradiction(mismatch) => "the equation is off by {mismatch}"
      :out_of_bounds(conflict) => "the equation is {conflict}"
      :impossible_bound(conflict) => "the bound is {conflict}"
      :no_least(amount) => "there's no limit to how small ({amount}) can be"
      :no_greatest(amount) => "there's no limit to how large ({amount}) can be"
      :product_of_unknowns(left, right) => "can't multiply the unknowns ({left}) and ({right})"
      :division_by_unknown(divisor) => "can't divide by the unknown ({divisor})"
      :division_by_zero => "can't divide by zero"
      :branch_on_unknown(difference) => "can't branch on the unknown ({difference})"
      :unknown_count(count) => "can't repeat an unknown ({count}) times"
      :bad_count(count) => "can't repeat {count} times"
      :unknown_position(position) => "can't look up the unknown position ({position})"
      :bad_position(position, size) =>
        "there's no position {position} among {size}, counting from 0"
      :out_of_steps => "the recipe needs more steps than `max_steps` allows"
    }
  }
}

// A statement's label, and the counters of the `repeat` loops around it, outermost first.
pub data Place { label: Text, counters: List<Int> }

// Prints as "oxides[2][0]", or as nothing if it has no label and isn't in a loop.
Place is Shown {
  fn text(self) -> Text { @label + @counters.map(counter => "[{counter}]").join("") }
}

// The places are those of the calls that are under way, and then of the statement that stopped.
pub data Stop { problem: Problem, places: List<Place> }

// Prints as "oxides[2]: supply: can't divide by zero".
Stop is Shown {
  fn text(self) -> Text { placed(@places, "{@problem}") }
}

fn placed(places: [Place], take message: Text) -> Text {
  var parts = printed(places)
  parts.push(message)
  parts.join(": ")
}

// Four or more alike in a row print as "layers (4 times)", so that a deep recursion stays short.
fn printed(places: [Place]) -> List<Text> {
  names = places.map(place => "{place}").filter(name => not name.is_empty())
  var parts = List<Text>()
  for alike in names.chunks_by(name => name[..]) {
    if alike.size < 4 { parts.extend(alike) } else { parts.push("{alike[0]} ({alike.size} times)") }
  }

  parts
}

// Why no solution meets a bound, an equation or a fixed weight.
pub data Conflict {
  mismatch: Fraction,  // Its left side minus its right, as near to 0 as any solution brings that.

  // Bounds that rule it out, along with the equations, and wouldn't if any one were dropped.
  // They're in the order accepted, and each has the places that a Stop there would have.
  in_the_way: List<List<Place>>,
}

// The same conflict, with left and right swapped.
internal fn Conflict.reversed(take self) -> Conflict {
  Conflict { ..self, mismatch: @mismatch.negated() }
}

// Prints as "off by -20, with stock[1] and oxides[2]: low in the way".
Conflict is Shown {
  fn text(self) -> Text {
    if @in_the_way.is_empty() { return "off by {@mismatch}" }
    "off by {@mismatch}, with {@in_the_way.map(bound_name).join(" and ")} in the way"
  }
}

fn bound_name(places: [Place]) -> Text {
  parts = printed(places)
  if parts.is_empty() { "an unlabelled bound" } else { parts.join(": ") }
}

// Why `Machine.fix` didn't take a weight. The mismatch is the amount minus that weight.
pub type Refusal = no_such_amount(Text) | contradiction(Fraction) | out_of_bounds(Conflict)

Refusal is Shown {
  fn text(self) -> Text {
    match self {
      :no_such_amount(name) => "no amount is named \"{name}\""
      :contradiction(mismatch) => "the amount is already settled, and differs by {mismatch}"
      :out_of_bounds(conflict) => "the weight is {conflict}"
    }
  }
}

// Why no solution meets an equation. A run reports that as a Problem, and `fix` as a Refusal.
internal type Clash = contradiction(Fraction) | out_of_bounds(Conflict)

internal fn Clash.problem(take self) -> Problem {
  match take self {
    :contradiction(mismatch) => :contradiction(mismatch)
    :out_of_bounds(conflict) => :out_of_bounds(conflict)
  }
}

internal fn Clash.refusal(take self) -> Refusal {
  match take self {
    :contradiction(mismatch) => :contradiction(mismatch)
    :out_of_bounds(conflict) => :out_of_bounds(conflict)
  }
}

// Why `Machine.take_back` left a weight as it was.
pub type TakeBackRefusal =
  | no_such_amount(Text)
  | not_fixed(Text)
  | needed_by_run(Stop)           // Without the weight, the run would have stopped there.
  | changes_extreme(List<Place>)  // Without it, the least or greatest there would be another.

TakeBackRefusal is Shown {
  fn text(self) -> Text {
    match self {
      :no_such_amount(name) => "{Refusal.no_such_amount(name)}"
      :not_fixed(name) => "no weight is fixed for \"{name}\""
      :needed_by_run(stop) => "the run has relied on that weight, and without it: {stop}"
      :changes_extreme(places) => "the run has relied on that weight, and without it: "
        + placed(places, "the least or greatest would be different")
    }
  }
}
