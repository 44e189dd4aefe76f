// What runs.tests and sessions.tests both check of a machine's solution, and of a refusal.

import unknowns { Formulas, Fraction, Machine, Place, Problem, Solution }
import ./converting { span_of, to_ratio, to_vector }
import ./model { Bound, Model, Refused, Spot, unknown }
import ./plain { Ratio, Vector, ratio, reduced, settled, unit }
import ./plain_bounds { span }

pub fn compare_solution(solution: Solution, model: Model) {
  expect solution.amounts.keys() == model.names

  amounts = model.names.map(name => to_vector(solution.amounts[name], model.names))
  var free = List<Text>()
  for at, name in model.names {
    expect amounts[at] == reduced(unknown(at), model.accepted)
    expect solution.weight(name).map(to_ratio) == settled(unknown(at), model.accepted)
    expect span_of(solution, name) == model.range(unknown(at))
    if model.is_free(at) { free.push(name) }
  }

  expect solution.free == free

  // This part only substitutes, so it doesn't depend on either side's elimination.
  for equation in model.accepted {
    var remainder = unit(0, equation.part(0))
    for at, amount in amounts {
      remainder = remainder.plus(amount.scaled(equation.part(at + 1)))
    }

    expect remainder == unit(0, ratio(0))
  }
}

// Fixes each amount in turn, newest first, at an end of its range if it has one. On the way, each
// end has to be taken, and a weight just beyond it refused.
pub fn weigh_out(take machine: Machine) -> List<Ratio> {
  var weights = List<Ratio>()
  for name in reverse machine.solution().amounts.keys() {
    solution = machine.solution()
    expect machine.formulas() == Formulas { amounts: solution.amounts, free: solution.free }
    range = solution.range(name) else panic("the name is an amount's")
    expect solution.weight(name) == if range.lowest == range.highest { range.lowest } else { none }
    for (limit, hair) in [(range.lowest, Fraction(-1, 1000)), (range.highest, Fraction(1, 1000))] {
      end = limit else continue
      expect machine.fix(name, end.plus(hair)) fails _
      var other = copy machine
      other.fix(name, end)
    }

    expect machine.solution() == solution
    weight = range.highest else range.lowest else Fraction(1)
    machine.fix(name, weight)
    weights.insert(0, to_ratio(weight))
  }

  weights
}

pub fn in_the_way(problem: Problem) -> List<List<Place>>? {
  match problem {
    :contradiction(_) => List<List<Place>>()
    :out_of_bounds(conflict) | :impossible_bound(conflict) => conflict.in_the_way
    else => none
  }
}

// Whether bounds at these places, in this order, rule the statement out, and each is needed.
// Several bounds can have the same place, so every way to read the places is tried.
pub fn is_explained(
  refused: Refused,
  named: [List<Spot>],
  from: Size = 0,
  chosen: [Vector] = [],
) -> Bool {
  if named.is_empty() {
    return rules_out(refused, chosen)
      and every at in 0..chosen.size { not rules_out(refused, chosen[..at] + chosen[at + 1..]) }
  }

  for at in from..refused.bounds.size {
    Bound { value, spots } = refused.bounds[at]
    if spots == named[0] and is_explained(refused, named[1..], at + 1, chosen + [value]) {
      return true
    }
  }

  false
}

fn rules_out(refused: Refused, bounds: [Vector]) -> Bool {
  span(refused.wanted, refused.given, bounds).highest is some(highest) and highest.top.negative
}
