// Converts between the package's results and the plain interpreter's.

import unknowns { Formula, Fraction, Place, Problem, Solution, Stop }
import ./model { Event, Reason, Spot }
import ./plain { Ratio, Vector, vector }
import ./plain_bounds { Span }

pub fn to_fraction(number: Ratio) -> Fraction { Fraction.from_integers(number.top, number.bottom) }

pub fn to_ratio(fraction: Fraction) -> Ratio {
  Ratio { top: fraction.numerator(), bottom: fraction.denominator() }
}

pub fn to_vector(formula: Formula, names: [Text]) -> Vector {
  multiples = names.map(name => to_ratio(formula.multiples.get(name) else Fraction(0)))
  vector([to_ratio(formula.constant)] + multiples)
}

pub fn span_of(solution: Solution, name: Str) -> Span {
  range = solution.range(name) else panic("the name is an amount's")
  Span { lowest: range.lowest.map(to_ratio), highest: range.highest.map(to_ratio) }
}

pub fn to_spots(places: [Place]) -> List<Spot> {
  places.map(place => (place.label, place.counters))
}

pub fn to_event(stop: Stop, names: [Text]) -> Event {
  Event { reason: to_reason(stop.problem, names), spots: to_spots(stop.places) }
}

fn to_reason(problem: Problem, names: [Text]) -> Reason {
  match problem {
    :contradiction(mismatch) => :contradiction(to_ratio(mismatch))
    :out_of_bounds(conflict) => :out_of_bounds(to_ratio(conflict.mismatch))
    :impossible_bound(conflict) => :impossible_bound(to_ratio(conflict.mismatch))
    :no_least(amount) => :no_limit(:least, to_vector(amount, names))
    :no_greatest(amount) => :no_limit(:most, to_vector(amount, names))
    :product_of_unknowns(a, b) => :needs(:factor, [to_vector(a, names), to_vector(b, names)])
    :division_by_unknown(divisor) => :needs(:divisor, [to_vector(divisor, names)])
    :branch_on_unknown(difference) => :needs(:test, [to_vector(difference, names)])
    :unknown_count(count) => :needs(:count, [to_vector(count, names)])
    :unknown_position(position) => :needs(:position, [to_vector(position, names)])
    :division_by_zero => :division_by_zero
    :bad_count(count) => :bad_count(to_ratio(count))
    :bad_position(position, size) => :bad_position(to_ratio(position), size)
    :out_of_steps => :out_of_steps
  }
}
