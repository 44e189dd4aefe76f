// Finds how high a value can go over all solutions, by the simplex method in exact fractions.
//
// Every amount, and every bound's slack, is a row in terms of some independent columns. With each
// column at 0, the rows' constants are a solution. A pivot moves to a neighboring solution, by
// having a column stand for another bound's slack.

part evidence, proofs/tableau

import ./fraction { Fraction }
import ./linear { Linear, Term, Unknown, Weights }
import ./rational { Rational, zero }
import ./rows { Column, Rows }
import ./solver { Solver, satisfies }

// Bounds are numbered from 0, in the order that they were added.
pub type BoundNumber = Size

pub type Tableau {
  pub readonly bounds: List<Linear> = [],  // Each says that a value is at least 0.
  pub readonly equations: ProofOnly<List<Linear>>,
  pub readonly amounts: Rows,
  pub readonly slacks: Rows,  // What each bound's value comes to.

  // The bound whose slack each column stands for. A column that has none stands for the unknown
  // with its own number, and may be negative.
  pub readonly owners: List<BoundNumber?>,

  pub readonly pivots: Int = 0,  // How many there have been.
}
  claim @owners.size == @amounts.values.size and @slacks.values.size == @bounds.size
  claim every owner in @owners {
    if owner is some(bound) { bound < @bounds.size }
  }

  // The amounts come to just those weights that satisfy the equations.
  claim gives_only_solutions(@amounts, @equations)
  claim gives_every_solution(@amounts, @equations, @owners, @bounds)

  claim are_slacks(@slacks.values, @bounds, @amounts)

// How high a value can go, over all solutions.
pub type Ceiling = at(Fraction) | no_limit

// The highest that a value goes, and the bounds that hold it down, in order. Each of those has a
// column of its own, so the value would have no limit under the others alone.
pub data Peak { height: Fraction, bounds: List<BoundNumber> }

// Starts from a solver's equations.
pub fn Tableau.new(solver: Solver) -> Tableau {
  claim identical(result.equations, solver.equations) and result.bounds.is_empty()

  count = solver.unknown_count()
  var amounts = Rows.new(count)
  for number in 0..count {
    invariant amounts.values.size == number

    amounts.push(solver.amount(Unknown(number)))
  }

  owners: List<BoundNumber?> = List.filled(count, none)
  proof starts_right(solver, amounts, owners)
  Tableau { equations: solver.equations, amounts, slacks: Rows.new(count), owners }
}

pub fn Tableau.add_unknown(edit self) {
  claim @follows(old self)

  @amounts.add_column()
  @slacks.add_column()
  @amounts.push(Linear.unknown(Unknown(@owners.size)))
  @owners.push(none)
}

// The tableau is left at the peak, if there is one, with the same solutions.
pub fn Tableau.highest(edit self, value: Linear) -> Ceiling {
  claim @follows(old self)
  claim if result is :at(height) {
    @never_exceeds(value, height) and (not @is_feasible() or @reaches(value, height))
  }

  var row = @amounts.combined(value)
  if @climb(edit row, :peak) is not none { return :no_limit }
  proof a_peak_is_a_limit(self, row, value)
  proof a_constant_is_reached(self, row, value)
  :at(row.constant)
}

// Returns a value's peak if that's at most 0, or none if some solution makes it positive.
pub fn Tableau.peak_unless_positive(self, value: Linear) -> Peak? {
  claim if result is some(peak) {
    @never_exceeds(value, peak.height) and (not @is_feasible() or @reaches(value, peak.height))
  }

  var row = @amounts.combined(value)
  if row.constant.sign() > 0 { return none }

  // Most values need no pivot, and so no copy.
  move = @next_move(row, :above_zero) else return @peak(row, proof_only(value))
  if move.blocker is none { return none }
  var trial = copy self
  if trial.climb(edit row, :above_zero) is none { trial.peak(row, proof_only(value)) } else { none }
}

// Whether a bound's slack is 0 in the solution that the tableau is at.
pub fn Tableau.is_tight(self, bound: BoundNumber) -> Bool {
  @slacks.values[bound].constant.is_zero()
}

// Whether it's 0 in every solution.
pub fn Tableau.is_always_tight(edit self, bound: BoundNumber) -> Bool {
  claim @follows(old self)
  claim if result { @bounds.get(bound) is some(value) and @is_always_zero(value) }

  var row = copy @slacks.values[bound]
  if @climb(edit row, :above_zero) is not none or not row.constant.is_zero() { return false }
  proof a_peak_is_a_limit(self, row, @bounds[bound])
  proof a_bound_without_room_is_zero(self, bound, row.constant)
  true
}

// Imposes `value >= 0`, which some solution has to meet.
pub fn Tableau.add_bound(edit self, value: Linear) {
  claim identical(@bounds, old @bounds + [value]) and identical(@equations, old @equations)
  claim if (old self).is_feasible() { @is_feasible() }

  var row = @amounts.combined(value)

  // A bound that's only just met needs no pivots, but without them the next one would repeat them.
  column = if row.constant.sign() <= 0 { @climb(edit row, :above_zero) } else { none }
  if column is none and row.constant.sign() < 0 { panic("some solution meets the bound") }
  @bounds.push(value)
  @slacks.push(row)
  if column is some(open) { @pivot(open, @bounds.size - 1) }
}

// Imposes `difference = 0`, which some solution has to meet, and the equations mustn't imply.
pub fn Tableau.equate(edit self, difference: Linear) {
  claim identical(@equations, old @equations + [difference]) and identical(@bounds, old @bounds)
  claim if (old self).is_feasible() { @is_feasible() }

  var row = @amounts.combined(difference)
  spec var rising = difference
  if row.constant.sign() > 0 {
    opposite = difference.negated()
    row = @amounts.combined(opposite)
    spec rising = opposite
  }

  prove have_same_zeros(rising, difference) by { negating_keeps_zeros(rising, difference) }
  open = if row.constant.sign() < 0 { @climb(edit row, :above_zero) } else { none }
  column = open else row.terms[row.terms.size - 1].unknown
  target = Linear.zero()
  offset = offset_to(target, row, column)
  spec before = self
  shift(edit @amounts, edit @slacks, column, offset)
  @equations = proof_only(@equations + [difference])
  proof shifting_keeps_slacks(before, @amounts, @slacks, column, offset)
  proof rational.identities(zero())
  proof eliminating_is_right(before, @amounts, column, offset, row, target, rising, difference)
}

fn Tableau.peak(self, row: Linear, value: ProofOnly<Linear>) -> Peak {
  proved require @amounts.stands_for(row, value) and @is_at_peak(row)
  claim @never_exceeds(value, result.height)
    and (not @is_feasible() or @reaches(value, result.height))

  proof a_peak_is_a_limit(self, row, value)
  proof a_constant_is_reached(self, row, value)
  Peak { height: row.constant, bounds: row.terms.map(term => @owner(term.unknown)).sorted() }
}

type Goal = peak | above_zero

// Moving along the column raises a row. The blocker is the first bound that stops it too soon.
data Move { column: Column, blocker: Blocker? }
data Blocker { bound: BoundNumber, distance: Fraction }

// Pivots until nothing blocks the row along some column, and returns that column. Returns none if
// the row reaches its peak first.
fn Tableau.climb(edit self, edit row: Linear, goal: Goal) -> Column? {
  claim @follows(old self) and @has_rewritten(old self, old row, row)
  claim if result is none { @is_at_peak(row) }

  loop {
    // A pivot changes how things are written, and not the solutions or what the row stands for.
    invariant @follows(old self) and @has_rewritten(old self, old row, row)

    move = try @next_move(row, goal)
    blocker = move.blocker else return move.column
    rate = row.coefficient(move.column)
    spec before = @amounts
    spec was = row
    offset = @pivot(move.column, blocker.bound)
    row = row.plus_multiple(offset, rate)
    proof rows.adding_shifts(row, was, move.column, offset)
    prove every value: Linear {
      if before.stands_for(was, value) { @amounts.stands_for(row, value) }
    } by {
      shifting_keeps_meaning(before, @amounts, was, row, move.column, offset, value)
    }
  }
}

// Returns none if the row is at its peak.
fn Tableau.next_move(self, row: Linear, goal: Goal) -> Move? {
  claim if result is none { @is_at_peak(row) }

  // A pivot gives its column an owner for good, so these run out. Few rows mention the newest.
  if row.terms.last_where(term => @owners[Int(term.unknown)] is none) is some(unowned) {
    return @move_along(unowned, row, goal)
  }

  rising = row.terms.filter(term => term.coefficient.sign() > 0)
  var steepest = copy try rising.first()
  for term in rising {
    if term.coefficient.compare(steepest.coefficient) >= 0 { steepest = term }
  }

  move = @move_along(steepest, row, goal)
  if not (move.blocker is some(blocker) and blocker.distance.is_zero()) { return move }

  // Moves of no distance could go round in a circle. They can't if the oldest bound is chosen, both
  // here and among blockers that tie (Bland's rule).
  @move_along(try rising.min_by(term => @owner(term.unknown)), row, goal)
}

fn Tableau.owner(self, column: Column) -> BoundNumber {
  @owners[Int(column)] else panic("a row is moved along its unowned columns first")
}

fn Tableau.move_along(self, term: Term, row: Linear, goal: Goal) -> Move {
  column = term.unknown
  blocker = @nearest_bound(column, term.coefficient.sign())
    else return Move { column, blocker: none }
  reached = row.constant.plus(term.coefficient.times(blocker.distance))
  Move { column, blocker: if goal is :above_zero and reached.sign() > 0 { none } else { blocker } }
}

// The first bound that a column meets as it rises, for a direction of 1, or falls, for -1. The
// distance has that sign too.
fn Tableau.nearest_bound(self, column: Column, direction: Int) -> Blocker? {
  var nearest: Blocker? = none
  for bound in @slacks.mentioning(column).keys().sorted() {
    slack = @slacks.values[bound]
    rate = slack.coefficient(column)
    if rate.sign() == direction { continue }
    distance = slack.constant.over(rate).negated()
    if nearest is some(other) and other.distance.compare(distance) != direction { continue }
    nearest = Blocker { bound, distance }
  }

  nearest
}

// Has a column stand for a bound's slack, and returns the offset that it was shifted by.
fn Tableau.pivot(edit self, column: Column, bound: BoundNumber) -> ignorable Linear {
  claim @amounts.are_shifted(old @amounts, column, result)
  claim identical(@equations, old @equations) and identical(@bounds, old @bounds)
  claim if every at, slack in old @slacks.values { at == bound or is_met(slack) } { @is_feasible() }

  target = Linear.unknown(column)
  offset = offset_to(target, @slacks.values[bound], column)
  shift(edit @amounts, edit @slacks, column, offset)
  @owners[Int(column)] = bound
  @pivots += 1
  proof shifting_keeps_slacks(old self, @amounts, @slacks, column, offset)
  proof pivoting_is_right(old self, @amounts, @owners, column, offset, bound, target)
  offset
}

fn shift(edit amounts: Rows, edit slacks: Rows, column: Column, offset: Linear) {
  claim amounts.are_shifted(old amounts, column, offset)
  claim slacks.are_shifted(old slacks, column, offset)
  claim every at, was in (old slacks).values {
    if is_met(was) or linear.mentions(was.terms, column) {
      slacks.values.get(at) is some(slack) and is_met(slack)
    }
  }

  changed = copy slacks.mentioning(column)
  amounts.shift(column, offset)
  slacks.shift(column, offset)
  for bound in changed {
    if slacks.values[bound].constant.sign() < 0 { panic("a move stops at the nearest bound") }
  }
}

// Returns the offset to a column that turns `row` into `target`.
fn offset_to(target: Linear, row: Linear, column: Column) -> Linear {
  claim linear.mentions(row.terms, column) and turns_into(result, row, column, target)

  rate = row.coefficient(column)
  reciprocal = rate.reciprocal()
  offset = target.minus(row).times(reciprocal)
  prove every point: Weights {
    every step: Rational {
      (row.at(point.moved(column, step)) == target.at(point)) == (step == offset.at(point))
    }
  } by {
    linear.moves_at_its_rate(row, point, column, step)
    rational.reaches(row.at(point), step, rate.value(), reciprocal.value(), target.at(point))
  }

  offset
}

// The claims above are written in terms of these definitions.

pub spec fn meets(weights: Weights, bounds: [Linear]) -> Bool {
  every value in bounds { value.at(weights).sign() >= 0 }
}

// Whether these weights are a solution.
pub spec fn Tableau.allows(self, weights: Weights) -> Bool {
  satisfies(weights, @equations) and meets(weights, @bounds)
}

pub spec fn Tableau.never_exceeds(self, value: Linear, height: Fraction) -> Bool {
  every weights: Weights {
    not @allows(weights) or value.at(weights).is_at_most(height.value())
  }
}

pub spec fn Tableau.reaches(self, value: Linear, height: Fraction) -> Bool {
  any weights: Weights { @allows(weights) and value.at(weights) == height.value() }
}

// Whether a ceiling's height is exact. That there's really no limit is only tested.
pub spec fn Tableau.has_ceiling(self, value: Linear, ceiling: Ceiling) -> Bool {
  if ceiling is :at(height) {
    @never_exceeds(value, height) and @reaches(value, height)
  } else {
    true
  }
}

// Whether some solution gives an unknown this weight, and none gives it more.
pub spec fn Tableau.is_highest(self, unknown: Unknown, end: Fraction) -> Bool {
  (any weights: Weights { @allows(weights) and weights.of(unknown) == end.value() })
    and every weights: Weights {
      not @allows(weights) or weights.of(unknown).is_at_most(end.value())
    }
}

pub spec fn Tableau.is_lowest(self, unknown: Unknown, end: Fraction) -> Bool {
  (any weights: Weights { @allows(weights) and weights.of(unknown) == end.value() })
    and every weights: Weights {
      not @allows(weights) or end.value().is_at_most(weights.of(unknown))
    }
}

pub spec fn Tableau.is_always_zero(self, value: Linear) -> Bool {
  every weights: Weights { not @allows(weights) or value.at(weights) == zero() }
}

// Whether every bound is met with each column at 0.
pub spec fn Tableau.is_feasible(self) -> Bool {
  every slack in @slacks.values { is_met(slack) }
}

spec fn is_met(slack: Linear) -> Bool { slack.constant.value().sign() >= 0 }

// Whether this has the same solutions as before, and hasn't strayed out of them.
pub spec fn Tableau.follows(self, before: Tableau) -> Bool {
  identical(@equations, before.equations)
    and identical(@bounds, before.bounds)
    and (not before.is_feasible() or @is_feasible())
}

spec fn Tableau.has_rewritten(self, before: Tableau, was: Linear, row: Linear) -> Bool {
  every value: Linear {
    not before.amounts.stands_for(was, value) or @amounts.stands_for(row, value)
  }
}

spec fn Tableau.is_at_peak(self, row: Linear) -> Bool {
  every term in row.terms {
    @owners.get(Int(term.unknown)) is some(some(_)) and term.coefficient.value().sign() <= 0
  }
}

spec fn gives_only_solutions(amounts: Rows, equations: [Linear]) -> Bool {
  opaque

  every point: Weights {
    every weights: Weights {
      not amounts.come_to(point, weights) or satisfies(weights, equations)
    }
  }
}

spec fn gives_every_solution(
  amounts: Rows,
  equations: [Linear],
  owners: [BoundNumber?],
  bounds: [Linear],
) -> Bool {
  opaque

  every point: Weights {
    every weights: Weights {
      if satisfies(weights, equations) and is_point_of(point, weights, owners, bounds) {
        amounts.come_to(point, weights)
      } else {
        true
      }
    }
  }
}

// Whether each column has the number that it stands for, under these weights.
spec fn is_point_of(
  point: Weights,
  weights: Weights,
  owners: [BoundNumber?],
  bounds: [Linear],
) -> Bool {
  every column: Column {
    Int(column) >= owners.size or point.of(column) == meaning(column, weights, owners, bounds)
  }
}

spec fn meaning(
  column: Column,
  weights: Weights,
  owners: [BoundNumber?],
  bounds: [Linear],
) -> Rational {
  if owners.get(Int(column)) is some(some(bound)) and bound < bounds.size {
    bounds[bound].at(weights)
  } else {
    weights.of(column)
  }
}

spec fn are_slacks(slacks: [Linear], bounds: [Linear], amounts: Rows) -> Bool {
  every at, value in bounds { at < slacks.size and amounts.stands_for(slacks[at], value) }
}

// Whether the offset is the one step along the column that takes the row to the target.
spec fn turns_into(offset: Linear, row: Linear, column: Column, target: Linear) -> Bool {
  opaque

  every point: Weights {
    every step: Rational {
      (row.at(point.moved(column, step)) == target.at(point)) == (step == offset.at(point))
    }
  }
}
