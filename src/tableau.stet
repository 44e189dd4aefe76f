// Finds how high a value can go over all solutions, by the simplex method in exact fractions.
//
// Every amount, and every bound's slack, is a row in terms of some independent columns. With each
// column at 0, the rows' constants are a solution. A pivot moves to a neighboring solution, by
// having a column stand for another bound's slack.

import ./fraction { Fraction }
import ./linear { Linear, Term, Unknown }
import ./rows { Column, Rows }

// Bounds are numbered from 0, in the order that they were added.
pub type BoundNumber = Size

pub type Tableau {
  pub readonly bounds: List<Linear> = [],  // Each says that a value is at least 0.
  amounts: Rows,
  slacks: Rows,  // What each bound's value comes to.

  // The bound whose slack each column stands for. A column that has none stands for the unknown
  // with its own number, and may be negative.
  owners: List<BoundNumber?>,
}

// The highest that a value goes, and the bounds that hold it down, in order. Each of those has a
// column of its own, so the value would have no limit under the others alone.
pub data Peak { height: Fraction, bounds: List<BoundNumber> }

// Takes each unknown's amount, in terms of those that are free.
pub fn Tableau.new(amounts: [Linear]) -> Tableau {
  var rows = Rows.new(amounts.size)
  for amount in amounts { rows.push(amount) }
  Tableau { amounts: rows, slacks: Rows.new(amounts.size), owners: List.filled(amounts.size, none) }
}

pub fn Tableau.add_unknown(edit self) {
  @amounts.add_column()
  @slacks.add_column()
  @amounts.push(Linear.unknown(Unknown(@owners.size)))
  @owners.push(none)
}

// Returns none if there's no limit. The tableau is left at the peak, with the same solutions.
pub fn Tableau.highest(edit self, value: Linear) -> Fraction? {
  var row = @amounts.combined(value)
  if @climb(edit row, :peak) is none { row.constant } else { none }
}

// Returns a value's peak if that's at most 0, or none if some solution makes it positive.
pub fn Tableau.peak_unless_positive(self, value: Linear) -> Peak? {
  var row = @amounts.combined(value)
  if row.constant.sign() > 0 { return none }

  // Most values need no pivot, and so no copy.
  move = @next_move(row, :above_zero) else return @peak(row)
  if move.blocker is none { return none }
  var trial = copy self
  if trial.climb(edit row, :above_zero) is none { trial.peak(row) } else { none }
}

// Whether a bound's slack is 0 in the solution that the tableau is at.
pub fn Tableau.is_tight(self, bound: BoundNumber) -> Bool {
  @slacks.values[bound].constant.is_zero()
}

// Whether it's 0 in every solution.
pub fn Tableau.is_always_tight(edit self, bound: BoundNumber) -> Bool {
  var row = copy @slacks.values[bound]
  row.constant.is_zero() and @climb(edit row, :above_zero) is none and row.constant.is_zero()
}

// Imposes `value >= 0`, which some solution has to meet.
pub fn Tableau.add_bound(edit self, value: Linear) {
  var row = @amounts.combined(value)

  // A bound that's only just met needs no pivots, but without them the next one would repeat them.
  column = if row.constant.sign() <= 0 { @climb(edit row, :above_zero) } else { none }
  @bounds.push(value)
  @slacks.push(row)
  if column is some(open) { @pivot(open, @bounds.size - 1) }
}

// Imposes `difference = 0`, which some solution has to meet.
pub fn Tableau.equate(edit self, difference: Linear) {
  var row = @amounts.combined(difference)
  if row.constant.sign() > 0 { row = row.negated() }
  open = if row.constant.sign() < 0 { @climb(edit row, :above_zero) } else { none }
  newest = row.terms.last() else return
  column = open else newest.unknown
  @shift(column, offset_to(Linear.zero(), row, column))
}

fn Tableau.peak(self, row: Linear) -> Peak {
  Peak { height: row.constant, bounds: row.terms.map(term => @owner(term.unknown)).sorted() }
}

type Goal = peak | above_zero

// Moving along the column raises a row. The blocker is the first bound that stops it too soon.
data Move { column: Column, blocker: Blocker? }
data Blocker { bound: BoundNumber, distance: Fraction }

// Pivots until nothing blocks the row along some column, and returns that column. Returns none if
// the row reaches its peak first.
fn Tableau.climb(edit self, edit row: Linear, goal: Goal) -> Column? {
  loop {
    move = try @next_move(row, goal)
    blocker = move.blocker else return move.column
    rate = row.coefficient(move.column)
    row = row.plus_multiple(@pivot(move.column, blocker.bound), rate)
  }
}

// Returns none if the row is at its peak.
fn Tableau.next_move(self, row: Linear, goal: Goal) -> Move? {
  // A pivot gives its column an owner for good, so these run out. Few rows mention the newest.
  if row.terms.last_where(term => @owners[Int(term.unknown)] is none) is some(unowned) {
    return @move_along(unowned, row, goal)
  }

  rising = row.terms.filter(term => term.coefficient.sign() > 0)
  var steepest = copy try rising.first()
  for term in rising {
    if term.coefficient.compare(steepest.coefficient) >= 0 { steepest = term }
  }

  move = @move_along(steepest, row, goal)
  if not (move.blocker is some(blocker) and blocker.distance.is_zero()) { return move }

  // Moves of no distance could go round in a circle. They can't if the oldest bound is chosen, both
  // here and among blockers that tie (Bland's rule).
  @move_along(try rising.min_by(term => @owner(term.unknown)), row, goal)
}

fn Tableau.owner(self, column: Column) -> BoundNumber {
  @owners[Int(column)] else panic("a row is moved along its unowned columns first")
}

fn Tableau.move_along(self, term: Term, row: Linear, goal: Goal) -> Move {
  column = term.unknown
  blocker = @nearest_bound(column, term.coefficient.sign())
    else return Move { column, blocker: none }
  reached = row.constant.plus(term.coefficient.times(blocker.distance))
  Move { column, blocker: if goal is :above_zero and reached.sign() > 0 { none } else { blocker } }
}

// The first bound that a column meets as it rises, for a direction of 1, or falls, for -1. The
// distance has that sign too.
fn Tableau.nearest_bound(self, column: Column, direction: Int) -> Blocker? {
  var nearest: Blocker? = none
  for bound in @slacks.mentioning(column).keys().sorted() {
    slack = @slacks.values[bound]
    rate = slack.coefficient(column)
    if rate.sign() == direction { continue }
    distance = slack.constant.over(rate).negated()
    if nearest is some(other) and other.distance.compare(distance) != direction { continue }
    nearest = Blocker { bound, distance }
  }

  nearest
}

// Has a column stand for a bound's slack, and returns the offset that it was shifted by.
fn Tableau.pivot(edit self, column: Column, bound: BoundNumber) -> ignorable Linear {
  offset = offset_to(Linear.unknown(column), @slacks.values[bound], column)
  @shift(column, offset)
  @owners[Int(column)] = bound
  offset
}

fn Tableau.shift(edit self, column: Column, offset: Linear) {
  @amounts.shift(column, offset)
  @slacks.shift(column, offset)
}

// Returns the offset to a column that turns `row` into `target`.
fn offset_to(take target: Linear, row: Linear, column: Column) -> Linear {
  rate = row.coefficient(column)
  target.minus(row).times(rate.reciprocal())
}
