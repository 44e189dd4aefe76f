// A tableau in floats, which guesses where a value is highest. Its pivots take a tiny part of the
// time that exact ones do. Rounding can lead it astray, so nothing may rely on a guess.

import ../fraction { Fraction }
import ../linear { Linear }
import ../rows { Column }
import ../tableau { BoundNumber }

pub type Sketch {
  columns: Set<Column>,  // Those of the tableau's that some bound mentions.
  headings: List<Quantity>,
  rows: List<FloatRow>,  // There's none for a bound that has a column.
}

// What a row or a column stands for. Only an unowned column may be negative.
type Quantity = unowned(Column) | owned(Column) | slack(BoundNumber)

// The nudge counts as a vanishingly small part of the constant. It breaks ties between bounds, so
// that moves of no distance don't go round in a circle.
data FloatRow { quantity: Quantity, constant: F64, nudge: F64, rates: List<F64> }

// The way from the tableau's corner to a peak: these columns move until these bounds are tight. If
// there's no peak, they can move forever without changing those bounds' slacks.
pub data Guess { moved: Set<Column>, tight: List<BoundNumber>, has_peak: Bool }

// A sketch stores its zeros, so it would be no quicker than a tableau that's sparser than this.
const max_floats_per_term = 32

// Returns none if the tableau is too sparse, or has a number that's too large for a float.
pub fn Sketch.of(slacks: [Linear], owners: [BoundNumber?]) -> Sketch? {
  var columns = Set<Column>(), loose = List<BoundNumber>()
  for bound, slack in slacks {
    for term in slack.terms { columns.add(term.unknown) }
    if slack.terms.any(term => owners[Int(term.unknown)] != bound) { loose.push(bound) }
  }

  terms = slacks.sum(slack => slack.terms.size)
  if loose.size * columns.size > max_floats_per_term * terms { return none }

  var rows = List<FloatRow>()
  for bound in loose {
    rows.push(FloatRow {
      quantity: :slack(bound),
      constant: try rounded(slacks[bound].constant),
      nudge: first_nudge(bound),
      rates: try rates_of(slacks[bound], columns),
    })
  }

  headings = columns.map(column => {
    if owners[Int(column)] is none { Quantity.unowned(column) } else { Quantity.owned(column) }
  })

  Sketch { columns, headings, rows }
}

// A nudge has to be positive, so that a tight bound starts with a little room, and adding 2 sees to
// that for bound 0. Nudges that rose in even steps would often tie again under a recipe's simple
// ratios, and logarithms seldom do. A tie that's left can only cost time.
fn first_nudge(bound: BoundNumber) -> F64 { F64(bound + 2).ln() }

fn rounded(number: Fraction) -> F64? { number.numerator().divide_to_float(number.denominator()) }

fn rates_of(row: Linear, columns: Set<Column>) -> List<F64>? {
  var rates = List.filled(columns.size, 0.0)
  for term in row.terms {
    rates[try columns.position(term.unknown)] = try rounded(term.coefficient)
  }

  rates
}

// Guesses where a row of the tableau is highest. Each search starts afresh, so that rounding errors
// don't build up.
pub fn Sketch.guess(self, row: Linear) -> Guess? {
  var gains = try rates_of(row, @columns), trial = copy self

  // A search that's this long has most likely been led in a circle.
  for _ in 0..=10 * (@rows.size + @columns.size) {
    column = trial.steepest(gains) else return trial.to_guess(none)
    blocker = trial.blocker(column, gains[column]) else return trial.to_guess(column)
    trial.pivot(column, blocker)
    substitute(edit gains, column, trial.rows[blocker].rates)
  }

  none
}

fn Sketch.steepest(self, gains: [F64]) -> Size? {
  var steepest: Size? = none, most = 0.0
  for column, gain in gains {
    rise = if @headings[column] is :unowned(_) { gain.abs() } else { gain }
    if rise > most { (steepest, most) = (column, rise) }
  }

  steepest
}

// The first row to reach 0, as a column moves in the direction of its gain.
fn Sketch.blocker(self, column: Size, gain: F64) -> Size? {
  var nearest: Size? = none, least = (F64.infinity(), 0.0)
  for at, row in @rows {
    fall = if gain > 0.0 { -row.rates[column] } else { row.rates[column] }
    if fall <= 0.0 or row.quantity is :unowned(_) { continue }
    distance = (row.constant / fall, row.nudge / fall)
    if distance < least { (nearest, least) = (at, distance) }
  }

  nearest
}

// Has a row and a column change places.
fn Sketch.pivot(edit self, column: Size, blocker: Size) {
  was = @rows[blocker]
  factor = -1.0 / was.rates[column]
  var solved = FloatRow {
    quantity: replace(edit @headings[column], was.quantity),
    constant: was.constant * factor,
    nudge: was.nudge * factor,
    rates: was.rates.map(rate => rate * factor),
  }

  solved.rates[column] = -factor
  for edit row in @rows {
    row.constant = sum(row.constant, row.rates[column] * solved.constant)
    row.nudge += row.rates[column] * solved.nudge
    substitute(edit row.rates, column, solved.rates)
  }

  @rows[blocker] = solved
}

fn substitute(edit rates: [F64], column: Size, solved: [F64]) {
  factor = replace(edit rates[column], 0.0)
  if factor == 0.0 { return }
  for at, rate in solved { rates[at] = sum(rates[at], factor * rate) }
}

// Rounding leaves a trace where a rate should be 0, and a pivot on that would spoil the guess. A
// float has about 16 digits, and this allows for errors in the last 7, since they build up with
// each pivot. The price is that figures which agree to 9 digits look alike. The exact value matters
// little.
const rounding_error = 1e-9

// Numbers that nearly cancel are taken to cancel. The test is relative, so it works whatever the
// recipe's units are.
inline fn sum(a: F64, b: F64) -> F64 {
  if (a + b).abs() < rounding_error * a.abs() { 0.0 } else { a + b }
}

// The guess for where the search has got to. An open column is one that nothing blocks.
fn Sketch.to_guess(self, open: Size?) -> Guess {
  var moving = @rows.map(row => row.quantity), resting = copy @headings
  if open is some(column) { moving.push(resting.remove(column)) }
  var guess = Guess { moved: Set(), tight: [], has_peak: open is none }
  for quantity in moving {
    if quantity is :unowned(column) | :owned(column) { guess.moved.add(column) }
  }

  for quantity in resting {
    if quantity is :slack(bound) { guess.tight.push(bound) }
  }

  guess
}
