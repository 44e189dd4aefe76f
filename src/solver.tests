// A solver whose first cells hold its unknowns.
fn solver_with(unknowns: Size) -> Solver {
  var solver = Solver.new()
  for _ in 0..unknowns { solver.add_unknown(solver.add_cells(1)) }
  solver
}

// Returns `constant` plus a multiple of each of the first cells.
fn Solver.combination(self, multiples: [Int], constant: Int) -> Linear {
  var sum = Linear.known(Fraction(constant)), changes = List<TermChange>()
  for cell, multiple in multiples {
    if multiple != 0 {
      sum.add_multiple(@value(cell), Fraction(multiple), edit changes)
    }
  }

  sum
}

fn Solver.impose(edit self, multiples: [Int], total: Int) -> Verdict {
  var difference = @combination(multiples, -total)
  @equate(edit difference)
}

test "two equations settle two unknowns" {
  var solver = solver_with(2)
  expect solver.impose([1, 1], 100) == :solved
  expect solver.is_free(Unknown(0)) and not solver.is_free(Unknown(1))
  expect solver.impose([1, -2], 0) == :solved
  expect solver.value(0) == Linear.known(Fraction(200, 3))
  expect solver.value(1) == Linear.known(Fraction(100, 3))
}

test "a repeated equation is redundant, and one that disagrees gives its mismatch" {
  var solver = solver_with(2)
  expect solver.impose([1, 1], 100) == :solved
  before = copy solver
  expect solver.impose([2, 2], 200) == :redundant
  expect solver.impose([2, 2], 197) == :contradictory(Fraction(3))
  expect solver.values == before.values and solver.mentions == before.mentions
  expect solver.homes == before.homes and solver.is_home == before.is_home
}

test "an equation visits only the cells that are listed for its unknown" {
  var solver = solver_with(1)
  unlisted = solver.add_cells(1)
  solver.values[unlisted] = Linear.unknown(Unknown(0))  // A scan of all memory would replace this.
  expect solver.impose([1], 7) == :solved
  expect solver.value(unlisted) == Linear.unknown(Unknown(0))
}

const unknown_count = 5

type Digit = Int where -2 <= it <= 2
type Spare = Int where unknown_count <= it < unknown_count + 2
type Action = equate | store(Spare) | add(Spare)
type Step { action: Action, multiples: [Digit; 7], constant: Digit }

test "the cells listed for an unknown are exactly those that mention it" (steps: List<Step>) {
  var solver = solver_with(unknown_count), solved = 0
  _ = solver.add_cells(2)
  for step in steps {
    var value = solver.combination(step.multiples.map(digit => Int(digit)), step.constant)
    match step.action {
      :equate => if solver.equate(edit value) == :solved { solved += 1 }
      :store(cell) => solver.exchange(cell, edit value)
      :add(cell) => solver.add_multiple(cell, value, Fraction(1))
    }

    expect List
        .filled_by(unknown_count, number => Unknown(number))
        .count(unknown => not solver.is_free(unknown))
      == solved
    for number in 0..unknown_count {
      var index = copy solver.mentions
      listed = if index.is_free(Unknown(number)) { index.eliminate(Unknown(number)) } else { Set() }
      for cell, held in solver.values {
        expect listed.has(cell) == held.terms.any(term => term.unknown == Unknown(number))
      }
    }
  }
}
