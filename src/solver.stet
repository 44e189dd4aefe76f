// The machine's memory, which solves equations as they arrive.
//
// Every cell is always written in terms of the unknowns that are still free. An equation is solved
// for its newest unknown, and that is replaced in each cell that mentions it. So a value is known
// as soon as the equations settle it, and the equations themselves don't have to be kept.

part proofs/solver

import ./fraction { Fraction }
import ./linear { Linear, TermChange, Unknown, Weights }
import ./mentions { Cell, Mentions, is_indexed }
import ./rational { zero }

pub type Solver {
  values: List<Linear> = [],
  mentions: Mentions = Mentions.new(),
  changes: List<TermChange> = [],  // Scratch space, which is kept for its capacity.

  // Each unknown's amount is kept in a cell, which only an equation can change.
  homes: List<Cell> = [],
  is_home: List<Bool> = [],

  // The equations that eliminated an unknown. Each says that a difference is zero.
  pub readonly equations: ProofOnly<List<Linear>> = proof_only([]),
}
  // Weights satisfy all the equations exactly when they're what the amounts come to.
  claim every weights: Weights {
    satisfies(weights, @equations) == fits(weights, @values, @homes)
  }

  // A free unknown's amount is just that unknown.
  claim every number, home in @homes {
    home < @values.size
      and (not @mentions.is_free(Unknown(number)) or @values[home].is_just(Unknown(number)))
  }

  claim @homes.size == @mentions.unknown_count() and @is_home.size == @values.size
  claim every home in @homes { @is_home.get(home) == true }

  // Only `equate` adds an equation, and none is ever dropped.
  claim every pub method except [equate] { identical(@equations, old @equations) }

  // The index lists exactly the cells that have a term for each unknown. It lists none for one that
  // has been eliminated, so no cell mentions that.
  claim every unknown: Unknown { is_indexed(@values, @mentions, unknown) }

pub fn Solver.new() -> Solver { Solver {} }

pub fn Solver.value(self, cell: Cell) -> read Linear { @values[cell] }

pub fn Solver.unknown_count(self) -> Size { @homes.size }

// An unknown in terms of those that are free.
pub fn Solver.amount(self, unknown: Unknown) -> read Linear { @values[@homes[Int(unknown)]] }

// Rewrites a value from outside the memory in terms of the unknowns that are free.
pub fn Solver.reduced(self, value: Linear) -> Linear {
  claim every weights: Weights {
    if satisfies(weights, @equations) { result.at(weights) == value.at(weights) }
  }

  value.substituted(unknown => @amount(unknown))
}

// Adds a run of cells that hold 0, and returns the first.
pub fn Solver.add_cells(edit self, count: Size) -> Cell {
  first = @values.size
  @values.grow_by(count, Linear.zero())
  @is_home.grow_by(count, false)
  first
}

// Makes an unknown, and keeps its amount in a cell from now on.
pub fn Solver.add_unknown(edit self, cell: Cell) {
  require not @is_home[cell]

  value = Linear.unknown(Unknown(@homes.size))
  @mentions.add_unknown()
  @mentions.forget(cell, @values[cell])
  @mentions.remember(cell, value)
  @homes.push(cell)
  @is_home[cell] = true
  @values[cell] = value
}

pub fn Solver.is_free(self, unknown: Unknown) -> Bool { @mentions.is_free(unknown) }

pub fn Solver.set_known(edit self, cell: Cell, take number: Fraction) {
  require not @is_home[cell]

  @mentions.forget(cell, @values[cell])
  @values[cell].set_known(number)
}

// Lets go of a value that nothing will read again, so that later equations don't update it.
pub fn Solver.discard(edit self, cell: Cell) {
  require not @is_home[cell]

  @mentions.forget(cell, @values[cell])
  @values[cell].discard()
}

// The values that are passed to the methods below have to be worked out from cells that were read
// after the last equation, since a value that's outside the memory isn't updated.

// Stores `value` in a cell, and hands back the cell's old value so that its memory can be reused.
pub fn Solver.exchange(edit self, cell: Cell, edit value: Linear) {
  require not @is_home[cell]

  @mentions.forget(cell, @values[cell])
  @mentions.remember(cell, value)
  swap(edit @values[cell], edit value)
}

// Adds `value * factor` to a cell.
pub fn Solver.add_multiple(edit self, cell: Cell, value: Linear, factor: Fraction) {
  require not @is_home[cell]

  claim every weights: Weights {
    @values[cell].at(weights)
      == (old @values)[cell].at(weights).plus(value.at(weights).times(factor.value()))
  }

  @values[cell].add_multiple(value, factor, edit @changes)
  @mentions.record_all(cell, @changes)
}

// A contradiction holds its mismatch.
pub type Verdict = solved | redundant | contradictory(Fraction)

// Imposes the equation `difference = 0`, and uses `difference` as scratch space.
pub fn Solver.equate(edit self, edit difference: Linear) -> Verdict {
  // Only an equation that has no unknowns left, and doesn't balance, is refused.
  claim match result {
    :solved => not (old difference).is_known()
    :redundant => (old difference).is_known() and (old difference).constant.is_zero()
    :contradictory(mismatch) => (old difference).is_known()
      and mismatch == (old difference).constant
      and not mismatch.is_zero()
  }

  claim result is :solved or identical(self, old self)
  claim if result is :solved { identical(@equations, old @equations + [old difference]) }

  // An equation that isn't kept is off by the same amount whatever the weights are.
  claim every weights: Weights {
    match result {
      :solved => true
      :redundant => (old difference).at(weights) == zero()
      :contradictory(mismatch) => (old difference).at(weights) == mismatch.value()
    }
  } by {
    rational.identities((old difference).constant.value())
  }

  // For weights that satisfy the equation, every cell comes to what it did before.
  claim every weights: Weights {
    if (old difference).at(weights) == zero() { comes_to_the_same(@values, old @values, weights) }
  }

  // Any other equation eliminates its newest unknown, and no other.
  claim if result is :solved and (old difference).terms.last() is some(newest) {
    @has_eliminated(old self, newest.unknown)
  }

  if difference.is_known() {
    return if difference.constant.is_zero() {
      :redundant
    } else {
      :contradictory(difference.constant)
    }
  }

  // Choosing the newest unknown makes the answer the same whatever order the equations come in.
  unknown = difference.terms[difference.terms.size - 1].unknown
  spec equation = difference
  coefficient = difference.remove_term(unknown) else panic("the unknown came from this value")
  spec rest = difference
  reciprocal = coefficient.reciprocal()
  difference.scale(reciprocal.negated())
  prove every weights: Weights {
    (equation.at(weights) == zero()) == (weights.of(unknown) == difference.at(weights))
  } by {
    rational.solves(rest.at(weights), weights.of(unknown), coefficient.value(), reciprocal.value())
  }

  @eliminate(unknown, difference, proof_only(equation))
  :solved
}

fn Solver.eliminate(edit self, unknown: Unknown, replacement: Linear, equation: ProofOnly<Linear>) {
  proved require every weights: Weights {
    (equation.at(weights) == zero()) == (weights.of(unknown) == replacement.at(weights))
  }

  claim @has_eliminated(old self, unknown) and identical(@equations, old @equations + [equation])
  claim every weights: Weights {
    if equation.at(weights) == zero() { comes_to_the_same(@values, old @values, weights) }
  }

  cells = @mentions.eliminate(unknown)
  spec index = @mentions
  for cell in cells {
    invariant @values.size == old @values.size and @mentions.has_same_unknowns(index)
    invariant every other: Unknown { other == unknown or is_indexed(@values, @mentions, other) }
    invariant every at, value in @values {
      linear.mentions(value.terms, unknown) == _rest.has(at)
        and if cells.has(at) and not _rest.has(at) {
          is_substituted(value, (old @values)[at], equation)
        } else {
          identical(value, (old @values)[at])
        }
    }

    coefficient = @values[cell].remove_term(unknown) else panic("the mentions are exact")
    spec rest = @values[cell]
    @values[cell].add_multiple(replacement, coefficient, edit @changes)
    @mentions.record_all(cell, @changes)
    prove every weights: Weights {
      (@values[cell].at(weights) == (old @values)[cell].at(weights))
        == (equation.at(weights) == zero())
    } by {
      rational.cancels(
        rest.at(weights),
        weights.of(unknown),
        replacement.at(weights),
        coefficient.value(),
      )
    }
  }

  @equations = proof_only(@equations + [equation])

  // Weights that satisfy the new equation can't tell that any cell has changed. Those that don't
  // are ruled out by the eliminated unknown's own amount.
  prove is_substituted(@values[@homes[Int(unknown)]], (old self).amount(unknown), equation)
  prove every weights: Weights {
    satisfies(weights, @equations) == fits(weights, @values, @homes)
  }
}

// The claims above are written in terms of these definitions.

pub spec fn satisfies(weights: Weights, equations: [Linear]) -> Bool {
  every difference in equations { difference.at(weights) == zero() }
}

// Whether each unknown's amount comes to that unknown's own weight.
spec fn fits(weights: Weights, values: [Linear], homes: [Cell]) -> Bool {
  every number, home in homes {
    home < values.size
      and Unknown.of(number) is some(unknown)
      and values[home].at(weights) == weights.of(unknown)
  }
}

spec fn comes_to_the_same(values: [Linear], before: [Linear], weights: Weights) -> Bool {
  values.size == before.size
    and every cell, value in values { value.at(weights) == before[cell].at(weights) }
}

// Whether a value agrees with what it was for just those weights that satisfy the equation.
spec fn is_substituted(value: Linear, before: Linear, equation: Linear) -> Bool {
  every weights: Weights {
    (value.at(weights) == before.at(weights)) == (equation.at(weights) == zero())
  }
}

// Whether just this unknown has stopped being free, and only cells that mentioned it have changed.
spec fn Solver.has_eliminated(self, before: Solver, unknown: Unknown) -> Bool {
  before.is_free(unknown)
    and (every other: Unknown {
      @is_free(other) == (before.is_free(other) and other != unknown)
    })
    and @values.size == before.values.size
    and every cell, value in before.values {
      linear.mentions(value.terms, unknown) or identical(@values[cell], value)
    }
}
