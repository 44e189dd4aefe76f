// The machine's memory, which solves equations as they arrive.
//
// Every cell is always written in terms of the unknowns that are still free. An equation is solved
// for its newest unknown, and that is replaced in each cell that mentions it. So a value is known
// as soon as the equations settle it, and the equations themselves don't have to be kept.

import ./fraction { Fraction }
import ./linear { Linear, TermChange, Unknown }
import ./mentions { Cell, Mentions }

pub type Solver {
  values: List<Linear> = [],
  mentions: Mentions = Mentions.new(),
  changes: List<TermChange> = [],  // Scratch space, which is kept for its capacity.
}
  // The index lists exactly the cells that have a term for each unknown. It lists none for one that
  // has been eliminated, so no cell mentions that.
  claim every unknown: Unknown { is_indexed(@values, @mentions, unknown) }

pub fn Solver.new() -> Solver { Solver {} }

pub fn Solver.value(self, cell: Cell) -> read Linear { @values[cell] }

// Adds a run of cells that hold 0, and returns the first.
pub fn Solver.add_cells(edit self, count: Size) -> Cell {
  first = @values.size
  @values.grow_by(count, Linear.zero())
  first
}

// Makes an unknown, and stores it in a cell.
pub fn Solver.add_unknown(edit self, cell: Cell) {
  var value = Linear.unknown(Unknown(@mentions.unknown_count()))
  @mentions.add_unknown()
  @exchange(cell, edit value)
}

pub fn Solver.is_free(self, unknown: Unknown) -> Bool { @mentions.is_free(unknown) }

pub fn Solver.set_known(edit self, cell: Cell, take number: Fraction) {
  @mentions.forget(cell, @values[cell])
  @values[cell].set_known(number)
}

// The values that are passed to the methods below have to be worked out from cells that were read
// after the last equation, since a value that's outside the memory isn't updated.

// Stores `value` in a cell, and hands back the cell's old value so that its memory can be reused.
pub fn Solver.exchange(edit self, cell: Cell, edit value: Linear) {
  @mentions.forget(cell, @values[cell])
  @mentions.remember(cell, value)
  swap(edit @values[cell], edit value)
}

// Adds `value * factor` to a cell.
pub fn Solver.add_multiple(edit self, cell: Cell, value: Linear, factor: Fraction) {
  @values[cell].add_multiple(value, factor, edit @changes)
  @mentions.record_all(cell, @changes)
}

// A contradiction holds its mismatch.
pub type Verdict = solved | redundant | contradictory(Fraction)

// Imposes the equation `difference = 0`, and uses `difference` as scratch space.
pub fn Solver.equate(edit self, edit difference: Linear) -> Verdict {
  // Only an equation that has no unknowns left, and doesn't balance, is refused.
  claim match result {
    :solved => not (old difference).is_known()
    :redundant => (old difference).is_known() and (old difference).constant.is_zero()
    :contradictory(mismatch) => (old difference).is_known()
      and mismatch == (old difference).constant
      and not mismatch.is_zero()
  }

  claim result is :solved or identical(self, old self)

  // Any other equation eliminates its newest unknown, and no other.
  claim if result is :solved and (old difference).terms.last() is some(newest) {
    @has_eliminated(old self, newest.unknown)
  }

  if difference.is_known() {
    return if difference.constant.is_zero() {
      :redundant
    } else {
      :contradictory(difference.constant)
    }
  }

  // Choosing the newest unknown makes the answer the same whatever order the equations come in.
  unknown = difference.terms[difference.terms.size - 1].unknown
  coefficient = difference.remove_term(unknown) else panic("the unknown came from this value")
  difference.scale(coefficient.reciprocal().negated())
  @eliminate(unknown, difference)
  :solved
}

fn Solver.eliminate(edit self, unknown: Unknown, replacement: Linear) {
  claim @has_eliminated(old self, unknown)

  cells = @mentions.eliminate(unknown)
  spec index = @mentions
  for cell in cells {
    invariant @values.size == old @values.size and @mentions.has_same_unknowns(index)
    invariant every other: Unknown { other == unknown or is_indexed(@values, @mentions, other) }
    invariant every at, value in @values {
      linear.mentions(value.terms, unknown) == _rest.has(at)
        and (value == (old @values)[at] or (cells.has(at) and not _rest.has(at)))
    }

    coefficient = @values[cell].remove_term(unknown) else panic("the mentions are exact")
    @values[cell].add_multiple(replacement, coefficient, edit @changes)
    @mentions.record_all(cell, @changes)
  }
}

// The claims above are written in terms of these definitions.

spec fn is_indexed(values: [Linear], index: Mentions, unknown: Unknown) -> Bool {
  every cell: Cell {
    index.lists(unknown, cell)
      == (cell < values.size and linear.mentions(values[cell].terms, unknown))
  }
}

// Whether just this unknown has stopped being free, and only cells that mentioned it have changed.
spec fn Solver.has_eliminated(self, before: Solver, unknown: Unknown) -> Bool {
  before.is_free(unknown)
    and (every other: Unknown {
      @is_free(other) == (before.is_free(other) and other != unknown)
    })
    and @values.size == before.values.size
    and every cell, value in before.values {
      linear.mentions(value.terms, unknown) or @values[cell] == value
    }
}
