// The machine's memory, which solves equations as they arrive.
//
// Every cell is always written in terms of the unknowns that are still free. An equation is solved
// for its newest unknown, and that is replaced in each cell that mentions it. So a value is known
// as soon as the equations settle it, and the equations themselves don't have to be kept.

import ./fraction { Fraction }
import ./linear { Linear, TermChange, Unknown }

// The position of a value in memory.
pub type Cell = Size

// For each unknown, exactly the cells that have a term for it, or none once it's been eliminated.
type Mentions { cells: List<Set<Cell>?> = [] }

fn Mentions.record(edit self, cell: Cell, change: TermChange) {
  match change {
    :gained(unknown) => @of(unknown).add(cell)
    :lost(unknown) => @of(unknown).swap_remove(cell)
  }
}

fn Mentions.forget(edit self, cell: Cell, old_value: Linear) {
  for term in old_value.terms { @record(cell, :lost(term.unknown)) }
}

fn Mentions.of(self, unknown: Unknown) -> edit Set<Cell> {
  @cells[Int(unknown)] else panic("no value mentions an unknown that has been eliminated")
}

pub type Solver {
  values: List<Linear> = [],
  mentions: Mentions = Mentions {},
  changes: List<TermChange> = [],  // Scratch space, which is kept for its capacity.
}

pub fn Solver.new() -> Solver { Solver {} }

pub fn Solver.value(self, cell: Cell) -> read Linear { @values[cell] }

// Adds a run of cells that hold 0, and returns the first.
pub fn Solver.add_cells(edit self, count: Size) -> Cell {
  first = @values.size
  @values.grow_by(count, Linear.zero())
  first
}

// Makes an unknown, and stores it in a cell.
pub fn Solver.add_unknown(edit self, cell: Cell) {
  var value = Linear.unknown(Unknown(@mentions.cells.size))
  @mentions.cells.push(Set<Cell>())
  @exchange(cell, edit value)
}

pub fn Solver.is_free(self, unknown: Unknown) -> Bool { @mentions.cells[Int(unknown)] is not none }

pub fn Solver.set_known(edit self, cell: Cell, take number: Fraction) {
  @mentions.forget(cell, @values[cell])
  @values[cell].set_known(number)
}

// The values that are passed to the methods below have to be worked out from cells that were read
// after the last equation, since a value that's outside the memory isn't updated.

// Stores `value` in a cell, and hands back the cell's old value so that its memory can be reused.
pub fn Solver.exchange(edit self, cell: Cell, edit value: Linear) {
  @mentions.forget(cell, @values[cell])
  for term in value.terms { @mentions.record(cell, :gained(term.unknown)) }
  swap(edit @values[cell], edit value)
}

// Adds `value * factor` to a cell.
pub fn Solver.add_multiple(edit self, cell: Cell, value: Linear, factor: Fraction) {
  @values[cell].add_multiple(value, factor, edit @changes)
  for change in @changes { @mentions.record(cell, change) }
}

// A contradiction holds its mismatch.
pub type Verdict = solved | redundant | contradictory(Fraction)

// Imposes the equation `difference = 0`, and uses `difference` as scratch space.
pub fn Solver.equate(edit self, edit difference: Linear) -> Verdict {
  // Only an equation that has no unknowns left, and doesn't balance, is refused.
  claim match result {
    :solved => not (old difference).is_known()
    :redundant => (old difference).is_known() and (old difference).constant.is_zero()
    :contradictory(mismatch) => (old difference).is_known()
      and mismatch == (old difference).constant
      and not mismatch.is_zero()
  }

  claim result is :solved or identical(self, old self)

  if difference.is_known() {
    return if difference.constant.is_zero() {
      :redundant
    } else {
      :contradictory(difference.constant)
    }
  }

  // Choosing the newest unknown makes the answer the same whatever order the equations come in.
  unknown = difference.terms[difference.terms.size - 1].unknown
  coefficient = difference.remove_term(unknown) else panic("the unknown came from this value")
  difference.scale(coefficient.reciprocal().negated())
  @eliminate(unknown, difference)
  :solved
}

fn Solver.eliminate(edit self, unknown: Unknown, replacement: Linear) {
  cells = @mentions.cells[Int(unknown)].take() else panic("an unknown is eliminated only once")
  for cell in cells {
    coefficient = @values[cell].remove_term(unknown) else panic("the mentions are exact")
    @add_multiple(cell, replacement, coefficient)
  }
}
