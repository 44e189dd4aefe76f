// The rows of a tableau. Each is a linear value whose unknowns stand for the tableau's columns.

import ./linear { Linear, TermChange, Unknown }
import ./mentions { Mentions }

pub type Column = Unknown

pub type Rows { pub readonly values: List<Linear> = [], mentions: Mentions = Mentions.new() }

pub fn Rows.new(columns: Size) -> Rows {
  var rows = Rows {}
  for _ in 0..columns { rows.add_column() }
  rows
}

pub fn Rows.add_column(edit self) { @mentions.add_unknown() }

pub fn Rows.push(edit self, take row: Linear) {
  @mentions.remember(@values.size, row)
  @values.push(row)
}

// The positions of the rows that have a term for a column.
pub fn Rows.mentioning(self, column: Column) -> read Set<Size> { @mentions.listed(column) }

// Returns a value with each unknown replaced by the row at that position.
pub fn Rows.combined(self, value: Linear) -> Linear {
  var sum = Linear.known(value.constant)
  for term in value.terms {
    sum = sum.plus_multiple(@values[Int(term.unknown)], term.coefficient)
  }

  sum
}

// Writes `column + offset` in place of a column, in just the rows that mention it.
pub fn Rows.shift(edit self, column: Column, offset: Linear) {
  var changes = List<TermChange>()
  rows = @mentions.listed(column).keys()
  for row in rows {
    coefficient = @values[row].coefficient(column)
    @values[row].add_multiple(offset, coefficient, edit changes)
    @mentions.record_all(row, changes)

    // Pivots can make each row long in turn, so keeping that room would take quadratic memory.
    if changes.size > 2 * @values[row].terms.size { @values[row].shrink_to_fit() }
  }
}
