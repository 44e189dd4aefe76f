// The rows of a tableau. Each is a linear value whose unknowns stand for the tableau's columns.

import ./linear { Linear, TermChange, Unknown, Weights }
import ./mentions { Mentions, is_indexed }
import ./rational

pub type Column = Unknown

pub type Rows { pub readonly values: List<Linear> = [], mentions: Mentions = Mentions.new() }
  claim every column: Column { is_indexed(@values, @mentions, column) }

pub fn Rows.new(columns: Size) -> Rows {
  claim result.values.is_empty()

  var rows = Rows {}
  for _ in 0..columns { rows.add_column() }
  rows
}

pub fn Rows.add_column(edit self) { @mentions.add_unknown() }

pub fn Rows.push(edit self, take row: Linear) {
  @mentions.remember(@values.size, row)
  @values.push(row)
}

// The positions of the rows that have a term for a column.
pub fn Rows.mentioning(self, column: Column) -> read Set<Size> { @mentions.listed(column) }

// Returns a value with each unknown replaced by the row at that position.
pub fn Rows.combined(self, value: Linear) -> Linear {
  claim @stands_for(result, value)

  sum = value.substituted(unknown => @values[Int(unknown)])

  // The call has returned, so each unknown has a row, and `come_to` covers it.
  prove every term in value.terms { Int(term.unknown) < @values.size }
  sum
}

// Writes `column + offset` in place of a column, in just the rows that mention it.
pub fn Rows.shift(edit self, column: Column, offset: Linear) {
  claim @are_shifted(old self, column, offset)
  claim every at, row in old @values {
    linear.mentions(row.terms, column) or identical(@values.get(at), row)
  }

  var changes = List<TermChange>()
  rows = @mentions.listed(column).keys()
  for done, row in rows {
    invariant @values.size == old @values.size
    invariant every other: Column { is_indexed(@values, @mentions, other) }
    invariant every at, value in @values {
      if rows[..done].has(at) {
        is_shifted(value, (old @values)[at], column, offset)
      } else {
        identical(value, (old @values)[at])
      }
    }

    coefficient = @values[row].coefficient(column)
    @values[row].add_multiple(offset, coefficient, edit changes)
    @mentions.record_all(row, changes)
    proof adding_shifts(@values[row], (old @values)[row], column, offset)
  }

  prove every row in old @values {
    if not linear.mentions(row.terms, column) { is_shifted(row, row, column, offset) }
  } by {
    needs_no_shift(row, column, offset)
  }
}

// The claims above are written in terms of these definitions. A point has a number for each column.

// Whether each row, at the point, is the weight with the same position.
pub spec fn Rows.come_to(self, point: Weights, weights: Weights) -> Bool {
  every unknown: Unknown {
    Int(unknown) >= @values.size or @values[Int(unknown)].at(point) == weights.of(unknown)
  }
}

// Whether a row is always what a value comes to, with these rows for its unknowns.
pub spec fn Rows.stands_for(self, row: Linear, value: Linear) -> Bool {
  every point: Weights {
    every weights: Weights {
      not @come_to(point, weights) or row.at(point) == value.at(weights)
    }
  }
}

pub spec fn is_shifted(row: Linear, before: Linear, column: Column, offset: Linear) -> Bool {
  opaque

  every point: Weights {
    row.at(point) == before.at(point.moved(column, offset.at(point)))
  }
}

pub spec fn Rows.are_shifted(self, before: Rows, column: Column, offset: Linear) -> Bool {
  @values.size == before.values.size
    and every at, row in @values { is_shifted(row, before.values[at], column, offset) }
}

pub proof fn adding_shifts(row: Linear, before: Linear, column: Column, offset: Linear) {
  require every point: Weights {
    row.at(point)
      == before.at(point).plus(offset.at(point).times(linear.rate(before.terms, column)))
  }

  claim is_shifted(row, before, column, offset)

  prove every point: Weights {
    row.at(point) == before.at(point.moved(column, offset.at(point)))
  } by {
    linear.moves_at_its_rate(before, point, column, offset.at(point))
  }
}

proof fn needs_no_shift(row: Linear, column: Column, offset: Linear) {
  require not linear.mentions(row.terms, column)
  claim is_shifted(row, row, column, offset)
}
