// Expressions, which a recipe compiles. An Amount says how to work a value out, and the machine
// does that each time it reaches a statement that uses it.

import ./bytecode { Comparison }
import ./expression { Expression, Node }
import ./fraction { Fraction }
import ./history { Stamp }

// An Amount works with the recipe that its parts came from, or a later copy, and any other refuses
// it.
pub type Amount { internal expression: Frozen<Expression> }

// Lets an Int, a Fraction or a Variable be passed wherever an Amount can.
pub trait ToAmount { amount(self) -> Amount uses nothing }

pub Amount is ToAmount {
  fn amount(self) -> Amount { self }
}

pub Fraction is ToAmount {
  fn amount(self) -> Amount { Amount { expression: Expression.of(:number(self), []) } }
}

pub Int is ToAmount {
  fn amount(self) -> Amount { Fraction.whole(self).amount() }
}

// Starts an expression with a number, as in `Amount.of(100).minus(clay)`.
pub fn Amount.of(value: any ToAmount) -> Amount { value.amount() }

internal fn Amount.stored(stamp: Stamp) -> Amount {
  Amount { expression: Expression.of(:stored(stamp), []) }
}

pub fn Amount.plus(take self, other: any ToAmount) -> Amount { @combined(other, :arithmetic(:add)) }

pub fn Amount.minus(take self, other: any ToAmount) -> Amount {
  @combined(other, :arithmetic(:subtract))
}

// One of the two has to be known by the time that the machine multiplies them.
pub fn Amount.times(take self, other: any ToAmount) -> Amount {
  @combined(other, :arithmetic(:multiply))
}

// The divisor has to be known by the time that the machine divides, and can't be zero.
pub fn Amount.over(take self, divisor: any ToAmount) -> Amount {
  @combined(divisor, :arithmetic(:divide))
}

fn Amount.combined(take self, right: any ToAmount, take node: Node) -> Amount {
  Amount { expression: Expression.of(node, [@expression, right.amount().expression]) }
}

// A place that a recipe can assign to. It may hold a value that isn't known yet.
pub type Variable { internal stamp: Stamp }

// What the variable holds when the statement that uses this Amount runs.
pub fn Variable.value(self) -> Amount { Amount.stored(@stamp) }

pub Variable is ToAmount {
  fn amount(self) -> Amount { @value() }
}

// A test for a branch or a loop. The difference between its two sides has to be known by the time
// that the machine tests it.
pub type Condition { internal difference: Amount, internal comparison: Comparison }

pub fn Amount.is_below(take self, other: any ToAmount) -> Condition { @compared(:less, other) }

pub fn Amount.is_at_most(take self, other: any ToAmount) -> Condition { @compared(:at_most, other) }

pub fn Amount.is_exactly(take self, other: any ToAmount) -> Condition { @compared(:equal, other) }

pub fn Amount.differs_from(take self, other: any ToAmount) -> Condition {
  @compared(:unequal, other)
}

pub fn Amount.is_at_least(take self, other: any ToAmount) -> Condition {
  @compared(:at_least, other)
}

pub fn Amount.is_above(take self, other: any ToAmount) -> Condition { @compared(:greater, other) }

fn Amount.compared(take self, comparison: Comparison, other: any ToAmount) -> Condition {
  Condition { difference: @minus(other), comparison }
}

// A list of figures or unknowns that a recipe can index as it runs.
pub type Row { internal stamp: Stamp, pub readonly size: Size }

internal fn Row.new(stamp: Stamp, size: Size) -> Row { Row { stamp, size } }

// Positions start at 0, and have to be known by the time that the machine uses them.
pub fn Row.at(self, position: any ToAmount) -> Amount {
  Amount { expression: Expression.of(:item(@stamp), [position.amount().expression]) }
}

pub fn Row.sum(self) -> Amount {
  var sum = Amount.of(0)
  for position in 0..@size { sum = sum.plus(@at(position)) }
  sum
}

// Like a Row, for figures in rows and columns, such as the oxides in each powder.
pub type Table { internal stamp: Stamp, pub readonly rows: Size, pub readonly columns: Size }

internal fn Table.new(stamp: Stamp, rows: Size, columns: Size) -> Table {
  Table { stamp, rows, columns }
}

pub fn Table.at(self, row: any ToAmount, column: any ToAmount) -> Amount {
  row.amount().combined(column, :entry(@stamp))
}
