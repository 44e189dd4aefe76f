// Expressions, which a recipe compiles. An Amount says how to work a value out, and the machine
// does that each time it reaches a statement that uses it.

import ./fraction { Fraction }

internal type Operator = add | subtract | multiply | divide

// Identifies one of a recipe's unknowns or variables.
internal type Binding = distinct Int

internal type Node = number(Fraction) | stored(Binding) | arithmetic(Operator)

// The nodes are in postfix order, so nothing has to recurse, however deep an expression is. Use an
// Amount only with the recipe that its parts came from, or a copy of that recipe.
pub type Amount { internal nodes: List<Node> }

// Lets an Int, a Fraction or a Variable be passed wherever an Amount can.
pub trait ToAmount { amount(self) -> Amount uses nothing }

pub Amount is ToAmount {
  fn amount(self) -> Amount { self }
}

pub Fraction is ToAmount {
  fn amount(self) -> Amount { Amount { nodes: [:number(self)] } }
}

pub Int is ToAmount {
  fn amount(self) -> Amount { Fraction.whole(self).amount() }
}

// Starts an expression with a number, as in `Amount.of(100).minus(clay)`.
pub fn Amount.of(value: any ToAmount) -> Amount { value.amount() }

internal fn Amount.stored(binding: Binding) -> Amount { Amount { nodes: [:stored(binding)] } }

pub fn Amount.plus(take self, other: any ToAmount) -> Amount { @combined(other, :arithmetic(:add)) }

pub fn Amount.minus(take self, other: any ToAmount) -> Amount {
  @combined(other, :arithmetic(:subtract))
}

// One of the two has to be known by the time that the machine multiplies them.
pub fn Amount.times(take self, other: any ToAmount) -> Amount {
  @combined(other, :arithmetic(:multiply))
}

// The divisor has to be known by the time that the machine divides, and can't be zero.
pub fn Amount.over(take self, divisor: any ToAmount) -> Amount {
  @combined(divisor, :arithmetic(:divide))
}

fn Amount.combined(take self, right: any ToAmount, take node: Node) -> Amount {
  var nodes = take @nodes
  nodes.append(right.amount().nodes)
  nodes.push(node)
  Amount { nodes }
}

// A place that a recipe can assign to. It may hold a value that isn't known yet.
pub type Variable { internal binding: Binding }

// What the variable holds when the statement that uses this Amount runs.
pub fn Variable.value(self) -> Amount { Amount.stored(@binding) }

pub Variable is ToAmount {
  fn amount(self) -> Amount { @value() }
}
