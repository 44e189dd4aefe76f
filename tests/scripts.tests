// Random recipes, written as plain data that both the machine and a plain interpreter can follow.

import random

pub const declared_names: List<Text> = ["ash", "borax", "clay", "dolomite", "feldspar", "frit#2"]
pub const stems: List<Text> = ["frit", "stain"]
pub const global_variables = 3

pub type Operator = plus | minus | times | over

// A `local` is a counter, a parameter, a fresh unknown or a call's result. Locals and variables are
// counted back from the newest that's in scope, and around again, so any number finds one.
pub type Expression =
  | number(Int, Int)
  | unknown(Size)
  | variable(Size)
  | local(Size)
  | counter  // That of the innermost loop, or 1 outside any.
  | binary(Operator, Expression, Expression)

pub fn counted_back(count: Size, size: Size) -> Size { size - 1 - count % size }

pub type Statement =
  | equate(Expression, Expression)
  | fresh_unknown(Size)  // The position of its stem.
  | variable(Expression)
  | set(Size, Expression)
  | increase(Size, Expression)
  | if_below(Expression, Expression, List<Statement>, List<Statement>)
  | repeat(Size, List<Statement>)
  | call(Expression)

pub data Script { subroutine: List<Statement>, returned: Expression, main: List<Statement> }

fn random_expression(edit rng: random.Rng, depth: Int) -> Expression {
  if depth == 0 or rng.below(4) == 0 {
    return match rng.below(8) {
      0 => :number(rng.below(7) - 3, 1)
      1..=2 => :variable(rng.below(4))
      3 => :counter
      4 => :local(rng.below(3))
      else => :unknown(rng.below(declared_names.size))
    }
  }

  // Most products are by a number, or few recipes would keep an unknown free for long.
  left = random_expression(edit rng, depth - 1)
  match rng.below(40) {
    0 => :binary(:over, left, random_expression(edit rng, depth - 1))
    1 => :binary(:times, left, random_expression(edit rng, depth - 1))
    2..=3 => :binary(:times, left, :number(rng.below(1 << 62), 1 + rng.below(1 << 40)))
    4..=12 => :binary(:times, :number(rng.below(7) - 3, 1 + rng.below(3)), left)
    13..=25 => :binary(:minus, left, random_expression(edit rng, depth - 1))
    else => :binary(:plus, left, random_expression(edit rng, depth - 1))
  }
}

fn random_block(edit rng: random.Rng, size: Size, may_call: Bool) -> List<Statement> {
  var block = List<Statement>()
  for _ in 0..size {
    (a, b) = (random_expression(edit rng, 3), random_expression(edit rng, 1))
    variable = rng.below(4)
    block.extend(match rng.below(12) {
      0 => [:set(variable, a)]
      1 => [:increase(variable, a)]
      2 => [
        :if_below(
          b,
          :counter,
          random_block(edit rng, size / 3, may_call),
          random_block(edit rng, size / 3, may_call),
        ),
      ]
      3 => [:repeat(rng.below(3), random_block(edit rng, size / 3, may_call))]
      4 if may_call => [:call(a), :increase(variable, :local(0))]
      5 => [:variable(a)]
      6 => [:fresh_unknown(rng.below(stems.size))]
      7 => [:fresh_unknown(rng.below(stems.size)), :equate(:binary(:plus, :local(0), a), b)]
      else => [:equate(a, b)]
    })
  }

  block
}

pub fn random_script(seed: u64) -> Script {
  var rng = random.new(seed)
  size = 1 + rng.below(12)
  Script {
    subroutine: random_block(edit rng, 3, false),
    returned: random_expression(edit rng, 2),
    main: random_block(edit rng, size, true),
  }
}
