// Random recipes, written as plain data that both the machine and a plain interpreter can follow.

import random

pub const declared_names: List<Text> = ["ash", "borax", "clay", "dolomite", "feldspar", "frit#2"]
pub const stems: List<Text> = ["frit", "stain"]
pub const global_variables = 3

// Each figure is also a position in the row, and most are one in the table, so lookups can nest.
pub const row_figures: List<Int> = [1, 2, 0]
pub const table_figures: List<List<Int>> = [[2, 0, 1, 2], [1, 2, 2, 0], [0, 1, 0, 1]]

pub type Operator = plus | minus | times | over
pub type Relation = below | at_most | exactly | differs | at_least | above

// A `local` is a counter, a parameter, a fresh unknown or a call's result. Locals and variables are
// counted back from the newest that's in scope, and around again, so any number finds one.
pub type Expression =
  | number(Int, Int)
  | unknown(Expression)
  | figure(Expression)
  | entry(Expression, Expression)
  | variable(Size)
  | local(Size)
  | counter  // That of the innermost loop, or 1 outside any.
  | binary(Operator, Expression, Expression)

pub data Test { left: Expression, relation: Relation, right: Expression }

pub fn counted_back(count: Size, size: Size) -> Size { size - 1 - count % size }

pub type Statement =
  | equate(Expression, Expression)
  | fresh_unknown(Size)  // The position of its stem.
  | variable(Expression)
  | set(Size, Expression)
  | increase(Size, Expression)
  | when(Test, List<Statement>)
  | when_else(Test, List<Statement>, List<Statement>)
  | repeat(Expression, List<Statement>)
  | call(Expression)

pub data Script { subroutine: List<Statement>, returned: Expression, main: List<Statement> }

// A position or a count. Nearly all are below the limit, since a bad one ends the run.
fn random_whole(edit rng: random.Rng, limit: Int) -> Expression {
  match rng.below(120) {
    0 => :number(limit, 1)
    1 => :number(rng.below(5) - 2, 2)
    2..=4 => :unknown(random_whole(edit rng, declared_names.size))
    5..=19 => :counter
    20..=24 => :binary(:minus, :number(2, 1), :counter)
    25..=34 => :figure(random_whole(edit rng, 3))
    35..=44 => :entry(random_whole(edit rng, 3), random_whole(edit rng, 4))
    else => :number(rng.below(limit), 1)
  }
}

fn random_expression(edit rng: random.Rng, depth: Int) -> Expression {
  if depth == 0 or rng.below(4) == 0 {
    return match rng.below(10) {
      0 => :number(rng.below(7) - 3, 1)
      1..=2 => :variable(rng.below(4))
      3 => :counter
      4 => :local(rng.below(3))
      5 => random_whole(edit rng, 3)
      else => :unknown(random_whole(edit rng, declared_names.size))
    }
  }

  // Most products are by a number, or few recipes would keep an unknown free for long.
  left = random_expression(edit rng, depth - 1)
  match rng.below(40) {
    0 => :binary(:over, left, random_expression(edit rng, depth - 1))
    1 => :binary(:times, left, random_expression(edit rng, depth - 1))
    2..=3 => :binary(:times, left, :number(rng.below(1 << 62), 1 + rng.below(1 << 40)))
    4..=12 => :binary(:times, :number(rng.below(7) - 3, 1 + rng.below(3)), left)
    13..=25 => :binary(:minus, left, random_expression(edit rng, depth - 1))
    else => :binary(:plus, left, random_expression(edit rng, depth - 1))
  }
}

fn random_test(edit rng: random.Rng) -> Test {
  Test {
    left: random_expression(edit rng, rng.below(2)),
    relation: Relation.all[rng.below(Relation.all.size)],
    right: random_whole(edit rng, 3),
  }
}

fn random_block(edit rng: random.Rng, size: Size, may_call: Bool) -> List<Statement> {
  var block = List<Statement>()
  for _ in 0..size {
    (a, b) = (random_expression(edit rng, 3), random_expression(edit rng, 1))
    variable = rng.below(4)
    block.extend(match rng.below(13) {
      0 => [:set(variable, a)]
      1 => [:increase(variable, a)]
      2 => [
        :when_else(
          random_test(edit rng),
          random_block(edit rng, size / 3, may_call),
          random_block(edit rng, size / 3, may_call),
        ),
      ]
      3 => [:repeat(random_whole(edit rng, 3), random_block(edit rng, size / 3, may_call))]
      4 if may_call => [:call(a), :increase(variable, :local(0))]
      5 => [:variable(a)]
      6 => [:fresh_unknown(rng.below(stems.size))]
      7 => [:fresh_unknown(rng.below(stems.size)), :equate(:binary(:plus, :local(0), a), b)]
      8 => [:when(random_test(edit rng), random_block(edit rng, size / 3, may_call))]
      else => [:equate(a, b)]
    })
  }

  block
}

pub fn random_script(seed: u64) -> Script {
  var rng = random.new(seed)
  size = 1 + rng.below(12)
  Script {
    subroutine: random_block(edit rng, 3, false),
    returned: random_expression(edit rng, 2),
    main: random_block(edit rng, size, true),
  }
}
