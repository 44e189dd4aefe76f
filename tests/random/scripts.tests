// Random recipes, written as plain data that both the machine and a plain interpreter can follow.

import random

pub const declared_names: List<Text> = ["ash", "borax", "clay", "dolomite", "feldspar", "frit#2"]
pub const stems: List<Text> = ["frit", "stain"]
pub const global_variables = 3

// Each figure is also a position in the row, and most are one in the table, so lookups can nest.
pub const row_figures: List<Int> = [1, 2, 0]
pub const table_figures: List<List<Int>> = [[2, 0, 1, 2], [1, 2, 2, 0], [0, 1, 0, 1]]

pub type Operator = plus | minus | times | over
pub type Relation = below | at_most | exactly | differs | at_least | above

// A `local` is a counter, a parameter, a fresh unknown or a call's result. Locals and variables are
// counted back from the newest that's in scope, and around again, so any number finds one.
pub type Expression =
  | number(Int, Int)
  | unknown(Expression)
  | figure(Expression)
  | entry(Expression, Expression)
  | variable(Size)
  | local(Size)
  | counter  // That of the innermost loop, or 1 outside any.
  | depth    // The running subroutine's first parameter, or 2 outside any.
  | binary(Operator, Expression, Expression)

pub data Test { left: Expression, relation: Relation, right: Expression }

pub fn counted_back(count: Size, size: Size) -> Size { size - 1 - count % size }

pub type Side = least | most

pub type Statement =
  | equate(Expression, Expression)
  | bound(Expression, Side, Expression)
  | extreme(Side, Expression)
  | fresh_unknown(Size)  // The position of its stem.
  | variable(Expression)
  | set(Size, Expression)
  | increase(Size, Expression)
  | when(Test, List<Statement>)
  | when_else(Test, List<Statement>, List<Statement>)
  | repeat(Expression, List<Statement>)
  | repeat_while(Test, List<Statement>)
  | call(Size, List<Expression>)  // A subroutine can call itself, or an earlier one.
  | label(Text)
  | abandoned(Construct, List<Statement>)  // Its body fails to build, after these statements.

pub type Construct = when | otherwise | repeat | repeat_while | subroutine

pub data Routine { parameters: Size, body: List<Statement>, returned: Expression }

// Loops and recursions may never end. `max_steps` is given to each run.
pub data Script { routines: List<Routine>, main: List<Statement>, max_steps: Size }

// A position or a count. Nearly all are below the limit, since a bad one ends the run.
fn random_whole(edit rng: random.Rng, limit: Int) -> Expression {
  match rng.below(120) {
    0 => :number(limit, 1)
    1 => :number(rng.below(5) - 2, 2)
    2..=4 => :unknown(random_whole(edit rng, declared_names.size))
    5..=14 => :counter
    15..=19 => :depth
    20..=24 => :binary(:minus, :number(2, 1), :counter)
    25..=34 => :figure(random_whole(edit rng, 3))
    35..=44 => :entry(random_whole(edit rng, 3), random_whole(edit rng, 4))
    else => :number(rng.below(limit), 1)
  }
}

fn random_expression(edit rng: random.Rng, depth: Int) -> Expression {
  if depth == 0 or rng.below(4) == 0 {
    return match rng.below(10) {
      0 => :number(rng.below(7) - 3, 1)
      1..=2 => :variable(rng.below(4))
      3 => :counter
      4 => :local(rng.below(3))
      5 => random_whole(edit rng, 3)
      else => :unknown(random_whole(edit rng, declared_names.size))
    }
  }

  // Most products are by a number, or few recipes would keep an unknown free for long.
  left = random_expression(edit rng, depth - 1)
  match rng.below(40) {
    0 => :binary(:over, left, random_expression(edit rng, depth - 1))
    1 => :binary(:times, left, random_expression(edit rng, depth - 1))
    2..=3 => :binary(:times, left, :number(rng.below(1 << 62), 1 + rng.below(1 << 40)))
    4..=12 => :binary(:times, :number(rng.below(7) - 3, 1 + rng.below(3)), left)
    13..=25 => :binary(:minus, left, random_expression(edit rng, depth - 1))
    26..=28 => :binary(:plus, :binary(:minus, left, random_expression(edit rng, depth - 1)), left)
    else => :binary(:plus, left, random_expression(edit rng, depth - 1))
  }
}

fn random_test(edit rng: random.Rng) -> Test {
  Test {
    left: random_expression(edit rng, rng.below(2)),
    relation: Relation.all[rng.below(Relation.all.size)],
    right: random_whole(edit rng, 3),
  }
}

// Most calls count their depth down to 0, so that recursions return.
fn random_call(edit rng: random.Rng, parameters: [Size]) -> Statement {
  callee = rng.below(parameters.size)
  var arguments: List<Expression> = [:binary(:minus, :depth, :number(1, 1))]
  for _ in 1..parameters[callee] { arguments.push(random_expression(edit rng, 3)) }
  call: Statement = :call(callee, arguments)
  if rng.below(10) == 0 { return call }
  is_deep_enough = Test { left: :depth, relation: :above, right: :number(0, 1) }
  :when(is_deep_enough, [call, :increase(rng.below(4), :local(0))])
}

// Most of these count up to their limit, unless the body disturbs the count.
fn random_while(edit rng: random.Rng, body: [Statement]) -> List<Statement> {
  if rng.below(10) == 0 { return [:repeat_while(random_test(edit rng), body)] }
  test = Test { left: :variable(0), relation: :below, right: random_whole(edit rng, 4) }
  count: Statement = :increase(0, :number(1, 1))
  [:variable(:number(0, 1)), :repeat_while(test, [count] + body)]
}

// Many of these leave no room, so that bounds settle things.
fn random_bounds(edit rng: random.Rng, a: Expression, b: Expression) -> List<Statement> {
  side = Side.all[rng.below(2)]
  match rng.below(8) {
    0 => [:extreme(side, b)]
    1 => [:bound(a, :most, b), :extreme(side, :binary(:minus, a, b))]
    2 => [:bound(a, :most, b), :bound(a, :least, b)]
    3..=4 => [:bound(b, :least, random_whole(edit rng, 2)), :bound(b, :most, :number(1, 1))]
    5 => [:bound(b, side, random_whole(edit rng, 3))]
    else => [:bound(a, side, b)]
  }
}

// `parameters` has the number that each subroutine takes, for those that the block can call.
fn random_block(
  edit rng: random.Rng,
  size: Size,
  parameters: [Size],
  has_bounds: Bool,
) -> List<Statement> {
  var block = List<Statement>()
  for _ in 0..size {
    (a, b) = (random_expression(edit rng, 3), random_expression(edit rng, 1))
    variable = rng.below(4)
    inner = random_block(edit rng, size / 3, parameters, has_bounds)
    if has_bounds and rng.below(3) == 0 {
      block.extend(random_bounds(edit rng, a, b))
      continue
    }

    block.extend(match rng.below(21) {
      0 => [:set(variable, a)]
      1 => [:increase(variable, a)]
      2 => [:variable(a)]
      3 => [:fresh_unknown(rng.below(stems.size))]
      4 => [:fresh_unknown(rng.below(stems.size)), :equate(:binary(:plus, :local(0), a), b)]
      5 => [:when(random_test(edit rng), inner)]
      6 => [
        :when_else(
          random_test(edit rng),
          inner,
          random_block(edit rng, size / 3, parameters, has_bounds),
        ),
      ]
      7..=8 => [:repeat(random_whole(edit rng, 3), inner)]
      9 => random_while(edit rng, inner)
      10..=11 => [random_call(edit rng, parameters)]
      12..=13 => [:label("label {rng.below(100)}")]
      14 => [:abandoned(Construct.all[rng.below(Construct.all.size)], inner)]
      15..=16 => [:repeat(:number(2, 1), inner + [random_call(edit rng, parameters)])]
      else => [:equate(a, b)]
    })
  }

  block
}

pub fn random_script(seed: u64, has_bounds: Bool = false) -> Script {
  var rng = random.new(seed)
  parameters: List<Size> = List.filled_by(2, _ => 1 + rng.below(3))
  routines = List.filled_by(parameters.size, at => Routine {
    parameters: parameters[at],
    body: random_block(edit rng, 1 + rng.below(5), parameters[..=at], has_bounds),
    returned: random_expression(edit rng, 2),
  })

  Script {
    routines,
    main: random_block(edit rng, 1 + rng.below(12), parameters, has_bounds),
    max_steps: if rng.below(3) == 0 { 1000 } else { rng.below(9) },
  }
}

fn small_sum(edit rng: random.Rng) -> Expression {
  var sum: Expression = :number(0, 1)
  for _ in 0..=rng.below(4) {
    term: Expression =
      :binary(:times, :number([1, 1, 2, -1][rng.below(4)], 1), :unknown(:number(rng.below(4), 1)))
    sum = :binary(:plus, sum, term)
  }

  sum
}

// Many bounds on a few unknowns. The figures are small, so several bounds often meet at one corner.
pub fn crowded_script(seed: u64) -> Script {
  var rng = random.new(seed), main = List<Statement>()
  for line in 0..4 + rng.below(12) {
    (sum, figure) = (small_sum(edit rng), Expression.number(rng.below(3), 1))
    side = Side.all[rng.below(2)]
    main.push(:label("line {line}"))
    main.push(match rng.below(10) {
      0 => :equate(sum, figure)
      1..=2 if line > 6 => :extreme(side, sum)
      else => :bound(sum, side, figure)
    })
  }

  Script { routines: [], main, max_steps: 0 }
}

// A few unknowns that are each from 0 to 3, so that every sum has a least and a greatest.
pub fn boxed_script(seed: u64) -> Script {
  var rng = random.new(seed)
  box: List<Statement> = [
    :bound(:unknown(:counter), :least, :number(0, 1)),
    :bound(:unknown(:counter), :most, :number(3, 1)),
  ]

  var main: List<Statement> = [:repeat(:number(4, 1), box)]
  for line in 0..2 {
    main.push(:label("line {line}"))
    main.push(:bound(small_sum(edit rng), :most, :number(2, 1)))
    main.push(:extreme(Side.all[rng.below(2)], small_sum(edit rng)))
  }

  Script { routines: [], main, max_steps: 1000 }
}
