// Runs random recipes on the machine and on a plain interpreter, and compares all that they report.

import random
import unknowns { Amount, Fraction, Recipe, Row, Solution, Subroutine, Variable }
import ./plain { Ratio, Vector, ratio, reduced, settled, unit, unknown_count }

const names: List<Text> = ["ash", "borax", "clay", "dolomite", "feldspar", "gypsum"]
const variable_count = 3

type Operator = plus | minus | times | over

type Expression =
  | number(Int, Int)
  | unknown(Size)
  | variable(Size)
  | counter
  | binary(Operator, Expression, Expression)

// A call's one parameter is `counter` in its body, and its result is added to a variable.
type Statement =
  | equate(Expression, Expression)
  | set(Size, Expression)
  | increase(Size, Expression)
  | if_below(Expression, Expression, List<Statement>, List<Statement>)
  | repeat(Size, List<Statement>)
  | call(Size, Expression)

data Script { subroutine: List<Statement>, returned: Expression, main: List<Statement> }

fn random_expression(edit rng: random.Rng, depth: Int) -> Expression {
  if depth == 0 or rng.below(4) == 0 {
    return match rng.below(6) {
      0 => :number(rng.below(7) - 3, 1)
      1 => :variable(rng.below(variable_count))
      2 => :counter
      else => :unknown(rng.below(unknown_count))
    }
  }

  // Most products are by a number, or few recipes would keep an unknown free for long.
  left = random_expression(edit rng, depth - 1)
  match rng.below(40) {
    0 => :binary(:over, left, random_expression(edit rng, depth - 1))
    1 => :binary(:times, left, random_expression(edit rng, depth - 1))
    2..=3 => :binary(:times, left, :number(rng.below(1 << 62), 1 + rng.below(1 << 40)))
    4..=12 => :binary(:times, :number(rng.below(7) - 3, 1 + rng.below(3)), left)
    13..=25 => :binary(:minus, left, random_expression(edit rng, depth - 1))
    else => :binary(:plus, left, random_expression(edit rng, depth - 1))
  }
}

fn random_block(edit rng: random.Rng, size: Size, may_call: Bool) -> List<Statement> {
  var block = List<Statement>()
  for _ in 0..size {
    (a, b) = (random_expression(edit rng, 3), random_expression(edit rng, 1))
    variable = rng.below(variable_count)
    block.push(match rng.below(9) {
      0 => :set(variable, a)
      1 => :increase(variable, a)
      2 => :if_below(
        b,
        :counter,
        random_block(edit rng, size / 3, may_call),
        random_block(edit rng, size / 3, may_call),
      )
      3 => :repeat(rng.below(3), random_block(edit rng, size / 3, may_call))
      4 if may_call => :call(variable, a)
      else => :equate(a, b)
    })
  }

  block
}

fn random_script(seed: u64) -> Script {
  var rng = random.new(seed)
  size = 1 + rng.below(12)
  Script {
    subroutine: random_block(edit rng, 3, false),
    returned: random_expression(edit rng, 2),
    main: random_block(edit rng, size, true),
  }
}

// Both sides carry on after a contradiction, and give up at a division by zero. When they need an
// unknown's value, they fix the oldest free amount at 2, and try again.
type Event = contradiction(Ratio) | product | division | branch | division_by_zero

data Model {
  accepted: List<Vector> = [],
  variables: List<Vector> = List.filled(variable_count, unit(0, ratio(0))),
  events: List<Event> = [],
}

data GaveUp {}

fn Model.free(self) -> List<Size> {
  var free = List<Size>()
  for at in 0..unknown_count {
    if reduced(unit(at + 1, ratio(1)), @accepted) == unit(at + 1, ratio(1)) { free.push(at) }
  }

  free
}

fn Model.stop_and_fix(edit self, event: Event) {
  @events.push(event)
  @accepted.push(unit(@free()[0] + 1, ratio(1)).minus(unit(0, ratio(2))))
}

fn Model.demand(edit self, value: Vector, event: Event) -> Ratio {
  loop {
    if settled(value, @accepted) is some(number) { return number }
    @stop_and_fix(event)
  }
}

fn Model.apply(edit self, operator: Operator, a: Vector, b: Vector) -> Vector {
  match operator {
    :plus => a.plus(b)
    :minus => a.minus(b)
    :times => loop {
      if settled(a, @accepted) is some(factor) { return b.scaled(factor) }
      if settled(b, @accepted) is some(factor) { return a.scaled(factor) }
      @stop_and_fix(:product)
    }
    :over => {
      divisor = @demand(b, :division)
      if divisor.top.is_zero() { fail GaveUp {} }
      a.scaled(ratio(1).over(divisor))
    }
  }
}

fn Model.evaluate(edit self, expression: Expression, counter: Vector) -> Vector {
  match expression {
    :number(top, bottom) => unit(0, ratio(top, bottom))
    :unknown(at) => unit(at + 1, ratio(1))
    :variable(at) => @variables[at]
    :counter => counter
    :binary(operator, a, b) => @apply(operator, @evaluate(a, counter), @evaluate(b, counter))
  }
}

fn Model.run(edit self, script: Script, block: [Statement], counter: Vector) {
  for statement in block {
    match statement {
      :equate(a, b) => {
        difference = @evaluate(a, counter).minus(@evaluate(b, counter))
        if settled(difference, @accepted) is some(mismatch) and not mismatch.top.is_zero() {
          @events.push(:contradiction(mismatch))
        } else {
          @accepted.push(difference)
        }
      }
      :set(at, value) => @variables[at] = @evaluate(value, counter)
      :increase(at, value) => @variables[at] = @evaluate(value, counter).plus(@variables[at])
      :if_below(a, b, yes, no) => {
        difference = @demand(@evaluate(a, counter).minus(@evaluate(b, counter)), :branch)
        @run(script, if difference.top.negative { yes } else { no }, counter)
      }
      :repeat(count, body) => for pass in 0..count { @run(script, body, unit(0, ratio(pass))) }
      :call(at, value) => {
        argument = @evaluate(value, counter)
        @run(script, script.subroutine, argument)
        @variables[at] = @evaluate(script.returned, argument).plus(@variables[at])
      }
    }
  }
}

// What a script's statements refer to in the real recipe.
data Handles { unknowns: Row, variables: List<Variable>, subroutine: Subroutine? = none }

fn Handles.amount(self, expression: Expression, counter: Amount) -> Amount {
  match expression {
    :number(top, bottom) => Amount.of(Fraction(top, bottom))
    :unknown(at) => @unknowns.at(at)
    :variable(at) => @variables[at].value()
    :counter => counter
    :binary(:plus, a, b) => @amount(a, counter).plus(@amount(b, counter))
    :binary(:minus, a, b) => @amount(a, counter).minus(@amount(b, counter))
    :binary(:times, a, b) => @amount(a, counter).times(@amount(b, counter))
    :binary(:over, a, b) => @amount(a, counter).over(@amount(b, counter))
  }
}

fn Handles.build(self, edit recipe: Recipe, block: [Statement], counter: Amount) {
  for statement in block {
    match statement {
      :equate(a, b) => recipe.equate(@amount(a, counter), @amount(b, counter))
      :set(at, value) => recipe.set(@variables[at], @amount(value, counter))
      :increase(at, value) => recipe.increase(@variables[at], @amount(value, counter))
      :if_below(a, b, yes, no) => recipe.when_else(
        @amount(a, counter).is_below(@amount(b, counter)),
        (edit inner) => @build(edit inner, yes, counter),
        (edit inner) => @build(edit inner, no, counter),
      )
      :repeat(count, body) =>
        recipe.repeat(count, (edit inner, pass) => @build(edit inner, body, pass))
      :call(at, value) => {
        subroutine = @subroutine else panic("only the main block calls")
        recipe.increase(@variables[at], recipe.call(subroutine, [@amount(value, counter)]))
      }
    }
  }
}

fn run_on_machine(script: Script) -> (List<Event>, Solution) {
  var recipe = Recipe.new()
  var handles = Handles {
    unknowns: recipe.unknowns(names),
    variables: List.filled_by(variable_count, _ => recipe.variable(0)),
  }

  handles.subroutine = recipe.subroutine(1, (edit body, given) => {
    handles.build(edit body, script.subroutine, given[0])
    handles.amount(script.returned, given[0])
  })

  handles.build(edit recipe, script.main, Amount.of(1))
  var machine = recipe.start(), events = List<Event>()
  loop {
    machine.run() catch stop {
      event: Event = match stop.problem {
        :contradiction(mismatch) => :contradiction(to_ratio(mismatch))
        :product_of_unknowns(_, _) => :product
        :division_by_unknown(_) => :division
        :branch_on_unknown(_) => :branch
        :division_by_zero => return (events + [:division_by_zero], machine.solution())
        else => fail stop
      }

      if event is not :contradiction(_) { machine.fix(machine.solution().free[0], Fraction(2)) }
      events.push(event)
      continue
    }

    return (events, machine.solution())
  }
}

fn to_ratio(fraction: Fraction) -> Ratio {
  Ratio { top: fraction.numerator(), bottom: fraction.denominator() }
}

fn to_vector(formula: unknowns.Formula) -> Vector {
  multiples = names.map(name => to_ratio(formula.multiples.get(name) else Fraction(0)))
  Vector { parts: [to_ratio(formula.constant)] + multiples }
}

test "the machine agrees with a plain interpreter, and meets every accepted equation" (seed: u64) {
  set_time_limit(120s)
  script = random_script(seed)
  var model = Model {}
  model.run(script, script.main, unit(0, ratio(1))) catch _ { model.events.push(:division_by_zero) }
  (events, solution) = run_on_machine(script)
  expect events == model.events
  expect solution.free == model.free().map(at => names[at])

  amounts = names.map(name => to_vector(solution.amounts[name]))
  for at, name in names {
    unknown = unit(at + 1, ratio(1))
    expect amounts[at] == reduced(unknown, model.accepted)
    expect solution.weight(name).map(to_ratio) == settled(unknown, model.accepted)
  }

  // This part only substitutes, so it doesn't depend on either side's elimination.
  for equation in model.accepted {
    var remainder = unit(0, equation.parts[0])
    for at, amount in amounts {
      remainder = remainder.plus(amount.scaled(equation.parts[at + 1]))
    }

    expect remainder == unit(0, ratio(0))
  }
}
