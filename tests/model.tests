// A plain interpreter for random recipes, which calls nothing of the package's. It walks a script
// as it's written, and never reuses or updates a variable's storage.

import ./plain { Ratio, Vector, ratio, reduced, settled, unit }
import ./scripts {
  Expression, Operator, Script, Statement, counted_back, declared_names, global_variables, stems,
}

// Both sides carry on after a contradiction, and give up at a division by zero. When they need an
// unknown's value, they fix the oldest free amount at 2, and try again.
pub type Event = contradiction(Ratio) | product | division | branch | division_by_zero

pub data Model {
  script: Script,
  names: List<Text> = declared_names,
  accepted: List<Vector> = [],
  variables: List<Vector> = List.filled(global_variables, number(0)),
  events: List<Event> = [],
}

// What a statement can see. Its variables are positions in the model's list of them.
data Scope {
  variables: List<Size> = List.filled_by(global_variables, at => at),
  locals: List<Vector> = [number(1)],
  counter: Int = 1,
}

fn Scope.variable(self, count: Size) -> Size { @variables[counted_back(count, @variables.size)] }

data GaveUp {}

fn number(whole: Int) -> Vector { unit(0, ratio(whole)) }

pub fn unknown(position: Size) -> Vector { unit(position + 1, ratio(1)) }

pub fn run_on_model(script: Script) -> Model {
  var model = Model { script }
  _ = model.run(script.main, Scope {}) catch _ { model.events.push(:division_by_zero) }
  model
}

pub fn Model.is_free(self, position: Size) -> Bool {
  reduced(unknown(position), @accepted) == unknown(position)
}

fn Model.stop_and_fix(edit self, event: Event) {
  @events.push(event)
  var oldest = 0
  while not @is_free(oldest) { oldest += 1 }
  @accepted.push(unknown(oldest).minus(number(2)))
}

fn Model.demand(edit self, value: Vector, event: Event) -> Ratio {
  loop {
    if settled(value, @accepted) is some(known) { return known }
    @stop_and_fix(event)
  }
}

fn Model.apply(edit self, operator: Operator, a: Vector, b: Vector) -> Vector {
  match operator {
    :plus => a.plus(b)
    :minus => a.minus(b)
    :times => loop {
      if settled(a, @accepted) is some(factor) { return b.scaled(factor) }
      if settled(b, @accepted) is some(factor) { return a.scaled(factor) }
      @stop_and_fix(:product)
    }
    :over => {
      divisor = @demand(b, :division)
      if divisor.top.is_zero() { fail GaveUp {} }
      a.scaled(ratio(1).over(divisor))
    }
  }
}

fn Model.evaluate(edit self, expression: Expression, scope: Scope) -> Vector {
  match expression {
    :number(top, bottom) => unit(0, ratio(top, bottom))
    :unknown(at) => unknown(at)
    :variable(count) => @variables[scope.variable(count)]
    :local(count) => scope.locals[counted_back(count, scope.locals.size)]
    :counter => number(scope.counter)
    :binary(operator, a, b) => @apply(operator, @evaluate(a, scope), @evaluate(b, scope))
  }
}

fn Model.fresh_unknown(edit self, stem: Str) -> Vector {
  var count = 1
  while @names.has("{stem}#{count}") { count += 1 }
  @names.push("{stem}#{count}")
  unknown(@names.size - 1)
}

// Returns the scope as it is at the end of the block.
fn Model.run(edit self, block: [Statement], take scope: Scope) -> ignorable Scope {
  for statement in block {
    match statement {
      :equate(a, b) => {
        difference = @evaluate(a, scope).minus(@evaluate(b, scope))
        if settled(difference, @accepted) is some(mismatch) and not mismatch.top.is_zero() {
          @events.push(:contradiction(mismatch))
        } else {
          @accepted.push(difference)
        }
      }
      :fresh_unknown(stem) => scope.locals.push(@fresh_unknown(stems[stem]))
      :variable(initial) => {
        value = @evaluate(initial, scope)
        scope.variables.push(@variables.size)
        @variables.push(value)
      }
      :set(count, value) => @variables[scope.variable(count)] = @evaluate(value, scope)
      :increase(count, extra) => {
        at = scope.variable(count)
        @variables[at] = @evaluate(extra, scope).plus(@variables[at])
      }
      :if_below(a, b, yes, no) => {
        difference = @demand(@evaluate(a, scope).minus(@evaluate(b, scope)), :branch)
        @run(if difference.top.negative { yes } else { no }, scope)
      }
      :repeat(count, body) => for counter in 0..count {
        @run(body, Scope { ..scope, counter, locals: scope.locals + [number(counter)] })
      }
      :call(argument) => {
        value = @evaluate(argument, scope)
        at_end = @run(@script.subroutine, Scope { locals: [number(1), value] })
        scope.locals.push(@evaluate(@script.returned, at_end))
      }
    }
  }

  scope
}
