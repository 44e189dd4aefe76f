// Runs random recipes on the machine and on a plain interpreter, and compares all that they report.

import unknowns { Amount, Formula, Fraction, Recipe, Row, Solution, Subroutine, Variable }
import ./model { Event, run_on_model, unknown }
import ./plain { Ratio, Vector, ratio, reduced, settled, unit, vector }
import ./scripts {
  Expression, Script, Statement, counted_back, declared_names, global_variables, random_script,
  stems,
}

// What a script's statements refer to in the real recipe, at one point in it.
data Handles {
  unknowns: Row,
  variables: List<Variable>,
  locals: List<Amount> = [Amount.of(1)],
  counter: Amount = Amount.of(1),
  subroutine: Subroutine? = none,
}

fn Handles.variable(self, count: Size) -> Variable {
  @variables[counted_back(count, @variables.size)]
}

fn Handles.amount(self, expression: Expression) -> Amount {
  match expression {
    :number(top, bottom) => Amount.of(Fraction(top, bottom))
    :unknown(at) => @unknowns.at(at)
    :variable(count) => @variable(count).value()
    :local(count) => @locals[counted_back(count, @locals.size)]
    :counter => @counter
    :binary(:plus, a, b) => @amount(a).plus(@amount(b))
    :binary(:minus, a, b) => @amount(a).minus(@amount(b))
    :binary(:times, a, b) => @amount(a).times(@amount(b))
    :binary(:over, a, b) => @amount(a).over(@amount(b))
  }
}

// Returns the handles as they are at the end of the block.
fn build(edit recipe: Recipe, block: [Statement], take handles: Handles) -> ignorable Handles {
  for statement in block {
    match statement {
      :equate(a, b) => recipe.equate(handles.amount(a), handles.amount(b))
      :fresh_unknown(stem) => handles.locals.push(recipe.fresh_unknown(stems[stem]))
      :variable(initial) => handles.variables.push(recipe.variable(handles.amount(initial)))
      :set(count, value) => recipe.set(handles.variable(count), handles.amount(value))
      :increase(count, extra) => recipe.increase(handles.variable(count), handles.amount(extra))
      :if_below(a, b, yes, no) => recipe.when_else(
        handles.amount(a).is_below(handles.amount(b)),
        (edit inner) => { build(edit inner, yes, handles) },
        (edit inner) => { build(edit inner, no, handles) },
      )
      :repeat(count, body) => recipe.repeat(count, (edit inner, counter) => {
        build(edit inner, body, Handles { ..handles, counter, locals: handles.locals + [counter] })
      })
      :call(argument) => {
        subroutine = handles.subroutine else panic("only the main block calls")
        handles.locals.push(recipe.call(subroutine, [handles.amount(argument)]))
      }
    }
  }

  handles
}

fn recipe_for(script: Script) -> Recipe {
  var recipe = Recipe.new()
  var handles = Handles {
    unknowns: recipe.unknowns(declared_names),
    variables: List.filled_by(global_variables, _ => recipe.variable(0)),
  }

  handles.subroutine = recipe.subroutine(1, (edit body, given) => {
    at_start = Handles { ..handles, locals: handles.locals + given }
    build(edit body, script.subroutine, at_start).amount(script.returned)
  })

  build(edit recipe, script.main, handles)
  recipe
}

fn run_on_machine(script: Script) -> (List<Event>, Solution) {
  var machine = recipe_for(script).start(), events = List<Event>()
  loop {
    machine.run() catch stop {
      event: Event = match stop.problem {
        :contradiction(mismatch) => :contradiction(to_ratio(mismatch))
        :product_of_unknowns(_, _) => :product
        :division_by_unknown(_) => :division
        :branch_on_unknown(_) => :branch
        :division_by_zero => return (events + [:division_by_zero], machine.solution())
        else => fail stop
      }

      if event is not :contradiction(_) { machine.fix(machine.solution().free[0], Fraction(2)) }
      events.push(event)
      continue
    }

    return (events, machine.solution())
  }
}

fn to_ratio(fraction: Fraction) -> Ratio {
  Ratio { top: fraction.numerator(), bottom: fraction.denominator() }
}

fn to_vector(formula: Formula, names: [Text]) -> Vector {
  multiples = names.map(name => to_ratio(formula.multiples.get(name) else Fraction(0)))
  vector([to_ratio(formula.constant)] + multiples)
}

test "the machine agrees with a plain interpreter, and meets every accepted equation" (seed: u64) {
  set_time_limit(120s)
  script = random_script(seed)
  model = run_on_model(script)
  (events, solution) = run_on_machine(script)
  expect events == model.events
  expect solution.amounts.keys() == model.names

  amounts = model.names.map(name => to_vector(solution.amounts[name], model.names))
  var free = List<Text>()
  for at, name in model.names {
    expect amounts[at] == reduced(unknown(at), model.accepted)
    expect solution.weight(name).map(to_ratio) == settled(unknown(at), model.accepted)
    if model.is_free(at) { free.push(name) }
  }

  expect solution.free == free

  // This part only substitutes, so it doesn't depend on either side's elimination.
  for equation in model.accepted {
    var remainder = unit(0, equation.part(0))
    for at, amount in amounts {
      remainder = remainder.plus(amount.scaled(equation.part(at + 1)))
    }

    expect remainder == unit(0, ratio(0))
  }
}
