// Runs random recipes on the machine and on a plain interpreter, and compares all that they report.

import unknowns {
  Amount, Condition, Formula, Fraction, Problem, Recipe, Row, Solution, Subroutine, Table, Variable,
}
import ./model { Event, Model, Reason, run_on_model, unknown }
import ./plain { Ratio, Vector, ratio, reduced, settled, unit, vector }
import ./scripts {
  Construct, Expression, Script, Statement, Test, counted_back, declared_names, global_variables,
  random_script, row_figures, stems, table_figures,
}

// What a script's statements refer to in the real recipe, at one point in it.
data Handles {
  unknowns: Row,
  figures: Row,
  entries: Table,
  variables: List<Variable>,
  locals: List<Amount> = [Amount.of(1)],
  counter: Amount = Amount.of(1),
  depth: Amount = Amount.of(2),
  subroutines: List<Subroutine> = [],
}

fn Handles.variable(self, count: Size) -> Variable {
  @variables[counted_back(count, @variables.size)]
}

fn Handles.amount(self, expression: Expression) -> Amount {
  match expression {
    :number(top, bottom) => Amount.of(Fraction(top, bottom))
    :unknown(at) => @unknowns.at(@amount(at))
    :figure(at) => @figures.at(@amount(at))
    :entry(row, column) => @entries.at(@amount(row), @amount(column))
    :variable(count) => @variable(count).value()
    :local(count) => @locals[counted_back(count, @locals.size)]
    :counter => @counter
    :depth => @depth
    :binary(:plus, a, b) => @amount(a).plus(@amount(b))
    :binary(:minus, a, b) => @amount(a).minus(@amount(b))
    :binary(:times, a, b) => @amount(a).times(@amount(b))
    :binary(:over, a, b) => @amount(a).over(@amount(b))
  }
}

fn Handles.condition(self, test: Test) -> Condition {
  (left, right) = (@amount(test.left), @amount(test.right))
  match test.relation {
    :below => left.is_below(right)
    :at_most => left.is_at_most(right)
    :exactly => left.is_exactly(right)
    :differs => left.differs_from(right)
    :at_least => left.is_at_least(right)
    :above => left.is_above(right)
  }
}

// Returns the handles as they are at the end of the block.
fn build(edit recipe: Recipe, block: [Statement], take handles: Handles) -> ignorable Handles {
  for statement in block {
    match statement {
      :equate(a, b) => recipe.equate(handles.amount(a), handles.amount(b))
      :fresh_unknown(stem) => handles.locals.push(recipe.fresh_unknown(stems[stem]))
      :variable(initial) => handles.variables.push(recipe.variable(handles.amount(initial)))
      :set(count, value) => recipe.set(handles.variable(count), handles.amount(value))
      :increase(count, extra) => recipe.increase(handles.variable(count), handles.amount(extra))
      :when(test, body) =>
        recipe.when(handles.condition(test), (edit inner) => { build(edit inner, body, handles) })
      :when_else(test, yes, no) => recipe.when_else(
        handles.condition(test),
        (edit inner) => { build(edit inner, yes, handles) },
        (edit inner) => { build(edit inner, no, handles) },
      )
      :repeat(count, body) => recipe.repeat(handles.amount(count), (edit inner, counter) => {
        build(edit inner, body, Handles { ..handles, counter, locals: handles.locals + [counter] })
      })
      :repeat_while(test, body) => recipe.repeat_while(handles.condition(test), (edit inner) => {
        build(edit inner, body, handles)
      })
      :call(callee, arguments) => {
        amounts = arguments.map(argument => handles.amount(argument))
        result = match handles.subroutines.get(callee) {
          some(subroutine) => recipe.call(subroutine, amounts)
          none => recipe.recurse(amounts)
        }

        handles.locals.push(result)
      }
      :label(label) => recipe.label(label)
      :abandoned(construct, body) => abandon(edit recipe, construct, body, handles) catch _ {}
    }
  }

  handles
}

fn abandon(edit recipe: Recipe, construct: Construct, body: [Statement], handles: Handles) {
  always = Amount.of(0).is_below(1)
  match construct {
    :when => recipe.when(always, (edit inner) => build_and_fail(edit inner, body, handles))
    :otherwise => recipe.when_else(
      always,
      (edit inner) => { build(edit inner, body, handles) },
      (edit inner) => build_and_fail(edit inner, body, handles),
    )
    :repeat => recipe.repeat(2, (edit inner, _) => build_and_fail(edit inner, body, handles))
    :repeat_while =>
      recipe.repeat_while(always, (edit inner) => build_and_fail(edit inner, body, handles))
    :subroutine => {
      _ = recipe.subroutine(1, (edit inner, given) => {
        build_and_fail(edit inner, body, handles)
        given[0]
      })
    }
  }
}

fn build_and_fail(edit recipe: Recipe, body: [Statement], handles: Handles) {
  build(edit recipe, body, handles)
  _ = recipe.unknown("not at the top level")
}

fn fractions(numbers: [Int]) -> List<Fraction> { numbers.map(number => Fraction(number)) }

fn recipe_for(script: Script) -> Recipe {
  var recipe = Recipe.new()
  var handles = Handles {
    unknowns: recipe.unknowns(declared_names),
    figures: recipe.figures(fractions(row_figures)),
    entries: recipe.table(table_figures.map(row => fractions(row))),
    variables: List.filled_by(global_variables, _ => recipe.variable(0)),
  }

  for routine in script.routines {
    subroutine = recipe.subroutine(routine.parameters, (edit body, given) => {
      at_start = Handles { ..handles, locals: handles.locals + given, depth: given[0] }
      build(edit body, routine.body, at_start).amount(routine.returned)
    })

    handles.subroutines.push(subroutine)
  }

  build(edit recipe, script.main, handles)
  recipe
}

// The model only says when to give up.
fn run_on_machine(script: Script, model: Model) -> (List<Event>, Solution) {
  var machine = recipe_for(script).start(), events = List<Event>()
  loop {
    is_last = model.gave_up and events.size + 1 == model.events.size
    machine.run(if is_last { model.last_max_steps } else { script.max_steps }) catch stop {
      solution = machine.solution()
      reason = to_reason(stop.problem, solution.amounts.keys())
      events.push(Event { reason, spots: stop.places.map(place => (place.label, place.counters)) })
      if is_last or events.size > model.events.size { return (events, solution) }
      if reason is :needs(_, _) { machine.fix(solution.free[0], Fraction(2)) }
      continue
    }

    return (events, machine.solution())
  }
}

fn to_reason(problem: Problem, names: [Text]) -> Reason {
  match problem {
    :contradiction(mismatch) => :contradiction(to_ratio(mismatch))
    :out_of_bounds(_) | :impossible_bound(_) | :no_least(_) | :no_greatest(_) =>
      panic("no script has such a statement")
    :product_of_unknowns(a, b) => :needs(:factor, [to_vector(a, names), to_vector(b, names)])
    :division_by_unknown(divisor) => :needs(:divisor, [to_vector(divisor, names)])
    :branch_on_unknown(difference) => :needs(:test, [to_vector(difference, names)])
    :unknown_count(count) => :needs(:count, [to_vector(count, names)])
    :unknown_position(position) => :needs(:position, [to_vector(position, names)])
    :division_by_zero => :division_by_zero
    :bad_count(count) => :bad_count(to_ratio(count))
    :bad_position(position, size) => :bad_position(to_ratio(position), size)
    :out_of_steps => :out_of_steps
  }
}

fn to_ratio(fraction: Fraction) -> Ratio {
  Ratio { top: fraction.numerator(), bottom: fraction.denominator() }
}

fn to_vector(formula: Formula, names: [Text]) -> Vector {
  multiples = names.map(name => to_ratio(formula.multiples.get(name) else Fraction(0)))
  vector([to_ratio(formula.constant)] + multiples)
}

test "the machine agrees with a plain interpreter, and meets every accepted equation" (seed: u64) {
  set_time_limit(120s)
  script = random_script(seed)
  model = run_on_model(script)
  (events, solution) = run_on_machine(script, model)
  expect events == model.events
  expect solution.amounts.keys() == model.names

  amounts = model.names.map(name => to_vector(solution.amounts[name], model.names))
  var free = List<Text>()
  for at, name in model.names {
    expect amounts[at] == reduced(unknown(at), model.accepted)
    expect solution.weight(name).map(to_ratio) == settled(unknown(at), model.accepted)
    if model.is_free(at) { free.push(name) }
  }

  expect solution.free == free

  // This part only substitutes, so it doesn't depend on either side's elimination.
  for equation in model.accepted {
    var remainder = unit(0, equation.part(0))
    for at, amount in amounts {
      remainder = remainder.plus(amount.scaled(equation.part(at + 1)))
    }

    expect remainder == unit(0, ratio(0))
  }
}
