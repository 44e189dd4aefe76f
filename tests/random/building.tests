// Builds the real recipe that a script describes.

import unknowns { Amount, Condition, Fraction, Recipe, Row, Subroutine, Table, Variable }
import ../helpers { fractions }
import ./scripts {
  Construct, Expression, Script, Statement, Test, counted_back, declared_names, global_variables,
  row_figures, stems, table_figures,
}

// What a script's statements refer to in the real recipe, at one point in it.
data Handles {
  unknowns: Row,
  figures: Row,
  entries: Table,
  variables: List<Variable>,
  locals: List<Amount> = [Amount.of(1)],
  counter: Amount = Amount.of(1),
  depth: Amount = Amount.of(2),
  subroutines: List<Subroutine> = [],
}

fn Handles.variable(self, count: Size) -> Variable {
  @variables[counted_back(count, @variables.size)]
}

fn Handles.amount(self, expression: Expression) -> Amount {
  match expression {
    :number(top, bottom) => Amount.of(Fraction(top, bottom))
    :unknown(at) => @unknowns.at(@amount(at))
    :figure(at) => @figures.at(@amount(at))
    :entry(row, column) => @entries.at(@amount(row), @amount(column))
    :variable(count) => @variable(count).value()
    :local(count) => @locals[counted_back(count, @locals.size)]
    :counter => @counter
    :depth => @depth
    :binary(:plus, a, b) => @amount(a).plus(@amount(b))
    :binary(:minus, a, b) => @amount(a).minus(@amount(b))
    :binary(:times, a, b) => @amount(a).times(@amount(b))
    :binary(:over, a, b) => @amount(a).over(@amount(b))
  }
}

fn Handles.condition(self, test: Test) -> Condition {
  (left, right) = (@amount(test.left), @amount(test.right))
  match test.relation {
    :below => left.is_below(right)
    :at_most => left.is_at_most(right)
    :exactly => left.is_exactly(right)
    :differs => left.differs_from(right)
    :at_least => left.is_at_least(right)
    :above => left.is_above(right)
  }
}

// Returns the handles as they are at the end of the block.
fn build(edit recipe: Recipe, block: [Statement], take handles: Handles) -> ignorable Handles {
  for statement in block {
    match statement {
      :equate(a, b) => recipe.equate(handles.amount(a), handles.amount(b))
      :bound(a, :least, b) => recipe.at_least(handles.amount(a), handles.amount(b))
      :bound(a, :most, b) => recipe.at_most(handles.amount(a), handles.amount(b))
      :extreme(:least, value) => recipe.minimize(handles.amount(value))
      :extreme(:most, value) => recipe.maximize(handles.amount(value))
      :fresh_unknown(stem) => handles.locals.push(recipe.fresh_unknown(stems[stem]))
      :variable(initial) => handles.variables.push(recipe.variable(handles.amount(initial)))
      :set(count, value) => recipe.set(handles.variable(count), handles.amount(value))
      :increase(count, extra) => recipe.increase(handles.variable(count), handles.amount(extra))
      :when(test, body) =>
        recipe.when(handles.condition(test), (edit inner) => { build(edit inner, body, handles) })
      :when_else(test, yes, no) => recipe.when_else(
        handles.condition(test),
        (edit inner) => { build(edit inner, yes, handles) },
        (edit inner) => { build(edit inner, no, handles) },
      )
      :repeat(count, body) => recipe.repeat(handles.amount(count), (edit inner, counter) => {
        build(edit inner, body, Handles { ..handles, counter, locals: handles.locals + [counter] })
      })
      :repeat_while(test, body) => recipe.repeat_while(handles.condition(test), (edit inner) => {
        build(edit inner, body, handles)
      })
      :call(callee, arguments) => {
        amounts = arguments.map(argument => handles.amount(argument))
        result = match handles.subroutines.get(callee) {
          some(subroutine) => recipe.call(subroutine, amounts)
          none => recipe.recurse(amounts)
        }

        handles.locals.push(result)
      }
      :label(label) => recipe.label(label)
      :abandoned(construct, body) => abandon(edit recipe, construct, body, handles) catch _ {}
    }
  }

  handles
}

fn abandon(edit recipe: Recipe, construct: Construct, body: [Statement], handles: Handles) {
  always = Amount.of(0).is_below(1)
  match construct {
    :when => recipe.when(always, (edit inner) => build_and_fail(edit inner, body, handles))
    :otherwise => recipe.when_else(
      always,
      (edit inner) => { build(edit inner, body, handles) },
      (edit inner) => build_and_fail(edit inner, body, handles),
    )
    :repeat => recipe.repeat(2, (edit inner, _) => build_and_fail(edit inner, body, handles))
    :repeat_while =>
      recipe.repeat_while(always, (edit inner) => build_and_fail(edit inner, body, handles))
    :subroutine => {
      _ = recipe.subroutine(1, (edit inner, given) => {
        build_and_fail(edit inner, body, handles)
        given[0]
      })
    }
  }
}

fn build_and_fail(edit recipe: Recipe, body: [Statement], handles: Handles) {
  build(edit recipe, body, handles)
  _ = recipe.unknown("not at the top level")
}

pub fn recipe_for(script: Script) -> Recipe {
  var recipe = Recipe.new()
  var handles = Handles {
    unknowns: recipe.unknowns(declared_names),
    figures: recipe.figures(fractions(row_figures)),
    entries: recipe.table(table_figures.map(row => fractions(row))),
    variables: List.filled_by(global_variables, _ => recipe.variable(0)),
  }

  for routine in script.routines {
    subroutine = recipe.subroutine(routine.parameters, (edit body, given) => {
      at_start = Handles { ..handles, locals: handles.locals + given, depth: given[0] }
      build(edit body, routine.body, at_start).amount(routine.returned)
    })

    handles.subroutines.push(subroutine)
  }

  build(edit recipe, script.main, handles)
  recipe
}
