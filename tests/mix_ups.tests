import unknowns { Amount, Fraction, Mistake, Recipe, Row, Subroutine, Table, Variable }
import ./random/scripts { Construct }

test "an amount from another recipe is refused, and settles nothing" {
  var a = Recipe.new(), b = Recipe.new()
  ash = a.unknown("ash")
  _ = b.unknown("clay")
  expect b.equate(ash, 5) fails :out_of_scope
  expect "{b.solve()}" == "clay is free"
}

data Handles { amount: Amount, variable: Variable, row: Row, grid: Table, subroutine: Subroutine }

fn add_handles(edit recipe: Recipe) -> Handles {
  Handles {
    amount: recipe.unknown("ash"),
    variable: recipe.variable(1),
    row: recipe.figures([Fraction(1)]),
    grid: recipe.table([[Fraction(1)]]),
    subroutine: recipe.subroutine(0, (edit _, _) => Amount.of(1)),
  }
}

type Use = amount | read | set | increase | row | grid | call | condition | count | result

fn Handles.use_in(self, edit recipe: Recipe, use: Use) {
  match use {
    :amount => recipe.equate(@amount, 1)
    :read => recipe.equate(@variable, 1)
    :set => recipe.set(@variable, 1)
    :increase => recipe.increase(@variable, 1)
    :row => recipe.equate(@row.sum(), 1)
    :grid => recipe.equate(@grid.at(0, 0), 1)
    :call => { recipe.call(@subroutine, []) }
    :condition => recipe.when(@variable.value().is_above(0), (edit _) => {})
    :count => recipe.repeat(@variable, (edit _, _) => {})
    :result => { _ = recipe.subroutine(0, (edit _, _) => @amount) }
  }
}

test "a later copy takes every kind of handle" {
  var original = Recipe.new()
  handles = add_handles(edit original)
  var later = copy original
  _ = later.unknown("clay")
  handles.use_in(edit later, each(Use.all))
  expect later.solve() succeeds
}

// Each is a call that can be made in two ways, which differ as little as they can.
type Difference =
  | name
  | stem
  | label
  | whole_figure
  | fraction_figure
  | table_shape
  | operator
  | action
  | comparison
  | parameters
  | failed_body

fn add_one_way(edit recipe: Recipe, difference: Difference, way: Size) {
  one = Amount.of(1)
  word = ["borax", "clay"][way]
  match difference {
    :name => { _ = recipe.unknown(word) }
    :stem => { _ = recipe.fresh_unknown(word) }
    :label => recipe.label(word)
    :whole_figure => { _ = recipe.figures([Fraction(way)]) }
    :fraction_figure => { _ = recipe.figures([Fraction(1, 2 + way)]) }
    :table_shape => {
      _ = recipe.table(List.filled(1 + way, List.filled(2 - way, Fraction(1))))
    }
    :operator => recipe.equate([one.times(1), one.over(1)][way], 1)
    :action => {
      total = recipe.variable(1)
      if way == 0 { recipe.set(total, 1) } else { recipe.increase(total, 1) }
    }
    :comparison => recipe.when([one.is_below(1), one.is_at_most(1)][way], (edit _) => {})
    :parameters => { _ = recipe.subroutine(way, (edit _, _) => one) }
    :failed_body => recipe.when(one.is_above(0), (edit body) => {
      if way == 0 { _ = body.unknown("talc") }
    }) catch _ {}
  }
}

test "two copies that have come to differ in any way refuse each other's new handles" {
  var a = Recipe.new()
  _ = a.unknown("shared")
  var b = copy a
  difference = each(Difference.all)
  add_one_way(edit a, difference, 0)
  add_one_way(edit b, difference, 1)
  from_a = add_handles(edit a)
  _ = add_handles(edit b)
  before = b.solve()
  expect from_a.use_in(edit b, each(Use.all)) fails :out_of_scope
  expect b.solve() == before
}

test "a body that goes back to a copy from before its loop is told so" {
  var recipe = Recipe.new()
  ash = recipe.unknown("ash")
  saved = copy recipe
  expect recipe.repeat(1, (edit pass, _) => {
    pass.equate(ash, 5)
    pass = copy saved
  }) fails :out_of_scope

  expect "{recipe.solve()}" == "ash is free"
}

// Adds a construct that runs its body once.
fn add_construct(edit recipe: Recipe, construct: Construct, body: fn(edit Recipe) fails Mistake) {
  match construct {
    :when => recipe.when(Amount.of(1).is_above(0), body)
    :otherwise => recipe.when_else(Amount.of(1).is_below(0), (edit _) => {}, body)
    :repeat => recipe.repeat(1, (edit pass, _) => body(edit pass))
    :repeat_while => {
      passes = recipe.variable(0)
      recipe.repeat_while(passes.value().is_below(1), (edit pass) => {
        pass.increase(passes, 1)
        body(edit pass)
      })
    }
    :subroutine => {
      subroutine = recipe.subroutine(0, (edit inner, _) => {
        body(edit inner)
        Amount.of(0)
      })

      recipe.call(subroutine, [])
    }
  }
}

test "a body can go back to a copy that it made itself" {
  var recipe = Recipe.new()
  ash = recipe.unknown("ash")
  add_construct(edit recipe, each(Construct.all), (edit body) => {
    saved = copy body
    body.equate(ash, 5)
    body = saved
    body.equate(ash, 7)
  })

  expect "{recipe.solve()}" == "ash = 7"
}

fn go_back_from_inside(edit recipe: Recipe, construct: Construct) {
  saved = copy recipe
  also_fails = each(false, true)
  expect add_construct(edit recipe, construct, (edit body) => {
    body = copy saved
    if also_fails { fail Mistake.uneven_row(0) }
  }) fails mistake and mistake == if also_fails { Mistake.uneven_row(0) } else { :out_of_scope }
}

test "a copy from around a body is refused, and left as it was to carry on with" {
  var recipe = Recipe.new()
  ash = recipe.unknown("ash")
  inner = each(Construct.all)
  go_back_from_inside(edit recipe, inner)
  expect "{recipe.solve(max_steps: 0)}" == "ash is free"

  add_construct(edit recipe, each(Construct.all), (edit outer) => {
    if inner != :subroutine { go_back_from_inside(edit outer, inner) }  // Those don't nest.
    outer.equate(ash, 7)
  })

  expect "{recipe.solve(max_steps: 1)}" == "ash = 7"
}

test "a body that puts in a copy from a block that has ended, or a new recipe, is refused" {
  var recipe = Recipe.new(), saved = Recipe.new()
  if each(true, false) {
    add_construct(edit recipe, each(Construct.all), (edit body) => { saved = copy body })
  }

  expect add_construct(edit recipe, each(Construct.all), (edit body) => {
    body = copy saved
  }) fails :out_of_scope
}
