import unknowns { Amount, Fraction, Recipe, Row, Subroutine, Table, Variable }

test "an amount from another recipe is refused, and settles nothing" {
  var a = Recipe.new(), b = Recipe.new()
  ash = a.unknown("ash")
  _ = b.unknown("clay")
  expect b.equate(ash, 5) fails :out_of_scope
  expect "{b.solve()}" == "clay is free"
}

data Handles { amount: Amount, variable: Variable, row: Row, grid: Table, subroutine: Subroutine }

fn add_handles(edit recipe: Recipe) -> Handles {
  Handles {
    amount: recipe.unknown("ash"),
    variable: recipe.variable(1),
    row: recipe.figures([Fraction(1)]),
    grid: recipe.table([[Fraction(1)]]),
    subroutine: recipe.subroutine(0, (edit _, _) => Amount.of(1)),
  }
}

type Use = amount | read | set | increase | row | grid | call | condition | count | result

fn Handles.use_in(self, edit recipe: Recipe, use: Use) {
  match use {
    :amount => recipe.equate(@amount, 1)
    :read => recipe.equate(@variable, 1)
    :set => recipe.set(@variable, 1)
    :increase => recipe.increase(@variable, 1)
    :row => recipe.equate(@row.sum(), 1)
    :grid => recipe.equate(@grid.at(0, 0), 1)
    :call => { recipe.call(@subroutine, []) }
    :condition => recipe.when(@variable.value().is_above(0), (edit _) => {})
    :count => recipe.repeat(@variable, (edit _, _) => {})
    :result => { _ = recipe.subroutine(0, (edit _, _) => @amount) }
  }
}

test "a later copy takes every kind of handle" {
  var original = Recipe.new()
  handles = add_handles(edit original)
  var later = copy original
  _ = later.unknown("clay")
  handles.use_in(edit later, each(Use.all))
  expect later.solve() succeeds
}

// Each is a call that can be made in two ways, which differ as little as they can.
type Difference =
  | name
  | stem
  | label
  | whole_figure
  | fraction_figure
  | table_shape
  | operator
  | action
  | comparison
  | parameters
  | failed_body

fn add_one_way(edit recipe: Recipe, difference: Difference, way: Size) {
  one = Amount.of(1)
  word = ["borax", "clay"][way]
  match difference {
    :name => { _ = recipe.unknown(word) }
    :stem => { _ = recipe.fresh_unknown(word) }
    :label => recipe.label(word)
    :whole_figure => { _ = recipe.figures([Fraction(way)]) }
    :fraction_figure => { _ = recipe.figures([Fraction(1, 2 + way)]) }
    :table_shape => {
      _ = recipe.table(List.filled(1 + way, List.filled(2 - way, Fraction(1))))
    }
    :operator => recipe.equate([one.times(1), one.over(1)][way], 1)
    :action => {
      total = recipe.variable(1)
      if way == 0 { recipe.set(total, 1) } else { recipe.increase(total, 1) }
    }
    :comparison => recipe.when([one.is_below(1), one.is_at_most(1)][way], (edit _) => {})
    :parameters => { _ = recipe.subroutine(way, (edit _, _) => one) }
    :failed_body => recipe.when(one.is_above(0), (edit body) => {
      if way == 0 { _ = body.unknown("talc") }
    }) catch _ {}
  }
}

test "two copies that have come to differ in any way refuse each other's new handles" {
  var a = Recipe.new()
  _ = a.unknown("shared")
  var b = copy a
  difference = each(Difference.all)
  add_one_way(edit a, difference, 0)
  add_one_way(edit b, difference, 1)
  from_a = add_handles(edit a)
  _ = add_handles(edit b)
  before = b.solve()
  expect from_a.use_in(edit b, each(Use.all)) fails :out_of_scope
  expect b.solve() == before
}

test "a body that goes back to a copy from before its loop is told so" {
  var recipe = Recipe.new()
  ash = recipe.unknown("ash")
  saved = copy recipe
  expect recipe.repeat(1, (edit pass, _) => {
    pass.equate(ash, 5)
    pass = copy saved
  }) fails :out_of_scope

  expect "{recipe.solve()}" == "ash is free"
}
