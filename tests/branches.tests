import unknowns { Amount, Fraction, Recipe, Stop }

test "each comparison takes the right branch" {
  number = each(-1, 0, 1)
  amount = Amount.of(number).over(3)
  (condition, holds) = each(
    (amount.is_below(0), number < 0),
    (amount.is_at_most(0), number <= 0),
    (amount.is_exactly(0), number == 0),
    (amount.differs_from(0), number != 0),
    (amount.is_at_least(0), number >= 0),
    (amount.is_above(0), number > 0),
  )

  var recipe = Recipe.new()
  ash = recipe.unknown("ash")
  clay = recipe.unknown("clay")
  recipe.when(condition, (edit yes) => yes.equate(ash, 1))
  recipe.when_else(condition, (edit yes) => yes.equate(clay, 2), (edit no) => no.equate(clay, 3))
  expect "{recipe.solve()}" == if holds { "ash = 1\nclay = 2" } else { "ash is free\nclay = 3" }
}

test "a branch on an unknown is reported, and neither side runs" {
  var recipe = Recipe.new()
  ash = recipe.unknown("ash")
  recipe.when_else(
    ash.is_above(10),
    (edit yes) => yes.equate(ash, 11),
    (edit no) => no.equate(ash, 9),
  )
  var machine = recipe.start()
  expect machine.run() fails Stop { problem: :branch_on_unknown(difference), .. }
    and "{difference}" == "-10 + ash"
  expect machine.solution().free == ["ash"]
}

test "two unknowns can be compared if their difference is known" {
  var recipe = Recipe.new()
  ash = recipe.unknown("ash")
  clay = recipe.unknown("clay")
  recipe.equate(clay, ash.plus(5))
  recipe.when(clay.is_above(ash), (edit yes) => yes.equate(ash, 1))
  expect recipe.solve().weight("clay") == Fraction(6)
}

test "a variable can't be used after its block, which may never have run" {
  var recipe = Recipe.new(), escaped = Amount.of(0)
  recipe.when(Amount.of(1).is_below(0), (edit yes) => { escaped = yes.variable(5).value() })
  expect recipe.equate(escaped, 5) fails :out_of_scope
}

test "a branch whose body fails to build is left out whole" {
  var recipe = Recipe.new()
  ash = recipe.unknown("ash")
  expect recipe.when_else(
    ash.is_above(0),
    (edit yes) => yes.equate(ash, 1),
    (edit no) => { _ = no.unknown("clay") },
  ) fails :not_at_top_level
  recipe.equate(ash, 2)
  expect "{recipe.solve()}" == "ash = 2"
}
