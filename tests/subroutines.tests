import unknowns { Amount, Fraction, Recipe }

test "a subroutine takes unknowns, equates them, and returns one" {
  var recipe = Recipe.new()
  ash = recipe.unknown("ash")
  clay = recipe.unknown("clay")
  silica = recipe.unknown("silica")
  in_ratio = recipe.subroutine(3, (edit body, given) => {
    body.equate(given[0], given[1].times(given[2]))
    given[0].plus(given[1])
  })

  ash_and_clay = recipe.call(in_ratio, [ash, clay, Amount.of(2)])
  recipe.call(in_ratio, [silica, ash.plus(clay.times(1)), Amount.of(3)])
  recipe.equate(ash_and_clay.plus(silica), 120)
  expect "{recipe.solve()}" == "ash = 20\nclay = 10\nsilica = 90"
}

test "an equation in one call fills in the variables of its callers" {
  var recipe = Recipe.new()
  settle = recipe.subroutine(1, (edit body, given) => {
    body.equate(given[0], 4)
    given[0]
  })

  square = recipe.subroutine(1, (edit body, given) => {
    kept = body.variable(given[0].plus(1))
    body.call(settle, [given[0]])
    kept.value().times(kept)
  })

  recipe.equate(recipe.call(square, [recipe.unknown("ash")]), recipe.unknown("clay"))
  expect "{recipe.solve()}" == "ash = 4\nclay = 25"
}

test "each recursive call has its own variables and loop counters" {
  var recipe = Recipe.new()
  power_of_two = recipe.subroutine(1, (edit body, given) => {
    total = body.variable(1)
    body.repeat(given[0], (edit pass, lower) => pass.increase(total, pass.recurse([lower])))
    total.value()
  })

  recipe.equate(recipe.unknown("batch"), recipe.call(power_of_two, [Amount.of(9)]))
  expect recipe.solve().weight("batch") == Fraction(512)
}

test "recursion isn't limited by the native stack" {
  var recipe = Recipe.new()
  calls = recipe.variable(0)
  descend = recipe.subroutine(0, (edit body, _) => {
    body.increase(calls, 1)
    body.when(calls.value().is_below(200_000), (edit deeper) => { deeper.recurse([]) })
    calls.value()
  })

  recipe.equate(recipe.unknown("depth"), recipe.call(descend, []))
  expect recipe.solve().weight("depth") == Fraction(200_000)
}

test "a subroutine's misuse is refused as the recipe is built" {
  var recipe = Recipe.new(), escaped = Amount.of(0)
  same = recipe.subroutine(1, (edit body, given) => {
    expect body.subroutine(0, (edit _, _) => given[0]) fails :not_at_top_level
    escaped = given[0]
    given[0]
  })

  expect recipe.call(same, []) fails :wrong_argument_count(1)
  expect recipe.call(same, [escaped]) fails :out_of_scope
  expect recipe.recurse([]) fails :not_in_subroutine
  expect recipe.solve() succeeds
}

test "each call makes its own fresh unknown, under a name that isn't taken" {
  var recipe = Recipe.new()
  ash = recipe.unknown("ash")
  frit = recipe.unknown("part#2")
  three_parts = recipe.subroutine(0, (edit body, _) => body.fresh_unknown("part").times(3))
  recipe.equate(ash, recipe.call(three_parts, []))
  recipe.equate(frit, recipe.call(three_parts, []))
  recipe.equate(frit, 12)
  expect "{recipe.solve()}" == "ash is free\npart#2 = 12\npart#1 = 1/3 * ash\npart#3 = 4"
}
