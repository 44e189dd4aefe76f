import unknowns { Amount, Fraction, Place, Recipe, Stop }

test "nested loops add up multiples of an unknown" {
  var recipe = Recipe.new()
  step = recipe.unknown("step")
  total = recipe.variable(0)
  recipe.repeat(5, (edit outer, row) => {
    outer.repeat(row, (edit inner, column) => inner.increase(total, step.times(column)))
  })

  recipe.equate(total, 25)  // The rows add 0, 0, 1, 3 and 6 steps.
  expect recipe.solve().weight("step") == Fraction(5, 2)
}

test "a loop's count is worked out once" {
  var recipe = Recipe.new()
  count = recipe.variable(3)
  recipe.repeat(count, (edit pass, _) => pass.increase(count, 1))
  recipe.equate(recipe.unknown("count"), count)
  expect recipe.solve().weight("count") == Fraction(6)
}

test "a count that's unknown, fractional or negative is reported" {
  var recipe = Recipe.new()
  tiles = recipe.unknown("tiles")
  var too_early = copy recipe
  too_early.repeat(tiles, (edit _, _) => {})
  expect too_early.solve() fails Stop { problem: :unknown_count(_), .. }

  count = each(Fraction(5, 2), Fraction(-1))
  recipe.equate(tiles, count)
  recipe.repeat(tiles, (edit _, _) => {})
  expect recipe.solve() fails Stop { problem: :bad_count(reported), .. } and reported == count
}

test "a batch is halved until it fits the bucket" {
  (grams, halved) = each((1000, Fraction(125, 2)), (100, Fraction(100)))
  var recipe = Recipe.new()
  size = recipe.variable(grams)
  recipe.repeat_while(
    size.value().is_above(100),
    (edit pass) => pass.set(size, size.value().over(2)),
  )
  recipe.equate(recipe.unknown("batch"), size)
  expect recipe.solve().weight("batch") == halved
}

test "each fresh unknown is named from its own stem, and counted with others of that stem" {
  var recipe = Recipe.new()
  recipe.repeat(2, (edit pass, tile) => {
    pass.equate(pass.fresh_unknown("ash"), tile)
    pass.equate(pass.fresh_unknown("clay"), tile.plus(10))
  })

  _ = recipe.fresh_unknown("ash")
  expect "{recipe.solve()}" == "ash#1 = 0\nclay#1 = 10\nash#2 = 1\nclay#2 = 11\nash#3 is free"
}

test "a call in a loop's condition is made once, so the body has to make it again" {
  var once = Recipe.new()
  (a, v) = (once.unknown("a"), once.variable(0))
  twice = once.subroutine(1, (edit _, given) => given[0].times(2))
  var again = copy once

  once.repeat_while(once.call(twice, [v.value()]).is_below(10), (edit pass) => pass.increase(v, 1))
  once.equate(a, v)
  expect once.solve(max_steps: 1000) fails Stop { problem: :out_of_steps, .. }

  d = again.variable(again.call(twice, [v.value()]))
  again.repeat_while(d.value().is_below(10), (edit pass) => {
    pass.increase(v, 1)
    pass.set(d, pass.call(twice, [v.value()]))
  })

  again.equate(a, v)
  expect "{again.solve(max_steps: 1000)}" == "a = 5"
}

test "a count has to fit an Int, and a loop that's out of steps says where its pass ended" {
  var too_long = Recipe.new()
  too_long.label("tiles")
  var longest = copy too_long, endless = copy too_long
  too_long.repeat(Amount.of(Int.max_value()).plus(1), (edit pass, _) => pass.label("glaze"))
  longest.repeat(Int.max_value(), (edit pass, _) => pass.label("glaze"))
  endless.repeat_while(Amount.of(0).is_below(1), (edit pass) => pass.label("glaze"))

  expect too_long.solve() fails stop and "{stop}" == "tiles: can't repeat 9223372036854775808 times"
  for (recipe, label) in [(longest, "tiles"), (endless, "glaze")] {
    expect recipe.solve(max_steps: 1) fails Stop { problem: :out_of_steps, places }
      and places == [Place { label, counters: [] }]
  }
}
