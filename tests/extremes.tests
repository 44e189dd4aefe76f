import unknowns { Fraction, Recipe, Stop }
import ./mixes { Mix, silica_between, silica_between_printed }

test "the cheapest mix is settled" {
  var Mix { recipe, feldspar, flint } = silica_between()
  recipe.minimize(feldspar.times(3).plus(flint.times(2)))
  expect "{recipe.solve()}" == "feldspar = 4000/63\nflint = 2300/63"
}

test "a tie stays open for a later choice" {
  var Mix { recipe, feldspar, flint } = silica_between()
  recipe.minimize(feldspar.times(2).plus(flint.times(2)))
  expect "{recipe.solve()}" == silica_between_printed
  recipe.maximize(feldspar)
  expect "{recipe.solve()}" == "feldspar = 4400/63\nflint = 1900/63"
}

test "a tie between some of the powders settles the others" {
  var recipe = Recipe.new()
  powders = recipe.unknowns(["ash", "borax", "clay"])
  recipe.repeat(3, (edit pass, at) => pass.at_least(powders.at(at), 0))
  recipe.equate(powders.sum(), 10)
  recipe.minimize(powders.sum().plus(powders.at(1)))
  expect "{recipe.solve()}" == "ash is free, from 0 to 10\nborax = 0\nclay = 10 - ash, from 0 to 10"
}

test "a least counts as an equation, so no bound is in the way of undoing it" {
  var Mix { recipe, feldspar, .. } = silica_between()
  recipe.minimize(feldspar)
  recipe.equate(feldspar, each(60, 65))
  expect recipe.solve() fails Stop { problem: :contradiction(_), .. }
}

test "with no limit the run stops, and tries again on resuming" {
  var recipe = Recipe.new()
  x = recipe.unknown("x")
  recipe.at_least(x, 0)
  recipe.maximize(x)
  var machine = recipe.start()
  for _ in 0..2 {
    expect machine.run() fails stop and "{stop}" == "there's no limit to how large (x) can be"
    expect "{machine.solution()}" == "x is free, at least 0"
  }

  machine.fix("x", Fraction(5))
  machine.run()
  expect "{machine.solution()}" == "x = 5"
}

test "without bounds, only a known amount has a least" {
  var recipe = Recipe.new()
  x = recipe.unknown("x")
  recipe.minimize(x.minus(x))
  recipe.label("cost")
  recipe.minimize(x.times(2).plus(1))
  expect recipe.solve() fails stop
    and "{stop}" == "cost: there's no limit to how small (1 + 2 * x) can be"
}
