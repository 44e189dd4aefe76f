import unknowns { Fraction, Recipe }

test "a variable that holds an unknown is filled in when that's solved" {
  var recipe = Recipe.new()
  ash = recipe.unknown("ash")
  clay = recipe.unknown("clay")
  double = recipe.variable(ash)
  recipe.increase(double, double)
  recipe.equate(ash, 5)
  recipe.equate(double.value().times(clay), 70)
  expect recipe.solve().weight("clay") == Fraction(7)
}

test "setting a variable affects neither its copies nor the unknown that it held" {
  var recipe = Recipe.new()
  ash = recipe.unknown("ash")
  clay = recipe.unknown("clay")
  current = recipe.variable(ash)
  earlier = recipe.variable(current)
  recipe.set(current, clay.plus(1))
  recipe.equate(earlier, 3)
  recipe.equate(current, 10)
  expect "{recipe.solve()}" == "ash = 3\nclay = 9"
}
