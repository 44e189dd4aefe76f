test "an amount that's used twice in each step doesn't double the program" {
  var recipe = Recipe.new()
  var ordered = recipe.unknown("clay")
  for _ in 0..12 { ordered = ordered.plus(ordered.times(Fraction(2, 100))) }
  recipe.equate(ordered, 100)
  expect recipe.solve().weight("clay")?.to_fixed(3) == "78.849"
  expect recipe.program.ops.size < 100
}
