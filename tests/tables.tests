import unknowns { Fraction, Recipe, Stop }
import ./helpers { fractions }

test "a loop makes an equation from each column of a table" {
  var recipe = Recipe.new()
  weights = recipe.unknowns(["feldspar", "kaolin", "silica"])
  percent = recipe.table([fractions([18, 68]), fractions([38, 46]), fractions([0, 100])])
  wanted = recipe.figures(fractions([1480, 7640]))
  recipe.repeat(percent.columns, (edit per_oxide, oxide) => {
    supplied = per_oxide.variable(0)
    per_oxide.repeat(percent.rows, (edit per_powder, powder) => {
      per_powder.increase(supplied, weights.at(powder).times(percent.at(powder, oxide)))
    })

    per_oxide.equate(supplied, wanted.at(oxide))
  })

  expect recipe.solve().free == ["feldspar"]
  recipe.equate(weights.sum(), 100)
  expect "{recipe.solve()}" == "feldspar = 40\nkaolin = 20\nsilica = 40"
}

test "a position can be an expression, or an amount that has been solved" {
  var recipe = Recipe.new()
  cone = recipe.unknown("cone")
  flux = recipe.table([fractions([1, 2, 3]), fractions([4, 5, 6])])
  recipe.equate(cone, 8)
  recipe.equate(recipe.unknown("flux"), flux.at(flux.at(0, 0), cone.minus(6)))
  expect recipe.solve().weight("flux") == Fraction(6)
}

test "a position that's unknown is reported" {
  var recipe = Recipe.new()
  recipe.equate(recipe.figures(fractions([1, 1])).at(recipe.unknown("choice")), 1)
  expect recipe.solve() fails Stop { problem: :unknown_position(position), .. }
    and "{position}" == "choice"
}

test "a position that's outside its row never reads a neighbor" {
  var recipe = Recipe.new()
  row = recipe.figures(fractions([1, 1]))
  grid = recipe.table([fractions([1, 1, 1]), fractions([1, 1, 1])])
  empty = recipe.table([])
  recipe.equate(
    each(
      row.at(-1),
      row.at(2),
      row.at(Fraction(1, 2)),
      grid.at(0, 3),
      grid.at(2, 0),
      empty.at(0, 0),
    ),
    1,
  )
  expect recipe.solve() fails Stop { problem: :bad_position(_, _), .. }
}

test "an uneven table or a repeated name is refused, and adds nothing" {
  var recipe = Recipe.new()
  expect recipe.table([fractions([1, 2]), fractions([3])]) fails :uneven_row(1)
  expect recipe.unknowns(["ash", "clay", "ash"]) fails :duplicate_name("ash")
  expect recipe.solve().amounts.is_empty()
}

test "a row or a table that was added to a copy is refused by the original" {
  var recipe = Recipe.new()
  for _ in 0..each(0, 1) { _ = recipe.figures(fractions([1])) }
  var with_row = copy recipe, with_table = copy recipe
  entry = each(with_row.figures(fractions([1])).at(0), with_table.table([fractions([1])]).at(0, 0))
  expect recipe.equate(entry, 1) fails :out_of_scope
}
