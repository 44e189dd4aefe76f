import /tests/helpers { outcome }

test "an amount that's used twice in each step doesn't double the program" {
  var recipe = Recipe.new()
  var ordered = recipe.unknown("clay")
  for _ in 0..12 { ordered = ordered.plus(ordered.times(Fraction(2, 100))) }
  recipe.equate(ordered, 100)
  expect recipe.solve().weight("clay")?.to_fixed(3) == "78.849"
  expect recipe.program.ops.size < 100
}

// A call that makes an amount from any of the earlier ones, which are counted back from the newest.
data Making { way: Way, left: Back, right: Back }

type Way = plus | minus | times | over | item | entry
type Back = Int where 0 <= it < 4
type Makings = List<Making> where it.size <= 14

// Equates an unknown with a weighted total of the amounts that are made. If each one is put in a
// variable, then no expression is ever used twice.
fn recipe_of(makings: [Making], uses_variables: Bool) -> Recipe {
  var recipe = Recipe.new()
  row = recipe.figures([Fraction(1), Fraction(2), Fraction(0)])
  grid = recipe.table(List.filled_by(3, at => [Fraction(at), Fraction(2), Fraction(1)]))
  var made: List<Amount> = [recipe.unknown("ash"), Amount.of(0), Amount.of(2), Amount.of(1)]
  for making in makings {
    (left, right) = (made[made.size - 1 - making.left], made[made.size - 1 - making.right])
    next = match making.way {
      :plus => left.plus(right)
      :minus => left.minus(right)
      :times => left.times(right)
      :over => left.over(right)
      :item => row.at(left)
      :entry => grid.at(left, right)
    }

    made.push(if uses_variables { recipe.variable(next).value() } else { next })
  }

  var total = Amount.of(0)
  for part in made { total = total.times(10).plus(part) }
  recipe.equate(total, recipe.unknown("total"))
  recipe
}

test "a program grows by a few ops for each call, however amounts are reused" (makings: Makings) {
  bare = recipe_of([], uses_variables: false).program
  program = recipe_of(makings, uses_variables: false).program
  expect program.ops.size <= bare.ops.size + 16 * makings.size
  expect program.globals.size <= bare.globals.size + 3 * makings.size
}

test "reusing an amount gives the same answer or stop as keeping it in a variable" (
  makings: Makings,
) {
  expect outcome(recipe_of(makings, uses_variables: false))
    == outcome(recipe_of(makings, uses_variables: true))
}
