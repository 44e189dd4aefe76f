import unknowns { Amount, Fraction, Recipe, Stop }

test "weights come out as exact fractions" {
  var recipe = Recipe.new()
  feldspar = recipe.unknown("feldspar")
  silica = recipe.unknown("silica")
  recipe.equate(feldspar.plus(silica), 100)
  recipe.equate(feldspar.times(Fraction.parse("0.685")).plus(silica), 80)
  solution = recipe.solve()
  expect solution.weight("feldspar") == Fraction(4000, 63)
  expect solution.weight("silica") == Fraction(2300, 63)
  expect solution.free.is_empty()
}

test "the amounts that are left free are named, even one that no equation mentions" {
  var recipe = Recipe.new()
  ash = recipe.unknown("ash")
  clay = recipe.unknown("clay")
  _ = recipe.unknown("rutile")
  recipe.equate(ash.over(2), Amount.of(50).minus(clay))
  expect "{recipe.solve()}" == "ash is free\nclay = 50 - 1/2 * ash\nrutile is free"
}

test "a redundant equation is accepted, and a contradiction gives left minus right" {
  var recipe = Recipe.new()
  batch = recipe.unknown("ash").plus(recipe.unknown("clay"))
  recipe.equate(batch, 100)
  before = recipe.solve()
  recipe.equate(batch.over(4), 25)
  expect recipe.solve() == before

  recipe.equate(batch.over(3), 34)
  var machine = recipe.start()
  expect machine.run() fails Stop { problem: :contradiction(mismatch), .. }
    and mismatch == Fraction(-2, 3)
  expect machine.solution() == before
}

test "a mismatch that's far too small for a float is still a contradiction" {
  var recipe = Recipe.new()
  ash = recipe.unknown("ash")
  recipe.equate(ash.times(3), 1)
  recipe.equate(ash, Fraction.parse("0.{"3".repeat(40)}"))
  expect recipe.solve() fails Stop { problem: :contradiction(mismatch), .. }
    and "{mismatch}" == "1/3{"0".repeat(40)}"
}

test "two amounts can be multiplied only once one of them is known" {
  var recipe = Recipe.new()
  batch = recipe.unknown("batch")
  share = recipe.unknown("share")
  var too_early = copy recipe
  too_early.equate(batch.times(share), 20)
  expect too_early.solve() fails Stop { problem: :product_of_unknowns(a, b), .. }
    and "{a}, {b}" == "batch, share"

  recipe.equate(batch, 500)
  recipe.equate(batch.times(share), 20)
  expect recipe.solve().weight("share") == Fraction(1, 25)
}

test "unknowns that cancel leave a known number" {
  var recipe = Recipe.new()
  ash = recipe.unknown("ash")
  recipe.equate(ash.times(ash.plus(2).minus(ash)).plus(ash.times(0).times(ash)), 9)
  expect recipe.solve().weight("ash") == Fraction(9, 2)
}

test "a divisor has to be known, and not zero" {
  var by_unknown = Recipe.new()
  ash = by_unknown.unknown("ash")
  var by_zero = copy by_unknown
  by_unknown.equate(ash.over(ash), 1)  // The ash may turn out to be 0.
  by_zero.equate(ash.over(0), 1)
  expect by_unknown.solve() fails Stop { problem: :division_by_unknown(_), .. }
  expect by_zero.solve() fails Stop { problem: :division_by_zero, .. }
}

test "two unknowns can't share a name" {
  var recipe = Recipe.new()
  _ = recipe.unknown("ash")
  expect recipe.unknown("ash") fails :duplicate_name("ash")
}
