import unknowns { Fraction, Range, Recipe, Stop }
import ./mixes { silica_between, silica_between_printed }

test "a range is printed, and given as a value" {
  solution = silica_between().recipe.solve()
  expect "{solution}" == silica_between_printed
  expect solution.range("flint")
    == Range { lowest: Fraction(1900, 63), highest: Fraction(2300, 63) }
}

test "an amount can be fixed at either end of its range, and not a hair beyond" {
  var machine = silica_between().recipe.start()
  machine.run()
  (end, outward) = each((Fraction(1900, 63), -1), (Fraction(2300, 63), 1))
  hair = Fraction(outward, Int.max_value())
  expect machine.fix("flint", end.plus(hair)) fails :out_of_bounds(conflict)
    and conflict.mismatch == hair.negated()
  expect "{machine.solution()}" == silica_between_printed
  machine.fix("flint", end)
  expect machine.solution().range("flint") == Range { lowest: end, highest: end }
}

test "a bound takes a variable's value when it's reached, and a range decides no branch" {
  var recipe = Recipe.new()
  (x, y) = (recipe.unknown("x"), recipe.unknown("y"))
  held = recipe.variable(x)
  recipe.at_most(held, 5)
  recipe.set(held, y)
  recipe.when(x.is_below(6), (edit _) => {})
  var machine = recipe.start()
  expect machine.run() fails Stop { problem: :branch_on_unknown(_), .. }
  expect "{machine.solution()}" == "x is free, at most 5\ny is free"
}

test "a recipe without bounds has ranges too" {
  var recipe = Recipe.new()
  _ = recipe.unknown("ash")
  recipe.equate(recipe.unknown("clay"), -7)
  solution = recipe.solve()
  expect solution.range("ash") == Range { lowest: none, highest: none }
  expect solution.range("clay") == Range { lowest: Fraction(-7), highest: Fraction(-7) }
  expect solution.range("talc") is none
}

test "weights, formulas and the free amounts can be read without the ranges" {
  var machine = silica_between().recipe.start()
  machine.run()
  expect "{machine.formulas()}" == "feldspar is free\nflint = 100 - feldspar"
  expect machine.formulas().weight(each("flint", "talc")) is none
  machine.fix("feldspar", Fraction(65))
  expect machine.formulas().weight("flint") == Fraction(35)
}

test "an end that's rounded to the nearest may be refused, and one that's rounded inward isn't" {
  var recipe = Recipe.new()
  x = recipe.unknown("x")
  recipe.label("low")
  recipe.at_least(x.times(3), 1)
  recipe.label("high")
  recipe.at_most(x.times(3), 2)
  var machine = recipe.start()
  machine.run()
  expect "{machine.solution()}" == "x is free, from 1/3 to 2/3"

  (lowest, highest) = (Fraction(1, 3), Fraction(2, 3))
  expect lowest.to_fixed(1) == "0.3" and highest.to_fixed(1) == "0.7"
  expect machine.fix("x", Fraction.parse("0.3")) fails too_low
    and "{too_low}" == "the weight is off by 1/30, with low in the way"
  expect machine.fix("x", Fraction.parse("0.7")) fails too_high
    and "{too_high}" == "the weight is off by -1/30, with high in the way"

  expect lowest.to_fixed(1, :ceiling) == "0.4" and highest.to_fixed(1, :floor) == "0.6"
  expect machine.fix("x", Fraction.parse(each("0.4", "0.6"))) succeeds
}
