// What bounds settle, where they leave it just one value.

import unknowns { Amount, Conflict, Fraction, Place, Recipe }
import ./helpers { outcome }

// None of a, b and c is negative, and a + b = 0.
fn empty_bags() -> (Recipe, Amount, Amount) {
  var recipe = Recipe.new()
  powders = recipe.unknowns(["a", "b", "c"])
  recipe.label("stock")
  recipe.repeat(3, (edit pass, at) => pass.at_least(powders.at(at), 0))
  recipe.equate(powders.at(0).plus(powders.at(1)), 0)
  (recipe, powders.at(0), powders.at(2))
}

test "an amount that bounds settle has a weight, and a refusal still names the bound" {
  var (recipe, a, c) = empty_bags()
  recipe.equate(each(a.times(c), c.times(a)), 0)
  expect outcome(recipe) == "a = 0\nb = 0\nc is free, at least 0"

  recipe.equate(each(a, a.times(3), Amount.of(3).times(a), recipe.variable(a).value()), 1)
  in_the_way: List<List<Place>> = [[Place { label: "stock", counters: [1] }]]
  expect recipe.solve() fails stop
    and stop.problem == :out_of_bounds(Conflict { mismatch: Fraction(-1), in_the_way })
}

test "an equation that repeats what bounds force counts as given" {
  var (recipe, a, _) = empty_bags()
  recipe.equate(a, 0)
  recipe.equate(a, 1)
  expect outcome(recipe) == "stock: the equation is off by -1"
}

test "a factor that bounds settle counts as its number" {
  var (recipe, a, c) = empty_bags()
  recipe.equate(a.times(c), 1)
  expect outcome(recipe) == "stock: the equation is off by -1"
}

fn pin(edit recipe: Recipe, amount: Amount, weight: Int) {
  recipe.at_least(amount, weight)
  recipe.at_most(amount, weight)
}

test "a combination that bounds settle eliminates its newest unknown, and can be branched on" {
  var recipe = Recipe.new()
  (x, y) = (recipe.unknown("x"), recipe.unknown("y"))
  pin(edit recipe, x.plus(y), 10)
  expect outcome(recipe) == "x is free\ny = 10 - x"

  var guessing = copy recipe
  guessing.when(y.is_above(9), (edit _) => {})
  expect outcome(guessing) == "can't branch on the unknown (1 - x)"

  recipe.when(x.plus(y).is_above(9), (edit body) => body.equate(x, 4))
  expect outcome(recipe) == "x = 4\ny = 6"
}

test "an amount that bounds settle can be a divisor, a count and a position" {
  var recipe = Recipe.new()
  (two, total) = (recipe.unknown("two"), recipe.variable(0))
  figures = recipe.figures([Fraction(10), Fraction(20), Fraction(30)])
  pin(edit recipe, two, 2)
  recipe.repeat(two, (edit pass, _) => pass.increase(total, figures.at(two).over(two).plus(1)))
  recipe.equate(recipe.unknown("total"), total)
  expect outcome(recipe) == "two = 2\ntotal = 32"
  recipe.equate(total.value().over(two.minus(2)), 1)
  expect outcome(recipe) == "can't divide by zero"
}

test "a ring of bounds makes all its amounts equal" {
  var recipe = Recipe.new()
  powders = recipe.unknowns(["a", "b", "c"])
  for at in 0..3 { recipe.at_most(powders.at(at), powders.at((at + 1) % 3)) }
  expect outcome(recipe) == "a is free\nb = a\nc = a"
}

test "a weight that's fixed at its limit settles the amounts that it leaves no room for" {
  var recipe = Recipe.new()
  powders = recipe.unknowns(["a", "b", "c"])
  recipe.repeat(3, (edit pass, at) => pass.at_least(powders.at(at), 0))
  recipe.at_most(powders.sum(), 100)
  var machine = recipe.start()
  machine.run()
  machine.fix("b", Fraction(100))
  expect "{machine.solution()}" == "a = 0\nb = 100\nc = 0"
}

test "if bounds settle both factors, the right one counts as the number" {
  var recipe = Recipe.new()
  (a, b) = (recipe.unknown("a"), recipe.unknown("b"))
  recipe.label("a")
  pin(edit recipe, a, 2)
  recipe.label("b")
  pin(edit recipe, b, 3)
  recipe.label("area")
  recipe.equate(a.times(b), 7)
  recipe.equate(b.times(a), 7)
  var machine = recipe.start()
  for left in ["a", "b"] {
    expect machine.run() fails stop
      and "{stop}" == "area: the equation is off by -1, with {left} in the way"
  }
}
