// Times the ranges of large glazes. This is a script since a test's clock is simulated.

import random
import unknowns { Amount, Fraction, Recipe, Solution }

data TooSlow { title: Text, elapsed: Duration }
data WrongRange { name: Text }

// The limit leaves room for a slow or busy machine.
fn solve_quickly(title: Str, recipe: Recipe) -> Solution {
  var machine = recipe.start()
  machine.run()
  start = Clock.monotonic()
  solution = machine.solution()
  elapsed = Clock.monotonic() - start
  Console.print("{title}: {elapsed}")
  if elapsed > 10s { fail TooSlow { title, elapsed } }
  solution
}

fn hundred_powders() -> Recipe {
  var recipe = Recipe.new(), power = 7.pow(4)
  weights = recipe.unknowns(List.filled_by(100, number => "powder {number}"))
  shares = recipe.table(List.filled_by(100, _ => List.filled_by(12, _ => {
    power = power * 7 % 10_007
    Fraction(power % 1000, 10_000)
  })))

  recipe.repeat(100, (edit pass, powder) => pass.at_least(weights.at(powder), 0))
  recipe.equate(weights.sum(), 1000)
  recipe.repeat(12, (edit per_oxide, oxide) => {
    total = per_oxide.variable(0)
    per_oxide.repeat(100, (edit pass, powder) => {
      pass.increase(total, weights.at(powder).times(shares.at(powder, oxide)))
    })

    per_oxide.at_least(total, 48)
    per_oxide.at_most(total, 52)
  })

  recipe
}

type Shape = plain | with_stock | in_proportion | with_no_batch

// The figures have no pattern, as a supplier's don't, so the fractions get long.
fn random_glaze(shape: Shape, edit rng: random.Rng) -> Recipe {
  var recipe = Recipe.new()
  weights = recipe.unknowns(List.filled_by(80, number => "powder {number}"))
  for powder in 0..weights.size {
    recipe.at_least(weights.at(powder), 0)
    if shape == :with_stock { recipe.at_most(weights.at(powder), 100 + rng.below(500)) }
  }

  if shape != :with_no_batch { recipe.equate(weights.sum(), 1000) }
  scale = if shape is :plain | :with_stock { Amount.of(1) } else { recipe.unknown("scale") }
  for _ in 0..12 {
    var total = Amount.of(0)
    for powder in 0..weights.size {
      total = total.plus(weights.at(powder).times(Fraction(rng.below(1000), 10_000)))
    }

    recipe.at_least(total, scale.times(48))
    recipe.at_most(total, scale.times(52))
  }

  recipe
}

fn main() {
  var rng = random.new(1)
  for shape in Shape.all { _ = solve_quickly(shape.name, random_glaze(shape, edit rng)) }

  solution = solve_quickly("a hundred powders", hundred_powders())
  for at, name in solution.amounts.keys() {
    if solution.free.has(name) != (at < 99) or solution.limits[name].lowest != Fraction(0) {
      fail WrongRange { name }
    }
  }

  for (name, highest) in [("powder 0", "341.6288"), ("powder 99", "366.9811")] {
    if solution.limits[name].highest?.to_fixed(4) != highest { fail WrongRange { name } }
  }
}
