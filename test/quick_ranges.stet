// Times the ranges of a large glaze. This is a script since a test's clock is simulated.

import unknowns { Fraction, Recipe, Solution }

data TooSlow { title: Text, elapsed: Duration }
data WrongRange { name: Text }

// The limit leaves room for a slow or busy machine.
fn solve_quickly(title: Str, recipe: Recipe) -> Solution {
  start = Clock.monotonic()
  solution = recipe.solve()
  elapsed = Clock.monotonic() - start
  Console.print("{title}: {elapsed}")
  if elapsed > 10s { fail TooSlow { title, elapsed } }
  solution
}

fn hundred_powders() -> Recipe {
  var recipe = Recipe.new(), power = 7.pow(4)
  weights = recipe.unknowns(List.filled_by(100, number => "powder {number}"))
  shares = recipe.table(List.filled_by(100, _ => List.filled_by(12, _ => {
    power = power * 7 % 10_007
    Fraction(power % 1000, 10_000)
  })))

  recipe.repeat(100, (edit pass, powder) => pass.at_least(weights.at(powder), 0))
  recipe.equate(weights.sum(), 1000)
  recipe.repeat(12, (edit per_oxide, oxide) => {
    total = per_oxide.variable(0)
    per_oxide.repeat(100, (edit pass, powder) => {
      pass.increase(total, weights.at(powder).times(shares.at(powder, oxide)))
    })

    per_oxide.at_least(total, 48)
    per_oxide.at_most(total, 52)
  })

  recipe
}

fn main() {
  solution = solve_quickly("a hundred powders", hundred_powders())
  for at, name in solution.amounts.keys() {
    if solution.free.has(name) != (at < 99) or solution.limits[name].lowest != Fraction(0) {
      fail WrongRange { name }
    }
  }

  for (name, highest) in [("powder 0", "341.6288"), ("powder 99", "366.9811")] {
    if solution.limits[name].highest?.to_fixed(4) != highest { fail WrongRange { name } }
  }
}
