// Times the ranges of large glazes. This is a script since a test's clock is simulated.

import random
import unknowns { Fraction, Recipe, Solution }
import /samples/recipes { Options, limited_glaze, random_share }

data TooSlow { title: Text, elapsed: Duration }
data WrongRange { name: Text }

// The limit leaves room for a slow or busy machine.
fn solve_quickly(title: Str, recipe: Recipe) -> Solution {
  var machine = recipe.start()
  machine.run()
  start = Clock.monotonic()
  solution = machine.solution()
  elapsed = Clock.monotonic() - start
  Console.print("{title}: {elapsed}")
  if elapsed > 10s { fail TooSlow { title, elapsed } }
  solution
}

fn hundred_powders() -> Recipe {
  var power = 7.pow(4)
  shares = List.filled_by(100, _ => List.filled_by(12, _ => {
    power = power * 7 % 10_007
    Fraction(power % 1000, 10_000)
  }))

  limited_glaze(100, (powder, oxide) => shares[powder][oxide]).0
}

type Shape = plain | with_stock | in_proportion | with_no_batch

fn random_glaze(shape: Shape, edit rng: random.Rng) -> Recipe {
  options = match shape {
    :plain => Options {}
    :with_stock => Options { stock: List.filled_by(80, _ => Fraction(100 + rng.below(500))) }
    :in_proportion => Options { is_in_proportion: true }
    :with_no_batch => Options { is_in_proportion: true, has_batch: false }
  }

  limited_glaze(80, (_, _) => random_share(edit rng), options).0
}

fn main() {
  var rng = random.new(1)
  for shape in Shape.all { _ = solve_quickly(shape.name, random_glaze(shape, edit rng)) }

  solution = solve_quickly("a hundred powders", hundred_powders())
  for at, name in solution.amounts.keys() {
    if solution.free.has(name) != (at < 99) or solution.limits[name].lowest != Fraction(0) {
      fail WrongRange { name }
    }
  }

  for (name, highest) in [("powder 0", "341.6288"), ("powder 99", "366.9811")] {
    if solution.limits[name].highest?.to_fixed(4) != highest { fail WrongRange { name } }
  }
}
