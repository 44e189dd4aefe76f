// Times building and then solving a few shapes of recipe. Each prints a sign of its answer, so that
// two builds can be compared.

import random
import unknowns { Amount, Fraction, Mistake, Recipe }
import /samples/recipes { add_powders, limited_glaze, random_share }

// Every powder supplies every oxide, with figures of two decimal places.
fn dense(size: Size) -> Recipe {
  var recipe = Recipe.new(), rng = random.new(1)
  weights = add_powders(edit recipe, size)
  percent = recipe.table(
    List.filled_by(size, _ => List.filled_by(size, _ => Fraction(rng.below(10_000), 100)))
  )
  recipe.repeat(size, (edit per_oxide, oxide) => {
    supplied = per_oxide.variable(0)
    per_oxide.repeat(size, (edit pass, powder) => {
      pass.increase(supplied, weights.at(powder).times(percent.at(powder, oxide)))
    })

    per_oxide.equate(supplied, oxide.plus(1))
  })

  recipe
}

// Each powder is a gram more than the one before. Going backward is the worst case for the order of
// elimination, since every equation then updates all the amounts that came before it.
fn chain(size: Size, is_backward: Bool) -> Recipe {
  var recipe = Recipe.new()
  weights = add_powders(edit recipe, size)
  recipe.repeat(size - 1, (edit pass, link) => {
    lighter = if is_backward { Amount.of(size - 2).minus(link) } else { link }
    pass.equate(weights.at(lighter.plus(1)), weights.at(lighter).plus(1))
  })

  recipe.equate(weights.sum(), size * size)
  recipe
}

fn cheapest(size: Size) -> Recipe {
  var rng = random.new(1), cost = Amount.of(0)
  var (recipe, weights) = limited_glaze(size, (_, _) => random_share(edit rng))
  for powder in 0..size {
    cost = cost.plus(weights.at(powder).times(random_share(edit rng)))
  }

  recipe.minimize(cost)
  recipe
}

// Known arithmetic in a subroutine, which times the interpreter and not the solver.
fn calls(count: Size) -> Recipe {
  var recipe = Recipe.new()
  weights = add_powders(edit recipe, 1)
  total = recipe.variable(0)
  odd = recipe.subroutine(1, (edit _, given) => given[0].times(2).plus(1))
  recipe.repeat(count, (edit pass, number) => pass.increase(total, pass.call(odd, [number])))
  recipe.equate(weights.sum(), total)
  recipe
}

fn time(title: Str, build: fn() -> Recipe fails Mistake) {
  before_building = Clock.monotonic()
  recipe = build()
  start = Clock.monotonic()
  solution = recipe.solve()
  elapsed = Clock.monotonic() - start
  first = solution.weight("powder 0") else panic("every amount is settled")
  report(title, [start - before_building, elapsed], first)
}

// Times `formulas` and then `solution`.
fn time_ranges(size: Size) {
  var rng = random.new(1)
  var machine = limited_glaze(size, (_, _) => random_share(edit rng)).0.start()
  machine.run()
  before_formulas = Clock.monotonic()
  first = machine.formulas().free[0]
  start = Clock.monotonic()
  highest = machine.solution().limits[first].highest else panic("the batch limits every powder")
  report("ranges of {size} powders", [start - before_formulas, Clock.monotonic() - start], highest)
}

fn report(title: Str, times: [Duration], answer: Fraction) {
  columns = times.map(part => "{part}".pad_start(12)).join("")
  Console.print("{title.pad_end(28)}{columns}   {answer.to_fixed(6)}")
}

fn main() {
  for size in [12, 40, 100] { time("dense, {size} powders", () => dense(size)) }
  time("chain of 200,000", () => chain(200_000, is_backward: false))
  time("backward chain of 3,000", () => chain(3000, is_backward: true))
  time("cheapest of 100 powders", () => cheapest(100))
  time("10,000,000 calls", () => calls(10_000_000))
  for size in [30, 100, 300] { time_ranges(size) }
}
