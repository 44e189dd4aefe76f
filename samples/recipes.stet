// Large recipes that the tests, the scripts and the benchmark share.

import random
import unknowns { Amount, Fraction, Mistake, Recipe, Row }

const oxides = 12

pub fn add_powders(edit recipe: Recipe, count: Size) -> Row fails Mistake {
  recipe.unknowns(List.filled_by(count, number => "powder {number}"))
}

// The figures have no pattern, as a supplier's don't, so a recipe's fractions get long.
pub fn random_share(edit rng: random.Rng) -> Fraction { Fraction(rng.below(1000), 10_000) }

pub data Options {
  stock: List<Fraction>? = none,   // The most that there is of each powder.
  has_batch: Bool = true,          // Whether the powders add up to 1,000.
  is_in_proportion: Bool = false,  // Whether the oxides' limits are multiples of an unknown scale.
}

// A glaze whose powders are each at least 0, and supply from 48 to 52 of each of twelve oxides.
// `share` is given a powder and an oxide, and is asked about one oxide at a time.
pub fn limited_glaze(
  powders: Size,
  share: fn(Int, Int) -> Fraction,
  options: Options = Options {},
) -> (Recipe, Row) fails Mistake {
  var recipe = Recipe.new()
  weights = add_powders(edit recipe, powders)
  for powder in 0..powders {
    recipe.at_least(weights.at(powder), 0)
    if options.stock is some(stock) { recipe.at_most(weights.at(powder), stock[powder]) }
  }

  if options.has_batch { recipe.equate(weights.sum(), 1000) }
  scale = if options.is_in_proportion { recipe.unknown("scale") } else { Amount.of(1) }
  shares = recipe.table(
    List.filled_by(oxides, oxide => List.filled_by(powders, powder => share(powder, oxide)))
  )
  recipe.repeat(oxides, (edit per_oxide, oxide) => {
    total = per_oxide.variable(0)
    per_oxide.repeat(powders, (edit pass, powder) => {
      pass.increase(total, weights.at(powder).times(shares.at(oxide, powder)))
    })

    per_oxide.at_least(total, scale.times(48))
    per_oxide.at_most(total, scale.times(52))
  })

  (recipe, weights)
}

// Adds up `count` terms with a call for each, from position `count - 1` down to 0.
pub fn add_recursive_sum(
  edit recipe: Recipe,
  count: Size,
  term: fn(edit Recipe, Amount) -> Amount,
) -> ignorable Amount fails Mistake {
  add_up = recipe.subroutine(1, (edit body, given) => {
    sum = body.variable(term(edit body, given[0]))
    body.when(given[0].is_above(0), (edit deeper) => {
      deeper.increase(sum, deeper.recurse([given[0].minus(1)]))
    })

    sum.value()
  })

  recipe.call(add_up, [Amount.of(count - 1)])
}
