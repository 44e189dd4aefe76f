// Recipes with bounds, which several files of tests start from.

import unknowns { Amount, Fraction, Recipe }

pub data Mix { recipe: Recipe, feldspar: Amount, flint: Amount }

// 100 g of feldspar and flint, which supply from 78 to 80 g of silica.
pub fn silica_between() -> Mix {
  var recipe = Recipe.new()
  (feldspar, flint) = (recipe.unknown("feldspar"), recipe.unknown("flint"))
  recipe.at_least(feldspar, 0)
  recipe.at_least(flint, 0)
  recipe.equate(feldspar.plus(flint), 100)
  silica = feldspar.times(Fraction.parse("0.685")).plus(flint)
  recipe.label("low")
  recipe.at_least(silica, 78)
  recipe.label("high")
  recipe.at_most(silica, 80)
  Mix { recipe, feldspar, flint }
}

pub const silica_between_printed = """
  feldspar is free, from 4000/63 to 4400/63
  flint = 100 - feldspar, from 1900/63 to 2300/63
  """
