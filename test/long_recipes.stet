// Solves two recipes of 10,000 amounts, each within 100 MB. tests/memory.tests has more shapes, at
// a size that suits a test.

import tasks
import unknowns { Fraction, Recipe, Solution }
import /samples/recipes { add_powders, add_recursive_sum }

const size = 10_000

data WrongSolution { title: Text }

fn solve_in_little_memory(recipe: Recipe) -> Solution {
  tasks.isolated(limits: tasks.Limits { memory: 100_000_000 }, () => recipe.solve())
}

fn settled_backward() -> Recipe {
  var recipe = Recipe.new()
  weights = add_powders(edit recipe, size)
  recipe.equate(weights.sum(), size)
  for at in reverse 0..size { recipe.equate(weights.at(at), 1) }
  recipe
}

fn recursive_sum() -> Recipe {
  var recipe = Recipe.new()
  total = recipe.unknown("total")
  sum = add_recursive_sum(edit recipe, size, (edit body, _) => body.fresh_unknown("frit"))
  recipe.equate(sum, total)
  recipe
}

fn main() {
  settled = solve_in_little_memory(settled_backward())
  if settled.amounts.count((_, formula) => formula.known() == Fraction(1)) != size {
    fail WrongSolution { title: "settled backward" }
  }

  summed = solve_in_little_memory(recursive_sum())
  if summed.amounts.size != size + 1 or summed.free != summed.amounts.keys()[..size] {
    fail WrongSolution { title: "recursive sum" }
  }
}
