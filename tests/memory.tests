// In each of these recipes, many places hold something long in turn, but only a few do at once.

import tasks
import unknowns { Amount, Recipe, Row }
import /samples/recipes { add_powders, add_recursive_sum }

const size = 1000

type Shape =
  | settled_backward
  | settled_under_a_bound
  | returned
  | overwritten
  | cancelled
  | worn_down
  | times_zero
  | stored_after_a_long_value
  | nested_on_the_right
  | reused
  | passed_down

// Here it's each unknown's list of the cells that mention it which gets long.
fn pass_each_down(edit recipe: Recipe, weights: Row) {
  descend = recipe.subroutine(2, (edit body, given) => {
    body.when(given[0].is_above(0), (edit deeper) => {
      deeper.recurse([given[0].minus(1), given[1]])
    })

    given[1]
  })

  recipe.repeat(size, (edit pass, at) => { pass.call(descend, [Amount.of(size), weights.at(at)]) })
}

fn recipe_for(shape: Shape) -> Recipe {
  var recipe = Recipe.new(), partial = Amount.of(0)
  weights = add_powders(edit recipe, size)
  sum = recipe.variable(weights.sum()).value()
  match shape {
    :settled_backward | :settled_under_a_bound => {
      if shape == :settled_under_a_bound { recipe.at_least(weights.at(0), 0) }
      recipe.equate(sum, size)
      for at in reverse 0..size { recipe.equate(weights.at(at), 1) }
    }
    :returned => add_recursive_sum(edit recipe, size, (edit _, at) => weights.at(at))
    :overwritten => for _ in 0..size { recipe.set(recipe.variable(sum), 0) }
    :cancelled => for _ in 0..size { recipe.increase(recipe.variable(sum), sum.times(-1)) }
    :worn_down => for _ in 0..size {
      left = recipe.variable(sum)
      recipe.repeat(size, (edit pass, at) => {
        pass.increase(left, weights.at(Amount.of(size - 1).minus(at)).times(-1))
      })
    }
    :times_zero => for _ in 0..size { _ = recipe.variable(sum.times(0)) }
    :stored_after_a_long_value => for at in 0..size {
      recipe.equate(sum, sum)
      _ = recipe.variable(weights.at(at))
    }
    :nested_on_the_right => for at in 0..size { partial = weights.at(at).plus(partial) }
    :reused => for at in 0..size {
      partial = partial.times(2).minus(partial).plus(weights.at(at))
    }
    :passed_down => pass_each_down(edit recipe, weights)
  }

  recipe.equate(partial, 0)
  recipe
}

// One long value takes 32 KB, so keeping one in each place would take at least 16 MB.
test "a run needs memory for just the values that are in use" {
  set_time_limit(120s)
  recipe = recipe_for(each(Shape.all))
  expect tasks.isolated(limits: tasks.Limits { memory: 6_000_000 }, () => recipe.solve()) succeeds
}
