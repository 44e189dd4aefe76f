import unknowns { Amount, Conflict, Fraction, Place, Recipe, Stop }
import ./mixes { silica_between }

fn labelled(label: Str) -> List<Place> { [Place { label, counters: [] }] }

test "a weight outside the bounds is refused, and one inside is taken" {
  var machine = silica_between().recipe.start()
  machine.run()
  expect machine.fix("feldspar", Fraction(60)) fails :out_of_bounds(conflict)
    and conflict == Conflict { mismatch: Fraction(220, 63), in_the_way: [labelled("high")] }
  expect machine.fix("feldspar", Fraction(70)) fails refusal
    and "{refusal}" == "the weight is off by -10/63, with low in the way"
  machine.fix("feldspar", Fraction(65))
  expect machine.solution().weight("flint") == Fraction(35)
}

fn add_stock(edit recipe: Recipe, clay: Amount, ash: Amount) {
  recipe.label("clay")
  recipe.at_least(clay, 0)
  recipe.label("ash")
  recipe.at_least(ash, 0)
}

fn add_too_much_clay(edit recipe: Recipe, clay: Amount, ash: Amount) {
  recipe.label("batch")
  recipe.equate(clay.plus(ash), 100)
  recipe.equate(clay, 120)
}

test "an equation that a bound rules out is refused, and left out on resuming" {
  var recipe = Recipe.new()
  (clay, ash) = (recipe.unknown("clay"), recipe.unknown("ash"))
  add_stock(edit recipe, clay, ash)
  add_too_much_clay(edit recipe, clay, ash)
  var machine = recipe.start()
  expect machine.run() fails Stop { problem: :out_of_bounds(conflict), .. }
    and conflict == Conflict { mismatch: Fraction(-20), in_the_way: [labelled("ash")] }
  machine.run()
  expect "{machine.solution()}" == "clay is free, from 0 to 100\nash = 100 - clay, from 0 to 100"
}

test "a bound that the equations alone rule out has no bound in the way" {
  var recipe = Recipe.new()
  (clay, ash) = (recipe.unknown("clay"), recipe.unknown("ash"))
  add_too_much_clay(edit recipe, clay, ash)
  add_stock(edit recipe, clay, ash)
  var machine = recipe.start()
  expect machine.run() fails stop
    and stop.problem == :impossible_bound(Conflict { mismatch: Fraction(-20), in_the_way: [] })
    and "{stop}" == "ash: the bound is off by -20"
  machine.run()
  expect "{machine.solution()}" == "clay = 120\nash = -20"
}

test "bounds that only rule something out together are named in the order accepted" {
  var recipe = Recipe.new()
  powders = recipe.unknowns(["ash", "clay", "talc"])
  needs = recipe.subroutine(1, (edit body, given) => {
    body.label("enough")
    body.at_most(10, given[0])
    given[0]
  })

  recipe.label("stock")
  recipe.repeat(3, (edit pass, at) => { pass.call(needs, [powders.at(Amount.of(2).minus(at))]) })
  recipe.label("small")
  recipe.at_most(powders.at(0).plus(powders.at(2)), 15)
  expect recipe.solve() fails stop
    and "{stop}"
      == "small: the bound is off by 5, with stock[0]: enough and stock[2]: enough in the way"
}

test "an unknown that's made after a bound can be bounded by another" {
  var recipe = Recipe.new()
  ash = recipe.unknown("ash")
  recipe.at_least(ash, 3)
  recipe.label("more")
  frit = recipe.fresh_unknown("frit")
  recipe.at_least(frit, ash)
  recipe.label("one")
  recipe.equate(1, frit)
  expect recipe.solve() fails stop
    and "{stop}" == "one: the equation is off by -2, with an unlabelled bound and more in the way"
}
