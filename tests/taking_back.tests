import unknowns { Amount, Fraction, Machine, Place, Recipe, Stop }

// Clay, ash and flint are each at least 0, and add up to 100. The amount is the ash.
fn hundred_grams() -> (Recipe, Amount) {
  var recipe = Recipe.new()
  weights = recipe.unknowns(["clay", "ash", "flint"])
  recipe.label("not negative")
  recipe.repeat(3, (edit pass, powder) => pass.at_least(weights.at(powder), 0))
  recipe.equate(weights.sum(), 100)
  (recipe, weights.at(1))
}

fn with_clay_at(grams: Int) -> Machine {
  var machine = hundred_grams().0.start()
  machine.run()
  machine.fix("clay", Fraction(grams))
  machine
}

test "a weight that was fixed later stays, and the amount can be fixed anew" {
  var machine = with_clay_at(70)
  machine.fix("ash", Fraction(20))
  expect machine.solution().weight("flint") == Fraction(10)
  machine.take_back("clay")
  expect "{machine.solution()}"
    == "clay is free, from 0 to 80\nash = 20\nflint = 80 - clay, from 0 to 80"
  machine.fix("clay", Fraction(50))
  expect machine.solution().weight("flint") == Fraction(30)
}

test "a weight that was refused isn't tried again" {
  var machine = with_clay_at(70)
  expect machine.fix("ash", Fraction(40)) fails :out_of_bounds(conflict)
    and conflict.mismatch == Fraction(-10)
  expect machine.take_back("ash") fails :not_fixed("ash")
  machine.take_back("clay")
  expect "{machine.solution()}" == """
    clay is free, from 0 to 100
    ash is free, from 0 to 100
    flint = 100 - clay - ash, from 0 to 100
    """
  machine.fix("ash", Fraction(40))
}

test "a weight that only repeated what was settled stays" {
  var machine = with_clay_at(100)
  expect "{machine.solution()}" == "clay = 100\nash = 0\nflint = 0"
  machine.fix("ash", Fraction(0))
  machine.take_back("clay")
  expect "{machine.solution()}"
    == "clay is free, from 0 to 100\nash = 0\nflint = 100 - clay, from 0 to 100"
}

test "all the fixes of an amount go together, and only a fixed weight can be taken back" {
  var (recipe, x, y) = two_amounts()
  recipe.equate(x.plus(y), 10)
  var machine = recipe.start()
  machine.run()
  for _ in 0..2 { machine.fix("x", Fraction(4)) }
  expect machine.take_back("y") fails unfixed
    and unfixed is :not_fixed("y")
    and "{unfixed}" == "no weight is fixed for \"y\""
  expect machine.take_back("z") fails unnamed
    and unnamed is :no_such_amount("z")
    and "{unnamed}" == "no amount is named \"z\""
  expect "{machine.solution()}" == "x = 4\ny = 6"
  machine.take_back("x")
  expect "{machine.solution()}" == "x is free\ny = 10 - x"
  expect machine.take_back("x") fails :not_fixed("x")
}

test "a batch that was fixed before the run can be changed after it" {
  var recipe = Recipe.new()
  (batch, feldspar) = (recipe.unknown("batch"), recipe.unknown("feldspar"))
  share = Amount.of(Fraction(3, 5))
  recipe.equate(feldspar, each(share.times(batch), batch.times(share)))
  recipe.equate(feldspar.plus(recipe.unknown("flint")), batch)
  var machine = recipe.start()
  machine.fix("batch", Fraction(1000))
  machine.run()
  expect "{machine.solution()}" == "batch = 1000\nfeldspar = 600\nflint = 400"
  machine.take_back("batch")
  expect "{machine.solution()}" == "batch is free\nfeldspar = 3/5 * batch\nflint = 2/5 * batch"
  machine.fix("batch", Fraction(250))
  expect "{machine.solution()}" == "batch = 250\nfeldspar = 150\nflint = 100"
}

test "a run stops again if the weight that it stopped for is taken back" {
  var (recipe, x, y) = two_amounts()
  recipe.equate(x.times(y), 6)
  var machine = recipe.start()
  report = "here: can't multiply the unknowns (x) and (y)"
  expect machine.run() fails first and "{first}" == report
  machine.fix("x", Fraction(2))
  machine.take_back("x")
  expect machine.run() fails second and "{second}" == report
  machine.fix("x", Fraction(3))
  machine.run()
  expect machine.solution().weight("y") == Fraction(2)
}

fn two_amounts() -> (Recipe, Amount, Amount) {
  var recipe = Recipe.new()
  (x, y) = (recipe.unknown("x"), recipe.unknown("y"))
  recipe.label("here")
  (recipe, x, y)
}

fn with_x_at_2(recipe: Recipe) -> Machine {
  var machine = recipe.start()
  machine.fix("x", Fraction(2))
  machine
}

type Use = factor | divisor | condition | count | position | greatest

test "a weight that the run needed can't be taken back" {
  var (recipe, x, y) = two_amounts()
  (use, problem) = each(
    (Use.factor, "can't multiply the unknowns (x) and (y)"),
    (Use.divisor, "can't divide by the unknown (x)"),
    (Use.condition, "can't branch on the unknown (x)"),
    (Use.count, "can't repeat an unknown (x) times"),
    (Use.position, "can't look up the unknown position (x)"),
    (Use.greatest, "there's no limit to how large (x) can be"),
  )

  match use {
    :factor => recipe.equate(x.times(y), 6)
    :divisor => recipe.equate(y.over(x), 6)
    :condition => recipe.when(x.is_above(0), (edit body) => body.equate(x, 2))
    :count => recipe.repeat(x, (edit _, _) => {})
    :position => recipe.equate(y, recipe.figures(List.filled(3, Fraction(1))).at(x))
    :greatest => recipe.maximize(x)
  }

  var machine = with_x_at_2(recipe)
  machine.run()
  before = machine.solution()
  expect machine.take_back("x") fails refusal
    and refusal is :needed_by_run(_)
    and "{refusal}" == "the run has relied on that weight, and without it: here: {problem}"
  expect machine.solution() == before
}

test "a later weight can stand in for one that the run needed" {
  var (recipe, x, y) = two_amounts()
  recipe.equate(x.times(y), recipe.unknown("area"))
  var machine = with_x_at_2(recipe)
  machine.run()
  machine.fix("y", Fraction(3))
  machine.take_back("x")
  expect "{machine.solution()}" == "x is free\ny = 3\narea = 3 * x"
  expect machine.take_back("y") fails :needed_by_run(_)
}

test "a weight can't be taken back if a greatest would have been different" {
  var (recipe, ash) = hundred_grams()
  recipe.label("most ash")
  recipe.maximize(ash)
  var machine = recipe.start()
  name = each("clay", "ash")
  machine.fix(name, Fraction(70))
  machine.run()
  expect machine.take_back(name) fails refusal
    and refusal == :changes_extreme([Place { label: "most ash", counters: [] }])
    and "{refusal}"
      == "the run has relied on that weight, and without it: "
        + "most ash: the least or greatest would be different"
}

test "a least that didn't depend on the weight stays" {
  var (recipe, ash) = hundred_grams()
  recipe.minimize(ash)
  var machine = recipe.start()
  machine.fix("clay", Fraction(each(70, 100)))
  machine.run()
  machine.take_back("clay")
  expect "{machine.solution()}"
    == "clay is free, from 0 to 100\nash = 0\nflint = 100 - clay, from 0 to 100"
}

// The cost has enough terms to outgrow the memory that a short value keeps.
test "a weight that only broke a tie for the cheapest mix can be taken back" {
  var recipe = Recipe.new(), cost = Amount.of(0)
  weights = recipe.unknowns(List.filled_by(12, number => "p{number}"))
  for at in 0..12 {
    recipe.at_least(weights.at(at), 0)
    cost = cost.plus(weights.at(at).times(if at < 2 { 1 } else { at + 1 }))
  }

  recipe.equate(weights.sum(), 120)
  recipe.minimize(cost)
  var machine = recipe.start()
  machine.fix("p0", Fraction(20))
  machine.run()
  others = List.filled_by(10, at => "p{at + 2} = 0").join("\n")
  expect "{machine.solution()}" == "p0 = 20\np1 = 100\n{others}"
  machine.take_back("p0")
  expect "{machine.solution()}"
    == "p0 is free, from 0 to 120\np1 = 120 - p0, from 0 to 120\n{others}"
}

test "a batch that the cheapest mix was worked out from can't be taken back" {
  var recipe = Recipe.new()
  (batch, clay, ash) = (recipe.unknown("batch"), recipe.unknown("clay"), recipe.unknown("ash"))
  recipe.at_least(clay, 0)
  recipe.at_least(ash, 0)
  recipe.equate(clay.plus(ash), batch)
  recipe.at_most(ash, batch.over(5))
  recipe.label("cost")
  recipe.minimize(clay.times(3).plus(ash))
  var machine = recipe.start()
  machine.fix("batch", Fraction(1000))
  machine.run()
  expect "{machine.solution()}" == "batch = 1000\nclay = 800\nash = 200"
  expect machine.take_back("batch") fails refusal
    and "{refusal}"
      == "the run has relied on that weight, and without it: "
        + "cost: the least or greatest would be different"
}

test "an equation and a bound that only repeated a weight still hold without it" {
  var (recipe, x, y) = two_amounts()
  recipe.at_most(x, 5)
  recipe.equate(y, x.plus(1))
  var machine = with_x_at_2(recipe)
  machine.fix("y", Fraction(3))
  machine.run()
  for name in ["y", "x"] { machine.take_back(name) }
  expect "{machine.solution()}" == "x is free, at most 5\ny = 1 + x, at most 6"
  expect machine.fix("y", Fraction(7)) fails refusal
    and "{refusal}" == "the weight is off by -1, with here in the way"
}

const off_the_limit = "limit: the bound is off by 10"

// Clay is fixed at 70, which leaves more ash than the last statement allows.
fn stopped_at_the_limit() -> Machine {
  var recipe = Recipe.new()
  (clay, ash) = (recipe.unknown("clay"), recipe.unknown("ash"))
  recipe.at_least(clay, 0)
  recipe.at_least(ash, 0)
  recipe.equate(clay.plus(ash), 100)
  recipe.label("limit")
  recipe.at_most(ash, 20)
  var machine = recipe.start()
  machine.fix("clay", Fraction(70))
  expect machine.run() fails stop and "{stop}" == off_the_limit
  machine
}

test "a refused bound is tried again if a weight is taken back before the run resumes" {
  var machine = stopped_at_the_limit()
  machine.take_back("clay")
  expect "{machine.solution()}" == "clay is free, from 0 to 100\nash = 100 - clay, from 0 to 100"
  machine.run()
  expect "{machine.solution()}" == "clay is free, from 80 to 100\nash = 100 - clay, from 0 to 20"
  expect machine.fix("clay", Fraction(50)) fails refusal
    and "{refusal}" == "the weight is off by 30, with limit in the way"
}

test "it can be refused again, and is left out for good if nothing more is taken back" {
  var machine = stopped_at_the_limit()
  machine.take_back("clay")
  machine.fix("clay", Fraction(70))
  expect machine.run() fails stop and "{stop}" == off_the_limit
  expect machine.take_back("ash") fails :not_fixed("ash")
  machine.run()
  expect machine.solution().weight("ash") == Fraction(30)
  machine.take_back("clay")
  machine.run()
  expect machine.solution().range("ash") is some(range) and "{range}" == "from 0 to 100"
}

test "a bound that's refused in a loop is tried again in the same pass" {
  var recipe = Recipe.new()
  x = recipe.unknown("x")
  recipe.label("stock")
  recipe.repeat(3, (edit pass, counter) => pass.at_most(x, Amount.of(30).minus(counter.times(10))))
  var machine = recipe.start()
  machine.fix("x", Fraction(25))
  expect machine.run() fails stop and "{stop}" == "stock[1]: the bound is off by 5"
  machine.take_back("x")
  expect "{machine.solution()}" == "x is free, at most 30"
  machine.run()
  expect "{machine.solution()}" == "x is free, at most 10"
}

test "a refused equation that's tried again can stop for the weight that was taken back" {
  var recipe = Recipe.new()
  x = recipe.unknown("x")
  recipe.equate(x.times(x), 9)
  var machine = with_x_at_2(recipe)
  expect machine.run() fails first and "{first}" == "the equation is off by -5"
  machine.take_back("x")
  expect machine.run() fails second and "{second}" == "can't multiply the unknowns (x) and (x)"
  machine.fix("x", Fraction(3))
  machine.run()
}

test "any weight counts, even the first to be fixed, after the stop" {
  var (recipe, x, _) = two_amounts()
  for grams in [1, 2] { recipe.equate(x, grams) }
  var machine = recipe.start()
  expect machine.run() fails Stop { problem: :contradiction(_), .. }
  machine.fix("y", Fraction(5))
  machine.take_back("y")
  expect machine.run() fails Stop { problem: :contradiction(_), .. }
  machine.run()
}

test "a refused statement that the run has passed stays left out, and needs no weight" {
  var (recipe, x, y) = two_amounts()
  recipe.equate(x.times(x), 9)
  recipe.at_least(x, 3)
  recipe.equate(y, x)
  var machine = with_x_at_2(recipe)
  expect machine.run() fails Stop { problem: :contradiction(_), .. }
  expect machine.run() fails Stop { problem: :impossible_bound(_), .. }
  machine.fix("y", Fraction(1))
  for name in ["y", "x"] { machine.take_back(name) }
  expect machine.solution().free == ["x", "y"]
  machine.run()
  expect "{machine.solution()}" == "x is free, at least 3\ny = x, at least 3"
}

test "a run keeps its place, and a fresh unknown its weight, on the way out of a recursion" {
  var (recipe, x, y) = two_amounts()
  descend = recipe.subroutine(1, (edit body, given) => {
    body.when(given[0].is_above(0), (edit deeper) => { deeper.recurse([given[0].minus(1)]) })
    frit = body.fresh_unknown("frit")
    frit.times(frit).plus(x)
  })

  recipe.equate(y, recipe.call(descend, [Amount.of(1)]))
  var machine = with_x_at_2(recipe)
  for name in ["frit#1", "frit#2"] {
    expect machine.run() fails Stop { problem: :product_of_unknowns(_, _), .. }
    machine.fix(name, Fraction(3))
  }

  machine.take_back("x")
  expect "{machine.solution()}" == "x is free\ny is free\nfrit#1 = 3\nfrit#2 = 3"
  expect machine.take_back("frit#1") fails :needed_by_run(stop) and stop.places.size == 3
  machine.take_back("frit#2")
  machine.fix("frit#2", Fraction(4))
  machine.run(max_steps: 0)
  expect "{machine.solution()}" == "x is free\ny = 16 + x\nfrit#1 = 3\nfrit#2 = 4"
}

test "taking back a weight leaves a copy of the machine as it was" {
  var first = with_clay_at(70)
  var second = copy first
  second.fix("ash", Fraction(20))
  second.take_back("clay")
  expect first.solution().weight("clay") == Fraction(70)
  first.take_back("clay")
  expect first.solution().free == ["clay", "ash"] and second.solution().free == ["clay"]
}
