import unknowns { Amount, Fraction, Recipe, Stop }
import /samples/recipes { add_powders, limited_glaze }

// Floats get no digit of this right. With every total 1, the weights add up to the size squared,
// and the last is n * C(2n - 1, n).
test "a Hilbert system is solved exactly, with weights too large for an Int" {
  var recipe = Recipe.new()
  weights = add_powders(edit recipe, 40)
  recipe.repeat(40, (edit per_row, row) => {
    total = per_row.variable(0)
    per_row.repeat(40, (edit pass, column) => {
      pass.increase(total, weights.at(column).over(row.plus(column).plus(1)))
    })

    per_row.equate(total, 1)
  })

  recipe.equate(weights.sum(), 1600)
  expect recipe.solve().weight("powder 39") == Fraction.parse("2150144174666723529232400")
}

test "one equation fills in a long chain of amounts" {
  var recipe = Recipe.new()
  weights = add_powders(edit recipe, 20_000)
  recipe.repeat(
    19_999,
    (edit pass, at) => pass.equate(weights.at(at.plus(1)), weights.at(at).plus(1)),
  )
  expect recipe.solve().free == ["powder 0"]
  recipe.equate(weights.at(19_999), 19_999)
  expect recipe.solve().amounts.all((name, formula) => name == "powder {formula}")
}

test "an expression can be nested deeply on either side" {
  var recipe = Recipe.new()
  var left = recipe.unknown("ash"), right = Amount.of(0)
  for _ in 0..100_000 { left = left.minus(1) }
  for _ in 0..100_001 { right = Amount.of(1).minus(right) }
  recipe.equate(left, right)
  expect recipe.solve().weight("ash") == Fraction(100_001)
}

test "an amount can be reused in each of a thousand steps" {
  var recipe = Recipe.new()
  var ordered = recipe.unknown("clay"), expected = Fraction(100)
  for _ in 0..1000 {
    loss = ordered.times(Fraction(2, 100))
    ordered = ordered.plus(loss)
    expected = expected.over(Fraction(102, 100))
  }

  recipe.equate(ordered, 100)
  expect recipe.solve().weight("clay") == expected
}

test "thirty powders get their ranges under limits on twelve oxides" {
  set_time_limit(120s)
  (recipe, _) = limited_glaze(30, (i, j) => Fraction((i + 1) * (i + 1) * (j + 3) % 101, 1000))
  solution = recipe.solve()
  expect solution.limits.size == 30
  for (name, highest) in [("powder 0", "526.3241"), ("powder 29", "517.2414")] {
    expect solution.range(name) is some(range)
      and range.lowest == Fraction(0)
      and range.highest?.to_fixed(4) == highest
  }
}

// Every bound is only just met where all the amounts are 0, so each has to be tested for room.
test "a long run of amounts can each be at most the one before" {
  var recipe = Recipe.new()
  weights = add_powders(edit recipe, 500)
  recipe.repeat(500, (edit pass, at) => pass.at_least(weights.at(at), 0))
  recipe.repeat(499, (edit pass, at) => pass.at_most(weights.at(at.plus(1)), weights.at(at)))
  recipe.at_most(weights.at(0), 7)
  expect recipe.solve().limits.count((_, range) => "{range}" == "from 0 to 7") == 500
}

test "a deep recursion can give a bound at every depth" {
  var recipe = Recipe.new()
  descend = recipe.subroutine(1, (edit body, given) => {
    deepest = body.variable(body.fresh_unknown("frit"))
    body.at_least(deepest, 1)
    body.when(given[0].is_above(0), (edit deeper) => {
      deeper.set(deepest, deeper.recurse([given[0].minus(1)]))
    })

    deepest.value()
  })

  recipe.equate(recipe.call(descend, [Amount.of(10_000)]), 0)
  expect recipe.solve() fails Stop { problem: :out_of_bounds(conflict), .. }
    and conflict.in_the_way.map(places => places.size) == [10_002]
}

// This would take minutes if each call copied the machine.
test "many weights can be refused and fixed, and then one taken back" {
  var recipe = Recipe.new()
  weights = add_powders(edit recipe, 50_000)
  recipe.equate(weights.at(0), 1)
  recipe.at_least(weights.at(1), 1)
  var machine = recipe.start()
  machine.run()
  for at in 0..50_000 { expect machine.fix("powder {at % 2}", Fraction(0)) fails _ }
  for at in 0..50_000 { machine.fix("powder {at}", Fraction(1)) }
  machine.take_back("powder 1")
  expect machine.solution().free == ["powder 1"]
}
