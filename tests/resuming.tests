import unknowns { Amount, Fraction, Recipe, Stop }

test "a run resumes after a refused equation, as if it weren't there" {
  var recipe = Recipe.new()
  ash = recipe.unknown("ash")
  recipe.equate(ash, 30)
  recipe.equate(ash, 35)
  recipe.equate(recipe.unknown("clay"), ash.times(2))
  var machine = recipe.start()
  expect machine.run() fails Stop { problem: :contradiction(_), .. }
  machine.run()
  expect "{machine.solution()}" == "ash = 30\nclay = 60"
}

test "a product is tried again, with its partial results worked out afresh" {
  var recipe = Recipe.new()
  ash = recipe.unknown("ash")
  clay = recipe.unknown("clay")
  sum = recipe.subroutine(2, (edit _, given) => given[0].plus(given[1]))
  recipe.equate(recipe.call(sum, [ash, ash.plus(ash.times(clay))]), 50)
  var machine = recipe.start()
  expect machine.run() fails Stop { problem: :product_of_unknowns(_, _), .. }
  expect machine.run() fails Stop { problem: :product_of_unknowns(_, _), .. }
  machine.fix("ash", Fraction(5))
  machine.run()
  expect machine.solution().weight("clay") == Fraction(8)
}

test "fixing a free amount fills in the others, on that copy of the machine alone" {
  var recipe = Recipe.new()
  recipe.equate(recipe.unknown("batch").over(3), recipe.unknown("clay"))
  var open = recipe.start()
  open.run()
  var fixed = copy open
  fixed.fix("batch", Fraction(500))
  fixed.fix("clay", Fraction(500, 3))
  expect fixed.fix("clay", Fraction(166)) fails :contradiction(mismatch)
    and mismatch == Fraction(2, 3)
  expect fixed.fix("talc", Fraction(1)) fails :no_such_amount("talc")
  expect "{fixed.solution()}" == "batch = 500\nclay = 500/3"
  expect open.solution().free == ["batch"]
}

test "endless loops and recursion can be cut off" {
  var looping = Recipe.new(), recursing = Recipe.new()
  looping.repeat_while(Amount.of(0).is_exactly(0), (edit _) => {})
  forever = recursing.subroutine(0, (edit body, _) => body.recurse([]))
  recursing.call(forever, [])
  expect looping.solve(max_steps: 100) fails Stop { problem: :out_of_steps, .. }
  expect recursing.solve(max_steps: 100) fails Stop { problem: :out_of_steps, .. }
}

test "a run that's cut into single steps does each thing once" {
  var recipe = Recipe.new()
  ash = recipe.unknown("ash")
  total = recipe.variable(0)
  share = recipe.subroutine(1, (edit _, given) => ash.times(given[0]))
  recipe.repeat(5, (edit pass, parts) => pass.increase(total, pass.call(share, [parts])))
  recipe.equate(total, 70)
  var machine = recipe.start()
  for _ in 0..9 {
    expect machine.run(max_steps: 1) fails Stop { problem: :out_of_steps, .. }
  }

  machine.run(max_steps: 1)
  expect machine.solution().weight("ash") == Fraction(7)
}

test "a body that failed to build doesn't change where a later stop is reported or resumed" {
  var recipe = Recipe.new()
  ash = recipe.unknown("ash")
  clay = recipe.unknown("clay")
  expect recipe.repeat(2, (edit pass, _) => {
    pass.label("abandoned")
    for _ in 0..each(1, 2, 5, 9) { pass.equate(ash, 1) }
    _ = pass.unknown("talc")
  }) fails :not_at_top_level

  recipe.label("kept")
  recipe.equate(ash.plus(1).plus(2).plus(3).times(clay), 16)
  var machine = recipe.start()
  expect machine.run() fails stop
    and "{stop}" == "kept: can't multiply the unknowns (6 + ash) and (clay)"
  machine.fix("ash", Fraction(2))
  machine.run()
  expect machine.solution().weight("clay") == Fraction(2)
}

test "a part that's used twice is worked out afresh after an amount is fixed" {
  var recipe = Recipe.new()
  side = recipe.unknown("ash").plus(1)
  recipe.equate(side.times(side), recipe.unknown("clay"))
  var machine = recipe.start()
  expect machine.run() fails Stop { problem: :product_of_unknowns(_, _), .. }
  machine.fix("ash", Fraction(2))
  machine.run()
  expect machine.solution().weight("clay") == Fraction(9)
}
