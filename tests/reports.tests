import unknowns { Amount, Fraction, Recipe }
import ./helpers { outcome }

test "a stop names the pass and the call that it's in" {
  var recipe = Recipe.new()
  divide = recipe.subroutine(1, (edit body, given) => {
    body.label("shares")
    body.repeat(2, (edit pass, share) => {
      _ = pass.variable(share.over(given[0].plus(share).minus(3)))
    })

    given[0]
  })

  recipe.label("tiles")
  recipe.repeat(9, (edit pass, tile) => { pass.call(divide, [tile]) })
  expect outcome(recipe) == "tiles[2]: shares[1]: can't divide by zero"
}

test "a label and a counter end with their block" {
  var recipe = Recipe.new()
  recipe.label("batch")
  recipe.repeat(2, (edit pass, _) => pass.label("tiles"))
  recipe.equate(Fraction(5, 2), 1)
  expect outcome(recipe) == "batch: the equation is off by 3/2"
}

test "a problem with an expression names the amounts involved" {
  var recipe = Recipe.new()
  powders = recipe.unknowns(["ash", "clay"])
  (ash, clay) = (powders.at(0), powders.at(1))
  (amount, message) = each(
    (ash.times(clay.plus(1)), "can't multiply the unknowns (ash) and (1 + clay)"),
    (Amount.of(1).over(ash.minus(clay)), "can't divide by the unknown (ash - clay)"),
    (powders.at(clay), "can't look up the unknown position (clay)"),
    (powders.at(2), "there's no position 2 among 2, counting from 0"),
  )

  recipe.equate(amount, 1)
  expect outcome(recipe) == message
}

test "a problem with a branch or a loop says what it needed" {
  var branching = Recipe.new()
  ash = branching.unknown("ash")
  var looping = copy branching
  branching.repeat_while(ash.is_above(0), (edit _) => {})
  looping.repeat(ash, (edit _, _) => {})
  expect outcome(branching) == "can't branch on the unknown (ash)"
  expect outcome(looping) == "can't repeat an unknown (ash) times"
}

test "each call that's under way reports its own counters" {
  var recipe = Recipe.new()

  // The loop makes one more pass at each depth, and recurses in its last.
  descend = recipe.subroutine(1, (edit body, given) => {
    depth = given[0]
    body.label("layers")
    _ = body.variable(Amount.of(1).over(depth.minus(3)))
    body.repeat(depth.plus(1), (edit pass, layer) => {
      pass.when(layer.is_exactly(depth), (edit last) => { last.recurse([depth.plus(1)]) })
    })

    depth
  })

  recipe.call(descend, [Amount.of(0)])
  expect outcome(recipe) == "layers[0]: layers[1]: layers[2]: layers: can't divide by zero"
}

test "a call and the bound inside it are both named, even if they print alike" {
  var recipe = Recipe.new()
  a = recipe.unknown("a")
  recipe.label("tiles")
  hold = recipe.subroutine(1, (edit body, given) => {
    body.repeat(2, (edit pass, o) => pass.at_most(a, Amount.of(50).minus(given[0]).minus(o)))
    given[0]
  })

  recipe.repeat(2, (edit pass, tile) => {
    pass.at_most(a, 90)
    pass.call(hold, [tile])
  })

  var machine = recipe.start()
  machine.run()
  expect machine.fix("a", Fraction(60)) fails refusal
    and "{refusal}" == "the weight is off by -12, with tiles[1]: tiles[1] in the way"
}

test "a recursion's places are each printed, or else counted" {
  var recipe = Recipe.new()
  descend = recipe.subroutine(1, (edit body, given) => {
    body.label("layers")
    body.when(given[0].is_above(0), (edit deeper) => { deeper.recurse([given[0].minus(1)]) })
    Amount.of(1).over(given[0])
  })

  (depth, places) =
    each((2, "layers: layers: layers"), (3, "layers (4 times)"), (999, "layers (1000 times)"))

  recipe.label("glaze")
  recipe.call(descend, [Amount.of(depth)])
  expect outcome(recipe) == "glaze: {places}: can't divide by zero"
}

test "a powder that's named by a number doesn't print like a weight" {
  var recipe = Recipe.new()
  powders = recipe.unknowns(["3134", "silica", "frit3124"])
  recipe.equate(powders.at(1), powders.at(0))
  recipe.equate(powders.sum(), 100)
  recipe.equate(powders.at(0).times(powders.at(1)), 400)
  var machine = recipe.start()
  expect machine.run() fails stop
    and "{stop}" == `can't multiply the unknowns ("3134") and ("3134")`
  expect "{machine.solution()}" == """
    "3134" is free
    silica = "3134"
    frit3124 = 100 - 2 * "3134"
    """
  expect machine.solution().free == ["3134"]
  expect machine.solution().amounts["silica"].multiples.keys() == ["3134"]
  machine.fix("3134", Fraction(20))
  machine.run()
  expect "{machine.solution()}" == "\"3134\" = 20\nsilica = 20\nfrit3124 = 60"
}
