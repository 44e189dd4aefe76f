const ash: bytecode.Slot = :global(0)
const clay: bytecode.Slot = :global(1)
const three: bytecode.Slot = :global(2)

// The ops are one statement.
fn machine_for(take ops: List<bytecode.Op>) -> Machine {
  globals: List<Fraction> = [Fraction(0), Fraction(0), Fraction(3)]
  statements: List<bytecode.Statement> = [
    bytecode.Statement { start: 0, context: Frozen.of(bytecode.Context {}) },
  ]
  Machine.new(Program {
    ops,
    statements,
    globals,
    unknowns: Map.of_pairs([("ash", 0), ("clay", 1)]),
  })
}

test "an equation is solved as it's executed" {
  // This is 3 - (ash + clay) / 3 = 0.
  var machine = machine_for([
    :load(three),
    :push,
    :load(ash),
    :add(:slot(clay)),
    :divide(:slot(three)),
    :pop,
    :subtract(:popped),
    :equate,
  ])

  machine.run()
  expect "{machine.solution()}" == "ash is free\nclay = 9 - ash"
}

test "a known number can be on either side of a product" {
  (left, right) = each((ash, three), (three, ash))
  var machine = machine_for([:load(left), :multiply(:slot(right)), :subtract(:slot(clay)), :equate])
  machine.run()
  expect "{machine.solution()}" == "ash is free\nclay = 3 * ash"
}

test "a product of two unknowns is reported" {
  var machine = machine_for([:load(ash), :multiply(:slot(clay))])
  expect machine.run() fails Stop { problem: :product_of_unknowns(_, _), .. }
}
