// Works out the powders for a stoneware glaze from the proportions of oxides that it should have.
// The analyses are rounded examples, so use your own supplier's.

import unknowns { Amount, Fraction, Mistake, Range, Recipe, Row, Solution }

const oxides: List<Text> = ["K2O", "CaO", "Al2O3", "SiO2"]
const grams_per_mole = "94.2 56.08 101.96 60.08"
const wanted_moles = "0.25 0.75 0.4 3.8"

// Each powder has its percentage of each oxide, by weight. When there's a choice, the amounts that
// were declared first are the ones left free.
const powders: List<(Text, Text)> = [
  ("wollastonite", "0 47.5 0.3 50.8"),
  ("feldspar", "14.2 0.3 17.6 67.1"),
  ("whiting", "0 55.6 0 0.4"),
  ("kaolin", "0.3 0.2 37.4 45.7"),
  ("silica", "0 0 0.2 99.5"),
]

const price_per_kilo = "2.9 2.4 1.1 1.8 1.3"
const grams_in_stock = "150 480 2000 2000 2000"

fn figures(line: Str) -> List<Fraction> { line.words().map(word => Fraction.parse(word)) }

// `aim` says how the moles of an oxide have to compare with those that are wanted.
fn glaze(batch_grams: Int, aim: fn(edit Recipe, Amount, Amount) fails Mistake) -> (Recipe, Row) {
  var recipe = Recipe.new()
  weights = recipe.unknowns(powders.map(((name, _)) => name))
  percent = recipe.table(powders.map(((_, analysis)) => figures(analysis)))
  molar_mass = recipe.figures(figures(grams_per_mole))
  wanted = recipe.figures(figures(wanted_moles))

  moles_of_oxide = recipe.subroutine(1, (edit body, given) => {
    oxide = given[0]
    grams = body.variable(0)
    body.repeat(weights.size, (edit pass, powder) => {
      pass.increase(grams, weights.at(powder).times(percent.at(powder, oxide)).over(100))
    })

    grams.value().over(molar_mass.at(oxide))
  })

  // Only the proportions are wanted, so each is multiplied by the same unknown scale.
  scale = recipe.unknown("scale")
  recipe.label("oxides")
  recipe.repeat(oxides.size, (edit pass, oxide) => {
    moles = pass.call(moles_of_oxide, [oxide])
    aim(edit pass, moles, wanted.at(oxide).times(scale))
  })

  recipe.label("batch")
  recipe.equate(weights.sum(), batch_grams)
  (recipe, weights)
}

fn print_weights(solution: Solution) {
  for (name, _) in powders {
    weight = solution.weight(name) else panic("no amount is free")
    Console.print("{name.pad_end(12)} {weight.to_fixed(1).pad_start(6)} g, exactly {weight}")
  }
}

fn print_ranges(solution: Solution) {
  for (name, _) in powders {
    some(Range { lowest: some(lowest), highest: some(highest) }) =
      solution.range(name) else panic("every powder is bounded both ways")
    Console.print("{name.pad_end(12)} from {lowest.to_fixed(1)} to {highest.to_fixed(1)} g")
  }
}

fn show_exact_glaze() {
  (recipe, _) = glaze(1000, (edit pass, moles, wanted) => pass.equate(moles, wanted))
  var machine = recipe.start()
  machine.run()
  Console.print("Still free: {machine.solution().free.join(", ")}")

  machine.fix("wollastonite", Fraction(100))
  print_weights(machine.solution())

  machine.fix("silica", Fraction(250)) catch :contradiction(mismatch) {
    Console.print("250 g of silica is refused, since it's off by {mismatch.to_fixed(1)} g")
  }
}

fn show_cheapest_glaze() {
  var (recipe, weights) = glaze(1000, (edit pass, moles, wanted) => {
    pass.label("enough oxide")
    pass.at_least(moles, wanted.times(Fraction(95, 100)))
    pass.label("not too much oxide")
    pass.at_most(moles, wanted.times(Fraction(105, 100)))
  })

  stock = recipe.figures(figures(grams_in_stock))
  price = recipe.figures(figures(price_per_kilo))
  spent = recipe.variable(0)
  recipe.repeat(weights.size, (edit pass, powder) => {
    pass.label("not negative")
    pass.at_least(weights.at(powder), 0)
    pass.label("stock")
    pass.at_most(weights.at(powder), stock.at(powder))
    pass.increase(spent, weights.at(powder).times(price.at(powder)).over(1000))
  })

  cost = recipe.unknown("cost")
  recipe.equate(cost, spent)

  var machine = recipe.start()
  machine.run()
  Console.print("\nWith each oxide within 5%, and only what's in stock:")
  print_ranges(machine.solution())
  machine.fix("wollastonite", Fraction(160)) catch refusal {
    Console.print("160 g of wollastonite is refused: {refusal}")
  }

  recipe.minimize(cost)
  cheapest = recipe.solve()
  least = cheapest.weight("cost") else panic("a least is settled")
  Console.print("\nThe cheapest mix costs {least.to_fixed(2)}:")
  print_weights(cheapest)
}

fn main() {
  show_exact_glaze()
  show_cheapest_glaze()
}
