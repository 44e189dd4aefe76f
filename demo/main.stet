// Works out the powders for a stoneware glaze from the proportions of oxides that it should have.
// The analyses are rounded examples, so use your own supplier's.

import unknowns { Fraction, Recipe, Solution }

const oxides: List<Text> = ["K2O", "CaO", "Al2O3", "SiO2"]
const grams_per_mole = "94.2 56.08 101.96 60.08"
const wanted_moles = "0.25 0.75 0.4 3.8"

// Each powder has its percentage of each oxide, by weight. When there's a choice, the amounts that
// were declared first are the ones left free.
const powders: List<(Text, Text)> = [
  ("wollastonite", "0 47.5 0.3 50.8"),
  ("feldspar", "14.2 0.3 17.6 67.1"),
  ("whiting", "0 55.6 0 0.4"),
  ("kaolin", "0.3 0.2 37.4 45.7"),
  ("silica", "0 0 0.2 99.5"),
]

fn figures(line: Str) -> List<Fraction> { line.words().map(word => Fraction.parse(word)) }

fn glaze(batch_grams: Int) -> Recipe {
  var recipe = Recipe.new()
  weights = recipe.unknowns(powders.map(((name, _)) => name))
  percent = recipe.table(powders.map(((_, analysis)) => figures(analysis)))
  molar_mass = recipe.figures(figures(grams_per_mole))
  wanted = recipe.figures(figures(wanted_moles))

  moles_of_oxide = recipe.subroutine(1, (edit body, given) => {
    oxide = given[0]
    grams = body.variable(0)
    body.repeat(weights.size, (edit pass, powder) => {
      pass.increase(grams, weights.at(powder).times(percent.at(powder, oxide)).over(100))
    })

    grams.value().over(molar_mass.at(oxide))
  })

  // Only the proportions are wanted, so each is multiplied by the same unknown scale.
  scale = recipe.unknown("scale")
  recipe.label("oxides")
  recipe.repeat(oxides.size, (edit pass, oxide) => {
    pass.equate(pass.call(moles_of_oxide, [oxide]), wanted.at(oxide).times(scale))
  })

  recipe.label("batch")
  recipe.equate(weights.sum(), batch_grams)
  recipe
}

fn print_weights(solution: Solution) {
  for (name, _) in powders {
    weight = solution.weight(name) else panic("no amount is free")
    Console.print("{name.pad_end(12)} {weight.to_fixed(1).pad_start(6)} g, exactly {weight}")
  }
}

fn main() {
  var machine = glaze(1000).start()
  machine.run()
  Console.print("Still free: {machine.solution().free.join(", ")}")

  machine.fix("wollastonite", Fraction(100))
  print_weights(machine.solution())

  machine.fix("silica", Fraction(250)) catch :contradiction(mismatch) {
    Console.print("250 g of silica is refused, since it's off by {mismatch.to_fixed(1)} g")
  }
}
