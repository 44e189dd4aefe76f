// Helpers that several files of tests share. The large recipes are in samples/.

import unknowns { Fraction, Recipe }

// Prints a recipe's solution, or else its stop, places and all.
pub fn outcome(recipe: Recipe) -> Text {
  solution = recipe.solve() catch stop { return "{stop}" }
  "{solution}"
}

pub fn fractions(numbers: [Int]) -> List<Fraction> { numbers.map(number => Fraction(number)) }
