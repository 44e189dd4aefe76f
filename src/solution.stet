// What the machine knows about its amounts, by their names.

import ./fraction { Fraction }

// A value as a constant plus a multiple of each of some free amounts. No multiple is zero.
pub data Formula { constant: Fraction, multiples: Map<Text, Fraction> }

// Returns the value, or none if it depends on a free amount.
pub fn Formula.known(self) -> Fraction? {
  if @multiples.is_empty() { @constant } else { none }
}

// Prints as "100 - feldspar + 3/2 * silica".
Formula is Shown {
  fn text(self) -> Text {
    if @multiples.is_empty() { return "{@constant}" }
    var text: Text = if @constant.is_zero() { "" } else { "{@constant}" }
    for name, multiple in @multiples {
      is_negative = multiple.sign() < 0
      if not text.is_empty() {
        text.add(if is_negative { " - " } else { " + " })
      } else if is_negative {
        text.add("-")
      }

      size = if is_negative { multiple.negated() } else { multiple }
      if size.to_int() != 1 { text.add("{size} * ") }
      text.add(name)
    }

    text
  }
}

// `amounts` has every unknown, in the order that they were made. Those in `free` can be chosen
// independently of each other, and choosing them all settles the rest.
pub data Solution { amounts: Map<Text, Formula>, free: List<Text> }

// Returns an amount's exact weight, or none if it isn't settled yet, or no amount has that name.
pub fn Solution.weight(self, name: Str) -> Fraction? { (try @amounts.get(name)).known() }

// Prints a line for each amount, such as "feldspar is free" or "silica = 100 - feldspar".
Solution is Shown {
  fn text(self) -> Text {
    free = Set.of(@free)
    @amounts
      .map((name, formula) => if free.has(name) { "{name} is free" } else { "{name} = {formula}" })
      .join("\n")
  }
}
