// What the machine knows about its amounts, by their names.

import ./fraction { Fraction }

// A value as a constant plus a multiple of each of some free amounts. No multiple is zero.
pub data Formula { constant: Fraction, multiples: Map<Text, Fraction> }

// Returns the value, or none if it depends on a free amount.
pub fn Formula.known(self) -> Fraction? {
  if @multiples.is_empty() { @constant } else { none }
}

// Prints as "100 - feldspar + 3/2 * silica".
Formula is Shown {
  fn text(self) -> Text {
    if @multiples.is_empty() { return "{@constant}" }
    var text: Text = if @constant.is_zero() { "" } else { "{@constant}" }
    for name, multiple in @multiples {
      is_negative = multiple.sign() < 0
      if not text.is_empty() {
        text.add(if is_negative { " - " } else { " + " })
      } else if is_negative {
        text.add("-")
      }

      size = if is_negative { multiple.negated() } else { multiple }
      if size.to_int() != 1 { text.add("{size} * ") }
      text.add(printed(name))
    }

    text
  }
}

// A name that begins as a figure might is quoted, so that it isn't taken for a weight.
fn printed(name: Str) -> Text {
  if name.get(0) is some('0'..='9' | '.' | '+' | '-') { "\"{name}\"" } else { name }
}

// An amount's lowest and highest weight over all solutions. An end is none if there's no limit.
pub data Range { lowest: Fraction?, highest: Fraction? }

// Prints as "from 0 to 100", "at least 0" or "at most 5", or as nothing if it has neither end.
Range is Shown {
  fn text(self) -> Text {
    match (@lowest, @highest) {
      (some(lowest), some(highest)) => "from {lowest} to {highest}"
      (some(lowest), none) => "at least {lowest}"
      (none, some(highest)) => "at most {highest}"
      (none, none) => ""
    }
  }
}

// `amounts` has every unknown, in the order that they were made. Choosing all those in `free`
// settles the rest. Under bounds, each choice may narrow the others.
pub data Solution {
  amounts: Map<Text, Formula>,
  free: List<Text>,
  limits: Map<Text, Range> = Map(),  // The ranges of the unsettled amounts that have either end.
}

// Returns an amount's exact weight, or none if it isn't settled yet, or no amount has that name.
pub fn Solution.weight(self, name: Str) -> Fraction? { weight_among(@amounts, name) }

// Returns the weights that an amount can be fixed at, or none if no amount has that name.
pub fn Solution.range(self, name: Str) -> Range? {
  weight = (try @amounts.get(name)).known()
  @limits.get(name) else Range { lowest: weight, highest: weight }
}

// Prints a line for each amount, such as "ash is free" or "clay = 100 - ash, at least 0".
Solution is Shown {
  fn text(self) -> Text { listed(@amounts, Set.of(@free), @limits) }
}

// All of a Solution but its ranges, which can take much longer to find.
pub data Formulas { amounts: Map<Text, Formula>, free: List<Text> }

// Returns an amount's exact weight, or none if it isn't settled yet, or no amount has that name.
pub fn Formulas.weight(self, name: Str) -> Fraction? { weight_among(@amounts, name) }

// Prints as a Solution does, without the ranges.
Formulas is Shown {
  fn text(self) -> Text { listed(@amounts, Set.of(@free), Map()) }
}

fn weight_among(amounts: Map<Text, Formula>, name: Str) -> Fraction? {
  (try amounts.get(name)).known()
}

fn listed(amounts: Map<Text, Formula>, free: Set<Text>, limits: Map<Text, Range>) -> Text {
  lines = amounts.map((name, formula) => {
    line = if free.has(name) { "{printed(name)} is free" } else { "{printed(name)} = {formula}" }
    if limits.get(name) is some(range) { "{line}, {range}" } else { line }
  })

  lines.join("\n")
}
