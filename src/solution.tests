fn formula(constant: Int, multiples: [(Str, Fraction)]) -> Formula {
  var result = Formula { constant: Fraction(constant), multiples: Map() }
  for (name, multiple) in multiples { result.multiples[name] = multiple }
  result
}

expect "{formula(0, [])}" == "0"
expect "{formula(0, [("ash", Fraction(-2))])}" == "-2 * ash"
expect "{formula(9, [("ash", Fraction(-1)), ("clay", Fraction(3, 2))])}" == "9 - ash + 3/2 * clay"

test "only a settled amount has a weight" {
  var solution = Solution { amounts: Map(), free: ["ash"] }
  solution.amounts["ash"] = formula(0, [("ash", Fraction(1))])
  solution.amounts["clay"] = formula(70, [("ash", Fraction(-1))])
  solution.amounts["silica"] = formula(30, [])
  expect solution.weight("silica") == Fraction(30)
  expect solution.weight(each("ash", "clay", "talc")) is none
  expect "{solution}" == "ash is free\nclay = 70 - ash\nsilica = 30"
}
