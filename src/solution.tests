fn formula(constant: Int, multiples: [(Str, Fraction)]) -> Formula {
  var result = Formula { constant: Fraction(constant), multiples: Map() }
  for (name, multiple) in multiples { result.multiples[name] = multiple }
  result
}

expect "{formula(0, [])}" == "0"
expect "{formula(0, [("ash", Fraction(-2))])}" == "-2 * ash"
expect "{formula(9, [("ash", Fraction(-1)), ("clay", Fraction(3, 2))])}" == "9 - ash + 3/2 * clay"

test "only a settled amount has a weight" {
  var solution = Solution { amounts: Map(), free: ["ash"] }
  solution.amounts["ash"] = formula(0, [("ash", Fraction(1))])
  solution.amounts["clay"] = formula(70, [("ash", Fraction(-1))])
  solution.amounts["silica"] = formula(30, [])
  expect solution.weight("silica") == Fraction(30)
  expect solution.weight(each("ash", "clay", "talc")) is none
  expect "{solution}" == "ash is free\nclay = 70 - ash\nsilica = 30"
}

fn expect_printed_as(name: Str, shown: Str) {
  expect "{formula(0, [(name, Fraction(-1))])}" == "-{shown}"
  expect "{formula(9, [(name, Fraction(2))])}" == "9 + 2 * {shown}"

  var solution = Solution { amounts: Map(), free: [] }
  solution.amounts[name] = formula(7, [])
  expect "{solution}" == "{shown} = 7"
  solution.amounts[name] = formula(0, [(name, Fraction(1))])
  solution.amounts["x{name}"] = solution.amounts[name]
  solution.free.push(name)
  solution.limits[name] = Range { lowest: Fraction(0), highest: none }
  expect "{solution}" == "{shown} is free, at least 0\nx{name} = {shown}"
  formulas = Formulas { amounts: solution.amounts, free: solution.free }
  expect "{formulas}" == "{shown} is free\nx{name} = {shown}"
}

test "a name is quoted wherever it's printed, just if a figure could begin as it does" (
  rest: Text,
) {
  for code in 0..256 {
    first = Char(u8(code))
    name = "{first}{rest}"
    _ = Fraction.parse("{first}5") catch _ {
      expect_printed_as(name, name)
      continue
    }

    expect_printed_as(name, "\"{name}\"")
  }
}

test "an empty name isn't quoted" { expect_printed_as("", "") }
