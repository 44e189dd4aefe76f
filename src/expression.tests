fn number(text: Str) -> Frozen<Expression> { Expression.of(:number(Fraction.parse(text)), []) }

test "two parts are taken for each other only if they're the same in every way" {
  (one, two, long) = (number("1"), number("2"), "7".repeat(6000))
  var parts: List<Frozen<Expression>> = [one, two, number("-1"), number("1/2"), number("1/3")]
  for digit in [1, 2] {
    stamp = Stamp(u64(digit))
    parts.push(number("{long}{digit}{long}"))
    parts.push(Expression.of(:stored(stamp), []))
    for (left, right) in [(one, two), (two, one)] {
      parts.push(Expression.of(:item(stamp), [left]))
      parts.push(Expression.of(:entry(stamp), [left, right]))
    }
  }

  for operator in Operator.all {
    for right in [one, two] {
      parts.push(Expression.of(:arithmetic(operator), [one, right]))
    }
  }

  sums = parts.map(part => Expression.of(:arithmetic(:add), [part, number("9")]))
  for i, left in sums {
    for j, right in sums {
      expect steps(Expression.of(:arithmetic(:add), [left, right])).has(:reuse(0)) == (i == j)
    }
  }
}
