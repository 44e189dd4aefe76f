// The plain version of a value has a constant, and then a coefficient for every unknown.
type Digit = Int where -2 <= it <= 2
type Dense = [Digit; 7]

fn sparse(dense: [Int]) -> Linear {
  var terms = List<Term>()
  for at, coefficient in dense[1..] {
    if coefficient != 0 {
      terms.push(Term { unknown: Unknown(at), coefficient: Fraction(coefficient) })
    }
  }

  Linear { constant: Fraction(dense[0]), terms }
}

test "adding a multiple agrees with a dense list, and reports what came and went" (
  a: Dense,
  b: Dense,
) {
  factor = each(-2, -1, 1)
  sum = List.filled_by(a.size, at => a[at] + b[at] * factor)
  var value = sparse(a.map(digit => Int(digit))), changes = List<TermChange>()
  value.add_multiple(sparse(b.map(digit => Int(digit))), Fraction(factor), edit changes)
  expect value == sparse(sum)

  var expected = List<TermChange>()
  for at in reverse 1..a.size {
    if a[at] == 0 and sum[at] != 0 { expected.push(:gained(Unknown(at - 1))) }
    if a[at] != 0 and sum[at] == 0 { expected.push(:lost(Unknown(at - 1))) }
  }

  expect changes == expected
}

test "scaling agrees with a dense list" (a: Dense, factor: Digit) {
  var value = sparse(a.map(digit => Int(digit)))
  value.scale(Fraction(factor))
  expect value == sparse(a.map(digit => digit * factor))
}

test "removing a term leaves the others in order" {
  var value = Linear.unknown(Unknown(9))
  value.copy_from(sparse([5, 1, 2, 3, 4]))
  expect value.remove_term(Unknown(1)) == Fraction(2)
  expect value.remove_term(Unknown(1)) is none
  expect value == sparse([5, 1, 0, 3, 4])
}
