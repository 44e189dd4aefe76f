// The plain version of a value has a constant, and then a coefficient for every unknown.
type Digit = Int where -2 <= it <= 2
type Dense = [Digit; 7]

fn sparse(dense: [Int]) -> Linear {
  var terms = List<Term>()
  for at, coefficient in dense[1..] {
    if coefficient != 0 {
      terms.push(Term { unknown: Unknown(at), coefficient: Fraction(coefficient) })
    }
  }

  Linear { constant: Fraction(dense[0]), held: max(terms.size, min_capacity), terms }
}

test "adding a multiple agrees with a dense list, and reports what came and went" (
  a: Dense,
  b: Dense,
) {
  factor = each(-2, -1, 1)
  sum = List.filled_by(a.size, at => a[at] + b[at] * factor)
  var value = sparse(a.map(digit => Int(digit))), changes = List<TermChange>()
  value.add_multiple(sparse(b.map(digit => Int(digit))), Fraction(factor), edit changes)
  expect value == sparse(sum)

  var expected = List<TermChange>()
  for at in reverse 1..a.size {
    if a[at] == 0 and sum[at] != 0 { expected.push(:gained(Unknown(at - 1))) }
    if a[at] != 0 and sum[at] == 0 { expected.push(:lost(Unknown(at - 1))) }
  }

  expect changes == expected
}

test "scaling agrees with a dense list" (a: Dense, factor: Digit) {
  var value = sparse(a.map(digit => Int(digit)))
  value.scale(Fraction(factor))
  expect value == sparse(a.map(digit => digit * factor))
}

test "removing a term leaves the others in order" {
  var value = Linear.unknown(Unknown(9))
  value.copy_from(sparse([5, 1, 2, 3, 4]))
  expect value.remove_term(Unknown(1)) == Fraction(2)
  expect value.remove_term(Unknown(1)) is none
  expect value == sparse([5, 1, 0, 3, 4])
}

test "values are equal just if their constants and terms are, whatever memory they hold" {
  var was_longer = sparse(List.filled(21, 1))
  for number in 10..20 { _ = was_longer.remove_term(Unknown(number)) }
  short = sparse(List.filled(11, 1))
  expect was_longer.held != short.held and was_longer == short
  expect sparse([1, 2]) != sparse(each([0, 2], [1, 3]))
}
