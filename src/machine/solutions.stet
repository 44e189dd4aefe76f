// Gives what the machine knows in a caller's terms, with names in place of its unknowns.

part of machine

// Returns what's known so far about every amount. If you need no range, `formulas` is quicker.
pub fn Machine.solution(self) -> Solution {
  spec count = @memory.solver.unknown_count()

  claim result.amounts.size == count
  claim every number in 0..count { @has_formula_for(result.amounts, Unknown(number)) }
  claim @lists_free(result.free, count)
  claim @are_exact_ranges(result.limits)

  Formulas { amounts, free } = @formulas()
  Solution { amounts, free, limits: @ranges() }
}

// Returns the weights, formulas and free amounts that `solution` would, and works out no range.
pub fn Machine.formulas(self) -> Formulas {
  spec count = @memory.solver.unknown_count()

  // It has a formula for each amount, and names just those that are free.
  claim result.amounts.size == count
  claim every number in 0..count { @has_formula_for(result.amounts, Unknown(number)) }
  claim @lists_free(result.free, count)

  var found = Formulas { amounts: Map(), free: [] }
  for number in 0..@memory.solver.unknown_count() {
    invariant found.amounts.size == number and number <= @names.size
    invariant every done in 0..number { @has_formula_for(found.amounts, Unknown(done)) }
    invariant every name, _ in found.amounts { @names.position(name) is some(at) and at < number }

    invariant @lists_free(found.free, number)

    name = @names.key_at(number)
    found.amounts[name] = @formula(@settled().amount(Unknown(number)))
    if @settled().is_free(Unknown(number)) { found.free.push(name) }
  }

  found
}

fn Machine.ranges(self) -> Map<Text, Range> {
  claim @are_exact_ranges(result)

  var found = Map<Text, Range>()
  bounded = @bounds else return found
  unsettled = List
    .filled_by(@names.size, number => Unknown(number))
    .filter(unknown => not bounded.settled.amount(unknown).is_known())
  for at, range in survey.ranges(bounded.tableau, unsettled) {
    if range.lowest is none and range.highest is none { continue }
    found[@names.key_at(Int(unsettled[at]))] = range
  }

  found
}

fn Machine.reduced_formula(self, value: Linear) -> Formula { @formula(@reduced(value)) }

fn Machine.formula(self, value: Linear) -> Formula {
  claim describes(result, value, @names)

  var multiples = Map<Text, Fraction>()
  for at, term in value.terms {
    invariant has_terms(multiples, value.terms[..at], @names)

    // No name comes twice, since the terms are sorted.
    name = @names.key_at(Int(term.unknown))
    prove every i in 0..at { multiples.key_at(i) != name } by {
      prove @names.position(@names.key_at(Int(value.terms[i].unknown)))
        == Int(value.terms[i].unknown)
    }

    multiples[name] = term.coefficient
  }

  Formula { constant: value.constant, multiples }
}

// The claims above are written in terms of these definitions.

// Whether each range is listed under an amount's name, and its ends are that amount's.
spec fn Machine.are_exact_ranges(self, ranges: Map<Text, Range>) -> Bool {
  every name, range in ranges {
    @bounds is some(bounded)
      and @names.position(name) is some(number)
      and survey.has_ends(bounded.tableau, Unknown(number), range)
  }
}

spec fn has_terms(multiples: Map<Text, Fraction>, terms: [Term], names: Set<Text>) -> Bool {
  multiples.size == terms.size and every at, term in terms {
    Int(term.unknown) < names.size
      and multiples.key_at(at) == names.key_at(Int(term.unknown))
      and multiples.value_at(at) == term.coefficient
  }
}

// Whether a formula is the value, with names in place of its unknowns.
spec fn describes(formula: Formula, value: Linear, names: Set<Text>) -> Bool {
  formula.constant == value.constant and has_terms(formula.multiples, value.terms, names)
}

spec fn Machine.has_formula_for(self, amounts: Map<Text, Formula>, unknown: Unknown) -> Bool {
  Int(unknown) < @names.size
    and amounts.get(@names.key_at(Int(unknown))) is some(formula)
    and describes(formula, @settled().amount(unknown), @names)
}

// Whether a list has the names of just those that are free, among the first `count` unknowns.
spec fn Machine.lists_free(self, free: [Text], count: Int) -> Bool {
  every name: Text {
    free.has(name)
      == (@names.position(name) is some(number)
        and number < count
        and @settled().is_free(Unknown(number)))
  }
}
