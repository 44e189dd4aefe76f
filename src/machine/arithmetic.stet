// The instructions that do arithmetic on the accumulator.

part of machine

inline fn Machine.add_multiple(edit self, operand: Operand, factor: Fraction) {
  claim every weights: Weights {
    @accumulator.at(weights)
      == (old @accumulator).at(weights).plus(@memory.get(operand).at(weights).times(factor.value()))
  }

  var changes = List<TermChange>()  // No index lists the accumulator, so these aren't needed.
  @accumulator.add_multiple(@memory.get(operand), factor, edit changes)
}

fn Machine.multiply(edit self, operand: Operand) {
  claim fails
    == (not (old self).knows(old @accumulator) and not (old self).knows((old @memory).get(operand)))
  claim if fails { identical(self, old self) }
  claim if succeeds {
    every weights: Weights { @has_carried_out(:multiply(operand), old self, weights) }
  } by {
    rational.identities(@memory.get(operand).constant.value())
    rational.commutes((old @accumulator).at(weights), @memory.get(operand).at(weights))
  }

  other = @memory.get(operand)
  if other.is_known() {
    @accumulator.scale(other.constant)
  } else if not @accumulator.is_known() and @forced(other) is some(factor) {
    // A figure is the better choice for the number, since a refusal can then name the bounds that
    // settle the other factor.
    @accumulator.scale(factor)
  } else if @known(@accumulator) is some(factor) {
    @accumulator.copy_from(other)
    @accumulator.scale(factor)
  } else {
    fail Problem.product_of_unknowns(@reduced_formula(@accumulator), @reduced_formula(other))
  }
}

fn Machine.divide(edit self, operand: Operand) {
  claim succeeds
    == ((old self).known((old @memory).get(operand)) is some(number) and not number.is_zero())
  claim if fails { identical(self, old self) }
  claim if succeeds {
    every weights: Weights { @has_carried_out(:divide(operand), old self, weights) }
  }

  other = @memory.get(operand)
  divisor = @known(other) else fail Problem.division_by_unknown(@reduced_formula(other))
  if divisor.is_zero() { fail Problem.division_by_zero }
  reciprocal = divisor.reciprocal()
  @accumulator.scale(reciprocal)
  prove every weights: Weights { @has_carried_out(:divide(operand), old self, weights) } by {
    rational.identities((old @accumulator).at(weights))
    rational.products_regroup((old @accumulator).at(weights), reciprocal.value(), divisor.value())
  }
}
