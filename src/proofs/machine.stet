// The main rule, as it's seen from outside a machine.

part of machine

pub proof fn there_is_always_a_solution(machine: Machine) {
  claim any weights: Weights { machine.allows(weights) }

  if machine.bounds is some(bounded) {
    tableau.the_corner_is_a_solution(bounded.tableau)
  } else {
    solver.any_choice_satisfies_the_equations(machine.memory.solver, Weights.zeros())
  }
}

// A weight that's given is that amount's weight in every solution. If none is given, and there are
// no bounds, two solutions disagree about the amount. With bounds, that's only tested.
pub proof fn the_weights_satisfy_the_equations(machine: Machine, unknown: Unknown) {
  require Int(unknown) < machine.names.size

  claim if machine.solution() returns solution {
    machine.is_right_weight(unknown, solution.weight(machine.names.key_at(Int(unknown))))
  }

  claim if machine.formulas() returns formulas {
    machine.is_right_weight(unknown, formulas.weight(machine.names.key_at(Int(unknown))))
  }

  settled = machine.settled()
  if settled.amount(unknown).is_known() {
    prove every weights: Weights {
      if machine.allows(weights) {
        weights.of(unknown) == settled.amount(unknown).constant.value()
      }
    } by {
      solver.a_known_amount_is_settled(settled, unknown, weights)
    }
  } else {
    solver.an_unknown_amount_is_not_settled(settled, unknown)
  }
}

spec fn Machine.is_right_weight(self, unknown: Unknown, given: Fraction?) -> Bool {
  match given {
    some(weight) => every weights: Weights {
      not @allows(weights) or weights.of(unknown) == weight.value()
    }
    none => @bounds is not none or any a: Weights {
      any b: Weights { @allows(a) and @allows(b) and a.of(unknown) != b.of(unknown) }
    }
  }
}

// Taking back a weight and fixing it again leaves the same solutions. If the run has moved since
// the first weight was fixed, that's only tested.
pub fn fixing_again_restores_the_solutions(edit machine: Machine, name: Str, weight: Fraction) {
  proved require machine.has_only_been_fixed()
  proved require machine.names.position(name) is some(number)
    and machine.fixed_weight(Unknown(number)) == weight

  claim succeeds
  claim every weights: Weights { machine.allows(weights) == (old machine).allows(weights) }

  proof there_is_always_a_solution(machine)
  machine.take_back(name)
  machine.fix(name, weight)
}

// If the amount was fixed already, then that was at the same weight, since there's still a
// solution.
proof fn noting_a_weight_is_right(
  before: Machine,
  after: Machine,
  unknown: Unknown,
  weight: Fraction,
) {
  require after.has_noted(before, unknown, weight)
  require every weights: Weights {
    after.allows(weights) == (before.allows(weights) and weights.of(unknown) == weight.value())
  }

  claim if before.holds_fixed_weights() { after.agrees_with_one_more(before, unknown, weight) }

  there_is_always_a_solution(after)
}

spec fn Machine.agrees_with_one_more(
  self,
  before: Machine,
  unknown: Unknown,
  weight: Fraction,
) -> Bool {
  every weights: Weights {
    @agrees_with_fixed(weights)
      == (before.agrees_with_fixed(weights) and weights.of(unknown) == weight.value())
  }
}
