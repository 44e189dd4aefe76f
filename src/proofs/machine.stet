// The main rule, as it's seen from outside a machine.

part of machine

// A weight that's given is that amount's weight in every solution of the equations, and there's
// always such a solution. If none is given, two solutions disagree about the amount.
pub proof fn the_weights_satisfy_the_equations(machine: Machine, unknown: Unknown) {
  require Int(unknown) < machine.names.size

  spec equations = machine.memory.solver.equations
  claim any weights: Weights { satisfies(weights, equations) }
  claim if machine.solution() returns solution {
    match solution.weight(machine.names.key_at(Int(unknown))) {
      some(weight) => every weights: Weights {
        not satisfies(weights, equations) or weights.of(unknown) == weight.value()
      }
      none => any a: Weights {
        any b: Weights {
          satisfies(a, equations) and satisfies(b, equations) and a.of(unknown) != b.of(unknown)
        }
      }
    }
  }

  solver.any_choice_satisfies_the_equations(machine.memory.solver, Weights.zeros())
  if machine.memory.solver.amount(unknown).is_known() {
    prove every weights: Weights {
      if satisfies(weights, equations) {
        weights.of(unknown) == machine.memory.solver.amount(unknown).constant.value()
      }
    } by {
      solver.a_known_amount_is_settled(machine.memory.solver, unknown, weights)
    }
  } else {
    solver.an_unknown_amount_is_not_settled(machine.memory.solver, unknown)
  }
}
