// The main rule, as it's seen from outside a machine.

part of machine

pub proof fn there_is_always_a_solution(machine: Machine) {
  claim any weights: Weights { machine.allows(weights) }

  if machine.bounds is some(bounded) {
    tableau.the_corner_is_a_solution(bounded.tableau)
  } else {
    solver.any_choice_satisfies_the_equations(machine.memory.solver, Weights.zeros())
  }
}

// A weight that's given is that amount's weight in every solution. If none is given, and there are
// no bounds, two solutions disagree about the amount. With bounds, that's only tested.
pub proof fn the_weights_satisfy_the_equations(machine: Machine, unknown: Unknown) {
  require Int(unknown) < machine.names.size

  claim if machine.solution() returns solution {
    match solution.weight(machine.names.key_at(Int(unknown))) {
      some(weight) => every weights: Weights {
        not machine.allows(weights) or weights.of(unknown) == weight.value()
      }
      none => machine.bounds is not none or any a: Weights {
        any b: Weights {
          machine.allows(a) and machine.allows(b) and a.of(unknown) != b.of(unknown)
        }
      }
    }
  }

  settled = machine.settled()
  if settled.amount(unknown).is_known() {
    prove every weights: Weights {
      if machine.allows(weights) {
        weights.of(unknown) == settled.amount(unknown).constant.value()
      }
    } by {
      solver.a_known_amount_is_settled(settled, unknown, weights)
    }
  } else {
    solver.an_unknown_amount_is_not_settled(settled, unknown)
  }
}
