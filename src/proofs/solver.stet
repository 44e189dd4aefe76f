// What follows from the claims on a Solver, for every solver that there can be.

part of solver

// The weights that the amounts come to, when those that are free are taken from `choice`.
pub spec fn Solver.filled_in(self, choice: Weights) -> Weights {
  Weights {
    list: @homes.map(home => if home < @values.size { @values[home].at(choice) } else { zero() }),
  }
}

// However the free amounts are chosen, the rest fill in so that every equation holds. So the
// equations never contradict each other, and each amount that's called free can be chosen freely.
pub proof fn any_choice_satisfies_the_equations(solver: Solver, choice: Weights) {
  claim satisfies(solver.filled_in(choice), solver.equations)
  claim every unknown: Unknown {
    not solver.is_free(unknown) or solver.filled_in(choice).of(unknown) == choice.of(unknown)
  }

  weights = solver.filled_in(choice)
  prove every home in solver.homes {
    solver.values[home].at(weights) == solver.values[home].at(choice)
  } by {
    keeps_the_cell(solver, choice, home)
  }

  // By the claim on Solver, weights that fit the amounts satisfy the equations.
  prove fits(weights, solver.values, solver.homes)
}

// An amount that's known has that weight in every solution of the equations.
pub proof fn a_known_amount_is_settled(solver: Solver, unknown: Unknown, weights: Weights) {
  require Int(unknown) < solver.unknown_count(), solver.amount(unknown).is_known()
  require satisfies(weights, solver.equations)
  claim weights.of(unknown) == solver.amount(unknown).constant.value()

  rational.identities(solver.amount(unknown).constant.value())
}

// A cell is left unknown only if two solutions of the equations disagree about it.
pub proof fn an_unknown_cell_is_not_settled(solver: Solver, cell: Cell) {
  require cell < solver.values.size, not solver.value(cell).is_known()
  claim any a: Weights {
    any b: Weights {
      satisfies(a, solver.equations)
        and satisfies(b, solver.equations)
        and solver.value(cell).at(a) != solver.value(cell).at(b)
    }
  }

  (a, b) = (Weights.only(solver.value(cell).terms[0].unknown), Weights.zeros())
  linear.depends_on_its_first_unknown(solver.value(cell))
  any_choice_satisfies_the_equations(solver, a)
  any_choice_satisfies_the_equations(solver, b)
  keeps_the_cell(solver, a, cell)
}

pub proof fn an_unknown_amount_is_not_settled(solver: Solver, unknown: Unknown) {
  require Int(unknown) < solver.unknown_count(), not solver.amount(unknown).is_known()
  claim any a: Weights {
    any b: Weights {
      satisfies(a, solver.equations)
        and satisfies(b, solver.equations)
        and a.of(unknown) != b.of(unknown)
    }
  }

  an_unknown_cell_is_not_settled(solver, solver.homes[Int(unknown)])
}

proof fn keeps_the_cell(solver: Solver, choice: Weights, cell: Cell) {
  require cell < solver.values.size
  claim solver.values[cell].at(solver.filled_in(choice)) == solver.values[cell].at(choice)

  // The cell mentions only free unknowns, and the two sets of weights agree on those.
  linear.depends_on_its_unknowns(solver.values[cell], solver.filled_in(choice), choice)
}

// The claim on Solver, in terms that other modules can use.
pub proof fn solutions_are_what_amounts_come_to(solver: Solver, point: Weights, weights: Weights) {
  claim if every number in 0..solver.unknown_count() {
    solver.amount(Unknown(number)).at(point) == weights.of(Unknown(number))
  } {
    satisfies(weights, solver.equations)
  }

  claim if satisfies(weights, solver.equations) and every number in 0..solver.unknown_count() {
    point.of(Unknown(number)) == weights.of(Unknown(number))
  } {
    every number in 0..solver.unknown_count() {
      solver.amount(Unknown(number)).at(point) == weights.of(Unknown(number))
    }
  }

  if every unknown: Unknown {
    not solver.is_free(unknown) or point.of(unknown) == weights.of(unknown)
  } {
    prove every home in solver.homes {
      solver.values[home].at(point) == solver.values[home].at(weights)
    } by {
      prove every term in solver.values[home].terms { solver.is_free(term.unknown) } by {
        prove is_indexed(solver.values, solver.mentions, term.unknown)
      }
    }
  }
}
