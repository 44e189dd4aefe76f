// The lemmas behind the claims about a tableau.

part of tableau

proof fn starts_right(given: Solver, amounts: Rows, owners: [BoundNumber?]) {
  require amounts.values.size == given.unknown_count(), owners.size == given.unknown_count()
  require every number, amount in amounts.values {
    identical(amount, given.amount(Unknown(number)))
  }

  require every owner in owners { owner is none }
  claim gives_only_solutions(amounts, given.equations)
  claim gives_every_solution(amounts, given.equations, owners, [])

  prove every point: Weights {
    every weights: Weights {
      if amounts.come_to(point, weights) { satisfies(weights, given.equations) }
    }
  } by {
    solver.solutions_are_what_amounts_come_to(given, point, weights)
  }

  prove every point: Weights {
    every weights: Weights {
      if satisfies(weights, given.equations) and is_point_of(point, weights, owners, []) {
        amounts.come_to(point, weights)
      }
    }
  }
}

proof fn shifting_moves_the_point(
  before: Rows,
  amounts: Rows,
  column: Column,
  offset: Linear,
  point: Weights,
  weights: Weights,
) {
  require amounts.are_shifted(before, column, offset)
  claim amounts.come_to(point, weights)
    == before.come_to(point.moved(column, offset.at(point)), weights)
}

proof fn shifting_keeps_meaning(
  before: Rows,
  amounts: Rows,
  was: Linear,
  row: Linear,
  column: Column,
  offset: Linear,
  value: Linear,
) {
  require amounts.are_shifted(before, column, offset), rows.is_shifted(row, was, column, offset)
  require before.stands_for(was, value)
  claim amounts.stands_for(row, value)

  prove every point: Weights {
    every weights: Weights {
      if amounts.come_to(point, weights) { row.at(point) == value.at(weights) }
    }
  } by {
    shifting_moves_the_point(before, amounts, column, offset, point, weights)
  }
}

proof fn shifting_keeps_slacks(
  before: Tableau,
  amounts: Rows,
  slacks: Rows,
  column: Column,
  offset: Linear,
) {
  require amounts.are_shifted(before.amounts, column, offset)
  require slacks.are_shifted(before.slacks, column, offset)
  claim are_slacks(slacks.values, before.bounds, amounts)
  claim gives_only_solutions(amounts, before.equations)

  prove every at, value in before.bounds { amounts.stands_for(slacks.values[at], value) } by {
    shifting_keeps_meaning(
      before.amounts,
      amounts,
      before.slacks.values[at],
      slacks.values[at],
      column,
      offset,
      value,
    )
  }

  prove every point: Weights {
    every weights: Weights {
      if amounts.come_to(point, weights) { satisfies(weights, before.equations) }
    }
  } by {
    shifting_moves_the_point(before.amounts, amounts, column, offset, point, weights)
  }
}

// A solution's old point differs from its new one only in the pivot's column, and just one step
// along that column gives the bound its slack.
proof fn pivoting_is_right(
  before: Tableau,
  amounts: Rows,
  owners: [BoundNumber?],
  column: Column,
  offset: Linear,
  bound: BoundNumber,
  target: Linear,
) {
  require amounts.are_shifted(before.amounts, column, offset), target.is_just(column)
  require bound < before.bounds.size, Int(column) < before.owners.size
  require turns_into(offset, before.slacks.values[bound], column, target)
  require owners == before.owners.with_item_at(Int(column), some(bound))
  claim gives_every_solution(amounts, before.equations, owners, before.bounds)

  prove every point: Weights {
    every weights: Weights {
      if satisfies(weights, before.equations)
          and is_point_of(point, weights, owners, before.bounds) {
        amounts.come_to(point, weights)
      }
    }
  } by {
    was = meaning(column, weights, before.owners, before.bounds)
    step = was.minus(point.of(column))
    rational.sums_undo(was, point.of(column))
    prove is_point_of(point.moved(column, step), weights, before.owners, before.bounds)
    prove before.amounts.come_to(point.moved(column, step), weights)
    prove before.slacks.values[bound].at(point.moved(column, step)) == target.at(point)
  }
}

spec fn have_same_zeros(a: Linear, b: Linear) -> Bool {
  every weights: Weights { (a.at(weights) == zero()) == (b.at(weights) == zero()) }
}

proof fn negating_keeps_zeros(a: Linear, b: Linear) {
  require identical(a, b)
    or every weights: Weights { a.at(weights) == b.at(weights).times(rational.minus_one()) }
  claim every weights: Weights { (a.at(weights) == zero()) == (b.at(weights) == zero()) } by {
    rational.signs(b.at(weights))
  }
}

// The offset takes every point to one where the row is 0, and leaves those where they are.
proof fn eliminating_is_right(
  before: Tableau,
  amounts: Rows,
  column: Column,
  offset: Linear,
  row: Linear,
  target: Linear,
  value: Linear,
  equation: Linear,
) {
  require amounts.are_shifted(before.amounts, column, offset)
  require turns_into(offset, row, column, target),
    every point: Weights { target.at(point) == zero() }
  require before.amounts.stands_for(row, value), have_same_zeros(value, equation)

  spec equations = before.equations + [equation]
  claim gives_only_solutions(amounts, equations)
  claim gives_every_solution(amounts, equations, before.owners, before.bounds)

  prove every point: Weights {
    every weights: Weights {
      if amounts.come_to(point, weights) { satisfies(weights, equations) }
    }
  } by {
    shifting_moves_the_point(before.amounts, amounts, column, offset, point, weights)
  }

  prove every point: Weights {
    every weights: Weights {
      if satisfies(weights, equations)
          and is_point_of(point, weights, before.owners, before.bounds) {
        amounts.come_to(point, weights)
      }
    }
  } by {
    unmoved = point.moved(column, zero())
    rational.identities(point.of(column))
    prove satisfies(weights, before.equations) and equation.at(weights) == zero()
    prove is_point_of(unmoved, weights, before.owners, before.bounds)
    prove before.amounts.come_to(unmoved, weights)
    prove offset.at(point) == zero()
  }
}

// At a peak, the row is its constant less some multiples of slacks, and no slack is negative.
proof fn a_peak_is_a_limit(tableau: Tableau, row: Linear, value: Linear) {
  require tableau.amounts.stands_for(row, value) or tableau.is_never_below(row, value)
  require tableau.is_at_peak(row)
  claim every weights: Weights {
    if tableau.allows(weights) { value.at(weights).is_at_most(row.constant.value()) }
  } by {
    point = point_of(weights, tableau.owners, tableau.bounds)
    linear.total_is_not_positive(row.terms, point)
    rational.sums_undo(linear.total(row.terms, point), row.constant.value())
    rational.order_is_transitive(value.at(weights), row.at(point), row.constant.value())
  }
}

spec fn point_of(weights: Weights, owners: [BoundNumber?], bounds: [Linear]) -> Weights {
  opaque

  claim is_point_of(result, weights, owners, bounds)

  list = range_list(0, owners.size).map(number => {
    if Unknown.of(number) is some(column) {
      meaning(column, weights, owners, bounds)
    } else {
      zero()
    }
  })

  Weights { list }
}

// The weights that the amounts come to with each column at 0.
pub spec fn Tableau.corner(self) -> Weights {
  opaque

  claim @amounts.come_to(Weights.zeros(), result)

  Weights { list: @amounts.values.map(amount => amount.at(Weights.zeros())) }
}

pub proof fn the_corner_is_a_solution(tableau: Tableau) {
  require tableau.is_feasible()
  claim tableau.allows(tableau.corner())

  prove every at, value in tableau.bounds { value.at(tableau.corner()).sign() >= 0 } by {
    linear.is_its_constant_at_zero(tableau.slacks.values[at])
  }
}

proof fn a_constant_is_reached(tableau: Tableau, row: Linear, value: Linear) {
  require tableau.amounts.stands_for(row, value)
  claim if tableau.is_feasible() { tableau.reaches(value, row.constant) } by {
    the_corner_is_a_solution(tableau)
    linear.is_its_constant_at_zero(row)
  }
}

pub proof fn a_bound_without_room_is_zero(tableau: Tableau, bound: BoundNumber, height: Fraction) {
  require bound < tableau.bounds.size, height.value().sign() <= 0
  require tableau.never_exceeds(tableau.bounds[bound], height)
  claim every weights: Weights {
    if tableau.allows(weights) { tableau.bounds[bound].at(weights) == zero() }
  } by {
    rational.sign_under_limit(tableau.bounds[bound].at(weights), height.value())
    rational.signs(tableau.bounds[bound].at(weights))
  }
}

// Whether a row is at least a value, in every solution.
spec fn Tableau.is_never_below(self, row: Linear, value: Linear) -> Bool {
  every weights: Weights {
    not @allows(weights)
      or value.at(weights).is_at_most(row.at(point_of(weights, @owners, @bounds)))
  }
}

proof fn a_slack_only_raises(
  tableau: Tableau,
  before: Linear,
  row: Linear,
  multiple: Multiple,
  value: Linear,
) {
  require tableau.is_never_below(before, value)
  require multiple.bound < tableau.bounds.size, multiple.factor.value().sign() > 0
  require every point: Weights {
    row.at(point) == before.at(point)
      .plus(tableau.slacks.values[multiple.bound].at(point).times(multiple.factor.value()))
  }

  claim tableau.is_never_below(row, value)

  prove every weights: Weights {
    if tableau.allows(weights) {
      value.at(weights).is_at_most(row.at(point_of(weights, tableau.owners, tableau.bounds)))
    }
  } by {
    point = point_of(weights, tableau.owners, tableau.bounds)
    slack = tableau.slacks.values[multiple.bound].at(point)
    prove tableau.amounts.come_to(point, weights)
    rational.sign_of_product(slack, multiple.factor.value())
    rational.adding_raises(before.at(point), slack.times(multiple.factor.value()))
    rational.order_is_transitive(value.at(weights), before.at(point), row.at(point))
  }
}

spec fn Tableau.weights_at(self, point: Weights) -> Weights {
  opaque

  claim @amounts.come_to(point, result)

  Weights { list: @amounts.values.map(amount => amount.at(point)) }
}

proof fn a_point_is_reached(
  tableau: Tableau,
  point: Weights,
  row: Linear,
  value: Linear,
  height: Fraction,
) {
  require tableau.amounts.stands_for(row, value), row.at(point) == height.value()
  require every slack in tableau.slacks.values { slack.at(point).sign() >= 0 }
  claim tableau.reaches(value, height)

  prove tableau.allows(tableau.weights_at(point))
}
