// The instructions that narrow the solutions: equations, bounds, and a least or a greatest.

part of machine

fn Machine.equate(edit self) {
  spec difference = old @accumulator

  claim @keeps_accepted(old self)
  claim if succeeds {
    every weights: Weights { @has_carried_out(:equate, old self, weights) }
  }

  // It's refused only if no solution meets it, and then no cell and no bound changes.
  claim if fails {
    identical(@memory, old @memory) and identical(@bounds, old @bounds) and every weights: Weights {
      not @allows(weights) or difference.at(weights) != rational.zero()
    }
  }

  // One that the earlier equations have already decided changes neither.
  claim if difference.is_known() {
    identical(@memory, old @memory) and identical(@bounds, old @bounds)
  }

  // Unless bounds are in the way, a refusal gives how far off it is for any weights at all.
  claim if fails problem and (@bounds is none or problem is not :out_of_bounds(_)) {
    problem is :contradiction(mismatch)
      and not mismatch.is_zero()
      and every weights: Weights { difference.at(weights) == mismatch.value() }
  }

  room = @check_equation(@accumulator) catch clash { fail clash.problem() }
  accept_equation(edit @memory.solver, edit @bounds, edit @accumulator, room)
}

// Every equation is checked here and then given to `accept_equation`, whether it's the recipe's, a
// fixed weight, or a least or a greatest. This fails if no solution has `difference = 0`.
fn Machine.check_equation(self, difference: Linear) -> Room fails Clash {
  claim if fails {
    every weights: Weights {
      not @allows(weights) or difference.at(weights) != rational.zero()
    }
  }

  proof rational.identities(difference.constant.value())
  if difference.is_known() {
    if not difference.constant.is_zero() { fail :contradiction(difference.constant) }
  } else if @bounds is some(bounded) {
    return bounded.room_around_zero(difference) catch conflict { fail :out_of_bounds(conflict) }
  }

  :to_spare  // There are no bounds, or the equation says nothing new.
}

// Imposes `difference = 0`, given the room that `check_equation` has just found, and uses
// `difference` as scratch space. It isn't a method, so that the accumulator can be the difference.
fn accept_equation(
  edit equations: Solver,
  edit bounds: Bounds?,
  edit difference: Linear,
  room: Room,
) {
  if difference.is_known() { return }  // It only repeats the earlier equations.
  if edit bounds is some(bounded) { bounded.equate(difference, room) }
  _ = equations.equate(edit difference)
}

fn Machine.at_least(edit self) {
  claim if fails {
    identical(self, old self)
      and every weights: Weights { not @allows(weights) or @accumulator.at(weights).sign() < 0 }
  }

  @bound(@accumulator) catch conflict { fail Problem.impossible_bound(conflict) }
}

fn Machine.at_most(edit self) {
  claim if succeeds {
    every weights: Weights { @has_carried_out(:at_most, old self, weights) }
  }

  claim if fails {
    identical(self, old self)
      and every weights: Weights { not @allows(weights) or @accumulator.at(weights).sign() > 0 }
  }

  opposite = @accumulator.negated()
  prove every weights: Weights {
    opposite.at(weights).sign() == -@accumulator.at(weights).sign()
  } by {
    rational.signs(@accumulator.at(weights))
  }

  @bound(opposite) catch conflict { fail Problem.impossible_bound(conflict.reversed()) }
}

// Imposes `value >= 0`.
fn Machine.bound(edit self, value: Linear) fails Conflict {
  claim @keeps_accepted(old self)
  claim if succeeds {
    every weights: Weights {
      @allows(weights) == ((old self).allows(weights) and value.at(weights).sign() >= 0)
    }
  }

  claim if fails {
    identical(self, old self)
      and every weights: Weights { not @allows(weights) or value.at(weights).sign() < 0 }
  }

  if value.is_known() {
    proof rational.identities(value.constant.value())
    if value.constant.sign() < 0 { fail Conflict { mismatch: value.constant, in_the_way: [] } }
    return
  }

  new_trails = @missing_call_trails()
  given_at = Trail {
    place: @place(@next - 1, @memory.frame),
    caller: new_trails.last() else @call_trails.last(),
  }

  if edit @bounds is some(bounded) {
    bounded.add(value, given_at)
  } else {
    var first = Bounds.new(@memory.solver)
    first.add(value, given_at)
    @bounds = first
  }

  @call_trails.append(new_trails)
}

fn Machine.minimize(edit self) {
  if not @make_highest(@accumulator.negated()) {
    fail Problem.no_least(@reduced_formula(@accumulator))
  }
}

fn Machine.maximize(edit self) {
  if not @make_highest(@accumulator) { fail Problem.no_greatest(@reduced_formula(@accumulator)) }
}

// Equates a value with the highest that it can be. Returns false if there's no limit.
fn Machine.make_highest(edit self, value: Linear) -> Bool {
  claim @keeps_accepted(old self)
  claim result or identical(self, old self)
  claim if result {
    any height: Fraction { @has_kept_the_highest(old self, value, height) }
  }

  if value.is_known() {
    prove @has_kept_the_highest(self, value, value.constant) by {
      rational.identities(value.constant.value())
      rational.signs(rational.zero())
    }

    return true
  }

  edit bounded = @bounds else return false
  :at(height) = bounded.highest(value) else return false
  var difference = value.minus(Linear.known(copy height))
  room = @check_equation(difference) catch _ { panic("a solution reaches the highest value") }
  accept_equation(edit @memory.solver, edit @bounds, edit difference, room)
  prove every weights: Weights {
    @allows(weights) == ((old self).allows(weights) and value.at(weights) == height.value())
  } by {
    rational.identities(height.value())
    rational.difference_is_zero(value.at(weights), height.value())
  }

  true
}

// The claims above are written in terms of these definitions.

// Whether no solution took a value above the height, and just those that reached it remain.
spec fn Machine.has_kept_the_highest(
  self,
  before: Machine,
  value: Linear,
  height: Fraction,
) -> Bool {
  every weights: Weights {
    (not before.allows(weights) or value.at(weights).is_at_most(height.value()))
      and @allows(weights) == (before.allows(weights) and value.at(weights) == height.value())
  }
}
