// Fixes a weight from outside the recipe, and takes it back.
//
// An elimination can't be undone. So a machine keeps a copy of itself from before its first fixed
// weight, and to take one back, it gives that copy the other weights and has it retrace the run.

part of machine

// A machine has none of this while no weight is fixed.
type Choices {
  before: Frozen<Machine>,
  fixed: Map<Unknown, Fraction> = Map(),
  left_out: List<Gap> = [],  // The statements that the run has passed over since then, in order.
}
  claim @before.choices is none

// How far a run has got. It's never the same twice, since between steps the run only moves
// forward or returns from a call.
data Progress { next: Size, steps: Int, depth: Size }

data Gap { start: Progress, end: Size }

fn Machine.progress(self) -> Progress {
  Progress { next: @next, steps: @steps, depth: @memory.calls.size }
}

// Imposes the equation `name = weight` from outside the recipe. Use it to choose an amount that was
// left free, or to supply one that the machine stopped for.
pub fn Machine.fix(edit self, name: Str, weight: Fraction) fails Refusal {
  claim if fails { identical(self, old self) }
  claim @keeps_accepted(old self)

  // It's refused only if there's no such amount, or no solution gives the amount this weight.
  claim if fails and (old @names).position(name) is some(number) {
    every weights: Weights {
      not (old self).allows(weights) or weights.of(Unknown(number)) != weight.value()
    }
  }

  // The solutions that remain are the earlier ones that give the amount this weight.
  claim if succeeds {
    @names.position(name) is some(number) and every weights: Weights {
      @allows(weights)
        == ((old self).allows(weights) and weights.of(Unknown(number)) == weight.value())
    }
  }

  // The weight is noted even if it was already settled, and the run stays where it is.
  claim if succeeds and @names.position(name) is some(number) {
    @has_noted(old self, Unknown(number), weight)
  }

  claim @has_same_start(old self) and @on_resuming == old @on_resuming
  claim if old @choices is none or (old self).has_only_been_fixed() { @has_only_been_fixed() }

  number = @names.position(name) else fail :no_such_amount(name)
  var difference = @memory.solver.amount(Unknown(number)).minus(Linear.known(weight))
  prove every weights: Weights {
    not @allows(weights)
      or (difference.at(weights) == rational.zero())
        == (weights.of(Unknown(number)) == weight.value())
  } by {
    rational.identities(weight.value())
    rational.difference_is_zero(weights.of(Unknown(number)), weight.value())
  }

  room = @check_equation(difference) catch clash { fail clash.refusal() }

  // This may copy the machine, so it comes after the check and before any change.
  @note_fixed(Unknown(number), weight)
  accept_equation(edit @memory.solver, edit @bounds, edit difference, room)
  proof noting_a_weight_is_right(old self, self, Unknown(number), weight)
}

fn Machine.note_fixed(edit self, unknown: Unknown, weight: Fraction) {
  var choices = @choices.take() else Choices { before: Frozen.of(self) }
  choices.fixed[unknown] = weight
  @choices = choices
}

// Passes over the statement that the run is at.
fn Machine.leave_out(edit self, end: Size) {
  gap = Gap { start: @progress(), end }
  if edit @choices is some(choices) { choices.left_out.push(gap) }
  @next = end
}

// Undoes every `fix` of this amount. The other fixed weights stay, and so does the run's place.
// It's refused if the run couldn't have gone the way that it did with just those other weights.
//
// If the run is stopped at a refused equation or bound, the next run tries that again.
pub fn Machine.take_back(edit self, name: Str) fails TakeBackRefusal {
  claim if fails { identical(self, old self) }

  // The run stays at its statement, and won't pass over it.
  claim if succeeds {
    @progress() == (old self).progress() and @on_resuming is :try_again
  }

  // Just this amount's weight goes, and the others hold in every solution.
  claim if succeeds {
    (old @names).position(name) is some(taken)
      and (old self).fixed_weight(Unknown(taken)) is not none
      and @holds_fixed_weights()
      and every unknown: Unknown {
        @fixed_weight(unknown)
          == if Int(unknown) != taken and Int(unknown) < @names.size {
            (old self).fixed_weight(unknown)
          } else {
            none
          }
      }
  }

  // If the run hasn't moved, any fixed weight can go, and it's as if it had never been fixed.
  claim if (old self).has_only_been_fixed() and (old @names).position(name) is some(taken) {
    succeeds == ((old self).fixed_weight(Unknown(taken)) is not none)
      and @has_only_been_fixed()
      and @has_same_start(old self)
  }

  unknown = Unknown(@names.position(name) else fail :no_such_amount(name))
  choices = @choices else fail :not_fixed(name)
  var kept = copy choices.fixed
  if kept.swap_remove(unknown) is none { fail :not_fixed(name) }

  var again = copy choices.before.value
  again.step_limit = @steps

  // The weight may be why a statement was just refused, so no refusal stands. The copy has one of
  // its own if it was made at such a stop. If the run has left that one out since, it's among the
  // gaps.
  again.on_resuming = :try_again
  again.fix_again(kept, 0)
  spec at_start = again
  for at, gap in choices.left_out {
    invariant at > 0 or identical(again, at_start)

    again.retrace(self, gap.start, kept)
    again.leave_out(gap.end)
  }

  again.retrace(self, @progress(), kept)
  self = again
}

// Runs on to a point that the original has reached. Every solution of the original's is one of this
// machine's too, so a value that's known here is the number that it was there. That means that no
// statement is refused, and only a least or a greatest could lead the run another way.
fn Machine.retrace(edit self, original: Machine, goal: Progress, kept: Map<Unknown, Fraction>)
    fails TakeBackRefusal {
  proved require @has_fixed_again(kept, @names.size)
  claim if succeeds { @has_fixed_again(kept, @names.size) and @progress() == goal }
  claim if (old self).progress() == goal { succeeds and identical(self, old self) }

  while @progress() != goal {
    op = @program.ops[@next]
    count = @names.size
    @execute_again()

    // A fresh unknown has to be stored before an equation can update it.
    if op is :load_fresh(_) { @execute_again() }
    @fix_again(kept, count)

    // The accumulator still has the value that was made highest or lowest, and both machines have
    // settled that by now.
    if op is :minimize | :maximize
        and @reduced(@accumulator) != original.settled().reduced(@accumulator) {
      fail :changes_extreme(@places())
    }
  }
}

fn Machine.execute_again(edit self) fails TakeBackRefusal {
  claim identical(@choices, old @choices) and @names.size >= old @names.size
  claim every weights: Weights { not @allows(weights) or (old self).allows(weights) }

  @execute_next() catch problem { fail :needed_by_run(Stop { problem, places: @places() }) }
}

// Gives the amounts from this number on the weights that are kept for them.
fn Machine.fix_again(edit self, kept: Map<Unknown, Fraction>, first: Size) {
  proved require first <= @names.size and @has_fixed_again(kept, first)
  claim @has_fixed_again(kept, @names.size) and @has_same_start(old self)
  claim if (old self).has_only_been_fixed() { @has_only_been_fixed() }

  for number in first..@names.size {
    invariant @has_fixed_again(kept, number) and @has_same_start(old self)
    invariant if (old self).has_only_been_fixed() { @has_only_been_fixed() }

    weight = kept.get(Unknown(number)) else continue
    @fix(@names.key_at(number), weight) catch _ { panic("the original had all these weights") }
  }
}

// The claims above are written in terms of these definitions.

spec fn Machine.fixed_weight(self, unknown: Unknown) -> Fraction? {
  (try @choices).fixed.get(unknown)
}

spec fn Machine.agrees_with_fixed(self, weights: Weights) -> Bool {
  every unknown: Unknown {
    if @fixed_weight(unknown) is some(weight) {
      weights.of(unknown) == weight.value()
    } else {
      true
    }
  }
}

spec fn Machine.holds_fixed_weights(self) -> Bool {
  every weights: Weights { not @allows(weights) or @agrees_with_fixed(weights) }
}

spec fn Machine.has_noted(self, before: Machine, unknown: Unknown, weight: Fraction) -> Bool {
  every other: Unknown {
    @fixed_weight(other) == if other == unknown { weight } else { before.fixed_weight(other) }
  }
}

// Whether just the kept weights are fixed, among the first `count` amounts, and no later one is.
spec fn Machine.has_fixed_again(self, kept: Map<Unknown, Fraction>, count: Int) -> Bool {
  @holds_fixed_weights() and every unknown: Unknown {
    @fixed_weight(unknown) == if Int(unknown) < count { kept.get(unknown) } else { none }
  }
}

// Whether these weights were a solution before any weight was fixed.
spec fn Machine.allowed_at_first(self, weights: Weights) -> Bool {
  if @choices is some(choices) { choices.before.value.allows(weights) } else { @allows(weights) }
}

// Whether the run's place, the amounts, and the solutions before any weight was fixed are the same.
spec fn Machine.has_same_start(self, other: Machine) -> Bool {
  @progress() == other.progress() and identical(@names, other.names) and every weights: Weights {
    @allowed_at_first(weights) == other.allowed_at_first(weights)
  }
}

// Whether the run hasn't moved since the first weight was fixed, and the solutions are just those
// from before then that have the fixed weights.
spec fn Machine.has_only_been_fixed(self) -> Bool {
  (if @choices is some(choices) {
    choices.left_out.is_empty()
      and @progress() == choices.before.value.progress()
      and identical(@names, choices.before.names)
  } else {
    true
  })
    and (every unknown: Unknown { Int(unknown) < @names.size or @fixed_weight(unknown) is none })
    and every weights: Weights {
      @allows(weights) == (@allowed_at_first(weights) and @agrees_with_fixed(weights))
    }
}
