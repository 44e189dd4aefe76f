// The lemmas behind the claims about linear values.

part of linear

spec fn is_scaled(scaled: Term, term: Term, factor: Fraction) -> Bool {
  scaled.unknown == term.unknown
    and scaled.coefficient.value() == term.coefficient.value().times(factor.value())
}

proof fn scaled_total(scaled: [Term], terms: [Term], factor: Fraction, weights: Weights) {
  require if factor.value() == zero() {
    scaled.size == 0
  } else {
    scaled.size == terms.size
      and every i in 0..terms.size { is_scaled(scaled[i], terms[i], factor) }
  }

  claim total(scaled, weights) == total(terms, weights).times(factor.value())

  rational.identities(factor.value())
  rational.identities(total(terms, weights))
  if scaled.size > 0 {
    scaled_total(scaled[1..], terms[1..], factor, weights)
    rational.products_regroup(
      weights.of(terms[0].unknown),
      terms[0].coefficient.value(),
      factor.value(),
    )
    rational.distributes(terms[0].at(weights), total(terms[1..], weights), factor.value())
  }
}

proof fn joined_total(front: [Term], back: [Term], weights: Weights) {
  claim total(front + back, weights) == total(front, weights).plus(total(back, weights))

  if front.size == 0 {
    rational.identities(total(back, weights))
  } else {
    joined_total(front[1..], back, weights)
    rational.sums_regroup(front[0].at(weights), total(front[1..], weights), total(back, weights))
  }
}

proof fn total_without(terms: [Term], at: Int, weights: Weights) {
  require 0 <= at < terms.size
  claim total(terms, weights) == total(terms.without(at), weights).plus(terms[at].at(weights))

  (front, back) = (terms[..at], terms[at + 1..])
  joined_total(front, terms[at..], weights)
  rational.sums_regroup(total(front, weights), total(back, weights), terms[at].at(weights))
}

// A value depends only on the unknowns that it mentions.
pub proof fn depends_on_its_unknowns(value: Linear, a: Weights, b: Weights) {
  require every term in value.terms { a.of(term.unknown) == b.of(term.unknown) }
  claim value.at(a) == value.at(b)
}

proof fn same_total(terms: [Term], a: Weights, b: Weights) {
  require every term in terms { a.of(term.unknown) == b.of(term.unknown) }
  claim total(terms, a) == total(terms, b)

  if terms.size > 0 { same_total(terms[1..], a, b) }
}

pub spec fn Weights.zeros() -> Weights { Weights { list: [] } }

// One of an unknown, and none of the others.
pub spec fn Weights.only(unknown: Unknown) -> Weights {
  opaque

  claim every other: Unknown {
    result.of(other) == if other == unknown { rational.one() } else { zero() }
  }

  Weights { list: range_list(0, Int(unknown)).map(_ => zero()) + [rational.one()] }
}

// A value does depend on an unknown that it mentions, so one that has terms isn't a number.
pub proof fn depends_on_its_first_unknown(value: Linear) {
  require not value.is_known()
  claim value.at(Weights.only(value.terms[0].unknown)) != value.at(Weights.zeros())

  first = value.terms[0]
  weights = Weights.only(first.unknown)
  rest = total(value.terms[1..], weights)
  same_total(value.terms[1..], weights, Weights.zeros())
  rational.commutes(first.at(weights), rest)
  rational.cancels(rest, rational.one(), zero(), first.coefficient.value())
  rational.sums_cancel(
    value.constant.value(),
    total(value.terms, weights),
    total(value.terms, Weights.zeros()),
  )
}

// A merge that's under way. `done` stands for `own[unread..]` and `added[to_add..]`.
spec data Merge {
  own: List<Term>,
  added: List<Term>,
  factor: Fraction,
  unread: Int,
  to_add: Int,
  done: List<Term> = [],
  changes: List<TermChange> = [],
} where 0 <= unread <= own.size and 0 <= to_add <= added.size

spec fn Merge.start(own: [Term], added: [Term], factor: Fraction) -> Merge {
  Merge { own, added, factor, unread: own.size, to_add: added.size }
}

spec fn Merge.is_of(self, own: [Term], added: [Term], factor: Fraction) -> Bool {
  @own == own and @added == added and @factor == factor
}

// Whether the code's variables hold this merge, with a gap that's large enough for the rest of it.
spec fn Merge.is_laid_out(
  self,
  terms: [Term],
  unread: Int,
  merged: Int,
  changes: [TermChange],
) -> Bool {
  unread == @unread
    and changes == @changes
    and unread + @to_add <= merged <= terms.size
    and terms[..unread] == @own[..unread]
    and terms[merged..] == @done
}

spec fn Merge.is_right(self) -> Bool {
  opaque

  @is_in_order() and every weights: Weights { @adds_up(weights) }
}

spec fn Merge.adds_up(self, weights: Weights) -> Bool {
  total(@done, weights) == total(@own[@unread..], weights)
    .plus(total(@added[@to_add..], weights).times(@factor.value()))
}

spec fn Merge.is_in_order(self) -> Bool {
  is_tidy(@own)
    and is_tidy(@added)
    and is_tidy(@done)
    and lists_changes(@changes, @own[@unread..], @done)
    and (every term in @done {
      (@unread == 0 or @own[@unread - 1].unknown < term.unknown)
        and (@to_add == 0 or @added[@to_add - 1].unknown < term.unknown)
    })
    and (@unread == @own.size
      or @to_add == 0
      or @added[@to_add - 1].unknown < @own[@unread].unknown)
}

proof fn starting_is_right(merge: Merge) {
  require is_tidy(merge.own), is_tidy(merge.added)
  require merge == Merge.start(merge.own, merge.added, merge.factor)
  claim merge.is_right()

  rational.identities(merge.factor.value())
}

spec fn Merge.after_keeping(self) -> Merge {
  require @unread > 0

  Merge { ..self, unread: @unread - 1, done: [@own[@unread - 1]] + @done }
}

proof fn keeping_is_right(merge: Merge) {
  require merge.is_right(), merge.unread > 0, merge.to_add > 0
  require merge.own[merge.unread - 1].unknown > merge.added[merge.to_add - 1].unknown
  claim merge.after_keeping().is_right()

  next = merge.after_keeping()
  prove every weights: Weights { next.adds_up(weights) } by {
    rational.sums_regroup(
      next.done[0].at(weights),
      total(merge.own[merge.unread..], weights),
      total(merge.added[merge.to_add..], weights).times(merge.factor.value()),
    )
  }
}

// Whether the next two terms are for the same unknown.
spec fn Merge.is_shared(self) -> Bool {
  @unread > 0 and @to_add > 0 and @own[@unread - 1].unknown == @added[@to_add - 1].unknown
}

spec fn Merge.after_adding(self, coefficient: Fraction) -> Merge {
  require @to_add > 0

  unknown = @added[@to_add - 1].unknown
  done = [Term { unknown, coefficient }] + @done
  next = Merge { ..self, to_add: @to_add - 1 }
  if not @is_shared() {
    Merge { ..next, done, changes: @changes + [TermChange.gained(unknown)] }
  } else if coefficient.value() == zero() {
    Merge { ..next, unread: @unread - 1, changes: @changes + [TermChange.lost(unknown)] }
  } else {
    Merge { ..next, unread: @unread - 1, done }
  }
}

spec fn Merge.next_coefficient(self) -> Rational {
  require @to_add > 0

  scaled = @added[@to_add - 1].coefficient.value().times(@factor.value())
  if @is_shared() { scaled.plus(@own[@unread - 1].coefficient.value()) } else { scaled }
}

proof fn adding_adds_up(merge: Merge, coefficient: Fraction, weights: Weights) {
  require merge.to_add > 0, merge.adds_up(weights), coefficient.value() == merge.next_coefficient()
  claim merge.after_adding(coefficient).adds_up(weights)

  next = merge.after_adding(coefficient)
  term = merge.added[next.to_add]
  (weight, factor) = (weights.of(term.unknown), merge.factor.value())
  scaled = term.coefficient.value().times(factor)
  own_part = if merge.is_shared() { merge.own[next.unread].at(weights) } else { zero() }
  own_rest = total(merge.own[merge.unread..], weights)
  added_rest = total(merge.added[merge.to_add..], weights)

  prove weight.times(coefficient.value()) == own_part.plus(term.at(weights).times(factor)) by {
    rational.products_regroup(weight, term.coefficient.value(), factor)
    rational.identities(weight.times(scaled))
    if merge.is_shared() {
      rational.distributes_from_left(weight, scaled, merge.own[next.unread].coefficient.value())
      rational.commutes(own_part, weight.times(scaled))
    }
  }

  prove total(next.done, weights)
      == weight.times(coefficient.value()).plus(total(merge.done, weights)) by {
    rational.identities(weight)
    rational.identities(total(merge.done, weights))
  }

  prove total(next.own[next.unread..], weights) == own_part.plus(own_rest) by {
    rational.identities(own_rest)
  }

  rational.sums_combine(own_part, term.at(weights), own_rest, added_rest, factor)
}

proof fn adding_is_right(merge: Merge, coefficient: Fraction) {
  require merge.is_right(), merge.to_add > 0
  require merge.unread == 0
    or merge.own[merge.unread - 1].unknown <= merge.added[merge.to_add - 1].unknown
  require merge.factor.value() != zero()
  require coefficient.value() == merge.next_coefficient()
  claim merge.after_adding(coefficient).is_right()
  claim merge.is_shared() or coefficient.value() != zero()

  next = merge.after_adding(coefficient)
  rational.product_is_not_zero(
    merge.added[merge.to_add - 1].coefficient.value(),
    merge.factor.value(),
  )
  prove every weights: Weights { next.adds_up(weights) } by {
    adding_adds_up(merge, coefficient, weights)
  }

  if merge.is_shared() {
    prove merge.own[merge.unread - 1..] == [merge.own[merge.unread - 1]] + merge.own[merge.unread..]
  }
}

proof fn ending_is_right(merge: Merge, terms: [Term]) {
  require merge.is_right(), merge.to_add == 0, terms == merge.own[..merge.unread] + merge.done
  claim is_tidy(terms), lists_changes(merge.changes, merge.own, terms)
  claim every weights: Weights {
    total(terms, weights)
      == total(merge.own, weights).plus(total(merge.added, weights).times(merge.factor.value()))
  } by {
    prove merge.adds_up(weights)
    joined_total(merge.own[..merge.unread], merge.done, weights)
    rational.sums_regroup(
      total(merge.own[..merge.unread], weights),
      total(merge.own[merge.unread..], weights),
      total(merge.added, weights).times(merge.factor.value()),
    )
  }
}

pub proof fn rates_are_coefficients(terms: [Term], unknown: Unknown) {
  require is_tidy(terms)
  claim mentions(terms, unknown) or rate(terms, unknown) == zero()
  claim every term in terms {
    term.unknown != unknown or rate(terms, unknown) == term.coefficient.value()
  }

  if terms.size > 0 {
    rates_are_coefficients(terms[1..], unknown)
    rational.identities(terms[0].coefficient.value())
  }
}

pub proof fn moves_at_its_rate(value: Linear, weights: Weights, unknown: Unknown, step: Rational) {
  claim value.at(weights.moved(unknown, step))
    == value.at(weights).plus(step.times(rate(value.terms, unknown)))

  moved_total(value.terms, weights, unknown, step)
  rational.sums_regroup(
    value.constant.value(),
    total(value.terms, weights),
    step.times(rate(value.terms, unknown)),
  )
}

proof fn moved_total(terms: [Term], weights: Weights, unknown: Unknown, step: Rational) {
  claim total(terms, weights.moved(unknown, step))
    == total(terms, weights).plus(rate(terms, unknown).times(step))

  rational.identities(step)
  rational.identities(zero())
  if terms.size > 0 {
    (first, coefficient) = (terms[0].at(weights), terms[0].coefficient.value())
    (rest, rest_rate) = (total(terms[1..], weights), rate(terms[1..], unknown))
    moved_total(terms[1..], weights, unknown, step)
    if terms[0].unknown == unknown {
      rational.distributes(weights.of(unknown), step, coefficient)
      rational.sums_combine(first, coefficient, rest, rest_rate, step)
    } else {
      rational.sums_regroup(first, rest, rest_rate.times(step))
    }
  }
}

pub proof fn is_its_constant_at_zero(value: Linear) {
  claim value.at(Weights.zeros()) == value.constant.value()

  zero_total(value.terms)
}

proof fn zero_total(terms: [Term]) {
  claim total(terms, Weights.zeros()) == zero()

  if terms.size > 0 {
    zero_total(terms[1..])
    rational.identities(terms[0].coefficient.value())
  }
}

pub proof fn total_is_not_positive(terms: [Term], weights: Weights) {
  require every term in terms {
    weights.of(term.unknown).sign() >= 0 and term.coefficient.value().sign() <= 0
  }

  claim total(terms, weights).sign() <= 0

  if terms.size > 0 {
    total_is_not_positive(terms[1..], weights)
    rational.sign_of_sum(terms[0].at(weights), total(terms[1..], weights))
  }
}
