// The machine's values. Each is a constant plus a short sorted list of terms, such as 5 + 2x - y/3.

part proofs/linear

import ./capacity { Capacity, min_capacity }
import ./fraction { Fraction }
import ./rational { Rational, zero }

// Unknowns are numbered from 0, in the order that they were made.
pub type Unknown = distinct Int where it >= 0

pub data Term { unknown: Unknown, coefficient: Fraction }

pub type Linear {
  pub readonly constant: Fraction,
  pub readonly terms: List<Term>,
  held: Capacity = min_capacity,
}
  // The terms are sorted by their unknowns, and no coefficient is zero. So a value is known exactly
  // when it has no terms.
  claim is_tidy(@terms)

  // A value that has got short doesn't keep a long one's memory.
  claim capacity.suits(@held, @terms.size)

// How much memory a value holds is no part of it. Claims that nothing has changed use `identical`.
Linear is Equal {
  fn equals(self, other: Self) -> Bool { @constant == other.constant and @terms == other.terms }
}

pub fn Linear.known(take constant: Fraction) -> Linear { Linear { constant, terms: [] } }

pub fn Linear.zero() -> Linear { Linear.known(Fraction.whole(0)) }

pub fn Linear.unknown(unknown: Unknown) -> Linear {
  claim result.is_just(unknown) by {
    prove every weights: Weights { result.at(weights) == weights.of(unknown) } by {
      rational.identities(weights.of(unknown))
    }
  }

  Linear { constant: Fraction.whole(0), terms: [Term { unknown, coefficient: Fraction.whole(1) }] }
}

pub fn Linear.is_known(self) -> Bool { @terms.is_empty() }

// The unknown has to have a term here.
pub fn Linear.coefficient(self, unknown: Unknown) -> Fraction {
  claim result.value() == rate(@terms, unknown) by { rates_are_coefficients(@terms, unknown) }
  claim result.value() != zero() and mentions(@terms, unknown)

  term = @terms[@terms.partition_point(term => term.unknown < unknown)]
  if term.unknown != unknown { panic("the value mentions this unknown") }
  term.coefficient
}

// What the value comes to, given a number for each unknown.
pub fn Linear.evaluated(self, numbers: [Fraction]) -> Fraction {
  spec weights = Weights.from(numbers)
  claim result.value() == @at(weights) by { rational.identities(result.value()) }

  var sum = copy @constant
  for at, term in @terms {
    invariant sum.value().plus(total(@terms[at..], weights)) == @at(weights)

    proof rational.sums_regroup(sum.value(), term.at(weights), total(@terms[at + 1..], weights))
    sum = sum.plus(numbers[Int(term.unknown)].times(term.coefficient))
  }

  sum
}

// Returns the value with each unknown replaced by another value.
pub fn Linear.substituted(self, replacement: pure fn(Unknown) -> read Linear) -> Linear {
  claim every point: Weights {
    every weights: Weights {
      if are_matched(@terms, replacement, point, weights) { result.at(point) == @at(weights) }
    }
  } by {
    rational.identities(result.at(point))
  }

  var sum = Linear.known(@constant)
  proof rational.identities(@constant.value())
  for at, term in @terms {
    // The sum so far and the terms that are left come to the value.
    invariant every point: Weights {
      every weights: Weights {
        if are_matched(@terms[..at], replacement, point, weights) {
          sum.has_added_up(point, self, at, weights)
        }
      }
    }

    spec before = sum
    sum = sum.plus_multiple(replacement(term.unknown), term.coefficient)
    prove every point: Weights {
      every weights: Weights {
        if are_matched(@terms[..at + 1], replacement, point, weights) {
          sum.has_added_up(point, self, at + 1, weights)
        }
      }
    } by {
      rational.sums_regroup(before.at(point), term.at(weights), total(@terms[at + 1..], weights))
    }
  }

  sum
}

pub fn Linear.times(take self, factor: Fraction) -> Linear {
  @scale(factor)
  self
}

pub fn Linear.negated(take self) -> Linear { @times(Fraction.whole(-1)) }

pub fn Linear.minus(take self, other: Linear) -> Linear {
  @plus_multiple(other, Fraction.whole(-1))
}

pub fn Linear.plus_multiple(take self, other: Linear, factor: Fraction) -> Linear {
  var changes = List<TermChange>()
  @add_multiple(other, factor, edit changes)
  self
}

// Becomes a copy of `other`, in the memory that this value already has if that suits.
pub inline fn Linear.copy_from(edit self, other: Linear) {
  claim @constant == other.constant and @terms == other.terms

  @constant = other.constant
  if @is_known() and other.is_known() { return }
  @terms.clear()
  @terms.extend(other.terms)
  fit(edit @terms, edit @held)
}

inline fn fit(edit terms: List<Term>, edit held: Capacity) {
  claim identical(terms, old terms) and capacity.suits(held, terms.size)

  if capacity.note_size(edit held, terms.size) { terms.shrink_to_fit() }
}

pub fn Linear.set_known(edit self, take constant: Fraction) {
  @constant = constant
  if @is_known() { return }
  @terms.clear()
  fit(edit @terms, edit @held)
}

// Lets go of a value that nothing will read again. That leaves 0, and gives back a long one's
// memory.
pub fn Linear.discard(edit self) { @set_known(Fraction.whole(0)) }

pub fn Linear.scale(edit self, factor: Fraction) {
  claim every weights: Weights { @at(weights) == (old self).at(weights).times(factor.value()) } by {
    scaled_total(@terms, old @terms, factor, weights)
    rational.distributes((old @constant).value(), total(old @terms, weights), factor.value())
  }

  claim every unknown: Unknown {
    mentions(old @terms, unknown) or not mentions(@terms, unknown)
  }

  @constant = @constant.times(factor)
  if factor.is_zero() {
    @terms.clear()
    fit(edit @terms, edit @held)
  }

  spec before = @terms
  for at in 0..@terms.size {
    invariant every i in 0..at { is_scaled(@terms[i], before[i], factor) }

    @terms[at].coefficient = @terms[at].coefficient.times(factor)
  }

  prove every i in 0..before.size { @terms[i].coefficient.value() != zero() } by {
    rational.product_is_not_zero(before[i].coefficient.value(), factor.value())
  }
}

// What an addition did to a value's list of unknowns.
pub type TermChange = gained(Unknown) | lost(Unknown)

// Adds `other * factor`, and lists in `changes` each unknown that appears or cancels out.
pub fn Linear.add_multiple(
  edit self,
  other: Linear,
  factor: Fraction,
  edit changes: List<TermChange>,
) {
  require not factor.is_zero()

  claim every weights: Weights {
    @at(weights) == (old self).at(weights).plus(other.at(weights).times(factor.value()))
  } by {
    rational.sums_combine(
      (old @constant).value(),
      other.constant.value(),
      total(old @terms, weights),
      total(other.terms, weights),
      factor.value(),
    )
    rational.identities(factor.value())
    rational.identities(total(old @terms, weights))
  }

  claim lists_changes(changes, old @terms, @terms)

  changes.clear()
  @constant = @constant.plus(other.constant.times(factor))
  if other.is_known() { return }

  // The merge runs backward, in place, so adding a newer unknown doesn't touch the older terms.
  // Terms before `unread` are still to be merged, and those from `merged` on are finished.
  var unread = @terms.size
  @terms.grow_by(other.terms.size, Term { unknown: Unknown(0), coefficient: Fraction.whole(0) })
  var merged = @terms.size
  spec var merge = Merge.start(old @terms, other.terms, factor)
  proof starting_is_right(merge)
  for at, term in reverse other.terms {
    invariant merge.is_of(old @terms, other.terms, factor) and merge.to_add == at
    invariant merge.is_right() and merge.is_laid_out(@terms, unread, merged, changes)

    while unread > 0 and @terms[unread - 1].unknown > term.unknown {
      invariant merge.is_of(old @terms, other.terms, factor) and merge.to_add == at + 1

      proof keeping_is_right(merge)
      spec merge = merge.after_keeping()
      unread -= 1
      merged -= 1
      @terms.swap(unread, merged)
    }

    var coefficient = term.coefficient.times(factor)
    if unread > 0 and @terms[unread - 1].unknown == term.unknown {
      unread -= 1
      coefficient = coefficient.plus(@terms[unread].coefficient)
    } else {
      changes.push(:gained(term.unknown))
    }

    proof adding_is_right(merge, coefficient)
    spec merge = merge.after_adding(coefficient)
    if coefficient.is_zero() {
      changes.push(:lost(term.unknown))
    } else {
      merged -= 1
      @terms[merged] = Term { unknown: term.unknown, coefficient }
    }
  }

  @terms.remove_range(unread, merged)
  fit(edit @terms, edit @held)
  proof ending_is_right(merge, @terms)
}

// Takes out an unknown's term, and returns its coefficient, or none if it has no term here.
pub fn Linear.remove_term(edit self, unknown: Unknown) -> Fraction? {
  claim (result is not none) == mentions(old @terms, unknown)
  claim if result is some(coefficient) {
    coefficient.value() != zero() and every weights: Weights {
      (old self).at(weights) == @at(weights).plus(weights.of(unknown).times(coefficient.value()))
    }
  }

  claim every other: Unknown {
    mentions(@terms, other) == (other != unknown and mentions(old @terms, other))
  }

  // Equations eliminate their newest unknown, so the term is usually the last.
  at = try @terms.find_last_where(term => term.unknown == unknown)
  prove every weights: Weights {
    @at(weights)
      == @constant.value().plus(total(@terms.without(at), weights)).plus(@terms[at].at(weights))
  } by {
    total_without(@terms, at, weights)
    rational.sums_regroup(
      @constant.value(),
      total(@terms.without(at), weights),
      @terms[at].at(weights),
    )
  }

  removed = @terms.remove(at)
  fit(edit @terms, edit @held)
  removed.coefficient
}

// The claims above are written in terms of these definitions.

// A weight for every unknown. Those past the end of the list are 0.
pub spec data Weights { list: List<Rational> }

pub spec fn Weights.from(numbers: [Fraction]) -> Weights {
  Weights { list: numbers.map(number => number.value()) }
}

pub spec fn Weights.of(self, unknown: Unknown) -> Rational { @list.get(Int(unknown)) else zero() }

// The same weights, with a step added to one of them.
pub spec fn Weights.moved(self, unknown: Unknown, step: Rational) -> Weights {
  opaque

  claim every other: Unknown {
    result.of(other) == if other == unknown { @of(other).plus(step) } else { @of(other) }
  }

  padded = @list + range_list(0, Int(unknown) + 1).map(_ => zero())
  Weights { list: padded.with_item_at(Int(unknown), @of(unknown).plus(step)) }
}

// What a value comes to, if the unknowns have these weights.
pub spec fn Linear.at(self, weights: Weights) -> Rational {
  @constant.value().plus(total(@terms, weights))
}

pub spec fn Linear.is_just(self, unknown: Unknown) -> Bool {
  @terms.size == 1
    and @terms[0].unknown == unknown
    and every weights: Weights { @at(weights) == weights.of(unknown) }
}

pub spec fn Term.at(self, weights: Weights) -> Rational {
  weights.of(@unknown).times(@coefficient.value())
}

pub spec fn total(terms: [Term], weights: Weights) -> Rational {
  if terms.size == 0 { zero() } else { terms[0].at(weights).plus(total(terms[1..], weights)) }
}

// Whether each term's replacement, at the point, is the weight of the term's unknown.
spec fn are_matched(
  terms: [Term],
  replacement: pure fn(Unknown) -> read Linear,
  point: Weights,
  weights: Weights,
) -> Bool {
  every term in terms {
    replacement(term.unknown).at(point) == weights.of(term.unknown)
  }
}

// Whether this, at the point, is what a value's constant and its first few terms come to.
spec fn Linear.has_added_up(
  self,
  point: Weights,
  value: Linear,
  count: Int,
  weights: Weights,
) -> Bool {
  0 <= count <= value.terms.size
    and @at(point).plus(total(value.terms[count..], weights)) == value.at(weights)
}

// An unknown's coefficient, or 0 if it has no term.
pub spec fn rate(terms: [Term], unknown: Unknown) -> Rational {
  if terms.size == 0 { return zero() }
  rest = rate(terms[1..], unknown)
  if terms[0].unknown == unknown { terms[0].coefficient.value().plus(rest) } else { rest }
}

pub spec fn is_tidy(terms: [Term]) -> Bool {
  (every term in terms { term.coefficient.value() != zero() }) and every j in 0..terms.size {
    every i in 0..j { terms[i].unknown < terms[j].unknown }
  }
}

pub spec fn mentions(terms: [Term], unknown: Unknown) -> Bool {
  any term in terms { term.unknown == unknown }
}

// Each change is true of the terms afterward, and none is left out.
pub spec fn lists_changes(changes: [TermChange], before: [Term], after: [Term]) -> Bool {
  every unknown: Unknown {
    changes.has(:gained(unknown)) == (mentions(after, unknown) and not mentions(before, unknown))
      and changes.has(:lost(unknown))
        == (mentions(before, unknown) and not mentions(after, unknown))
  }
}
