// The machine's values. Each is a constant plus a short sorted list of terms, such as 5 + 2x - y/3.

import ./fraction { Fraction }

// Unknowns are numbered from 0, in the order that they were made.
pub type Unknown = distinct Int

pub data Term { unknown: Unknown, coefficient: Fraction }

// The terms are sorted by their unknowns, and no coefficient is zero. So a value is known exactly
// when it has no terms.
pub type Linear { pub readonly constant: Fraction, pub readonly terms: List<Term> }

pub fn Linear.known(take constant: Fraction) -> Linear { Linear { constant, terms: [] } }

pub fn Linear.zero() -> Linear { Linear.known(Fraction.whole(0)) }

pub fn Linear.unknown(unknown: Unknown) -> Linear {
  Linear { constant: Fraction.whole(0), terms: [Term { unknown, coefficient: Fraction.whole(1) }] }
}

pub fn Linear.is_known(self) -> Bool { @terms.is_empty() }

// Becomes a copy of `other`, in the memory that this value already has.
pub inline fn Linear.copy_from(edit self, other: Linear) {
  @constant = other.constant
  @terms.clear()
  if not other.is_known() { @terms.extend(other.terms) }
}

pub fn Linear.set_known(edit self, take constant: Fraction) {
  @constant = constant
  @terms.clear()
}

pub fn Linear.scale(edit self, factor: Fraction) {
  @constant = @constant.times(factor)
  if factor.is_zero() { @terms.clear() }
  for edit term in @terms { term.coefficient = term.coefficient.times(factor) }
}

// What an addition did to a value's list of unknowns.
pub type TermChange = gained(Unknown) | lost(Unknown)

// Adds `other * factor`, and tells `report` of each unknown that appears or cancels out.
pub fn Linear.add_multiple(edit self, other: Linear, factor: Fraction, report: fn(TermChange)) {
  require not factor.is_zero()

  @constant = @constant.plus(other.constant.times(factor))
  if other.is_known() { return }

  // The merge runs backward, in place, so adding a newer unknown doesn't touch the older terms.
  // Terms before `unread` are still to be merged, and those from `merged` on are finished.
  var unread = @terms.size
  @terms.grow_by(other.terms.size, Term { unknown: Unknown(0), coefficient: Fraction.whole(0) })
  var merged = @terms.size
  for term in reverse other.terms {
    while unread > 0 and @terms[unread - 1].unknown > term.unknown {
      unread -= 1
      merged -= 1
      @terms.swap(unread, merged)
    }

    var coefficient = term.coefficient.times(factor)
    if unread > 0 and @terms[unread - 1].unknown == term.unknown {
      unread -= 1
      coefficient = coefficient.plus(@terms[unread].coefficient)
    } else {
      report(:gained(term.unknown))
    }

    if coefficient.is_zero() {
      report(:lost(term.unknown))
    } else {
      merged -= 1
      @terms[merged] = Term { unknown: term.unknown, coefficient }
    }
  }

  @terms.remove_range(unread, merged)
}

// Takes out an unknown's term, and returns its coefficient, or none if it has no term here.
pub fn Linear.remove_term(edit self, unknown: Unknown) -> Fraction? {
  // Equations eliminate their newest unknown, so the term is usually the last.
  at = try @terms.find_last_where(term => term.unknown == unknown)
  @terms.remove(at).coefficient
}
