// The lemmas behind the claims about linear values.

part of linear

spec fn is_scaled(scaled: Term, term: Term, factor: Fraction) -> Bool {
  scaled.unknown == term.unknown
    and scaled.coefficient.value() == term.coefficient.value().times(factor.value())
}

// A merge that's under way. `done` stands for `own[unread..]` and `added[to_add..]`.
spec data Merge {
  own: List<Term>,
  added: List<Term>,
  unread: Int,
  to_add: Int,
  done: List<Term> = [],
  changes: List<TermChange> = [],
} where 0 <= unread <= own.size and 0 <= to_add <= added.size

spec fn Merge.start(own: [Term], added: [Term]) -> Merge {
  Merge { own, added, unread: own.size, to_add: added.size }
}

// Whether the code's variables hold this merge, with a gap that's large enough for the rest of it.
spec fn Merge.is_laid_out(
  self,
  terms: [Term],
  unread: Int,
  merged: Int,
  changes: [TermChange],
) -> Bool {
  unread == @unread
    and changes == @changes
    and unread + @to_add <= merged <= terms.size
    and terms[..unread] == @own[..unread]
    and terms[merged..] == @done
}

spec fn Merge.is_right(self) -> Bool {
  is_tidy(@own)
    and is_tidy(@added)
    and is_tidy(@done)
    and lists_changes(@changes, @own[@unread..], @done)
    and (every term in @done {
      (@unread == 0 or @own[@unread - 1].unknown < term.unknown)
        and (@to_add == 0 or @added[@to_add - 1].unknown < term.unknown)
    })
    and (@unread == @own.size
      or @to_add == 0
      or @added[@to_add - 1].unknown < @own[@unread].unknown)
}

spec fn Merge.after_keeping(self) -> Merge {
  require @unread > 0

  Merge { ..self, unread: @unread - 1, done: [@own[@unread - 1]] + @done }
}

proof fn keeping_is_right(merge: Merge) {
  require merge.is_right(), merge.unread > 0, merge.to_add > 0
  require merge.own[merge.unread - 1].unknown > merge.added[merge.to_add - 1].unknown
  claim merge.after_keeping().is_right()

  prove merge.own[merge.unread - 1..] == [merge.own[merge.unread - 1]] + merge.own[merge.unread..]
}

// Whether the next two terms are for the same unknown.
spec fn Merge.is_shared(self) -> Bool {
  @unread > 0 and @to_add > 0 and @own[@unread - 1].unknown == @added[@to_add - 1].unknown
}

spec fn Merge.after_adding(self, coefficient: Fraction) -> Merge {
  require @to_add > 0

  unknown = @added[@to_add - 1].unknown
  done = [Term { unknown, coefficient }] + @done
  next = Merge { ..self, to_add: @to_add - 1 }
  if not @is_shared() {
    Merge { ..next, done, changes: @changes + [TermChange.gained(unknown)] }
  } else if coefficient.value() == zero() {
    Merge { ..next, unread: @unread - 1, changes: @changes + [TermChange.lost(unknown)] }
  } else {
    Merge { ..next, unread: @unread - 1, done }
  }
}

proof fn adding_is_right(merge: Merge, coefficient: Fraction) {
  require merge.is_right(), merge.to_add > 0
  require merge.unread == 0
    or merge.own[merge.unread - 1].unknown <= merge.added[merge.to_add - 1].unknown
  require merge.is_shared() or coefficient.value() != zero()
  claim merge.after_adding(coefficient).is_right()

  if merge.is_shared() {
    prove merge.own[merge.unread - 1..] == [merge.own[merge.unread - 1]] + merge.own[merge.unread..]
  }
}

proof fn ending_is_right(merge: Merge, terms: [Term]) {
  require merge.is_right(), merge.to_add == 0, terms == merge.own[..merge.unread] + merge.done
  claim is_tidy(terms), lists_changes(merge.changes, merge.own, terms)

  prove merge.own == merge.own[..merge.unread] + merge.own[merge.unread..]
}
