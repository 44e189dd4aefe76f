// The rational numbers, for claims. None of this is compiled.
//
// Each number has one representation, so `==` compares values. Other modules' proofs use the laws
// below, and so never have to multiply out a numerator or a denominator.

// A numerator and a denominator, which needn't be in lowest terms.
pub spec data Parts { top: Int, bottom: Int }

pub spec fn is_same(a: Parts, b: Parts) -> Bool { a.top * b.bottom == b.top * a.bottom }

pub spec fn is_sum(sum: Parts, a: Parts, b: Parts) -> Bool {
  sum.top * (a.bottom * b.bottom) == (a.top * b.bottom + b.top * a.bottom) * sum.bottom
}

pub spec fn is_product(product: Parts, a: Parts, b: Parts) -> Bool {
  product.top * (a.bottom * b.bottom) == (a.top * b.top) * product.bottom
}

// Euclid's algorithm. It only looks at whole quotients, which are the same however a number is
// written, so equal numbers get equal results.
spec fn lowest_terms(top: Int, bottom: Int) -> Parts {
  opaque

  require bottom > 0
  decreases bottom

  claim result.bottom > 0 and result.top * bottom == top * result.bottom

  whole = top.floor_div(bottom)
  left = top - whole * bottom
  if left == 0 { return Parts { top: whole, bottom: 1 } }
  rest = lowest_terms(bottom, left)
  Parts { top: whole * rest.top + rest.bottom, bottom: rest.top }
}

proof fn lowest_terms_are_unique(a: Parts, b: Parts) {
  require a.bottom > 0, b.bottom > 0, is_same(a, b)
  decreases a.bottom

  claim lowest_terms(a.top, a.bottom) == lowest_terms(b.top, b.bottom)

  whole = a.top.floor_div(a.bottom)
  a_left = a.top - whole * a.bottom
  b_left = b.top - whole * b.bottom
  prove a_left * b.bottom == b_left * a.bottom
  prove 0 <= b_left < b.bottom
  prove b.top.floor_div(b.bottom) == whole
  prove (a_left == 0) == (b_left == 0)
  if a_left != 0 {
    lowest_terms_are_unique(
      Parts { top: a.bottom, bottom: a_left },
      Parts { top: b.bottom, bottom: b_left },
    )
  }
}

pub spec type Rational { parts: Parts }
  claim is_lowest(@parts)

spec fn is_lowest(parts: Parts) -> Bool {
  opaque

  claim if result { parts.bottom > 0 }

  parts.bottom > 0 and parts == lowest_terms(parts.top, parts.bottom)
}

pub spec fn Rational.of(parts: Parts) -> Rational {
  opaque

  require parts.bottom > 0

  lowest = lowest_terms(parts.top, parts.bottom)
  proof lowest_terms_are_unique(lowest, parts)
  Rational { parts: lowest }
}

pub spec fn zero() -> Rational { Rational.of(Parts { top: 0, bottom: 1 }) }
pub spec fn one() -> Rational { Rational.of(Parts { top: 1, bottom: 1 }) }
pub spec fn minus_one() -> Rational { Rational.of(Parts { top: -1, bottom: 1 }) }

spec fn sum_of(a: Parts, b: Parts) -> Parts {
  Parts { top: a.top * b.bottom + b.top * a.bottom, bottom: a.bottom * b.bottom }
}

spec fn product_of(a: Parts, b: Parts) -> Parts {
  Parts { top: a.top * b.top, bottom: a.bottom * b.bottom }
}

pub spec fn Rational.plus(self, other: Rational) -> Rational {
  opaque
  Rational.of(sum_of(@parts, other.parts))
}

pub spec fn Rational.times(self, other: Rational) -> Rational {
  opaque
  Rational.of(product_of(@parts, other.parts))
}

// These say how the definitions above treat parts that aren't in lowest terms.

proof fn is_its_parts(number: Rational) { claim Rational.of(number.parts) == number }

pub proof fn equal_parts(a: Parts, b: Parts) {
  require a.bottom > 0, b.bottom > 0
  claim (Rational.of(a) == Rational.of(b)) == is_same(a, b)

  if is_same(a, b) { lowest_terms_are_unique(a, b) }
}

pub proof fn sum_of_parts(sum: Parts, a: Parts, b: Parts) {
  require sum.bottom > 0, a.bottom > 0, b.bottom > 0, is_sum(sum, a, b)
  claim Rational.of(sum) == Rational.of(a).plus(Rational.of(b))

  lowest = sum_of(Rational.of(a).parts, Rational.of(b).parts)
  equal_parts(sum_of(a, b), lowest)
  equal_parts(sum, sum_of(a, b))
}

pub proof fn product_of_parts(product: Parts, a: Parts, b: Parts) {
  require product.bottom > 0, a.bottom > 0, b.bottom > 0, is_product(product, a, b)
  claim Rational.of(product) == Rational.of(a).times(Rational.of(b))

  lowest = product_of(Rational.of(a).parts, Rational.of(b).parts)
  equal_parts(product_of(a, b), lowest)
  equal_parts(product, product_of(a, b))
}

// The laws of arithmetic.

pub proof fn commutes(a: Rational, b: Rational) {
  claim a.plus(b) == b.plus(a)
  claim a.times(b) == b.times(a)
}

pub proof fn sums_regroup(a: Rational, b: Rational, c: Rational) {
  claim a.plus(b).plus(c) == a.plus(b.plus(c))

  (x, y, z) = (a.parts, b.parts, c.parts)
  is_its_parts(a)
  sum_of_parts(sum_of(sum_of(x, y), z), sum_of(x, y), z)
  sum_of_parts(sum_of(sum_of(x, y), z), x, sum_of(y, z))
}

pub proof fn products_regroup(a: Rational, b: Rational, c: Rational) {
  claim a.times(b).times(c) == a.times(b.times(c))

  (x, y, z) = (a.parts, b.parts, c.parts)
  is_its_parts(a)
  product_of_parts(product_of(product_of(x, y), z), product_of(x, y), z)
  product_of_parts(product_of(product_of(x, y), z), x, product_of(y, z))
}

pub proof fn distributes(a: Rational, b: Rational, c: Rational) {
  claim a.plus(b).times(c) == a.times(c).plus(b.times(c))

  (x, y, z) = (a.parts, b.parts, c.parts)
  is_its_parts(c)
  product_of_parts(product_of(sum_of(x, y), z), sum_of(x, y), z)
  sum_of_parts(product_of(sum_of(x, y), z), product_of(x, z), product_of(y, z))
}

pub proof fn distributes_from_left(a: Rational, b: Rational, c: Rational) {
  claim a.times(b.plus(c)) == a.times(b).plus(a.times(c))

  distributes(b, c, a)
}

pub proof fn identities(a: Rational) {
  claim a.plus(zero()) == a and zero().plus(a) == a
  claim a.times(one()) == a and one().times(a) == a
  claim a.times(zero()) == zero() and zero().times(a) == zero()
  claim a.plus(a.times(minus_one())) == zero()
  claim zero() != one()

  naught = Parts { top: 0, bottom: 1 }
  negated = Parts { top: -a.parts.top, bottom: a.parts.bottom }
  is_its_parts(a)
  commutes(a, zero())
  sum_of_parts(a.parts, a.parts, naught)
  product_of_parts(a.parts, a.parts, Parts { top: 1, bottom: 1 })
  product_of_parts(naught, a.parts, naught)
  product_of_parts(negated, a.parts, Parts { top: -1, bottom: 1 })
  sum_of_parts(naught, a.parts, negated)
}

pub proof fn product_is_not_zero(a: Rational, b: Rational) {
  require a != zero(), b != zero()
  claim a.times(b) != zero()
}

// Adding `factor` times one sum to another can be done a part at a time.
pub proof fn sums_combine(a: Rational, b: Rational, c: Rational, d: Rational, factor: Rational) {
  claim a.plus(b.times(factor)).plus(c.plus(d.times(factor)))
    == a.plus(c).plus(b.plus(d).times(factor))

  (x, y) = (b.times(factor), d.times(factor))
  distributes(b, d, factor)
  sums_regroup(x, c, y)
  sums_regroup(c, x, y)
}

pub proof fn sums_cancel(rest: Rational, a: Rational, b: Rational) {
  claim (rest.plus(a) == rest.plus(b)) == (a == b)

  negated = rest.times(minus_one())
  identities(rest)
  identities(a)
  identities(b)
  sums_regroup(negated, rest, a)
  sums_regroup(negated, rest, b)
}

pub proof fn difference_is_zero(a: Rational, b: Rational) {
  claim (a.plus(b.times(minus_one())) == zero()) == (a == b)

  negated = b.times(minus_one())
  identities(b)
  sums_cancel(negated, a, b)
}

pub proof fn cancels(rest: Rational, a: Rational, b: Rational, factor: Rational) {
  require factor != zero()
  claim (rest.plus(a.times(factor)) == rest.plus(b.times(factor))) == (a == b)

  negated = b.times(minus_one())
  sums_cancel(rest, a.times(factor), b.times(factor))
  identities(b)
  identities(factor)
  distributes(a, negated, factor)
  distributes(b, negated, factor)
  if a.plus(negated) != zero() { product_is_not_zero(a.plus(negated), factor) }
  sums_cancel(negated, a, b)
}

// `rest + x * coefficient` is zero for just one x.
pub proof fn solves(rest: Rational, x: Rational, coefficient: Rational, reciprocal: Rational) {
  require coefficient != zero(), reciprocal.times(coefficient) == one()
  claim (rest.plus(x.times(coefficient)) == zero())
    == (x == rest.times(reciprocal.times(minus_one())))

  factor = reciprocal.times(minus_one())
  products_regroup(minus_one(), reciprocal, coefficient)
  identities(rest)
  cancels(rest, x, rest.times(factor), coefficient)
}

// The laws of order.

pub spec fn Rational.minus(self, other: Rational) -> Rational { @plus(other.times(minus_one())) }

pub spec fn Rational.sign(self) -> Int {
  opaque

  claim -1 <= result <= 1

  @parts.top.sign()
}

pub spec fn Rational.is_at_most(self, other: Rational) -> Bool { @minus(other).sign() <= 0 }

pub proof fn sign_of_parts(parts: Parts) {
  require parts.bottom > 0
  claim Rational.of(parts).sign() == parts.top.sign()
}

pub proof fn sign_of_product(a: Rational, b: Rational) {
  claim a.times(b).sign() == a.sign() * b.sign()

  sign_of_parts(product_of(a.parts, b.parts))
}

pub proof fn sign_of_sum(a: Rational, b: Rational) {
  require a.sign() <= 0, b.sign() <= 0
  claim a.plus(b).sign() == min(a.sign(), b.sign())
}

pub proof fn signs(a: Rational) {
  claim (a.sign() == 0) == (a == zero())
  claim a.times(minus_one()).sign() == -a.sign()
  claim zero().sign() == 0
}

pub proof fn sums_undo(a: Rational, b: Rational) {
  claim b.plus(a.minus(b)) == a and b.plus(a).minus(b) == a

  negated = b.times(minus_one())
  identities(a)
  identities(b)
  sums_regroup(b, negated, a)
}

pub proof fn sign_under_limit(a: Rational, limit: Rational) {
  require a.is_at_most(limit), limit.sign() <= 0
  claim a.sign() <= limit.sign()

  sums_undo(a, limit)
  sign_of_sum(limit, a.minus(limit))
}

pub proof fn negating_twice(a: Rational) {
  claim a.times(minus_one()).times(minus_one()) == a

  negated = a.times(minus_one())
  identities(a)
  identities(negated)
  sums_cancel(negated, a, negated.times(minus_one()))
}

// `start + step * rate` is the target for just one step.
pub proof fn reaches(
  start: Rational,
  step: Rational,
  rate: Rational,
  reciprocal: Rational,
  target: Rational,
) {
  require rate != zero(), reciprocal.times(rate) == one()
  claim (start.plus(step.times(rate)) == target) == (step == target.minus(start).times(reciprocal))

  gap = target.minus(start)
  products_regroup(gap, reciprocal, rate)
  identities(gap)
  sums_undo(target, start)
  cancels(start, step, gap.times(reciprocal), rate)
}

pub proof fn order_is_transitive(a: Rational, b: Rational, c: Rational) {
  require a.is_at_most(b), b.is_at_most(c)
  claim a.is_at_most(c)

  sign_of_sum(a.minus(b), b.minus(c))
  sums_regroup(a.minus(b), b, c.times(minus_one()))
  sums_undo(a, b)
}

pub proof fn adding_raises(a: Rational, extra: Rational) {
  require extra.sign() >= 0
  claim a.is_at_most(a.plus(extra))

  signs(extra)
  sums_undo(a, extra)
  sums_undo(extra.times(minus_one()), a.plus(extra))
}
