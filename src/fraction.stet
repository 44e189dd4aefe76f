// Exact fractions of any size. One whose parts fit in an Int is stored inline, and its arithmetic
// doesn't allocate. A result that outgrows that moves to big integers, and moves back when it can.

import big { Integer, Nat }
import system
import ./rational { Parts, Rational, is_product, is_sum }

// The lowest Int is left out, so that any Word can be negated.
type Word = Int where it > Int.min_value()
type Positive = Int where it > 0

data Small { top: Word, bottom: Positive }
data Large { top: Integer, bottom: Integer } where bottom.sign() > 0

// Both forms are in lowest terms with a positive bottom, and a fraction is large only if it has to
// be. So each number has one representation, and `==` compares values.
type Form = small(Small) | large(Frozen<Large>)

pub type Fraction { form: Form }
  claim if @form is :large(large) { not large.top.is_zero() }

pub Fraction is Equal

// Returns a whole number as a fraction.
pub fn Fraction.whole(number: Int) -> Fraction {
  claim result.value() == Rational.of(Parts { top: number, bottom: 1 })

  top = Word.of(number) else return from_large(whole_large(number))
  from_small(Small { top, bottom: 1 })
}

// Returns `numerator / denominator`, in lowest terms.
pub fn Fraction.new(numerator: Int, denominator: Int = 1) -> Fraction {
  require denominator != 0

  claim result.parts().top * denominator == numerator * result.parts().bottom

  Fraction.whole(numerator).over(Fraction.whole(denominator))
}

// The same as `new`, for integers of any size.
pub fn Fraction.from_integers(numerator: Integer, denominator: Integer) -> Fraction {
  require not denominator.is_zero()

  common = gcd(numerator, denominator).mul_int(denominator.sign())
  from_large(Large { top: quotient(numerator, common), bottom: quotient(denominator, common) })
}

// The numerator in lowest terms, which carries the sign.
pub fn Fraction.numerator(self) -> Integer { @widened().top }

// The denominator in lowest terms, which is positive.
pub fn Fraction.denominator(self) -> Integer { @widened().bottom }

// Returns none unless this is a whole number that fits in an Int.
pub fn Fraction.to_int(self) -> Int? {
  claim if result is some(number) { @value() == Rational.of(Parts { top: number, bottom: 1 }) }

  match @form {
    :small(small) => if small.bottom == 1 { small.top } else { none }
    :large(large) => if large.bottom.to_int() == 1 { large.top.to_int() } else { none }
  }
}

pub fn Fraction.is_zero(self) -> Bool {
  claim result == (@parts().top == 0)
  claim result == (@value() == rational.zero())

  @form is :small(small) and small.top == 0
}

// Returns -1, 0 or 1.
pub fn Fraction.sign(self) -> Int {
  claim result == @parts().top.sign()
  claim result == @value().sign()

  match @form {
    :small(small) => small.top.sign()
    :large(large) => large.top.sign()
  }
}

// Returns -1, 0 or 1, as this is less than, equal to or greater than `other`.
pub fn Fraction.compare(self, other: Fraction) -> Int { @minus(other).sign() }

pub fn Fraction.negated(self) -> Fraction {
  claim result.parts() == Parts { top: -@parts().top, bottom: @parts().bottom }
  claim result.value() == @value().times(rational.minus_one()) by {
    rational.product_of_parts(result.parts(), @parts(), Parts { top: -1, bottom: 1 })
  }

  match @form {
    :small(small) => from_small(Small { top: -small.top, bottom: small.bottom })
    :large(large) => from_large(Large { top: large.top.neg(), bottom: large.bottom })
  }
}

pub fn Fraction.reciprocal(self) -> Fraction {
  require not @is_zero()

  claim is_product(Parts { top: 1, bottom: 1 }, result.parts(), @parts())
  claim result.value().times(@value()) == rational.one() by {
    rational.product_of_parts(Parts { top: 1, bottom: 1 }, result.parts(), @parts())
  }

  match @form {
    :small(small) =>
      from_small(Small { top: small.bottom * small.top.sign(), bottom: small.top.abs() })
    :large(large) =>
      from_large(Large { top: large.bottom.mul_int(large.top.sign()), bottom: large.top.abs() })
  }
}

pub inline fn Fraction.plus(self, other: Fraction) -> Fraction {
  claim is_sum(result.parts(), @parts(), other.parts())
  claim result.value() == @value().plus(other.value()) by { sum_of_values(result, self, other) }

  if whole_sum(self, other) is some(top) {
    from_small(Small { top, bottom: 1 })
  } else {
    general_sum(self, other)
  }
}

pub fn Fraction.minus(self, other: Fraction) -> Fraction {
  claim is_sum(@parts(), result.parts(), other.parts())

  @plus(other.negated())
}

pub inline fn Fraction.times(self, other: Fraction) -> Fraction {
  claim is_product(result.parts(), @parts(), other.parts())
  claim result.value() == @value().times(other.value()) by {
    product_of_values(result, self, other)
  }

  if whole_product(self, other) is some(top) {
    from_small(Small { top, bottom: 1 })
  } else {
    general_product(self, other)
  }
}

// Returns this fraction divided by `divisor`.
pub fn Fraction.over(self, divisor: Fraction) -> Fraction {
  require not divisor.is_zero()

  claim is_product(@parts(), result.parts(), divisor.parts())

  @times(divisor.reciprocal())
}

// Counters, positions and many coefficients are whole, so that case is inlined in the interpreter.

fn Fraction.word(self) -> Word? {
  if @form is :small(small) and small.bottom == 1 { small.top } else { none }
}

fn whole_sum(a: Fraction, b: Fraction) -> Word? {
  Word.of(try (try a.word()).checked_add(try b.word()))
}

fn whole_product(a: Fraction, b: Fraction) -> Word? {
  Word.of(try (try a.word()).checked_mul(try b.word()))
}

fn general_sum(a: Fraction, b: Fraction) -> Fraction {
  claim is_sum(result.parts(), a.parts(), b.parts())

  if a.is_zero() { return b }
  if b.is_zero() { return a }
  if a.form is :small(x) and b.form is :small(y) and small_sum(x, y) is some(sum) {
    return from_small(sum)
  }

  from_large(large_sum(a.widened().value, b.widened().value))
}

fn general_product(a: Fraction, b: Fraction) -> Fraction {
  claim is_product(result.parts(), a.parts(), b.parts())

  if a.is_zero() or b.word() == 1 { return a }
  if b.is_zero() or a.word() == 1 { return b }
  if a.form is :small(x) and b.form is :small(y) and small_product(x, y) is some(small) {
    return from_small(small)
  }

  from_large(large_product(a.widened().value, b.widened().value))
}

// The sums and products below cancel common factors before they multiply (Knuth, TAOCP 4.5.1),
// which keeps the numbers short and leaves the result in lowest terms. The small ones return none
// if any step overflows.

fn small_sum(a: Small, b: Small) -> Small? {
  claim if result is some(small) { is_sum(small.parts(), a.parts(), b.parts()) }

  shared = a.bottom.gcd(b.bottom)
  a_rest = a.bottom / shared
  left = try a.top.checked_mul(b.bottom / shared)
  right = try b.top.checked_mul(a_rest)
  top = try Word.of(try left.checked_add(right))
  common = top.gcd(shared)
  proof cancelled_sum(
    a.parts(),
    b.parts(),
    shared,
    a_rest,
    b.bottom / shared,
    common,
    top / common,
    b.bottom / common,
  )
  Small { top: top / common, bottom: try a_rest.checked_mul(b.bottom / common) }
}

fn large_sum(a: Large, b: Large) -> Large {
  claim is_sum(result.parts(), a.parts(), b.parts())

  shared = gcd(a.bottom, b.bottom)
  a_rest = quotient(a.bottom, shared)
  top = a.top.mul(quotient(b.bottom, shared)).add(b.top.mul(a_rest))
  common = gcd(top, shared)
  Large { top: quotient(top, common), bottom: a_rest.mul(quotient(b.bottom, common)) }
}

fn small_product(a: Small, b: Small) -> Small? {
  claim if result is some(small) { is_product(small.parts(), a.parts(), b.parts()) }

  first = a.top.gcd(b.bottom)
  second = b.top.gcd(a.bottom)
  Small {
    top: try Word.of(try (a.top / first).checked_mul(b.top / second)),
    bottom: try (a.bottom / second).checked_mul(b.bottom / first),
  }
}

fn large_product(a: Large, b: Large) -> Large {
  claim is_product(result.parts(), a.parts(), b.parts())

  first = gcd(a.top, b.bottom)
  second = gcd(b.top, a.bottom)
  Large {
    top: quotient(a.top, first).mul(quotient(b.top, second)),
    bottom: quotient(a.bottom, second).mul(quotient(b.bottom, first)),
  }
}

fn gcd(a: Integer, b: Integer) -> Integer { a.magnitude.gcd(b.magnitude).to_integer() }

fn quotient(multiple: Integer, factor: Integer) -> Integer {
  claim result.value() * factor.value() == multiple.value()

  if factor.to_int() == 1 { return multiple }
  division = multiple.div_rem_truncated(factor) else panic("a common factor isn't zero")
  if not division.remainder.is_zero() { panic("a common factor leaves no remainder") }
  division.quotient
}

fn from_small(small: Small) -> Fraction { Fraction { form: :small(small) } }

fn from_large(take large: Large) -> Fraction {
  claim if (old large).top.is_zero() {
    result.parts().top == 0
  } else {
    result.parts() == (old large).parts()
  }

  // Cancelling already leaves zero as 0/1, but that rests on a gcd that isn't proved.
  if large.top.is_zero() { return from_small(Small { top: 0, bottom: 1 }) }
  if narrowed(large) is some(small) { return from_small(small) }
  Fraction { form: :large(Frozen.of(large)) }
}

fn narrowed(large: Large) -> Small? {
  Small { top: try Word.of(try large.top.to_int()), bottom: try large.bottom.to_int() }
}

fn whole_large(number: Int) -> Large {
  Large { top: Integer.from_int(number), bottom: Integer.from_int(1) }
}

fn Fraction.widened(self) -> Frozen<Large> {
  claim result.value.parts() == @parts()

  match @form {
    :small(small) =>
      Frozen.of(Large { top: Integer.from_int(small.top), bottom: Integer.from_int(small.bottom) })
    :large(large) => large
  }
}

// Prints as "-3/8", or as "12" if it's whole.
pub Fraction is Shown {
  fn text(self) -> Text {
    match @form {
      :small(Small { top, bottom }) => if bottom == 1 { "{top}" } else { "{top}/{bottom}" }
      :large(large) => if large.bottom.to_int() == 1 {
        "{large.top}"
      } else {
        "{large.top}/{large.bottom}"
      }
    }
  }
}

// Returns the number as a decimal with this many places, such as "33.33" for a scale's display.
pub fn Fraction.to_fixed(self, places: Size, rounding: Round = :half_even) -> Text {
  scaled = @numerator().mul(power_of_ten(places))
  rounded = scaled.div_rounded(@denominator(), rounding) else panic("a denominator isn't zero")
  var text = rounded.magnitude.decimal().pad_start(places + 1, '0')
  if places > 0 { text.insert(text.size - places, ".") }
  if rounded.negative { "-{text}" } else { text }
}

pub data NotANumber { input: Text }

NotANumber is Shown {
  fn text(self) -> Text { "\"{@input}\" isn't a number such as 12, -0.25 or 3/8" }
}

// Reads a figure such as "12", "-0.25", ".5" or "3/8", exactly. Spaces and exponents are refused.
pub fn Fraction.parse(text: Str) -> Fraction fails NotANumber {
  unsigned = text.strip_prefix("-") else text.trim_prefix("+")
  magnitude = parse_unsigned(unsigned) else fail NotANumber { input: text }
  if text.starts_with("-") { magnitude.negated() } else { magnitude }
}

fn parse_unsigned(text: Str) -> Fraction? {
  if text.cut('/') is (top, some(bottom)) {
    denominator = try parse_digits(bottom)
    if denominator.is_zero() { return none }
    return Fraction.from_integers(try parse_digits(top), denominator)
  }

  (whole, after_point) = text.cut('.')
  places = after_point else ""
  Fraction.from_integers(try parse_digits(whole + places), power_of_ten(places.size))
}

// There's no limit on the digits, so that any fraction that's printed can be read back.
fn parse_digits(digits: Str) -> Integer? {
  (try Nat.parse_decimal(digits, system.no_limit)).to_integer()
}

fn power_of_ten(exponent: Size) -> Integer { Integer.from_int(10).pow(exponent) }

// The claims above are written in terms of these definitions, whose integers have no limit.

spec fn Small.parts(self) -> Parts { Parts { top: @top, bottom: @bottom } }
spec fn Large.parts(self) -> Parts { Parts { top: @top.value(), bottom: @bottom.value() } }

spec fn Fraction.parts(self) -> Parts {
  claim result.bottom > 0

  match @form {
    :small(small) => small.parts()
    :large(large) => large.value.parts()
  }
}

// The number that a fraction stands for.
internal spec fn Fraction.value(self) -> Rational {
  opaque

  Rational.of(@parts())
}

proof fn sum_of_values(sum: Fraction, a: Fraction, b: Fraction) {
  require is_sum(sum.parts(), a.parts(), b.parts())
  claim sum.value() == a.value().plus(b.value())

  rational.sum_of_parts(sum.parts(), a.parts(), b.parts())
}

proof fn product_of_values(product: Fraction, a: Fraction, b: Fraction) {
  require is_product(product.parts(), a.parts(), b.parts())
  claim product.value() == a.value().times(b.value())

  rational.product_of_parts(product.parts(), a.parts(), b.parts())
}

// Each `rest` is what's left of a number after `shared` or `common` is divided out.
proof fn cancelled_sum(
  a: Parts,
  b: Parts,
  shared: Int,
  a_rest: Int,
  b_rest: Int,
  common: Int,
  top_rest: Int,
  bottom_rest: Int,
) {
  require a.bottom == a_rest * shared, b.bottom == b_rest * shared
  require top_rest * common == a.top * b_rest + b.top * a_rest, b.bottom == bottom_rest * common
  claim is_sum(Parts { top: top_rest, bottom: a_rest * bottom_rest }, a, b)
}
