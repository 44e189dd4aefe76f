expect "{Fraction(6, -16)}" == "-3/8"
expect "{Fraction(0, -5)}" == "0"
expect Fraction(1, 10).plus(Fraction(2, 10)) == Fraction(3, 10)
expect Fraction(7, 2).to_int() is none and Fraction(8, 2).to_int() == 4

test "a number that outgrows an Int stays exact, and is stored inline again when it fits" {
  most = Fraction(Int.max_value())
  more = most.plus(Fraction(1))
  expect "{more}" == "9223372036854775808" and more.to_int() is none
  expect more.minus(Fraction(1)) == most
  expect more.negated() == Fraction(Int.min_value())
  expect more.negated().to_int() == Int.min_value()
  expect more.minus(more).is_zero()
}

type NonZero = Int where it != 0

// The parts are products, so that they fall on both sides of an Int's limit.
type Sample { top: (Int, Int), bottom: (NonZero, NonZero) }

fn multiplied(pair: (Int, Int)) -> Integer { Integer.from_int(pair.0).mul_int(pair.1) }

// Whether `fraction` is the one representation of `top / bottom`.
fn represents(fraction: Fraction, top: Integer, bottom: Integer) -> Bool {
  (numerator, denominator) = (fraction.numerator(), fraction.denominator())
  fits = max(numerator.magnitude.bit_length(), denominator.magnitude.bit_length()) <= 63
  numerator.mul(bottom) == top.mul(denominator)
    and denominator.sign() == 1
    and numerator.magnitude.gcd(denominator.magnitude).to_u64() == 1
    and (fraction.form is :small(_)) == fits
}

// Checks each operation on a/b and c/d against the schoolbook formula.
fn check_arithmetic(a: Integer, b: Integer, c: Integer, d: Integer) {
  (x, y) = (Fraction.from_integers(a, b), Fraction.from_integers(c, d))
  expect represents(x, a, b)
  expect represents(x.plus(y), a.mul(d).add(c.mul(b)), b.mul(d))
  expect represents(x.minus(y), a.mul(d).sub(c.mul(b)), b.mul(d))
  expect represents(x.times(y), a.mul(c), b.mul(d))
  expect x.compare(y) == a.mul(d).compare(c.mul(b)) * b.mul(d).sign()
  expect y.is_zero() == c.is_zero()
  if not y.is_zero() { expect represents(x.over(y), a.mul(d), b.mul(c)) }
}

test "arithmetic agrees with the schoolbook formulas" (x: Sample, y: Sample) {
  check_arithmetic(multiplied(x.top), multiplied(x.bottom), multiplied(y.top), multiplied(y.bottom))
}

test "arithmetic is right at the edges of an Int" {
  edges = [1, -1, 6, 3_037_000_500, 1 << 62, Int.max_value(), -Int.max_value(), Int.min_value()]
  bottoms = edges.map(edge => Integer.from_int(edge))
  tops = bottoms + [Integer.from_int(0)]
  for a in tops {
    for b in bottoms {
      for c in tops {
        for d in bottoms { check_arithmetic(a, b, c, d) }
      }
    }
  }
}

test Fraction.parse {
  "12"    => Fraction.new(12)
  "-0.25" => Fraction.new(-1, 4)
  "+.5"   => Fraction.new(1, 2)
  "68.50" => Fraction.new(137, 2)
  "7."    => Fraction.new(7)
  "-6/16" => Fraction.new(-3, 8)
  "-0"    => Fraction.new(0)
}

test "text that isn't a number is refused" {
  input = each(
    "",
    ".",
    "-",
    "--1",
    "-+1",
    "1/0",
    "1/-2",
    "/2",
    "1/",
    "1.5/2",
    "1.2.3",
    "1,5",
    " 1",
    "1e3",
    "1.-5",
  )
  expect Fraction.parse(input) fails NotANumber { .. }
}

test "a printed fraction reads back the same" (sample: Sample) {
  fraction = Fraction.from_integers(multiplied(sample.top), multiplied(sample.bottom))
  expect Fraction.parse("{fraction}") == fraction
}

expect Fraction(100, 3).to_fixed(2) == "33.33"
expect Fraction(-1, 16).to_fixed(3) == "-0.062"
expect Fraction(-1, 16).to_fixed(3, :half_up) == "-0.063"
expect Fraction(-1, 1000).to_fixed(2) == "0.00"
expect Fraction(199, 2).to_fixed(0) == "100"
