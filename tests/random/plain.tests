// A plain solver to compare with, which calls nothing of the package's. It never substitutes. It
// keeps the equations as they were given, and answers each question by elimination from scratch.

import big { Integer }

pub data Ratio { top: Integer, bottom: Integer }

pub fn ratio(top: Int, bottom: Int = 1) -> Ratio {
  lowest_terms(Integer.from_int(top), Integer.from_int(bottom))
}

fn lowest_terms(top: Integer, bottom: Integer) -> Ratio {
  common = top.magnitude.gcd(bottom.magnitude).to_integer().mul_int(bottom.sign())
  Ratio {
    top: top.div_rounded(common, :down) else panic("the bottom is zero"),
    bottom: bottom.div_rounded(common, :down) else panic("the bottom is zero"),
  }
}

pub fn Ratio.plus(self, other: Ratio) -> Ratio {
  lowest_terms(@top.mul(other.bottom).add(other.top.mul(@bottom)), @bottom.mul(other.bottom))
}

pub fn Ratio.times(self, other: Ratio) -> Ratio {
  lowest_terms(@top.mul(other.top), @bottom.mul(other.bottom))
}

pub fn Ratio.over(self, other: Ratio) -> Ratio {
  lowest_terms(@top.mul(other.bottom), @bottom.mul(other.top))
}

pub fn Ratio.bit_length(self) -> Int {
  @top.magnitude.bit_length() + @bottom.magnitude.bit_length()
}

pub fn Ratio.to_size(self) -> Size? {
  if @bottom.to_int() == 1 { Size.of(try @top.to_int()) } else { none }
}

// A constant, and then a coefficient for each of the unknowns, which count from 1. The zeros at the
// end are left off, so that a value stays the same when another unknown is made.
pub type Vector { pub readonly parts: List<Ratio> }

pub fn vector(take parts: List<Ratio>) -> Vector {
  while parts.last() is some(last) and last.top.is_zero() { _ = parts.pop() }
  Vector { parts }
}

pub fn unit(position: Size, size: Ratio) -> Vector {
  vector(List.filled(position, ratio(0)) + [size])
}

pub fn Vector.part(self, position: Size) -> Ratio { @parts.get(position) else ratio(0) }

pub fn Vector.scaled(self, factor: Ratio) -> Vector {
  vector(@parts.map(part => part.times(factor)))
}

pub fn Vector.plus(self, other: Vector) -> Vector {
  vector(List.filled_by(max(@parts.size, other.parts.size), at => @part(at).plus(other.part(at))))
}

pub fn Vector.minus(self, other: Vector) -> Vector { @plus(other.scaled(ratio(-1))) }

// Subtracts the multiple of `pivot` that leaves a zero in this column.
fn Vector.cleared(self, column: Size, pivot: Vector) -> Vector {
  if @part(column).top.is_zero() { return self }
  @minus(pivot.scaled(@part(column).over(pivot.part(column))))
}

// Rewrites a value in the oldest unknowns possible, given that each of the equations is zero.
pub fn reduced(value: Vector, equations: [Vector]) -> Vector {
  if value.parts.size <= 1 { return value }
  var rest = copy value, rows = copy equations
  width = equations.map(row => row.parts.size).max() else 0
  for column in reverse 1..width {
    found = rows.find_where(row => not row.part(column).top.is_zero()) else continue
    pivot = rows.remove(found)
    rows = rows.map(row => row.cleared(column, pivot))
    rest = rest.cleared(column, pivot)
  }

  rest
}

// Returns the one number that the equations allow a value to be, or none if they allow several.
pub fn settled(value: Vector, equations: [Vector]) -> Ratio? {
  rest = reduced(value, equations)
  if rest.parts.size <= 1 { rest.part(0) } else { none }
}
