// A plain solver to compare with, which calls nothing of the package's. It never substitutes. It
// keeps the equations as they were given, and answers each question by elimination from scratch.

import big { Integer }

pub data Ratio { top: Integer, bottom: Integer }

pub fn ratio(top: Int, bottom: Int = 1) -> Ratio {
  lowest_terms(Integer.from_int(top), Integer.from_int(bottom))
}

fn lowest_terms(top: Integer, bottom: Integer) -> Ratio {
  common = top.magnitude.gcd(bottom.magnitude).to_integer().mul_int(bottom.sign())
  Ratio {
    top: top.div_rounded(common, :down) else panic("the bottom is zero"),
    bottom: bottom.div_rounded(common, :down) else panic("the bottom is zero"),
  }
}

pub fn Ratio.plus(self, other: Ratio) -> Ratio {
  lowest_terms(@top.mul(other.bottom).add(other.top.mul(@bottom)), @bottom.mul(other.bottom))
}

pub fn Ratio.times(self, other: Ratio) -> Ratio {
  lowest_terms(@top.mul(other.top), @bottom.mul(other.bottom))
}

pub fn Ratio.over(self, other: Ratio) -> Ratio {
  lowest_terms(@top.mul(other.bottom), @bottom.mul(other.top))
}

pub const unknown_count = 6

// A constant, and then a coefficient for each of the unknowns, which count from 1.
pub data Vector { parts: List<Ratio> }

pub fn unit(position: Size, size: Ratio) -> Vector {
  Vector {
    parts: List.filled_by(unknown_count + 1, at => if at == position { size } else { ratio(0) }),
  }
}

pub fn Vector.scaled(self, factor: Ratio) -> Vector {
  Vector { parts: @parts.map(part => part.times(factor)) }
}

pub fn Vector.plus(self, other: Vector) -> Vector {
  Vector { parts: List.filled_by(@parts.size, at => @parts[at].plus(other.parts[at])) }
}

pub fn Vector.minus(self, other: Vector) -> Vector { @plus(other.scaled(ratio(-1))) }

// Subtracts the multiple of `pivot` that leaves a zero in this column.
fn Vector.cleared(self, column: Size, pivot: Vector) -> Vector {
  if @parts[column].top.is_zero() { return self }
  @minus(pivot.scaled(@parts[column].over(pivot.parts[column])))
}

// Rewrites a value in the oldest unknowns possible, given that each of the equations is zero.
pub fn reduced(value: Vector, equations: [Vector]) -> Vector {
  var rest = copy value, rows = copy equations
  for column in reverse 1..unknown_count + 1 {
    found = rows.find_where(row => not row.parts[column].top.is_zero()) else continue
    pivot = rows.remove(found)
    rows = rows.map(row => row.cleared(column, pivot))
    rest = rest.cleared(column, pivot)
  }

  rest
}

// Returns the one number that the equations allow a value to be, or none if they allow several.
pub fn settled(value: Vector, equations: [Vector]) -> Ratio? {
  rest = reduced(value, equations)
  if rest.parts[1..].all(part => part.top.is_zero()) { rest.parts[0] } else { none }
}
