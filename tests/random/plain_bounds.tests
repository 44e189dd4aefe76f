// A plain way to find a value's range, which calls nothing of the package's. It eliminates each
// unknown in turn, by pairing its lower bounds with its upper ones (Fourier-Motzkin).

import ./plain { Ratio, Vector, ratio, reduced, unit, vector }

pub data Span { lowest: Ratio?, highest: Ratio? }

pub fn is_below(a: Ratio, b: Ratio) -> Bool { a.plus(b.times(ratio(-1))).top.negative }

pub fn Span.nearest_to(self, target: Ratio) -> Ratio {
  if @lowest is some(lowest) and is_below(target, lowest) { return lowest }
  if @highest is some(highest) and is_below(highest, target) { return highest }
  target
}

// Says that a value is at least 0. It's a sum of multiples of the bounds at these positions.
data Derived { value: Vector, sources: Set<Size> }

// The range of a value, given that each equation is zero and no bound is negative.
pub fn span(value: Vector, equations: [Vector], bounds: [Vector]) -> Span {
  rest = reduced(value, equations)
  if rest.parts.size <= 1 { return Span { lowest: rest.part(0), highest: rest.part(0) } }

  // The value takes the place of its newest unknown, which is the only one that isn't eliminated.
  kept = rest.parts.size - 1
  swapped = unit(kept, ratio(1)).minus(rest)
  var rows = List.filled_by(bounds.size, at => {
    bound = reduced(bounds[at], equations)
    Derived {
      value: bound.plus(swapped.scaled(bound.part(kept).over(rest.part(kept)))),
      sources: Set.of([at]),
    }
  })

  var eliminated = 0
  for column in reverse 1..(rows.map(row => row.value.parts.size).max() else 0) {
    if column == kept or rows.all(row => row.value.part(column).top.is_zero()) { continue }
    eliminated += 1
    rows = without(rows, column, max_sources: eliminated + 1)
  }

  var found = Span { lowest: none, highest: none }
  for row in rows {
    rate = row.value.part(kept)
    if rate.top.is_zero() { continue }
    end = found.nearest_to(row.value.part(0).over(rate).times(ratio(-1)))
    if rate.top.negative { found.highest = end } else { found.lowest = end }
  }

  found
}

// After n eliminations, a sum of more than n + 1 bounds says nothing new (Chernikov's rule).
fn without(rows: [Derived], column: Size, max_sources: Size) -> List<Derived> {
  var left = rows.filter(row => row.value.part(column).top.is_zero())
  for lower in rows.filter(row => row.value.part(column).top.sign() > 0) {
    for upper in rows {
      if not upper.value.part(column).top.negative { continue }
      sources = lower.sources.union(upper.sources)
      if sources.size > max_sources { continue }
      factor = lower.value.part(column).over(upper.value.part(column))
      left.push(Derived { value: lower.value.minus(upper.value.scaled(factor)), sources })
    }
  }

  left
}

fn whole(parts: [Int]) -> Vector { vector(parts.map(part => ratio(part))) }

test "a range is found under bounds and equations" {
  triangle = [whole([-1, 1]), whole([-2, 0, 1]), whole([10, -1, -1])]
  cost = whole([0, 3, 1])
  expect span(cost, [], triangle) == Span { lowest: ratio(5), highest: ratio(26) }
  expect span(cost, [], triangle[..2]) == Span { lowest: ratio(5), highest: none }
  expect span(cost, [whole([0, 1, -1])], triangle) == Span { lowest: ratio(8), highest: ratio(20) }
}
