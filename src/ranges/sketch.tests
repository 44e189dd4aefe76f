import ../linear { Unknown }
import ../sample_rows { row }

// The first two bounds own the two columns.
fn guess_under(others: [Linear], value: Linear) -> Guess? {
  var slacks: List<Linear> = [row(0, [1]), row(0, [0, 1])]
  slacks.extend(others)
  (try Sketch.of(slacks, [0, 1])).guess(value)
}

fn columns(numbers: [Size]) -> Set<Column> { Set.of(numbers.map(number => Unknown(number))) }

test "a guess names the columns that move and the bounds that stop them" {
  others = [row(4, [-1]), row(10, [-1, -1])]
  expect guess_under(others, row(0, [1, 2]))
    == Guess { moved: columns([1]), tight: [3], has_peak: true }
  expect guess_under(others, row(0, [2, 1]))
    == Guess { moved: columns([0, 1]), tight: [2, 3], has_peak: true }
  expect guess_under(others, row(0, [-1])) == Guess { moved: Set(), tight: [], has_peak: true }
}

test "a value can rise forever along a bound" {
  expect guess_under([row(4, [-1, 1])], row(0, [1]))
    == Guess { moved: columns([0, 1]), tight: [2], has_peak: false }
}

test "an unowned column can fall" {
  expect Sketch.of([row(5, [1])], [none])?.guess(row(0, [-1]))
    == Guess { moved: columns([0]), tight: [0], has_peak: true }
}

test "there's no sketch of a sparse tableau, or of a number beyond any float" {
  apart = List.filled_by(100, number => Linear.unknown(Unknown(number)))
  expect Sketch.of(apart, List.filled(100, none)) is none
  huge = Fraction.parse("1" + "0".repeat(400))
  expect Sketch.of([row(1, [1]).times(huge)], [none]) is none
}
