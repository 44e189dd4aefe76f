import ../linear { Linear, Unknown }
import ../sample_rows { row, tableau_with }

test "a sketch is made at the third long climb, and made again after any pivot" {
  (first, moved) = (tableau_with(1, [row(0, [1])]), tableau_with(1, [row(0, [1]), row(5, [-1])]))
  var sketching = Sketching.waiting(0)
  for pivots in [3, 2, 0, 9, 1] { sketching.note_climb(first, pivots) }
  expect sketching is :waiting(2)
  sketching.note_climb(first, 3)
  sketching.note_climb(moved, 0)
  expect sketching is :ready(_) and sketching == sketched(first)
  sketching.note_climb(moved, 1)
  expect sketching != sketched(first) and sketching == sketched(moved)
}

test "a tableau that's too sparse to sketch isn't tried again" {
  apart = List.filled_by(100, number => row(1, []).minus(Linear.unknown(Unknown(number))))
  var sketching = Sketching.waiting(2)
  sketching.note_climb(tableau_with(100, apart), 3)
  sketching.note_climb(tableau_with(1, [row(0, [1])]), 3)
  expect sketching is :given_up
}
