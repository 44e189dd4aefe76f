import ./sample_rows { row }

fn two_rows() -> Rows {
  var rows = Rows.new(3)
  rows.push(row(1, [2, 0, 4]))
  rows.push(row(5, [0, 1, 1]))
  rows
}

expect two_rows().combined(row(10, [1, -4])) == row(-9, [2, -4, 0])

test "a shift rewrites the rows that mention its column, and the index follows" {
  var rows = two_rows()
  rows.shift(Unknown(0), row(3, [0, 1, -2]))
  expect rows.values == [row(7, [2, 2, 0]), row(5, [0, 1, 1])]
  expect rows.mentioning(Unknown(1)).keys().sorted() == [0, 1]
  expect rows.mentioning(Unknown(2)).keys() == [1]
}

test "a shift can take its own column out" {
  var rows = two_rows()
  rows.shift(Unknown(2), row(1, [0, 0, -1]))
  expect rows.values == [row(5, [2]), row(6, [0, 1])]
  expect rows.mentioning(Unknown(2)).is_empty()
}
