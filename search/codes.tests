import ../helpers { words }

test "equal cells get the same code in both grids" {
  rows = coded_rows(words("a b / b c"), words("c d"), word => copy word, _ => false)
  expect rows == Axis { before: [[0, 1], [1, 2]], after: [[2, 3]], code_count: 4, first_blank: 4 }
  expect rows.transposed().after == [[2], [3]]
  expect rows.landmarks() == [false, false, true, false]
}
