test "a grid knows its size" {
  grid = Grid<Int>.new([[1, 2, 3], [4, 5, 6]])
  expect grid.height() == 2 and grid.width() == 3
}

test "a grid may have no rows, or rows with no cells" {
  expect Grid<Int>.new([]).width() == 0
  expect Grid<Int>.new([[], []]).height() == 2
}

test "the first row of another length is refused" {
  expect Grid<Int>.new([[1, 2], [3, 4], [5], []]) fails Ragged { row: 2, cells: 1, expected: 2 }
  expect "{Ragged { row: 2, cells: 1, expected: 2 }}" == "row 2 has 1 cell, but row 0 has 2"
}
