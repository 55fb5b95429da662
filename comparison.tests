import ./helpers { Aligned, pairing_of, words }

test "each kind of cell is marked" {
  alignment = Alignment {
    rows: pairing_of(3, 3, [(0, 0), (1, 1)]),
    columns: pairing_of(2, 2, [(0, 0)]),
  }

  changes =
    describe(words("a b / c d / e f"), words("a x / C y / p q"), alignment, (a, b) => a == b)
  expect changes.rows == [:kept(0, 0), :kept(1, 1), :removed(2), :inserted(2)]
  expect changes.columns == [:kept(0, 0), :removed(1), :inserted(1)]
  expect changes.cells == [
    [:same("a"), :removed("b"), :inserted("x")],
    [:edited("c", "C"), :removed("d"), :inserted("y")],
    [:removed("e"), :removed("f"), :absent],
    [:inserted("p"), :absent, :inserted("q")],
  ]
}

test "the patch edits just the cells that are marked as edited" (aligned: Aligned) {
  changes =
    describe(aligned.before.grid(), aligned.after.grid(), aligned.alignment(), (a, b) => a == b)
  var marked = List<(Size?, Size?, Int)>()
  for row, cells in changes.cells {
    for column, cell in cells {
      if cell is :edited(_, value) {
        marked.push((changes.rows[row].after(), changes.columns[column].after(), value))
      }
    }
  }

  expect marked
    == changes.patch.edits.map(change => (some(change.row), some(change.column), change.value))
}

test "grids that differ always have changes" (aligned: Aligned) {
  (before, after) = (aligned.before.grid(), aligned.after.grid())
  expect describe(before, after, aligned.alignment(), (a, b) => a == b).has_changes()
    or before == after
}
