// The spec's own example and promises. tests/ has a file for each other topic.

import ./helpers { Few, Sketch, edits, words }

test "an added column, a renamed one, sorted rows and three fixed numbers" {
  before = words("item qty price / pear 4 30 / fig 7 25 / apple 9 12 / plum 2 18 / yam 5 40")
  after = words(
    "item from qty cost / apple nz 9 13 / fig tr 7 25 / pear be 6 30 / plum fr 2 18 / yam gh 5 44"
  )
  changes = compare(before, after)
  expect changes.columns == [:kept(0, 0), :inserted(1), :kept(1, 2), :kept(2, 3)]
  expect changes.rows
    == [:kept(0, 0), :moved(3, 1), :moved(2, 2), :kept(1, 3), :kept(4, 4), :kept(5, 5)]
  expect edits(changes) == ["price>cost", "12>13", "4>6", "40>44"]
  expect changes.patch.apply(before) == after
}

test "one edited cell is a change" {
  changes = compare(words("a b / c d"), words("a b / c x"), Fraction(1, 2))
  expect edits(changes) == ["d>x"] and changes.has_changes()
}

test "any two grids are patched exactly, and no paired rows share too little" (
  first: Sketch,
  second: Sketch,
  sixths: Few,
) {
  (before, after) = (first.grid(), second.grid())
  changes = compare(before, after, Fraction(sixths, 6))
  expect changes.patch.apply(before) == after
  for at, row in changes.rows {
    if row is :inserted(_) | :removed(_) { continue }
    same = changes.cells[at].count(cell => cell is :same(_))
    expect same * 6 >= sixths * min(before.width(), after.width())
  }
}

test "a grid compared with itself has no changes" (sketch: Sketch, sixths: Few) {
  expect not compare(sketch.grid(), sketch.grid(), Fraction(sixths, 6)).has_changes()
}
