// Which rows are paired: those that share the chosen fraction of their cells, and the best first.

import gridalign { Fraction, Grid, Line, compare }
import ../helpers { Few, Ledger, Sketch, all_kept, edits, tally, words }

test "a row is paired at exactly the chosen fraction, and not below it" {
  (before, after) = (words("p q r / a b c"), words("p q r / a b X"))
  expect edits(compare(before, after, Fraction(2, 3))) == ["c>X"]
  expect compare(before, after, Fraction(67, 100)).rows == [:kept(0, 0), :removed(1), :inserted(1)]
}

test "the fraction is of the narrower row" {
  (narrow, wide) = (words("a b x"), words("a b c d e"))
  (before, after) = each((narrow, wide), (wide, narrow))
  expect tally(compare(before, after, Fraction(3, 4)).rows).paired() == 0
  expect tally(compare(before, after, Fraction(3, 4)).columns).paired() == 2
  expect tally(compare(before, after, Fraction(2, 3)).rows).paired() == 1
}

const narrow_stock = "figs 5 12 / yams 3 25 / kale 7 31"
const wide_stock = "figs 5 12 a b c d / yams 3 26 e f g h / kale 8 32 i j k l"

test "added columns don't count against a row" {
  changes = compare(words(narrow_stock), words(wide_stock))
  expect changes.columns[..3] == [:kept(0, 0), :kept(1, 1), :kept(2, 2)]
  expect changes.columns[3..] == [:inserted(3), :inserted(4), :inserted(5), :inserted(6)]
  expect changes.rows == [:kept(0, 0), :kept(1, 1), :removed(2), :inserted(2)]
  expect edits(changes) == ["25>26"]
}

test "nor do removed columns" {
  changes = compare(words(wide_stock), words(narrow_stock))
  expect changes.columns[..3] == [:kept(0, 0), :kept(1, 1), :kept(2, 2)]
  expect changes.columns[3..] == [:removed(3), :removed(4), :removed(5), :removed(6)]
  expect changes.rows == [:kept(0, 0), :kept(1, 1), :removed(2), :inserted(2)]
  expect edits(changes) == ["26>25"]
}

test "at a fraction of 1, a row has to keep all of the narrower row's cells" {
  changes = compare(words(narrow_stock), words(wide_stock), Fraction(1, 1))
  expect changes.rows == [:kept(0, 0), :removed(1), :removed(2), :inserted(1), :inserted(2)]
  expect edits(changes).is_empty()
}

test "rows with nothing in common aren't paired even at a fraction of 0" {
  expect tally(compare(words("p q / a b"), words("p q / x y"), Fraction(0, 1)).rows).paired() == 1
}

test "however many columns come or go, a row is paired just if enough of its own cells stay" (
  extra_width: Few,
  added_at: List<Few>,
  changed: Few,
  sixths: Few,
) {
  // No value occurs twice, and only the last row is edited.
  width = extra_width + 1
  rows = List.filled_by(3, row => List.filled_by(width, column => "{row}, {column}"))
  var revised = rows
  shared = max(width - changed, 0)
  for column in shared..width { revised[2][column] = "changed {column}" }
  for row, edit cells in revised {
    for added, at in added_at { cells.insert(min(at, cells.size), "added {row}, {added}") }
  }

  (narrow, wide) = (Grid.new(rows), Grid.new(revised))
  (before, after) = each((narrow, wide), (wide, narrow))
  lines = compare(before, after, Fraction(sixths, 6)).rows
  expect lines[..2] == [:kept(0, 0), :kept(1, 1)]
  expect lines.has(:kept(2, 2)) == (shared > 0 and shared * 6 >= sixths * width)
}

test "rows stay paired when most of the cells beside their names have changed" {
  changes = compare(
    words("a x y z / b x y z / c x y z / d x y z / e x y z / f x y z / g x y z"),
    words("a x y z / b x - - / c x - - / d - y - / e - y - / f - - z / g - - z"),
  )
  expect changes.rows == List.filled_by(7, at => Line.kept(at, at))
  expect edits(changes).size == 12
}

// Judges the rows by the columns that the comparison itself shows as paired.
fn expect_no_rows_left_apart<T: Key + Copy + Owned>(before: Grid<T>, after: Grid<T>, sixths: Few) {
  changes = compare(before, after, Fraction(sixths, 6))
  for old_row in changes.rows {
    for new_row in changes.rows {
      (:removed(was), :inserted(now)) = (old_row, new_row) else continue
      shared = changes.columns.count(column => {
        column is :kept(old_column, new_column) | :moved(old_column, new_column)
          and before.rows[was][old_column] == after.rows[now][new_column]
      })

      expect shared == 0 or shared * 6 < sixths * min(before.width(), after.width())
    }
  }
}

test "a removed row and an inserted one never share enough to pair" (
  first: Sketch,
  second: Sketch,
  sixths: Few,
) {
  expect_no_rows_left_apart(first.grid(), second.grid(), sixths)
}

test "nor do they in a sheet where many cells changed" (ledger: Ledger) {
  (before, after) = ledger.versions()
  expect_no_rows_left_apart(before, after, each(2, 3, 4))
}

test "a name counts for more than a common value, when they tie" {
  changes =
    compare(words("ann y n / bo y y / cy y y"), words("dee y n / ann n n / bo y y / cy y y"))
  expect changes.rows == [:inserted(0), :kept(0, 1), :kept(1, 2), :kept(2, 3)]
}

test "but a stranger who shares more cells comes before a namesake" {
  changes =
    compare(words("Ann a b c d / Bob p q r s"), words("Ann a b x y / Cy a b c d / Bob p q r s"))
  expect changes.columns == all_kept(5)
  expect changes.rows == [:inserted(0), :kept(0, 1), :kept(1, 2)] and edits(changes) == ["Ann>Cy"]
}

test "rows with no cells are paired in order, and never with rows that have some" {
  (three, two) = (Grid<Text>.new([[], [], []]), Grid<Text>.new([[], []]))
  expect compare(three, two).rows == [:kept(0, 0), :kept(1, 1), :removed(2)]

  filled = compare(two, words("a / b"))
  expect filled.rows == [:removed(0), :removed(1), :inserted(0), :inserted(1)]
  expect filled.columns == [:inserted(0)]
}
