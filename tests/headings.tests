// With `has_headings`, the first rows are paired, and a heading that occurs once pairs its columns.

import gridalign { Fraction, Grid, Line, compare, compare_by }
import ../helpers {
  Few, Sketch, all_kept, compare_words, edits, shuffle_columns, shuffle_rows, tally, words,
}

const old_prices = "item qty price / figs 5 12 / yams 3 25"
const new_prices = "ITEM QTY price / figs 5 13 / yams 3 26"

test "the heading rows are paired however little they share" {
  changes = compare_words(old_prices, new_prices, has_headings: true)
  expect changes.rows == all_kept(3) and changes.columns == all_kept(3)
  expect edits(changes) == ["item>ITEM", "qty>QTY", "12>13", "25>26"]
}

test "if no data rows pair, renamed columns go by their values" {
  changes = compare_words(old_prices, new_prices, Fraction(1, 1), has_headings: true)
  expect changes.rows == [:kept(0, 0), :removed(1), :removed(2), :inserted(1), :inserted(2)]
  expect changes.columns == all_kept(3) and edits(changes) == ["item>ITEM", "qty>QTY"]
}

test "and still do under a loose key, though the headings alone look swapped" {
  (before, after) = (words("k n N / a 1 2"), words("k N n / b 1 2"))
  changes = compare_by(
    before,
    after,
    word => word.lower_ascii(),
    (a, b) => a == b,
    Fraction(1, 1),
    has_headings: true,
  )
  expect changes.columns == all_kept(3) and edits(changes) == ["n>N", "N>n"]
}

test "a heading row never pairs with a data row" {
  expect compare_words("a b / 1 2", "1 2 / a b", has_headings: true).rows
    == [:kept(0, 0), :removed(1), :inserted(1)]
}

test "if a grid has no rows, the other's heading row comes or goes with the rest" {
  (full, empty) = (words("a b / 1 2"), Grid<Text>.new([]))
  expect compare(full, empty, has_headings: true).rows == [:removed(0), :removed(1)]
  expect compare(empty, full, has_headings: true).rows == [:inserted(0), :inserted(1)]
}

test "a data row that repeats the headings can be moved, but they can't" {
  changes = compare_words("a b / 1 2 / 3 4 / a b", "a b / a b / 1 2 / 3 4", has_headings: true)
  expect changes.rows == [:kept(0, 0), :moved(3, 1), :kept(1, 2), :kept(2, 3)]
}

test "under a loose key, a data row pairs with its exact copy and a heading row doesn't" {
  (before, after) = (words("a b / A b / x y / X y"), words("A b / a b / X y"))
  changes =
    compare_by(before, after, word => word.lower_ascii(), (a, b) => a == b, has_headings: true)
  expect changes.rows == [:kept(0, 0), :kept(1, 1), :removed(2), :kept(3, 2)]
}

test "in any two grids the heading rows are kept, and the patch is exact" (
  first: Sketch,
  second: Sketch,
  sixths: Few,
  seed: u64,
) {
  before = first.grid()
  (after, modulus) = (each(second.grid(), shuffle_rows(before, seed)), each(1, 2, 7))
  changes = compare_by(
    before,
    after,
    cell => cell % modulus,
    (a, b) => a == b,
    Fraction(sixths, 6),
    has_headings: true,
  )
  expect changes.rows.has(:kept(0, 0)) == (before.height() > 0 and after.height() > 0)
  expect changes.patch.apply(before) == after and changes.has_changes() == (before != after)
}

test "reordering only the data rows, or only the columns, shows nothing but moves" (
  sketch: Sketch,
  sixths: Few,
  seed: u64,
) {
  before = sketch.grid()
  if before.height() == 0 { return }
  sorted = Grid.new(before.rows[..1] + shuffle_rows(Grid.new(before.rows[1..]), seed).rows)
  (after, modulus) = (each(sorted, shuffle_columns(before, seed)), each(1, 2, 7))
  changes = compare_by(
    before,
    after,
    cell => cell % modulus,
    (a, b) => a == b,
    Fraction(sixths, 6),
    has_headings: true,
  )
  expect changes.rows[0] == :kept(0, 0) and tally(changes.rows).paired() == before.height()
  expect changes.cells.flatten().all(cell => cell is :same(_))
}

test "a heading that occurs once pairs its columns, whatever their data" {
  before = "name town in out / Ann Leeds 1 2 / Bob York 3 4"
  after = "name town in out / Ann Leeds 2 1 / Bob York 4 3"
  changes = compare_words(before, after, has_headings: true)
  expect changes.rows == all_kept(3) and changes.columns == all_kept(4)
  expect edits(changes) == ["1>2", "2>1", "3>4", "4>3"]

  plain = compare(words(before), words(after))
  expect plain.columns == [:kept(0, 0), :kept(1, 1), :moved(3, 2), :kept(2, 3)]
  expect edits(plain) == ["out>in", "in>out"]
}

test "even if no data rows pair" {
  changes = compare_words("a b / 1 2 / 3 4", "a b / 2 1 / 4 3", has_headings: true)
  expect changes.columns == all_kept(2) and tally(changes.rows).paired() == 1
}

test "columns with a repeated heading go by their data" {
  changes = compare_words("id n n / p 1 2 / q 3 4", "id n n / p 2 1 / q 4 3", has_headings: true)
  expect changes.columns == [:kept(0, 0), :moved(2, 1), :kept(1, 2)]
  expect changes.rows == all_kept(3) and edits(changes).is_empty()
}

test "so does the one that's left of two with the same heading" {
  changes = compare_words("id n n / p 1 2 / q 3 4", "id n / p 2 / q 4", has_headings: true)
  expect changes.columns == [:kept(0, 0), :removed(1), :kept(2, 1)]
  expect changes.rows == all_kept(3) and edits(changes).is_empty()
}

test "a renamed column has to agree in half of the rows, and the heading row is one of them" {
  before = "name town paid / Ann Leeds y / Bob York n / Cy Hull y / Di Bath n"
  after = "name town late / Ann Leeds y / Bob York n / Cy Hull y / Di Bath y"
  renamed = compare_words(before, after, has_headings: true)
  expect renamed.rows == all_kept(5) and renamed.columns == all_kept(3)
  expect edits(renamed) == ["paid>late", "n>y"] and renamed.cells[4][2] == :edited("n", "y")

  replaced = compare_words(before, after.replace("Hull y", "Hull n"), has_headings: true)
  expect replaced.columns == [:kept(0, 0), :kept(1, 1), :removed(2), :inserted(2)]
  expect replaced.rows == all_kept(5) and edits(replaced).is_empty()
}

test "renumbering a narrow sheet edits one person into another, unless the numbers are left out" {
  numbered = compare_words(
    "no name paid / 1 Ann yes / 2 Bob yes / 3 Cy yes",
    "no name paid / 1 Bob yes / 2 Cy yes",
    has_headings: true,
  )
  expect numbered.rows == all_kept(3) + [Line.removed(3)]
  expect edits(numbered) == ["Ann>Bob", "Bob>Cy"]

  plain = compare_words(
    "name paid / Ann yes / Bob yes / Cy yes",
    "name paid / Bob yes / Cy yes",
    has_headings: true,
  )
  expect plain.rows == [:kept(0, 0), :removed(1), :kept(2, 1), :kept(3, 2)]
  expect edits(plain).is_empty()
}

test "of several equal columns, the one that went is known by the named ones around it" {
  changes = compare_words("a n b n c / 1 0 2 0 3", "b n c / 2 0 4", has_headings: true)
  expect changes.columns == [:removed(0), :removed(1), :kept(2, 0), :kept(3, 1), :kept(4, 2)]
}

test "under a loose key, headings are matched by key" {
  (before, after) = (words("Name Qty / figs 5 / yams 3"), words("qty name / 6 figs / 4 yams"))
  changes =
    compare_by(before, after, word => word.lower_ascii(), (a, b) => a == b, has_headings: true)
  expect changes.rows == all_kept(3) and changes.columns == [:moved(1, 0), :kept(0, 1)]
  expect edits(changes) == ["Qty>qty", "Name>name", "5>6", "3>4"]
}

test "and counted by key" {
  (before, after) = (words("id n N / p 1 2 / q 3 4"), words("id n N / p 2 1 / q 4 3"))
  changes =
    compare_by(before, after, word => word.lower_ascii(), (a, b) => a == b, has_headings: true)
  expect edits(changes) == ["N>n", "n>N"]
}

test "in any two grids, the columns of a heading that occurs once in each are paired" (
  first: Sketch,
  second: Sketch,
  sixths: Few,
  seed: u64,
) {
  before = first.grid()
  (after, modulus) = (each(second.grid(), shuffle_rows(before, seed)), each(3, 7))
  changes = compare_by(
    before,
    after,
    cell => cell % modulus,
    (a, b) => a == b,
    Fraction(sixths, 6),
    has_headings: true,
  )
  was = (before.rows.first() else return).map(cell => cell % modulus)
  now = (after.rows.first() else return).map(cell => cell % modulus)
  for key in 0..modulus {
    if was.count(other => other == key) == 1 and now.count(other => other == key) == 1 {
      expect changes.columns.any(
        column => column.before() == was.find(key) and column.after() == now.find(key)
      )
    }
  }
}
