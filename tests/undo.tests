// A patch's reverse turns the new grid into the old one.

import gridalign { Fraction, Grid, Patch, compare, compare_by }
import json
import ../helpers { Few, LookAlikes, Saved, Sketch, saved_and_loaded, words }

const january = "item aisle stock price / pears 2 40 3.10 / figs 5 12 6.50 / yams 3 25 1.80"

const february =
  "item origin aisle stock cost / figs TR 5 12 6.50 / pears BE 2 44 3.10 / limes MX 4 60 0.40"

fn revision() -> Patch<Text> { compare(words(january), words(february)).patch }

test "the reverse turns the new grid into the old one, whenever it's saved" {
  undo = each(
    revision().reversed(),
    saved_and_loaded(revision()).reversed(),
    saved_and_loaded(revision().reversed()),
  )
  expect undo.apply(words(february)) == words(january)
  expect undo.reversed().apply(words(january)) == words(february)
}

test "a patch that was saved long ago has a reverse, and is still saved that way" {
  text = `{"patch":{"old_height":4,"old_width":4,"rows":[{"copy_old":[0,1]},{"copy_old":[2,3]},`
    + `{"copy_old":[1,2]},{"insert":["limes","MX","4","60","0.40"]}],"columns":[{"copy_old":[0,`
    + `1]},{"insert":["origin","TR","BE","MX"]},{"copy_old":[1,4]}],"edits":[{"row":0,"column":4,`
    + `"old_value":"price","value":"cost"},{"row":2,"column":3,"old_value":"40","value":"44"}],`
    + `"removed_rows":[["yams","3","25","1.80"]],"removed_columns":[]}}`
  expect json.decode<Saved<Text>>(text).patch.reversed().apply(words(february)) == words(january)
  expect json.encode(Saved { patch: revision() }) == text
}

test "the reverse refuses a grid of another size, and names the new grid's" {
  expect revision().reversed().apply(words(january)) fails :wrong_size(4, 5)
}

test "it names the first wrong cell by its place in the given grid" {
  undo = revision().reversed()
  expect undo.apply(words(february.replace("44", "45"))) fails :wrong_cell(2, 3)
  expect undo.apply(words(february.replace("BE 2 44", "FR 2 45"))) fails :wrong_cell(2, 1)
  expect undo.apply(words(february.replace("60", "61"))) fails :wrong_cell(3, 3)
}

test "a later change to a cell that's only kept or moved survives the undo" {
  expect revision().reversed().apply(words(february.replace("12", "13")))
    == words(january.replace("12", "13"))
}

test "an undo on a sheet that has since been sorted writes into the wrong rows, with no error" {
  before = words("name qty price / figs 5 12 / yams 3 25")
  undo = compare(before, words("name qty / figs 5 / yams 3")).patch.reversed()
  expect undo.apply(words("name qty / yams 3 / figs 5"))
    == words("name qty price / yams 3 12 / figs 5 25")
}

test "a row and a column are taken out, and others are put back" {
  (before, after) = (words("a b c / d e f / g h i"), words("a b X / d e Y / P Q Z"))
  changes = compare(before, after)
  expect changes.rows[2..] == [:removed(2), :inserted(2)]
  expect changes.columns[2..] == [:removed(2), :inserted(2)]
  expect changes.patch.reversed().apply(after) == before
}

test "filling a grid that has no rows can be undone, and so can emptying one" {
  (empty, full) = (Grid<Text>.new([]), words("a b / c d"))
  (before, after) = each((empty, full), (full, empty))
  expect compare(before, after).patch.reversed().apply(after) == before
}

test "the reverse brings back capitals and blanks" {
  (before, after) = (words("Name Qty / figs 5 / yams _"), words("qty name / 6 figs / 4 yams"))
  changes = compare_by(
    before,
    after,
    word => word.lower_ascii(),
    (a, b) => a == b,
    has_headings: true,
    is_blank: word => word == "_",
  )
  expect changes.patch.reversed().apply(after) == before
}

test "and the sign of a zero" {
  (before, after) = (Grid<F64>.new([[1.5, 0.0]]), Grid<F64>.new([[1.5, -0.0]]))
  patch = compare_by(before, after, x => x.bits(), (x, y) => x.bits() == y.bits()).patch
  undone = patch.reversed().apply_by(after, (x, y) => x.bits() == y.bits())
  expect undone.rows.flatten().map(x => x.bits()) == before.rows.flatten().map(x => x.bits())
}

test "any comparison can be undone, whatever its options" (
  first: Sketch,
  second: Sketch,
  sixths: Few,
  modulus: Few,
  has_headings: Bool,
  blanks: Few,
) {
  (before, after) = (first.grid(), second.grid())
  changes = compare_by(
    before,
    after,
    cell => cell % (modulus + 1),
    (a, b) => a == b,
    Fraction(sixths, 6),
    has_headings,
    cell => cell < blanks,
  )
  expect changes.patch.reversed().apply(after) == before
}

test "a later change is refused if its cell was edited or inserted, and otherwise survives" (
  sheet: LookAlikes,
) {
  (before, after) = sheet.versions()
  changes = compare(before, after)
  undo = changes.patch.reversed()
  for at, cells in changes.cells {
    row = changes.rows[at].after() else continue
    for across, cell in cells {
      column = changes.columns[across].after() else continue
      given = with_mark(after, row, column)
      if cell is :same(_)
          and changes.rows[at].before() is some(old_row)
          and changes.columns[across].before() is some(old_column) {
        expect undo.apply(given) == with_mark(before, old_row, old_column)
      } else {
        expect undo.apply(given) fails :wrong_cell(r, c) and (r, c) == (row, column)
      }
    }
  }
}

fn with_mark(grid: Grid<Int>, row: Size, column: Size) -> Grid<Int> {
  var rows = grid.rows
  rows[row][column] = -1
  Grid.new(rows)
}
