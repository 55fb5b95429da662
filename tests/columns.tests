// Which columns are paired, when no option says that there are headings or blanks.

import gridalign { Fraction, Grid, compare }
import ../helpers { Few, Sketch, Survey, edits, tally, words }

test "a column that keeps only its heading is edited" {
  changes = compare(
    words("id n cost / a 1 10 / b 2 20 / c 3 30"),
    words("id n cost / a 1 11 / b 2 21 / c 3 31"),
  )
  expect edits(changes) == ["10>11", "20>21", "30>31"]
}

test "a column that shares one common value by chance is replaced" {
  changes =
    compare(words("id n off / a 1 0 / b 2 0 / c 3 5"), words("id n tax / a 1 0 / b 2 7 / c 3 8"))
  expect changes.columns == [:kept(0, 0), :kept(1, 1), :removed(2), :inserted(2)]
}

test "a value that either grid repeats doesn't hold a column together" {
  (once, twice) = (words("a p 0 / b q 1 / c r 2"), words("a p 0 / b q 0 / c r 3"))
  (before, after) = each((once, twice), (twice, once))
  expect tally(compare(before, after).columns).paired() == 2
}

test "columns are paired if they agree in half of the paired rows, and not in fewer" {
  (before, after) = ("a p 0 / b q 0 / c r 1 / d s 1", "a p 0 / b q 0 / c r 2 / d s 2")
  expect tally(compare(words(before), words(after)).columns).paired() == 3
  expect tally(compare(words("{before} / e t 1"), words("{after} / e t 2")).columns).paired() == 2
}

test "if no rows pair, columns are paired by their values and not by their places" {
  swapped = compare(words("a 1 / b 2 / c 3"), words("2 a / 3 b / 1 c"), Fraction(1, 1))
  expect swapped.columns == [:moved(1, 0), :kept(0, 1)] and tally(swapped.rows).paired() == 0
  expect tally(compare(words("a b"), words("x y")).columns).paired() == 0
}

test "paired columns always have a value in common" (first: Sketch, second: Sketch, sixths: Few) {
  (before, after) = (first.grid(), second.grid())
  for column in compare(before, after, Fraction(sixths, 6)).columns {
    if column is :kept(was, now) | :moved(was, now) {
      expect before.rows.any(row => after.rows.any(other => row[was] == other[now]))
    }
  }
}

test "the rows tell apart columns that hold the same values" {
  changes = compare(words("a p y n / b q n y / c r y y"), words("c r y y / a p n y / b q y n"))
  expect changes.columns.map(column => column.before()) == [some(0), some(1), some(3), some(2)]
  expect edits(changes).is_empty()
}

// Returns the headings that both grids have, but whose columns weren't paired with each other.
fn lost_headings(before: Grid<Text>, after: Grid<Text>) -> List<Text> {
  columns = compare(before, after).columns
  before.rows[0].filter(heading => {
    (was, now) = (before.rows[0].find(heading), after.rows[0].find(heading))
    now is not none and not columns.any(column => column.before() == was and column.after() == now)
  })
}

test "a tall survey with a renamed column keeps its other columns under their headings" {
  (before, after) = Survey { height: 250, questions: 6, is_sorted: true, seed: 3 }.versions()
  expect lost_headings(before, after) == []
}

test "so does any survey" (survey: Survey) {
  (before, after) = survey.versions()
  expect lost_headings(before, after) == [] and lost_headings(after, before) == []
}

test "a column of ids isn't taken for a new one that numbers the rows" {
  // The ids 3 and 6 are gone, so those two values now occur once in each grid, as headings do.
  before = words("id q r / 1 n n / 2 y n / 3 y n / 4 n y / 5 n y / 6 n n / 7 n y / 8 y y")
  after = words(
    "no id q r / 1 1 n n / 2 4 n y / 3 5 n y / 4 7 n y / 5 9 n n / 6 10 n n / 7 2 y n / 8 8 y y"
  )
  expect lost_headings(before, after) == []
}
