// A comparison's patch is exact, can be saved, and checks the cells that it edits or removes.
// patch.tests has the patches that no comparison makes.

import gridalign { Comparison, Grid, compare, compare_by }
import random
import ../helpers { Few, LookAlikes, Sketch, saved_and_loaded, shuffle_rows, words }

test "floats are patched bit for bit" {
  nan = 0.0 / 0.0
  (before, after) = (
    Grid<F64>.new([[1.5, nan, 0.0], [2.0, 3.0, 4.0]]),
    Grid<F64>.new([[1.5, nan, -0.0], [2.0, 3.0, 4.0]]),
  )
  patch = compare_by(before, after, x => x.bits(), (x, y) => x.bits() == y.bits()).patch
  expect patch.edits.size == 1
  expect patch.apply_by(before, (x, y) => x.bits() == y.bits()).rows.flatten().map(x => x.bits())
    == after.rows.flatten().map(x => x.bits())
}

test "an `is_same` that refuses even a copy still gives an exact patch" (first: Sketch, seed: u64) {
  (before, after) = (first.grid(), shuffle_rows(first.grid(), seed))
  changes = compare_by(before, after, cell => cell % 2, (a, b) => a == b and a > 1)
  expect changes.patch.apply(before) == after
  expect changes.patch.apply_by(before, (a, b) => a == b and a > 1) == after
}

test "a patch can be sent as JSON" {
  before = Grid<Int>.new([[1, 2, 3], [4, 5, 6]])
  after = Grid<Int>.new([[4, 5, 6, 0], [7, 8, 9, 0], [1, 22, 3, 0]])
  expect saved_and_loaded(compare(before, after).patch).apply(before) == after
}

test "a patch checks just the cells that it edits or removes, and still does after JSON" {
  (before, after) = (words("figs 5 12 / yams 3 25 / kale 7 31"), words("figs 5 14 / yams 3 25"))
  made = compare(before, after).patch
  patch = each(made, saved_and_loaded(made))
  expect patch.apply(words("kale 7 31 / yams 3 25 / figs 5 12")) fails :wrong_cell(0, 2)
  expect patch.apply(words("figs 5 12 / yams 3 25 / kale 9 31")) fails :wrong_cell(2, 1)
  expect patch.apply(words("figs 5 12 / yams 3 99 / kale 7 31")) == words("figs 5 14 / yams 3 99")
  expect patch.apply(after) fails :wrong_size(3, 3)
}

test "the first wrong cell is named by its place in the given grid" {
  patch = compare(words("figs 5 12 / yams 3 25"), words("yams 25 / figs 14")).patch
  expect patch.edits.size == 1 and patch.removed_columns == [["5", "3"]]
  expect patch.apply(words("figs 5 12 / yams 4 25")) fails :wrong_cell(1, 1)
  expect patch.apply(words("figs 5 13 / yams 4 25")) fails :wrong_cell(0, 2)
}

fn is_same_float(x: F64, y: F64, by_bits: Bool) -> Bool {
  if by_bits { x.bits() == y.bits() } else { x == y }
}

test "a patch that overwrites a NaN applies to its own grid, and not to the new one" {
  by_bits = each(true, false)
  before = Grid<F64>.new([[1.0, 2.0, 0.0 / 0.0], [4.0, 5.0, 6.0]])
  after = Grid<F64>.new([[1.0, 2.0, 3.0], [4.0, 5.0, 6.0]])
  made = compare_by(before, after, x => x.bits(), (x, y) => is_same_float(x, y, by_bits)).patch
  patch = each(made, saved_and_loaded(made))
  expect patch.apply_by(before, (x, y) => is_same_float(x, y, by_bits)) == after
  expect patch.apply_by(after, (x, y) => is_same_float(x, y, by_bits)) fails :wrong_cell(0, 2)
}

test "old cells that are none survive JSON" {
  before = Grid<Int?>.new([[1, 2, none], [4, 5, 6], [none, 8, 9]])
  after = Grid<Int?>.new([[1, 2, 3], [4, 5, 6]])
  expect saved_and_loaded(compare(before, after).patch).apply(before) == after
}

test "a patch refuses a copy of its grid whose rows were reversed" {
  patch = compare(words("figs 5 12 / yams 3 25 / kale 7 31"), words("figs 5 14 / yams 3 25")).patch
  expect patch.apply(words("kale 7 31 / yams 3 25 / figs 5 12")) fails :wrong_cell(0, 2)
}

// Returns the cells that are shown as edited or removed, and that have another value in this grid.
fn cells_at_risk(changes: Comparison<Int>, given: Grid<Int>) -> List<(Size, Size)> {
  var places = List<(Size, Size)>()
  for at, cells in changes.cells {
    row = changes.rows[at].before() else continue
    for across, cell in cells {
      column = changes.columns[across].before() else continue
      if cell is :edited(was, _) | :removed(was) and given.rows[row][column] != was {
        places.push((row, column))
      }
    }
  }

  places
}

test "a patch is refused just if it would overwrite or remove another value than its own" (
  sheet: LookAlikes,
  changed: Few,
  seed: u64,
) {
  (before, after) = sheet.versions()
  var rng = random.new(seed), rows = before.rows
  for _ in 0..changed {
    rows[rng.below(before.height())][rng.below(before.width())] += 1
  }

  given = Grid.new(rows)

  changes = compare(before, after)
  match cells_at_risk(changes, given).min() {
    some(first) =>
      expect changes.patch.apply(given) fails :wrong_cell(row, column) and (row, column) == first
    none => expect changes.patch.apply(given).height() == after.height()
  }
}
