// Under `compare_by`, cells with equal keys count as shared, but exact copies are paired first.

import gridalign { Comparison, Fraction, Grid, Line, compare_by }
import random
import ../helpers {
  Few, LookAlikes, Sketch, TallSketch, edits, is_only_reordered, shuffle_columns, shuffle_rows,
  tally, words,
}

fn compare_any_case(before: Str, after: Str) -> Comparison<Text> {
  compare_by(words(before), words(after), word => word.lower_ascii(), (a, b) => a == b)
}

test "a loose key pairs cells that are still shown as edited" {
  changes =
    compare_by(words("ann york"), words("Ann YORK"), word => word.lower_ascii(), (a, b) => a == b)
  expect edits(changes) == ["ann>Ann", "york>YORK"]
}

test "rows that differ only in case are moved when they're swapped, under a loose key too" {
  changes = compare_any_case("Ann york / ann york", "ann york / Ann york")
  expect changes.rows == [:moved(1, 0), :kept(0, 1)] and edits(changes).is_empty()
  expect changes.columns == [:kept(0, 0), :kept(1, 1)]
}

test "and so are columns that differ only in case" {
  changes = compare_any_case("a0 A0", "A0 a0")
  expect changes.columns == [:moved(1, 0), :kept(0, 1)] and edits(changes).is_empty()
}

test "a loose key doesn't make a reordering of lines that were edited" {
  expect edits(compare_any_case("a x / a x / A x", "a x / A x / A x")) == ["a>A"]
}

test "under a loose key, as few lines move as under an exact one" {
  expect tally(compare_any_case("a / A / a / A / a", "A / a / A / a / a").rows).moved == 1
}

test "if moving rows or moving columns would do, it's whichever are fewer" {
  // Swapping the last two columns is the same as swapping two pairs of rows.
  changes = compare_any_case("a a A / a A a / A a A / A A a", "a A a / a a A / A A a / A a A")
  expect changes.rows.all(row => row is :kept(_, _))
  expect tally(changes.columns).moved == 1

  // This is the same sheet on its side.
  turned = compare_any_case("a a A A / a A a A / A a A a", "a a A A / A a A a / a A a A")
  expect turned.columns.all(column => column is :kept(_, _))
  expect tally(turned.rows).moved == 1
}

test "removing or inserting a row that differs from another only in case edits nothing" {
  (long, short) = ("Ann Leeds / ann Leeds / Bob York", "ann Leeds / Bob York")
  (shrunk, grown) = (compare_any_case(long, short), compare_any_case(short, long))
  expect shrunk.rows == [:removed(0), :kept(1, 0), :kept(2, 1)] and edits(shrunk).is_empty()
  expect grown.rows == [:inserted(0), :kept(0, 1), :kept(1, 2)] and edits(grown).is_empty()
}

test "a row pairs with its exact copy, though that's a move and another row was edited" {
  changes = compare_any_case("Ann Leeds / ann Leeds / Bob York", "ann Leeds / Ann Leeds / Bob Hull")
  expect changes.rows == [:moved(1, 0), :kept(0, 1), :kept(2, 2)]
  expect edits(changes) == ["York>Hull"]
}

test "removing a column that differs from another only in case edits nothing" {
  changes = compare_any_case("Ann ann 1 / Bob bob 2", "ann 1 / bob 2")
  expect changes.columns == [:removed(0), :kept(1, 0), :kept(2, 1)]
  expect changes.rows == [:kept(0, 0), :kept(1, 1)] and edits(changes).is_empty()
}

// Expects that if an old line and a new one are the same in the paired lines that cross them, at
// least one of the two is paired with an exact copy.
fn expect_copies_paired(
  lines: [Line],
  crossing: [Line],
  old_lines: [List<Int>],
  new_lines: [List<Int>],
) {
  places = crossing.filter_map(line => (try line.before(), try line.after()))
  was = old_lines.map(cells => places.map(place => cells[place.0]))
  now = new_lines.map(cells => places.map(place => cells[place.1]))
  changed = lines.filter(line => {
    not (line is :kept(before, after) | :moved(before, after) and was[before] == now[after])
  })

  lost = changed.filter_map(line => copy was[try line.before()])
  gained = changed.filter_map(line => copy now[try line.after()])
  expect lost.filter(cells => gained.has(cells)) == []
}

fn columns_of(grid: Grid<Int>) -> List<List<Int>> {
  List.filled_by(grid.width(), column => grid.rows.map(row => row[column]))
}

test "whatever else changed, no line is parted from its exact copy" (sheet: LookAlikes) {
  (first, second) = sheet.versions()
  (before, after) = each((first, second), (second, first))
  changes = compare_by(before, after, cell => cell / 10, (a, b) => a == b)
  expect changes.patch.apply(before) == after
  if tally(changes.rows).paired() == 0 { return }
  expect_copies_paired(changes.rows, changes.columns, before.rows, after.rows)
  expect_copies_paired(changes.columns, changes.rows, columns_of(before), columns_of(after))
}

// In such grids of few values the pairings may never settle, and then the rows have the last word.
test "nor is a row in unrelated grids" (first: Sketch, second: Sketch, sixths: Few) {
  (before, after, modulus) = (first.grid(), second.grid(), each(1, 2, 3))
  changes = compare_by(before, after, cell => cell % modulus, (a, b) => a == b, Fraction(sixths, 6))
  if tally(changes.rows).paired() == 0 { return }
  expect_copies_paired(changes.rows, changes.columns, before.rows, after.rows)
}

test "removing or inserting look-alike rows moves and edits no other" (sheet: LookAlikes) {
  var rng = random.new(sheet.seed)
  long = sheet.versions().0
  short = Grid.new(long.rows.filter(_ => rng.below(3) > 0))
  (before, after) = each((long, short), (short, long))
  changes = compare_by(before, after, cell => cell / 10, (a, b) => a == b)
  expect tally(changes.rows).kept == short.height()
  expect changes.patch.edits.is_empty()
}

test "a row that gives way to an exact copy takes the partner that's left" {
  changes = compare_any_case("Ann Leeds / ann Leeds / Bob York", "ann Leeds / Ann Hull / Bob York")
  expect tally(changes.rows).paired() == 3 and edits(changes) == ["Leeds>Hull"]
}

test "look-alikes that have no exact copy are paired so that the fewest move" {
  changes = compare_any_case("ANN x / Ann x / ann x", "ann x / aNN x / anN x")
  expect changes.rows == [:moved(2, 0), :kept(0, 1), :kept(1, 2)]
}

test "look-alike rows and look-alike columns are both told apart" {
  changes = compare_any_case("Ann ann 1 / Bob bob 2 / CY CY 3 / cy cy 3", "ann 1 / bob 2 / cy 3")
  expect changes.rows == [:kept(0, 0), :kept(1, 1), :removed(2), :kept(3, 2)]
  expect changes.columns == [:removed(0), :kept(1, 0), :kept(2, 1)]
}

// With a modulus of 1, all cells have the same key.
fn expect_only_moves_under_loose_key(before: Grid<Int>, seed: u64, sixths: Few) {
  (modulus, min_shared) = (each(1, 2, 3), Fraction(sixths, 6))
  for after in [before, shuffle_rows(before, seed), shuffle_columns(before, seed)] {
    changes = compare_by(before, after, cell => cell % modulus, (a, b) => a == b, min_shared)
    expect is_only_reordered(changes) and tally(changes.rows).paired() == before.height()
    expect changes.has_changes() == (before != after)
  }
}

test "a loose key shows a reordering as only moves" (sketch: Sketch, seed: u64, sixths: Few) {
  expect_only_moves_under_loose_key(sketch.grid(), seed, sixths)
}

test "it does on a tall grid too" (sketch: TallSketch, seed: u64, sixths: Few) {
  expect_only_moves_under_loose_key(sketch.grid(), seed, sixths)
}
