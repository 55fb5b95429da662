import random
import ./helpers {
  Few, Ledger, Sketch, Survey, TallSketch, all_kept, edits, is_only_reordered, shuffle_columns,
  shuffle_rows, tally, words,
}

test "an added column, a renamed one, sorted rows and three fixed numbers" {
  before = words("item qty price / pear 4 30 / fig 7 25 / apple 9 12 / plum 2 18 / yam 5 40")
  after = words(
    "item from qty cost / apple nz 9 13 / fig tr 7 25 / pear be 6 30 / plum fr 2 18 / yam gh 5 44"
  )
  changes = compare(before, after)
  expect changes.columns == [:kept(0, 0), :inserted(1), :kept(1, 2), :kept(2, 3)]
  expect changes.rows
    == [:kept(0, 0), :moved(3, 1), :moved(2, 2), :kept(1, 3), :kept(4, 4), :kept(5, 5)]
  expect edits(changes) == ["price>cost", "12>13", "4>6", "40>44"]
  expect changes.patch.apply(before) == after
}

test "a row is paired at exactly the chosen fraction, and not below it" {
  (before, after) = (words("p q r / a b c"), words("p q r / a b X"))
  expect edits(compare(before, after, Fraction(2, 3))) == ["c>X"]
  expect compare(before, after, Fraction(67, 100)).rows == [:kept(0, 0), :removed(1), :inserted(1)]
}

test "the fraction is of the narrower row" {
  (narrow, wide) = (words("a b x"), words("a b c d e"))
  (before, after) = each((narrow, wide), (wide, narrow))
  expect tally(compare(before, after, Fraction(3, 4)).rows).paired() == 0
  expect tally(compare(before, after, Fraction(3, 4)).columns).paired() == 2
  expect tally(compare(before, after, Fraction(2, 3)).rows).paired() == 1
}

const narrow_stock = "figs 5 12 / yams 3 25 / kale 7 31"
const wide_stock = "figs 5 12 a b c d / yams 3 26 e f g h / kale 8 32 i j k l"

test "added columns don't count against a row" {
  changes = compare(words(narrow_stock), words(wide_stock))
  expect changes.columns[..3] == [:kept(0, 0), :kept(1, 1), :kept(2, 2)]
  expect changes.columns[3..] == [:inserted(3), :inserted(4), :inserted(5), :inserted(6)]
  expect changes.rows == [:kept(0, 0), :kept(1, 1), :removed(2), :inserted(2)]
  expect edits(changes) == ["25>26"]
}

test "nor do removed columns" {
  changes = compare(words(wide_stock), words(narrow_stock))
  expect changes.columns[..3] == [:kept(0, 0), :kept(1, 1), :kept(2, 2)]
  expect changes.columns[3..] == [:removed(3), :removed(4), :removed(5), :removed(6)]
  expect changes.rows == [:kept(0, 0), :kept(1, 1), :removed(2), :inserted(2)]
  expect edits(changes) == ["26>25"]
}

test "at a fraction of 1, a row has to keep all of the narrower row's cells" {
  changes = compare(words(narrow_stock), words(wide_stock), Fraction(1, 1))
  expect changes.rows == [:kept(0, 0), :removed(1), :removed(2), :inserted(1), :inserted(2)]
  expect edits(changes).is_empty()
}

test "rows with nothing in common aren't paired even at a fraction of 0" {
  expect tally(compare(words("p q / a b"), words("p q / x y"), Fraction(0, 1)).rows).paired() == 1
}

test "a column that keeps only its heading is edited" {
  changes = compare(
    words("id n cost / a 1 10 / b 2 20 / c 3 30"),
    words("id n cost / a 1 11 / b 2 21 / c 3 31"),
  )
  expect edits(changes) == ["10>11", "20>21", "30>31"]
}

test "a column that shares one common value by chance is replaced" {
  changes =
    compare(words("id n off / a 1 0 / b 2 0 / c 3 5"), words("id n tax / a 1 0 / b 2 7 / c 3 8"))
  expect changes.columns == [:kept(0, 0), :kept(1, 1), :removed(2), :inserted(2)]
}

test "a value that either grid repeats doesn't hold a column together" {
  (once, twice) = (words("a p 0 / b q 1 / c r 2"), words("a p 0 / b q 0 / c r 3"))
  (before, after) = each((once, twice), (twice, once))
  expect tally(compare(before, after).columns).paired() == 2
}

test "columns are paired if they agree in half of the paired rows, and not in fewer" {
  (before, after) = ("a p 0 / b q 0 / c r 1 / d s 1", "a p 0 / b q 0 / c r 2 / d s 2")
  expect tally(compare(words(before), words(after)).columns).paired() == 3
  expect tally(compare(words("{before} / e t 1"), words("{after} / e t 2")).columns).paired() == 2
}

test "of alignments that leave as much unchanged, the one with the fewest moves wins" {
  // Swapping the last two columns is the same as swapping two pairs of rows.
  changes = compare(words("a a b / a b a / b a b / b b a"), words("a b a / a a b / b b a / b a b"))
  expect changes.rows.all(row => row is :kept(_, _))
  expect tally(changes.columns).moved == 1
}

test "one edited cell is a change" {
  changes = compare(words("a b / c d"), words("a b / c x"), Fraction(1, 2))
  expect edits(changes) == ["d>x"] and changes.has_changes()
}

test "if no rows pair, columns are paired by their values and not by their places" {
  swapped = compare(words("a 1 / b 2 / c 3"), words("2 a / 3 b / 1 c"), Fraction(1, 1))
  expect swapped.columns == [:moved(1, 0), :kept(0, 1)] and tally(swapped.rows).paired() == 0
  expect tally(compare(words("a b"), words("x y")).columns).paired() == 0
}

test "rows stay paired when most of the cells beside their names have changed" {
  changes = compare(
    words("a x y z / b x y z / c x y z / d x y z / e x y z / f x y z / g x y z"),
    words("a x y z / b x - - / c x - - / d - y - / e - y - / f - - z / g - - z"),
  )
  expect changes.rows == List.filled_by(7, at => Line.kept(at, at))
  expect edits(changes).size == 12
}

// Judges the rows by the columns that the comparison itself shows as paired.
fn expect_no_rows_left_apart<T: Key + Copy + Owned>(before: Grid<T>, after: Grid<T>, sixths: Few) {
  changes = compare(before, after, Fraction(sixths, 6))
  for old_row in changes.rows {
    for new_row in changes.rows {
      (:removed(was), :inserted(now)) = (old_row, new_row) else continue
      shared = changes.columns.count(column => {
        column is :kept(old_column, new_column) | :moved(old_column, new_column)
          and before.rows[was][old_column] == after.rows[now][new_column]
      })

      expect shared == 0 or shared * 6 < sixths * min(before.width(), after.width())
    }
  }
}

test "a removed row and an inserted one never share enough to pair" (
  first: Sketch,
  second: Sketch,
  sixths: Few,
) {
  expect_no_rows_left_apart(first.grid(), second.grid(), sixths)
}

test "nor do they in a sheet where many cells changed" (ledger: Ledger) {
  (before, after) = ledger.versions()
  expect_no_rows_left_apart(before, after, each(2, 3, 4))
}

test "however many columns come or go, a row is paired just if enough of its own cells stay" (
  extra_width: Few,
  added_at: List<Few>,
  changed: Few,
  sixths: Few,
) {
  // No value occurs twice, and only the last row is edited.
  width = extra_width + 1
  rows = List.filled_by(3, row => List.filled_by(width, column => "{row}, {column}"))
  var revised = rows
  shared = max(width - changed, 0)
  for column in shared..width { revised[2][column] = "changed {column}" }
  for row, edit cells in revised {
    for added, at in added_at { cells.insert(min(at, cells.size), "added {row}, {added}") }
  }

  (narrow, wide) = (Grid.new(rows), Grid.new(revised))
  (before, after) = each((narrow, wide), (wide, narrow))
  lines = compare(before, after, Fraction(sixths, 6)).rows
  expect lines[..2] == [:kept(0, 0), :kept(1, 1)]
  expect lines.has(:kept(2, 2)) == (shared > 0 and shared * 6 >= sixths * width)
}

test "paired columns always have a value in common" (first: Sketch, second: Sketch, sixths: Few) {
  (before, after) = (first.grid(), second.grid())
  for column in compare(before, after, Fraction(sixths, 6)).columns {
    if column is :kept(was, now) | :moved(was, now) {
      expect before.rows.any(row => after.rows.any(other => row[was] == other[now]))
    }
  }
}

test "the rows tell apart columns that hold the same values" {
  changes = compare(words("a p y n / b q n y / c r y y"), words("c r y y / a p n y / b q y n"))
  expect changes.columns.map(column => column.before()) == [some(0), some(1), some(3), some(2)]
  expect edits(changes).is_empty()
}

test "a name counts for more than a common value, when they tie" {
  changes =
    compare(words("ann y n / bo y y / cy y y"), words("dee y n / ann n n / bo y y / cy y y"))
  expect changes.rows == [:inserted(0), :kept(0, 1), :kept(1, 2), :kept(2, 3)]
}

test "but a stranger who shares more cells comes before a namesake" {
  changes =
    compare(words("Ann a b c d / Bob p q r s"), words("Ann a b x y / Cy a b c d / Bob p q r s"))
  expect changes.columns == all_kept(5)
  expect changes.rows == [:inserted(0), :kept(0, 1), :kept(1, 2)] and edits(changes) == ["Ann>Cy"]
}

test "rows with no cells are paired in order, and never with rows that have some" {
  (three, two) = (Grid<Text>.new([[], [], []]), Grid<Text>.new([[], []]))
  expect compare(three, two).rows == [:kept(0, 0), :kept(1, 1), :removed(2)]

  filled = compare(two, words("a / b"))
  expect filled.rows == [:removed(0), :removed(1), :inserted(0), :inserted(1)]
  expect filled.columns == [:inserted(0)]
}

test "any two grids are patched exactly, and no paired rows share too little" (
  first: Sketch,
  second: Sketch,
  sixths: Few,
) {
  (before, after) = (first.grid(), second.grid())
  changes = compare(before, after, Fraction(sixths, 6))
  expect changes.patch.apply(before) == after
  for at, row in changes.rows {
    if row is :inserted(_) | :removed(_) { continue }
    same = changes.cells[at].count(cell => cell is :same(_))
    expect same * 6 >= sixths * min(before.width(), after.width())
  }
}

test "a grid compared with itself has no changes" (sketch: Sketch, sixths: Few) {
  expect not compare(sketch.grid(), sketch.grid(), Fraction(sixths, 6)).has_changes()
}

test "rows that were only shuffled are only moved" (sketch: Sketch, seed: u64) {
  changes = compare(sketch.grid(), shuffle_rows(sketch.grid(), seed))
  expect is_only_reordered(changes) and tally(changes.rows).paired() == sketch.height
}

test "and so are columns" (sketch: Sketch, seed: u64) {
  expect is_only_reordered(compare(sketch.grid(), shuffle_columns(sketch.grid(), seed)))
}

test "a tall grid has no changes from itself, and only moves if it's shuffled one way" (
  sketch: TallSketch,
  seed: u64,
  sixths: Few,
) {
  (before, min_shared) = (sketch.grid(), Fraction(sixths, 6))
  expect not compare(before, before, min_shared).has_changes()
  for after in [shuffle_rows(before, seed), shuffle_columns(before, seed)] {
    changes = compare(before, after, min_shared)
    expect is_only_reordered(changes) and tally(changes.rows).paired() == sketch.height
  }
}

test "a tall sheet of ticks is aligned by its names, though rows and columns are shuffled" {
  var rng = random.new(1), order = List.filled_by(13, at => at)
  sheet = List.filled_by(300, name => [name + 2] + List.filled_by(12, _ => rng.below(2)))
  rng.shuffle(edit order)
  var revised = sheet[20..].map(row => order.map(at => row[at]))
  rng.shuffle(edit revised)
  (long, short) = (Grid.new(sheet), Grid.new(revised))
  changes = if each(false, true) { compare(long, short) } else { compare(short, long) }
  expect tally(changes.rows).paired() == 280 and tally(changes.columns).paired() == 13
  expect changes.patch.edits.is_empty()
}

// Returns the headings that both grids have, but whose columns weren't paired with each other.
fn lost_headings(before: Grid<Text>, after: Grid<Text>) -> List<Text> {
  columns = compare(before, after).columns
  before.rows[0].filter(heading => {
    (was, now) = (before.rows[0].find(heading), after.rows[0].find(heading))
    now is not none and not columns.any(column => column.before() == was and column.after() == now)
  })
}

test "a tall survey with a renamed column keeps its other columns under their headings" {
  (before, after) = Survey { height: 250, questions: 6, is_sorted: true, seed: 3 }.versions()
  expect lost_headings(before, after) == []
}

test "so does any survey" (survey: Survey) {
  (before, after) = survey.versions()
  expect lost_headings(before, after) == [] and lost_headings(after, before) == []
}

test "a column of ids isn't taken for a new one that numbers the rows" {
  // The ids 3 and 6 are gone, so those two values now occur once in each grid, as headings do.
  before = words("id q r / 1 n n / 2 y n / 3 y n / 4 n y / 5 n y / 6 n n / 7 n y / 8 y y")
  after = words(
    "no id q r / 1 1 n n / 2 4 n y / 3 5 n y / 4 7 n y / 5 9 n n / 6 10 n n / 7 2 y n / 8 8 y y"
  )
  expect lost_headings(before, after) == []
}

test "removing or inserting a row moves no other" (sketch: Sketch, at: Few) {
  long = sketch.grid()
  if at >= long.height() { return }
  short = Grid.new(long.rows[..at] + long.rows[at + 1..])
  changes = if each(false, true) { compare(long, short) } else { compare(short, long) }
  expect tally(changes.rows).kept == short.height()
  expect changes.patch.edits.is_empty()
}

// Returns a heading row, and rows of three answers that each have many copies.
fn repetitive_rows(height: Size, choices: Size, seed: u64) -> List<List<Int>> {
  var rng = random.new(seed)
  headings: List<Int> = [-1, -2, -3]
  [headings] + List.filled_by(height, _ => headings.map(_ => rng.below(choices)))
}

test "removing 600 rows from 2,000 that repeat moves no other" {
  rows = repetitive_rows(2000, 2, 1)
  expect tally(compare(Grid.new(rows), Grid.new(rows[..700] + rows[1300..])).rows).moved == 0
}

type LongHeight = Int where 1500 <= it <= 2500

test "however many rows are removed or inserted, and wherever, no other moves" (
  height: LongHeight,
  block_eighths: Few,
  scattered_eighths: Few,
  variety: Few,
  seed: u64,
) {
  var rng = random.new(seed)
  rows = repetitive_rows(height, variety + 2, seed)
  block = height * block_eighths / 8
  start = rng.between(1, height - block)
  left = (rows[1..start] + rows[start + block..]).filter(_ => rng.below(8) >= scattered_eighths)

  // Rows that are like no other are added at the end, so that neither sheet is a part of the other.
  fresh: List<List<Int>> = List.filled_by(each(0, 600), at => [at + 100, at + 100, at + 100])
  (long, short) = (Grid.new(rows), Grid.new(rows[..1] + left + fresh))
  expect tally(compare(long, short).rows).moved == 0 and tally(compare(short, long).rows).moved == 0
}
