import random
import ./helpers {
  Few, Sketch, TallSketch, edits, is_only_reordered, shuffle_columns, shuffle_rows, tally, words,
}

test "an added column, a renamed one, sorted rows and three fixed numbers" {
  before = words("item qty price / pear 4 30 / fig 7 25 / apple 9 12 / plum 2 18 / yam 5 40")
  after = words(
    "item from qty cost / apple nz 9 13 / fig tr 7 25 / pear be 6 30 / plum fr 2 18 / yam gh 5 44"
  )
  changes = compare(before, after)
  expect changes.columns == [:kept(0, 0), :inserted(1), :kept(1, 2), :kept(2, 3)]
  expect changes.rows
    == [:kept(0, 0), :moved(3, 1), :moved(2, 2), :kept(1, 3), :kept(4, 4), :kept(5, 5)]
  expect edits(changes) == ["price>cost", "12>13", "4>6", "40>44"]
  expect changes.patch.apply(before) == after
}

test "of alignments that leave as much unchanged, the one with the fewest moves wins" {
  // Swapping the last two columns is the same as swapping two pairs of rows.
  changes = compare(words("a a b / a b a / b a b / b b a"), words("a b a / a a b / b b a / b a b"))
  expect changes.rows.all(row => row is :kept(_, _))
  expect tally(changes.columns).moved == 1
}

test "one edited cell is a change" {
  changes = compare(words("a b / c d"), words("a b / c x"), Fraction(1, 2))
  expect edits(changes) == ["d>x"] and changes.has_changes()
}

test "any two grids are patched exactly, and no paired rows share too little" (
  first: Sketch,
  second: Sketch,
  sixths: Few,
) {
  (before, after) = (first.grid(), second.grid())
  changes = compare(before, after, Fraction(sixths, 6))
  expect changes.patch.apply(before) == after
  for at, row in changes.rows {
    if row is :inserted(_) | :removed(_) { continue }
    same = changes.cells[at].count(cell => cell is :same(_))
    expect same * 6 >= sixths * min(before.width(), after.width())
  }
}

test "a grid compared with itself has no changes" (sketch: Sketch, sixths: Few) {
  expect not compare(sketch.grid(), sketch.grid(), Fraction(sixths, 6)).has_changes()
}

test "rows that were only shuffled are only moved" (sketch: Sketch, seed: u64) {
  changes = compare(sketch.grid(), shuffle_rows(sketch.grid(), seed))
  expect is_only_reordered(changes) and tally(changes.rows).paired() == sketch.height
}

test "and so are columns" (sketch: Sketch, seed: u64) {
  expect is_only_reordered(compare(sketch.grid(), shuffle_columns(sketch.grid(), seed)))
}

test "a tall grid has no changes from itself, and only moves if it's shuffled one way" (
  sketch: TallSketch,
  seed: u64,
  sixths: Few,
) {
  (before, min_shared) = (sketch.grid(), Fraction(sixths, 6))
  expect not compare(before, before, min_shared).has_changes()
  for after in [shuffle_rows(before, seed), shuffle_columns(before, seed)] {
    changes = compare(before, after, min_shared)
    expect is_only_reordered(changes) and tally(changes.rows).paired() == sketch.height
  }
}

test "a tall sheet of ticks is aligned by its names, though rows and columns are shuffled" {
  var rng = random.new(1), order = List.filled_by(13, at => at)
  sheet = List.filled_by(300, name => [name + 2] + List.filled_by(12, _ => rng.below(2)))
  rng.shuffle(edit order)
  var revised = sheet[20..].map(row => order.map(at => row[at]))
  rng.shuffle(edit revised)
  (long, short) = (Grid.new(sheet), Grid.new(revised))
  changes = if each(false, true) { compare(long, short) } else { compare(short, long) }
  expect tally(changes.rows).paired() == 280 and tally(changes.columns).paired() == 13
  expect changes.patch.edits.is_empty()
}

test "removing or inserting a row moves no other" (sketch: Sketch, at: Few) {
  long = sketch.grid()
  if at >= long.height() { return }
  short = Grid.new(long.rows[..at] + long.rows[at + 1..])
  changes = if each(false, true) { compare(long, short) } else { compare(short, long) }
  expect tally(changes.rows).kept == short.height()
  expect changes.patch.edits.is_empty()
}

// Returns a heading row, and rows of three answers that each have many copies.
fn repetitive_rows(height: Size, choices: Size, seed: u64) -> List<List<Int>> {
  var rng = random.new(seed)
  headings: List<Int> = [-1, -2, -3]
  [headings] + List.filled_by(height, _ => headings.map(_ => rng.below(choices)))
}

test "removing 600 rows from 2,000 that repeat moves no other" {
  rows = repetitive_rows(2000, 2, 1)
  expect tally(compare(Grid.new(rows), Grid.new(rows[..700] + rows[1300..])).rows).moved == 0
}

type LongHeight = Int where 1500 <= it <= 2500

test "however many rows are removed or inserted, and wherever, no other moves" (
  height: LongHeight,
  block_eighths: Few,
  scattered_eighths: Few,
  variety: Few,
  seed: u64,
) {
  var rng = random.new(seed)
  rows = repetitive_rows(height, variety + 2, seed)
  block = height * block_eighths / 8
  start = rng.between(1, height - block)
  left = (rows[1..start] + rows[start + block..]).filter(_ => rng.below(8) >= scattered_eighths)

  // Rows that are like no other are added at the end, so that neither sheet is a part of the other.
  fresh: List<List<Int>> = List.filled_by(each(0, 600), at => [at + 100, at + 100, at + 100])
  (long, short) = (Grid.new(rows), Grid.new(rows[..1] + left + fresh))
  expect tally(compare(long, short).rows).moved == 0 and tally(compare(short, long).rows).moved == 0
}
