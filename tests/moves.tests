// As few lines as possible are called moved. So removing some and inserting others moves none of
// the rest, even when lines repeat.

import gridalign { Grid, compare, compare_by }
import random
import ../helpers {
  Few, Sketch, Tally, all_kept, compare_words, expect_exact, is_only_reordered, shuffle_columns,
  shuffle_rows, tally, textbook_subsequence_size, words,
}

test "rows that were only shuffled are only moved" (sketch: Sketch, seed: u64) {
  changes = compare(sketch.grid(), shuffle_rows(sketch.grid(), seed))
  expect is_only_reordered(changes) and tally(changes.rows).paired() == sketch.height
}

test "and so are columns" (sketch: Sketch, seed: u64) {
  expect is_only_reordered(compare(sketch.grid(), shuffle_columns(sketch.grid(), seed)))
}

test "of alignments that leave as much unchanged, the one with the fewest moves wins" {
  // Swapping the last two columns is the same as swapping two pairs of rows.
  changes = compare(words("a a b / a b a / b a b / b b a"), words("a b a / a a b / b b a / b a b"))
  expect changes.rows.all(row => row is :kept(_, _))
  expect tally(changes.columns).moved == 1
}

test "removing or inserting a row moves no other" (sketch: Sketch, at: Few) {
  long = sketch.grid()
  if at >= long.height() { return }
  short = Grid.new(long.rows[..at] + long.rows[at + 1..])
  changes = if each(false, true) { compare(long, short) } else { compare(short, long) }
  expect tally(changes.rows).kept == short.height()
  expect changes.patch.edits.is_empty()
}

// Returns a heading row, and rows of three answers that each have many copies.
fn repetitive_rows(height: Size, choices: Size, seed: u64) -> List<List<Int>> {
  var rng = random.new(seed)
  headings: List<Int> = [-1, -2, -3]
  [headings] + List.filled_by(height, _ => headings.map(_ => rng.below(choices)))
}

test "removing 600 rows from 2,000 that repeat moves no other" {
  rows = repetitive_rows(2000, 2, 1)
  expect tally(compare(Grid.new(rows), Grid.new(rows[..700] + rows[1300..])).rows).moved == 0
}

type LongHeight = Int where 1500 <= it <= 2500

test "however many rows are removed or inserted, and wherever, no other moves" (
  height: LongHeight,
  block_eighths: Few,
  scattered_eighths: Few,
  variety: Few,
  seed: u64,
) {
  var rng = random.new(seed)
  rows = repetitive_rows(height, variety + 2, seed)
  block = height * block_eighths / 8
  start = rng.between(1, height - block)
  left = (rows[1..start] + rows[start + block..]).filter(_ => rng.below(8) >= scattered_eighths)

  // Rows that are like no other are added at the end, so that neither sheet is a part of the other.
  fresh: List<List<Int>> = List.filled_by(each(0, 600), at => [at + 100, at + 100, at + 100])
  (long, short) = (Grid.new(rows), Grid.new(rows[..1] + left + fresh))
  expect tally(compare(long, short).rows).moved == 0 and tally(compare(short, long).rows).moved == 0
}

test "removing one row and inserting another moves no third" {
  (headings, first) = each(("", 0), ("item n / ", 1))
  before = "{headings}tea 2 / bun 3 / tea 2 / bun 3"
  after = "{headings}bun 3 / bun 3 / tea 2 / bun 3"
  (forth, back) = (compare_words(before, after), compare_words(after, before))
  expect forth.rows.has(:removed(first)) and back.rows.has(:inserted(first))
  for changes in [forth, back] {
    expect tally(changes.rows) == Tally { kept: 3 + first, moved: 0, removed: 1, inserted: 1 }
    expect changes.patch.edits.is_empty()
  }
}

test "nor does removing one column and inserting another" {
  changes = compare_words("tea bun tea bun / 2 3 2 3", "bun bun tea bun / 3 3 2 3")
  expect changes.rows == all_kept(2) and changes.patch.edits.is_empty()
  expect tally(changes.columns) == Tally { kept: 3, moved: 0, removed: 1, inserted: 1 }
  expect changes.columns.has(:removed(0))
}

fn log_entry(edit rng: random.Rng) -> List<Text> {
  item = rng.below(200)
  ["item{item}", "{item}.50"]
}

test "trimming a log and adding to it moves none of the rows that were left alone" {
  var rng = random.new(1)
  (dropped, added) = each((9000, 50), (5000, 100))
  headings: List<List<Text>> = [["item", "price"]]
  log = List.filled_by(10_000, _ => log_entry(edit rng))
  latest = log[dropped..] + List.filled_by(added, _ => log_entry(edit rng))
  (long, short) = (Grid.new(headings + log), Grid.new(headings + latest))
  (before, after) = each((long, short), (short, long))
  changes = compare(before, after, has_headings: each(false, true))
  expect_exact(changes.patch, before, after)
  expect tally(changes.rows).kept >= 10_001 - dropped and tally(changes.rows).moved <= added
  expect changes.patch.edits.is_empty()
}

// Lines of a few cells that repeat, some of which are removed while others are inserted.
data Repeats { count: Count, extra_cells: Few, extra_values: Few, changes: Few, seed: u64 }
type Count = Int where 1 <= it <= 40

// Each place in a line has its own hundred values, so that the lines which cross are told apart.
fn Repeats.line(self, edit rng: random.Rng) -> List<Int> {
  List.filled_by(@extra_cells % 3 + 1, at => at * 100 + rng.between(1, @extra_values + 2))
}

fn Repeats.versions(self) -> (List<List<Int>>, List<List<Int>>) {
  var rng = random.new(@seed)
  lines = List.filled_by(@count, _ => @line(edit rng))
  var revised = lines
  for _ in 0..@changes {
    revised.insert(rng.below(revised.size + 1), @line(edit rng))
    _ = revised.remove(rng.below(revised.size))
  }

  (lines, revised)
}

fn grid_of(lines: [List<Int>], are_rows: Bool) -> Grid<Int> {
  if are_rows { return Grid.new(copy lines) }
  Grid.new(List.filled_by(lines[0].size, at => lines.map(line => line[at])))
}

fn expect_most_kept(sheet: Repeats) {
  (old_lines, new_lines) = sheet.versions()
  (are_rows, has_headings) = each((true, false), (true, true), (false, false))
  (looseness, has_blanks) = (each(1, 2), each(false, true))
  headings = if has_headings { [old_lines[0].map(cell => cell + 50)] } else { List<List<Int>>() }
  changes = compare_by(
    grid_of(headings + old_lines, are_rows),
    grid_of(headings + new_lines, are_rows),
    cell => cell / looseness,
    (a, b) => a == b,
    has_headings: has_headings,
    is_blank: cell => has_blanks and cell % 100 == 1,
  )

  // With a line that crosses them left out, these may rightly be paired in some other way.
  (lines, crossing) = if are_rows {
    (changes.rows, changes.columns)
  } else {
    (changes.columns, changes.rows)
  }

  if crossing != all_kept(old_lines[0].size) { return }
  expect tally(lines).kept >= headings.size + textbook_subsequence_size(old_lines, new_lines)
}

test "as many lines are kept as the two sheets have in the same order, under any options" (
  sheet: Repeats,
) {
  expect_most_kept(sheet)
}

test "even when exact copies have to trade partners under a loose key" {
  expect_most_kept(Repeats { count: 13, extra_cells: 0, extra_values: 2, changes: 1, seed: 13 })
}

// A long log from which a block of rows and some scattered ones are removed, and to which others
// are added likewise. The added ones may favor other entries than the rest.
data LongLog { variety: Few, block: Few, scattered: Few, added: Few, is_skewed: Bool, seed: u64 }

// Returns the log, its revision, and how many rows were left alone.
fn LongLog.versions(self, height: Size) -> (List<Int>, List<Int>, Int) {
  var rng = random.new(@seed)
  kinds = [2, 3, 8, 30, 200, 1000, height][@variety]
  log = List.filled_by(height, _ => rng.below(kinds))
  block = height * @block / 7
  start = rng.below(height - block)
  left = (log[..start] + log[start + block..]).filter(_ => rng.below(8) >= @scattered)

  (added, added_kinds) =
    ([1, 10, 50, 200, 500, 1500, height][@added], kinds / (1 + Int(@is_skewed)))
  var gaps = List.filled(left.size + 1, 0), revised = List<Int>()
  gaps[rng.below(gaps.size)] = added / 2
  for _ in added / 2..added { gaps[rng.below(gaps.size)] += 1 }
  for at, gap in gaps {
    for _ in 0..gap { revised.push(rng.below(added_kinds)) }
    if at < left.size { revised.push(left[at]) }
  }

  (log, revised, left.size)
}

test "however many rows are removed from a long log and added to it, the others are kept" (
  log: LongLog,
) {
  (entries, revised, untouched) = log.versions(4000)
  (first, second) = (grid_of([entries], false), grid_of([revised], false))
  (before, after) = each((first, second), (second, first))
  expect tally(compare(before, after).rows).kept >= untouched
}
