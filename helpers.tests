// What the tests share: ways to write, compare and count grids, a slow model, and sheets to draw.

import json { Json }
import random
import ./gridalign {
  Comparison, Fraction, Grid, Line, Patch, compare, default_min_shared, never_blank,
}
import ./pairing { Alignment, Pair, Pairing }

// Reads a grid of words, with a / between rows.
pub fn words(text: Str) -> Grid<Text> {
  rows: List<List<Text>> = text.split('/').map(row => row.words().map(word => copy word))
  Grid.new(rows) catch e { panic("{e}") }
}

// Compares two grids of words, and expects the patch to be exact.
pub fn compare_words(
  before: Str,
  after: Str,
  min_shared: Fraction = default_min_shared,
  has_headings: Bool = false,
  is_blank: pure fn(Text) -> Bool = never_blank,
) -> Comparison<Text> {
  changes = compare(words(before), words(after), min_shared, has_headings, is_blank)
  expect_exact(changes.patch, words(before), words(after))
  changes
}

// Expects the patch to turn the old grid into the new one, and its reverse to turn that back.
pub fn expect_exact(patch: Patch<Text>, before: Grid<Text>, after: Grid<Text>) {
  expect patch.apply(before) == after and patch.reversed().apply(after) == before
}

// A patch is sent as JSON in a record of the caller's own.
pub data Saved<T: Owned> { patch: Patch<T> }

pub Saved<T: Json> is Json

pub fn saved_and_loaded<T: Json + Owned + Copy>(patch: Patch<T>) -> Patch<T> {
  json.decode<Saved<T>>(json.encode(Saved { patch })).patch
}

pub fn edits(changes: Comparison<Text>) -> List<Text> {
  changes.cells.flatten()
    .filter_map(cell => if cell is :edited(was, now) { "{was}>{now}" } else { none })
}

pub fn is_only_reordered(changes: Comparison<Int>) -> Bool {
  changes.cells.flatten().all(cell => cell is :same(_))
}

// How many lines there are of each kind.
pub data Tally { kept: Int, moved: Int, removed: Int, inserted: Int }

pub fn tally(lines: [Line]) -> Tally {
  Tally {
    kept: lines.count(line => line is :kept(_, _)),
    moved: lines.count(line => line is :moved(_, _)),
    removed: lines.count(line => line is :removed(_)),
    inserted: lines.count(line => line is :inserted(_)),
  }
}

pub fn Tally.paired(self) -> Int { @kept + @moved }

pub fn all_kept(count: Size) -> List<Line> { List.filled_by(count, at => Line.kept(at, at)) }

// Counts the items that two lists have in the same order, by the textbook table of every two.
pub fn textbook_subsequence_size<T: Equal>(old_items: [T], new_items: [T]) -> Int {
  var best = List.filled(old_items.size + 1, List.filled(new_items.size + 1, 0))
  for i, old_item in old_items {
    for j, new_item in new_items {
      best[i + 1][j + 1] =
        max(max(best[i][j + 1], best[i + 1][j]), best[i][j] + Int(old_item == new_item))
    }
  }

  best[old_items.size][new_items.size]
}

// Expects the pairs to be of equal items, in order, and as many as there can be.
pub fn expect_longest_subsequence(pairs: [Pair], old_items: [Size], new_items: [Size]) {
  expect pairs.size == textbook_subsequence_size(old_items, new_items)
  for at, pair in pairs {
    expect old_items[pair.before] == new_items[pair.after]
    expect at == 0 or (pairs[at - 1].before < pair.before and pairs[at - 1].after < pair.after)
  }
}

pub type Few = Int where 0 <= it <= 6

// A small grid of few values, so that generated ones have ties and duplicates.
pub data Sketch { height: Few, width: Few, cells: [Few; 36] }

pub fn Sketch.grid(self) -> Grid<Int> {
  rows =
    List.filled_by(@height, row => List.filled_by(@width, column => Int(@cells[row * 6 + column])))
  Grid.new(rows) catch e { panic("{e}") }
}

// The search tries its guesses on a sample once both grids have more than 100 rows.
pub type TallHeight = Int where 100 <= it <= 260

// A grid of random cells. With few values it has equal rows, and columns that look alike.
pub data TallSketch { height: TallHeight, width: Few, variety: Few, seed: u64 }

pub fn TallSketch.grid(self) -> Grid<Int> {
  var rng = random.new(@seed)
  values = [1, 2, 2, 3, 6, 40, 100_000][@variety]
  rows = List.filled_by(@height, _ => List.filled_by(@width, _ => rng.below(values)))
  Grid.new(rows) catch e { panic("{e}") }
}

// A sheet of named rows whose other values come in runs, so that none of them is a landmark.
pub data Ledger { runs: Few, run_length: Few, width: Few, unchanged_eighths: Few, seed: u64 }

// Returns the sheet, and a version of it in which cells were changed at random.
pub fn Ledger.versions(self) -> (Grid<Text>, Grid<Text>) {
  var rng = random.new(@seed)
  rows: List<List<Text>> = List.filled_by((@runs + 1) * (@run_length + 2), row => {
    ["row {row}"] + List.filled_by(@width, column => "{column}: {row % (@runs + 1)}")
  })

  var revised = rows
  for edit cells in revised {
    for column in 1..cells.size {
      if rng.below(8) >= @unchanged_eighths { cells[column] = "changed" }
    }
  }

  (Grid.new(rows), Grid.new(revised)) catch e { panic("{e}") }
}

pub type Questions = Int where 6 <= it <= 10

// A sheet of yes and no, in which only the headings tell those columns apart. A numbered one also
// has a column of ids that count up from 1.
pub data Survey {
  height: TallHeight,
  questions: Questions,
  is_sorted: Bool,
  is_numbered: Bool = false,
  seed: u64,
}

// Returns the sheet and a revision of it. That has three answers changed, one row in twenty
// replaced, a column that's now called "renamed", and a new one called "added". In a numbered
// sheet, the new column counts the rows.
pub fn Survey.versions(self) -> (Grid<Text>, Grid<Text>) {
  var rng = random.new(@seed)
  var headings: List<Text> = List.filled_by(@questions, column => "question {column}")
  if @is_numbered { headings.push("id") }
  rows = List.filled_by(@height, at => @response(at + 1, edit rng))

  var revised = rows.filter(_ => rng.below(20) > 0)
  for at in 0..@height - revised.size { revised.push(@response(@height + at + 1, edit rng)) }
  for _ in 0..3 {
    revised[rng.below(@height)][rng.below(@questions)] = answer(edit rng)
  }

  if @is_sorted { revised.sort_by(row => row[0] == "yes") }

  added_at = rng.below(@questions + 1)
  for at, edit row in revised {
    row.insert(added_at, if @is_numbered { "{at + 1}" } else { answer(edit rng) })
  }

  var new_headings = headings
  new_headings[rng.below(@questions)] = "renamed"
  new_headings.insert(added_at, "added")
  (Grid.new([headings] + rows), Grid.new([new_headings] + revised)) catch e { panic("{e}") }
}

fn Survey.response(self, id: Int, edit rng: random.Rng) -> List<Text> {
  var cells = List.filled_by(@questions, _ => answer(edit rng))
  if @is_numbered { cells.push("{id}") }
  cells
}

fn answer(edit rng: random.Rng) -> Text {
  if rng.below(2) == 0 { "no" } else { "yes" }
}

// A sheet in which some rows and columns have the same keys as others, if a cell's key is its tens.
pub data LookAlikes { extra_rows: Few, extra_columns: Few, changes: Few, seed: u64 }

// Returns the sheet, and a version of it in which lines were removed, repeated, moved and edited.
pub fn LookAlikes.versions(self) -> (Grid<Int>, Grid<Int>) {
  var rng = random.new(@seed)
  columns = four_with_repeats(@extra_columns, edit rng)
  rows = four_with_repeats(@extra_rows * 2, edit rng).map(row => {
    columns.map(column => row * 100 + column * 10 + Int(rng.below(5) == 0))
  })

  var revised = rows
  for _ in 0..@changes {
    (height, width) = (revised.size, revised[0].size)
    (row, other_row) = (rng.below(height), rng.below(height))
    (column, other_column) = (rng.below(width), rng.below(width))
    match rng.below(8) {
      0 if height > 1 => { _ = revised.remove(row) }
      1 if width > 1 => {
        for edit cells in revised { _ = cells.remove(column) }
      }
      2 => revised.insert(other_row, revised[row])
      3 => {
        for edit cells in revised { cells.insert(other_column, cells[column]) }
      }
      4 => revised.swap(row, other_row)
      5 => {
        for edit cells in revised { cells.swap(column, other_column) }
      }
      6 => revised[row][column] += 1
      else => revised[row][column] += 1000
    }
  }

  (Grid.new(rows), Grid.new(revised)) catch e { panic("{e}") }
}

fn four_with_repeats(repeats: Size, edit rng: random.Rng) -> List<Int> {
  var numbers = List.filled_by(4 + repeats, at => if at < 4 { at } else { rng.below(4) })
  rng.shuffle(edit numbers)
  numbers
}

pub fn shuffle_rows(grid: Grid<Int>, seed: u64) -> Grid<Int> {
  var rng = random.new(seed), rows = grid.rows
  rng.shuffle(edit rows)
  Grid.new(rows) catch e { panic("{e}") }
}

pub fn shuffle_columns(grid: Grid<Int>, seed: u64) -> Grid<Int> {
  var rng = random.new(seed), order = List.filled_by(grid.width(), at => at)
  rng.shuffle(edit order)
  Grid.new(grid.rows.map(row => order.map(at => row[at]))) catch e { panic("{e}") }
}

// Makes those of the wanted pairs that are possible.
pub fn pairing_of(old_count: Size, new_count: Size, wanted: [(Few, Few)]) -> Pairing {
  var pairing = Pairing(old_count, new_count)
  for (before, after) in wanted {
    if before >= old_count or after >= new_count { continue }
    if pairing.new_of[before] is none and pairing.old_of[after] is none {
      pairing.add(before, after)
    }
  }

  pairing
}

// Two grids whose lines are paired with no regard for their cells.
pub data Aligned {
  before: Sketch,
  after: Sketch,
  rows: List<(Few, Few)>,
  columns: List<(Few, Few)>,
}

pub fn Aligned.alignment(self) -> Alignment {
  Alignment {
    rows: pairing_of(@before.height, @after.height, @rows),
    columns: pairing_of(@before.grid().width(), @after.grid().width(), @columns),
  }
}
