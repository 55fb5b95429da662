// Times the comparison of tall sheets of ratings, in which nearly every row has a close match but
// shares each of its ratings with a fifth of the others.

import gridalign { Comparison, Grid, Line, compare }
import random
import ./checks { check, count_failures, is_exact }

const height = 100_000

// A column's heading, and then its cells.
type Column = List<Text>

fn ratings(heading: Str, edit rng: random.Rng) -> Column {
  List.filled_by(height + 1, at => if at == 0 { copy heading } else { "{rng.between(1, 5)}" })
}

fn numbered(heading: Str, prefix: Str) -> Column {
  List.filled_by(height + 1, at => if at == 0 { copy heading } else { "{prefix}{at}" })
}

fn months(count: Size, edit rng: random.Rng) -> List<Column> {
  List.filled_by(count, month => ratings("m{month}", edit rng))
}

fn sheet(columns: [Column]) -> Grid<Text> {
  Grid.new(List.filled_by(columns[0].size, row => columns.map(column => column[row])))
}

// Returns how many times slower the machine is just now than the one that the time limits are for,
// where counting and sorting these rows takes 400 ms. It uses none of the package, or else a slower
// `compare` would raise its own limits.
fn slowness() -> Int {
  var rng = random.new(1), counts = Map<List<Text>, Int>()
  start = Clock.monotonic()
  for _ in 0..400_000 { counts.increment(List.filled_by(5, _ => "{rng.below(10)}")) }
  _ = counts.keys().sorted()
  max((Clock.monotonic() - start).ms().ceil_div(400), 1)
}

// Says whether the comparison is quick and right, and its patch and the reverse are exact.
fn passes(
  name: Str,
  before: Grid<Text>,
  after: Grid<Text>,
  has_headings: Bool,
  time_limit: Duration,
  is_expected: fn(Comparison<Text>) -> Bool,
) -> Bool {
  check(
    name,
    () => compare(before, after, has_headings: has_headings, is_blank: cell => cell.is_empty()),
    changes => is_expected(changes) and is_exact(changes.patch, before, after),
    time_limit * slowness(),
  )
}

fn are_kept(lines: [Line]) -> Bool { lines.all(line => line is :kept(_, _)) }

// Whether one column was removed and one inserted, and nothing else changed.
fn only_swaps_column(changes: Comparison<Text>, removed: Size, inserted: Size) -> Bool {
  others = changes.columns.filter(line => line != :removed(removed) and line != :inserted(inserted))
  others.size == changes.columns.size - 2
    and are_kept(others + changes.rows)
    and changes.patch.edits.is_empty()
}

fn refreshes_column(has_headings: Bool) -> Bool {
  var rng = random.new(1)
  columns = [numbered("name", "p")] + months(10, edit rng)
  redrawn = ratings("m9", edit rng)
  var differing = 0
  for at, cell in redrawn { differing += Int(cell != columns[10][at]) }
  passes(
    "one column refreshed",
    sheet(columns),
    sheet(columns[..10] + [redrawn]),
    has_headings,
    10s,
    changes => {
      are_kept(changes.rows + changes.columns) and changes.patch.edits.size == differing
    },
  )
}

fn rolls_report() -> Bool {
  var rng = random.new(1)
  (names, all) = (numbered("name", "p"), months(13, edit rng))
  passes(
    "report rolled on",
    sheet([names] + all[..12]),
    sheet([names] + all[1..]),
    true,
    10s,
    changes => { only_swaps_column(changes, 1, 12) },
  )
}

fn numbers_rows(at: Size, has_headings: Bool) -> Bool {
  var rng = random.new(1)
  columns = ["a", "b", "c", "d", "e"].map(heading => ratings(heading, edit rng))
  revised = columns[..at] + [numbered("no", "")] + columns[at..4]
  passes(
    "column dropped and rows numbered",
    sheet(columns),
    sheet(revised),
    has_headings,
    10s,
    changes => { only_swaps_column(changes, 4, at) },
  )
}

// Every other row is empty, so an evenly spaced sample could meet only those.
fn adds_column_when_double_spaced() -> Bool {
  var rng = random.new(1), columns = months(12, edit rng) + [numbered("name", "p")]
  for edit column in columns {
    for row in 0..=height by 2 { column[row] = "-" }
  }

  passes(
    "column added, double spaced",
    sheet(columns[1..]),
    sheet(columns),
    false,
    10s,
    changes => {
      changes.columns[0] == :inserted(0) and are_kept(changes.columns[1..] + changes.rows)
    },
  )
}

// How the cells of the columns that stay were changed, which is by at most one in each row.
type Edits = no_cell | one_column | any_cell | renumbered

// A revision in which the first `dropped` of twelve ratings are gone, and as many new ones are
// added.
data Revision { is_named: Bool, dropped: Size, edits: Edits, has_blanks: Bool, has_headings: Bool }

fn Revision.draw(edit rng: random.Rng) -> Revision {
  Revision {
    is_named: rng.chance(0.5),
    dropped: rng.below(4),
    edits: Edits.all[rng.below(4)],
    has_blanks: rng.chance(0.3),
    has_headings: rng.chance(0.5),
  }
}

fn Revision.is_quick(self, edit rng: random.Rng) -> Bool {
  var all = months(12 + @dropped, edit rng), labels = List<Column>()
  for edit column in all {
    for edit cell in column[1..] {
      if @has_blanks and rng.chance(0.1) { cell = "" }
    }
  }

  if @is_named { labels.push(numbered("name", "p")) }
  if @edits == :renumbered { labels.push(numbered("no", "no ")) }
  var columns = labels + all[@dropped..]
  for row in 1..=height {
    match @edits {
      :no_cell => {}
      :one_column => columns[labels.size][row] = "{rng.between(1, 5)}"
      :any_cell => columns[labels.size + rng.below(12 - @dropped)][row] = "{rng.between(1, 5)}"
      :renumbered => columns[labels.size - 1][row] = "no {row + 1}"
    }
  }

  // The columns that stay have to be found, though some rows may go to a stranger who shares more.
  stayed =
    List.filled_by(12 - @dropped, at => Line.kept(labels.size + @dropped + at, labels.size + at))
  passes("{self}", sheet(labels + all[..12]), sheet(columns), @has_headings, 30s, changes => {
    stayed.all(column => changes.columns.has(column))
  })
}

fn main() -> u8 {
  var verdicts: List<Bool> = [
    refreshes_column(false),
    refreshes_column(true),
    rolls_report(),
    numbers_rows(2, false),
    numbers_rows(0, true),
    adds_column_when_double_spaced(),
  ]

  var rng = random.new(1)
  for _ in 0..10 { verdicts.push(Revision.draw(edit rng).is_quick(edit rng)) }
  count_failures(verdicts)
}
