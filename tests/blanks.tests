// With `is_blank`, only filled cells count when lines are paired.

import gridalign { Comparison, Fraction, Grid, Line, compare, compare_by }
import random
import ../helpers {
  Few, Sketch, Survey, all_kept, compare_words, edits, shuffle_columns, shuffle_rows, tally, words,
}

fn is_gap(word: Text) -> Bool { word == "_" or word == "-" }

test "shared blanks don't make two people one" {
  before = "id name a b c d / P1 Ann _ _ x _ / P2 Bob _ x _ _"
  after = "id name a b c d / P1 Ann _ _ x _ / N3 Cy _ x _ _"
  changes = compare_words(before, after, has_headings: true, is_blank: is_gap)
  expect changes.rows == [:kept(0, 0), :kept(1, 1), :removed(2), :inserted(2)]
  expect changes.columns == all_kept(6) and edits(changes).is_empty()
  expect edits(compare(words(before), words(after), has_headings: true)) == ["P2>N3", "Bob>Cy"]
}

test "filling or clearing cells doesn't count against a row, but each is an edit that's checked" {
  before = "id name a b c / P1 Ann _ _ _ / P2 Bob x _ _"
  changes = compare_words(
    before,
    "id name a b c / P1 Ann x x x / P2 Bob _ - _",
    Fraction(1, 1),
    has_headings: true,
    is_blank: is_gap,
  )
  expect changes.rows == all_kept(3) and changes.columns == all_kept(5)
  expect edits(changes) == ["_>x", "_>x", "_>x", "x>_", "_>-"]
  expect changes.patch.apply(
    words("id name a b c / P1 Ann _ - _ / P2 Bob x _ _")
  ) fails :wrong_cell(1, 3)
}

test "filled cells are counted over the whole row, and not just in the paired columns" {
  before = "id p q / a 1 2 / b 3 _"
  changes = compare_words(before, "id r s / a 5 6 / b 7 8", has_headings: true, is_blank: is_gap)
  expect changes.rows == [:kept(0, 0), :removed(1), :inserted(1), :kept(2, 2)]
}

test "a blank isn't shared with a filled cell that has its key" {
  (before, after) = (words("p q / a _ / b x"), words("p q / c x / d _"))
  changes = compare_by(
    before,
    after,
    word => if is_gap(word) { "x" } else { copy word },
    (a, b) => a == b,
    is_blank: is_gap,
  )
  expect changes.rows == [:kept(0, 0), :removed(1), :kept(2, 1), :inserted(2)]
}

test "a blank heading names no column" {
  changes = compare_words(
    "id _ n / a 1 5 / b 2 6",
    "id _ m / a 5 1 / b 6 2",
    has_headings: true,
    is_blank: is_gap,
  )
  expect changes.columns == [:kept(0, 0), :moved(2, 1), :kept(1, 2)]
}

test "a row that's exactly the same comes before one that was filled in" {
  changes = compare_words("id a / P1 _", "id a / P1 x / P1 _", has_headings: true, is_blank: is_gap)
  expect changes.rows == [:kept(0, 0), :inserted(1), :kept(1, 2)] and edits(changes).is_empty()
}

test "and before one with another kind of blank, even if the two kinds have one key" {
  (before, after, is_loose) = (words("id a / P1 _"), words("id a / P1 - / P1 _"), each(false, true))
  changes = compare_by(
    before,
    after,
    word => if is_loose and word == "-" { "_" } else { copy word },
    (a, b) => a == b,
    has_headings: true,
    is_blank: is_gap,
  )
  expect changes.rows == [:kept(0, 0), :inserted(1), :kept(1, 2)]
}

test "under a loose key, a row with the same keys comes before one that was filled in" {
  (before, after) = (words("id a / p1 _"), words("id a / P1 x / P1 _"))
  changes = compare_by(
    before,
    after,
    word => word.lower_ascii(),
    (a, b) => a == b,
    has_headings: true,
    is_blank: is_gap,
  )
  expect changes.rows == [:kept(0, 0), :inserted(1), :kept(1, 2)] and edits(changes) == ["p1>P1"]
}

test "columns that agree only in their blanks are replaced" {
  changes = compare_words(
    "id name paid / P1 Ann x / P2 Bob _ / P3 Cy _ / P4 Di _ / P5 Ed _",
    "id name late / P1 Ann _ / P2 Bob _ / P3 Cy _ / P4 Di _ / P5 Ed x",
    has_headings: true,
    is_blank: is_gap,
  )
  expect changes.columns == [:kept(0, 0), :kept(1, 1), :removed(2), :inserted(2)]
  expect changes.rows == all_kept(6) and edits(changes).is_empty()
}

test "columns are paired if they agree in half of the emptier one's filled cells, and not in fewer" {
  (before, after) =
    ("a p x / b q x / c r _ / d s _ / e t _", "a p x / b q y / c r y / d s y / e t y")
  expect tally(compare_words(before, after, is_blank: is_gap).columns).paired() == 3
  expect tally(compare_words("{before} / f u x", "{after} / f u y", is_blank: is_gap).columns)
      .paired()
    == 2
}

test "a column that's blank in every paired row pairs only with another such" {
  expect tally(compare_words("a 1 _ / b 2 _", "a 1 x / b 2 _", is_blank: is_gap).columns).paired()
    == 2
  expect compare_words("a 1 _ / b 2 _ / c 3 x", "a 1 _ / b 2 - / d 4 y", is_blank: is_gap).columns
    == all_kept(3)
}

test "of several blank columns, the exact copy is kept" {
  changes = compare_words("a _ - / b _ -", "a - / b -", is_blank: is_gap)
  expect changes.columns == [:kept(0, 0), :removed(1), :kept(2, 1)]
}

test "a wholly blank row pairs with another, and with nothing else" {
  changes = compare_words(
    "Ann 1 _ / _ _ _ / Bob 2 _ / _ _ _",
    "Ann 1 _ / _ _ _ / Bob 2 _ / Cy 3 _",
    each(Fraction(1, 2), Fraction(0, 1)),
    is_blank: is_gap,
  )
  expect changes.rows == [:kept(0, 0), :kept(1, 1), :kept(2, 2), :removed(3), :inserted(3)]
  expect changes.columns == all_kept(3) and edits(changes).is_empty()
}

test "so one that gains a cell in a new column is removed and inserted" {
  (before, after) = ("name town / Ann Leeds / _ _", "name town paid / Ann Leeds y / _ _ n")
  changes = compare_words(before, after, has_headings: true, is_blank: is_gap)
  expect changes.rows == [:kept(0, 0), :kept(1, 1), :removed(2), :inserted(2)]

  without_blanks = compare(words(before), words(after), has_headings: true)
  expect without_blanks.rows == all_kept(3)
  for either in [changes, without_blanks] {
    expect either.columns == [:kept(0, 0), :kept(1, 1), :inserted(2)] and edits(either).is_empty()
  }
}

test "if only blank rows pair, columns still go by their values" {
  changes = compare_words(
    "a 1 _ / _ _ _ / b 2 _",
    "2 a _ / _ _ _ / 1 b _",
    Fraction(1, 1),
    is_blank: is_gap,
  )
  expect changes.columns == [:moved(1, 0), :kept(0, 1), :kept(2, 2)]
    and tally(changes.rows).paired() == 1
}

test "if no data rows pair, a column with a blank heading goes by its values, among others such" {
  changes = compare_words(
    "n _ _ _ _ / 1 a b c _",
    "n _ h _ _ / 2 a b d _",
    Fraction(1, 1),
    has_headings: true,
    is_blank: is_gap,
  )
  expect pairs_in(changes.columns) == [(0, 0), (1, 1), (4, 4)] and tally(changes.rows).paired() == 1
}

test "a blank column isn't left with a filled one when the rows change partners at the end" {
  before = Grid<Int>.new([[1, 0, 3], [0, 4, 0]])
  after = Grid<Int>.new([[0, 3, 3, 0], [4, 2, 3, 4], [4, 0, 0, 1]])
  changes = compare_by(
    before,
    after,
    cell => cell % 2,
    (a, b) => a == b,
    Fraction(1, 6),
    is_blank: cell => cell < 2,
  )
  expect tally(changes.rows).paired() == 2
  expect_blank_columns_together(changes, before, after)
}

test "a tall blank form that was filled in keeps everyone" {
  var rng = random.new(1)
  headings: List<Text> = List.filled_by(8, column => "h{column}")
  form: List<List<Text>> = List.filled_by(200, row => ["p{row}"] + List.filled(7, "_"))
  var done: List<List<Text>> = form.map(row => row[..1] + List.filled_by(7, _ => "{rng.below(3)}"))
  rng.shuffle(edit done)
  changes = compare(
    Grid.new([headings] + form),
    Grid.new([headings] + done),
    has_headings: each(false, true),
    is_blank: is_gap,
  )
  expect tally(changes.rows).paired() == 201 and changes.columns == all_kept(8)
}

fn expect_columns_under_headings(survey: Survey) {
  (before, after) = survey.versions()
  has_headings = each(false, true)
  columns = pairs_in(
    compare(before, after, has_headings: has_headings, is_blank: cell => cell == "no").columns
  )
  for was, heading in before.rows[0] {
    // Unless headings count for more than a cell, the ids may share more with the new row numbers.
    if heading == "id" and not has_headings { continue }
    if after.rows[0].find(heading) is some(now) { expect columns.has((was, now)) }
  }
}

test "a tall survey whose noes are blank keeps its columns under their headings" {
  expect_columns_under_headings(Survey {
    height: 128,
    questions: 7,
    is_sorted: true,
    seed: 18446744073709551615,
  })
}

test "so does any survey" (survey: Survey) { expect_columns_under_headings(survey) }

// Two drawn grids, in which 0 and 1 are blank. The key is the cell's remainder by the modulus.
data GappySheets {
  first: Sketch,
  second: Sketch,
  changes: Few?,
  sixths: Few,
  has_headings: Bool,
  modulus: Modulus,
  seed: u64,
}

type Modulus = Int where 1 <= it <= 7

// The second grid is unrelated to the first, or else a revision of it with some `changes`.
fn GappySheets.versions(self) -> (Grid<Int>, Grid<Int>) {
  before = @first.grid()
  count = @changes else return (before, @second.grid())
  var rng = random.new(@seed), rows = before.rows
  for _ in 0..count {
    if rows.is_empty() or rows[0].is_empty() { break }
    (row, column) = (rng.below(rows.size), rng.below(rows[0].size))
    match rng.below(6) {
      0 => { _ = rows.remove(row) }
      1 => rows.insert(rng.below(rows.size), rows[row])
      2 => {
        for edit cells in rows { _ = cells.remove(column) }
      }
      3 => {
        for edit cells in rows { cells.insert(column, rng.below(4)) }
      }
      else => rows[row][column] = rng.below(4)
    }
  }

  (before, Grid.new(rows))
}

fn GappySheets.compare(self, before: Grid<Int>, after: Grid<Int>) -> Comparison<Int> {
  compare_by(
    before,
    after,
    cell => cell % @modulus,
    (a, b) => a == b,
    Fraction(@sixths, 6),
    @has_headings,
    cell => cell < 2,
  )
}

fn pairs_in(lines: [Line]) -> List<(Size, Size)> {
  lines.filter_map(line => (try line.before(), try line.after()))
}

fn filled(cells: [Int]) -> Int { cells.count(cell => cell >= 2) }

// A slow model of README.md's rules for blanks. It returns a number that's higher the earlier two
// rows should be paired, or none if they mustn't be.
fn GappySheets.merit(self, was: [Int], now: [Int], columns: [(Size, Size)]) -> Int? {
  shared = columns.count(
    ((a, b)) => was[a] >= 2 and now[b] >= 2 and was[a] % @modulus == now[b] % @modulus
  )
  if shared == 0 and filled(was) + filled(now) > 0 { return none }
  if shared * 6 < @sixths * min(filled(was), filled(now)) { return none }
  2 * shared + Int(columns.all(((a, b)) => was[a] == now[b]))
}

test "data rows pair only if they may, and the best of those that may go first" (
  sheets: GappySheets,
) {
  (before, after) = sheets.versions()
  changes = sheets.compare(before, after)
  expect changes.patch.apply(before) == after and changes.has_changes() == (before != after)

  (first, columns) = (Int(sheets.has_headings), pairs_in(changes.columns))
  var old_best = List.filled(before.height(), -1), new_best = List.filled(after.height(), -1)
  for (was, now) in pairs_in(changes.rows) {
    expect (was < first) == (now < first)
    if was < first { continue }
    merit = sheets.merit(before.rows[was], after.rows[now], columns) else -1
    expect merit >= 0
    old_best[was] = merit
    new_best[now] = merit
  }

  for was in first..before.height() {
    for now in first..after.height() {
      expect (sheets.merit(before.rows[was], after.rows[now], columns) else -1)
        <= max(old_best[was], new_best[now])
    }
  }
}

test "reordering only the data rows, or only the columns, shows nothing but moves" (
  sheets: GappySheets,
) {
  before = sheets.first.grid()
  first = min(Int(sheets.has_headings), before.height())
  sorted =
    Grid.new(before.rows[..first] + shuffle_rows(Grid.new(before.rows[first..]), sheets.seed).rows)
  changes = sheets.compare(before, each(sorted, shuffle_columns(before, sheets.seed)))
  expect tally(changes.rows).paired() == before.height()
    and tally(changes.columns).paired() == before.width()
  expect changes.patch.edits.is_empty()
}

fn expect_blank_columns_together(changes: Comparison<Int>, before: Grid<Int>, after: Grid<Int>) {
  rows = pairs_in(changes.rows)
  for (was, now) in pairs_in(changes.columns) {
    expect rows.all(row => before.rows[row.0][was] < 2)
      == rows.all(row => after.rows[row.1][now] < 2)
  }
}

test "a column that's blank in every paired row never pairs with one that isn't" (
  sheets: GappySheets,
) {
  (before, after) = sheets.versions()
  expect_blank_columns_together(sheets.compare(before, after), before, after)
}

test "removing or inserting rows moves and edits no other" (sheets: GappySheets) {
  var rng = random.new(sheets.seed)
  long = sheets.first.grid()
  first = min(Int(sheets.has_headings), long.height())
  short = Grid.new(long.rows[..first] + long.rows[first..].filter(_ => rng.below(3) > 0))
  changes = if each(false, true) {
    sheets.compare(long, short)
  } else {
    sheets.compare(short, long)
  }

  expect tally(changes.rows).kept == short.height()

  // With no filled data row left, the columns go by their values, and exact copies have no say.
  if short.rows[first..].any(cells => filled(cells) > 0) { expect changes.patch.edits.is_empty() }
}
