// The search tries its guesses on a sample of a tall sheet's rows. That mustn't change its answer.

import gridalign { Fraction, Grid, compare }
import random
import ../helpers {
  Few, TallSketch, expect_exact, is_only_reordered, shuffle_columns, shuffle_rows, tally,
}

// Returns a report with a row for each shop and period, in which the figures of the `late` periods
// are still 0, and a version of it that has those figures and a new column of zeros.
fn shop_reports(
  shops: Size,
  periods: Size,
  late: [Int],
  fees_at: Size,
  seed: u64,
) -> (Grid<Text>, Grid<Text>) {
  var rng = random.new(seed)
  var before: List<List<Text>> = [["shop", "period", "sales", "costs", "stock"]], after = before
  for shop in 0..shops {
    for period in 0..periods {
      labels: List<Text> = ["S{shop + 1}", "Q{period + 1}"]
      figures: List<Text> = List.filled_by(3, _ => "{rng.between(1, 9999)}")
      before.push(labels + if late.has(period) { List<Text>.filled(3, "0") } else { figures })
      after.push(labels + figures)
    }
  }

  for at, edit row in after {
    row.insert(fees_at, if at == 0 { "fees" } else { "0" })
  }

  (Grid.new(before), Grid.new(after))
}

test "filling in the last period and adding a column keeps the other rows of a report" {
  (shops, periods, unchanged) = each(
    (99, 4, 298),
    (100, 4, 301),
    (101, 4, 304),
    (200, 4, 601),
    (1000, 4, 3001),
    (100, 12, 1101),
  )
  (before, after) = shop_reports(shops, periods, [periods - 1], 2, 1)
  changes = compare(before, after)
  expect changes.columns
    == [:kept(0, 0), :kept(1, 1), :inserted(2), :kept(2, 3), :kept(3, 4), :kept(4, 5)]
  expect tally(changes.rows).kept == unchanged
  expect tally(changes.rows).removed == shops
  expect tally(changes.rows).inserted == shops
  expect changes.patch.edits.is_empty()
  expect_exact(changes.patch, before, after)
}

type Shops = Int where 20 <= it <= 300

// A sample that favors some place in a group would fail at round heights.
test "a report's unchanged rows are found at any height, whichever rows of each group changed" (
  drawn_shops: Shops,
  extra_periods: Few,
  seed: u64,
) {
  var rng = random.new(seed)
  (shops, periods) = (each(drawn_shops, drawn_shops.round_up(50)), extra_periods + 3)

  // If most periods were late, a column of their zeros would rightly pair with the fees.
  late_count = rng.between(1, (periods - 1) / 2)
  late = rng.sample(List.filled_by(periods, period => period), late_count)
  fees_at = rng.between(2, 4)
  (draft, final) = shop_reports(shops, periods, late, fees_at, seed)
  (before, after) = each((draft, final), (final, draft))
  changes = compare(before, after)
  expect tally(changes.rows).kept == 1 + shops * (periods - late_count)
  expect tally(changes.columns).kept == 5 and changes.patch.edits.is_empty()
}

test "a named report that's rolled on by several months keeps every row, however tall it is" (
  extra_months: Few,
  seed: u64,
) {
  var rng = random.new(seed)
  (height, months) = (each(300, 2000), extra_months % 3 + 3)

  // Under the guess that the dropped months became the new ones, strangers share the most cells.
  rows = List.filled_by(height, at => [10 + at] + List.filled_by(12 + months, _ => rng.below(3)))
  before = Grid.new(rows.map(row => row[..13].list()))
  after = Grid.new(rows.map(row => row[..1] + row[1 + months..]))
  changes = compare(before, after)
  expect tally(changes.rows).kept == height and tally(changes.columns).kept == 13 - months
  expect changes.patch.edits.is_empty()
}

test "with headings, so does a narrow one, where a stranger has every rating of most rows" (
  seed: u64,
) {
  var rng = random.new(seed)
  (height, months) = (2000, rng.between(2, 3))
  rows = [List.filled_by(7 + months, column => -1 - column)]
    + List.filled_by(height, at => [10 + at] + List.filled_by(6 + months, _ => rng.below(3)))
  before = Grid.new(rows.map(row => row[..7].list()))
  after = Grid.new(rows.map(row => row[..1] + row[1 + months..]))
  changes = compare(before, after, has_headings: true)
  expect tally(changes.rows).kept == 1 + height and changes.patch.edits.is_empty()
}

test "a few unchanged rows are found among many that were replaced, though a sample would miss them" (
  seed: u64,
) {
  var rng = random.new(seed), before = List<List<Int>>(), after = List<List<Int>>()
  (height, first_late) = (1500, rng.below(150))
  for at in 0..height {
    row = List.filled_by(5, column => (at + 1) * 10 + column)
    if at % 150 == first_late {
      before.push(row[..2] + [0, 0, 0])
    } else if at % 150 == (first_late + 1) % 150 {
      before.push(row)
    } else {
      before.push(row.map(cell => -cell))
    }

    after.push(row[..2] + [0] + row[2..])
  }

  changes = compare(Grid.new(before), Grid.new(after))
  expect tally(changes.rows).kept == 10 and tally(changes.columns).kept == 5
}

test "a tall grid has no changes from itself, and only moves if it's shuffled one way" (
  sketch: TallSketch,
  seed: u64,
  sixths: Few,
) {
  (before, min_shared) = (sketch.grid(), Fraction(sixths, 6))
  expect not compare(before, before, min_shared).has_changes()
  for after in [shuffle_rows(before, seed), shuffle_columns(before, seed)] {
    changes = compare(before, after, min_shared)
    expect is_only_reordered(changes) and tally(changes.rows).paired() == sketch.height
  }
}

test "a tall sheet of ticks is aligned by its names, though rows and columns are shuffled" {
  var rng = random.new(1), order = List.filled_by(13, at => at)
  sheet = List.filled_by(300, name => [name + 2] + List.filled_by(12, _ => rng.below(2)))
  rng.shuffle(edit order)
  var revised = sheet[20..].map(row => order.map(at => row[at]))
  rng.shuffle(edit revised)
  (long, short) = (Grid.new(sheet), Grid.new(revised))
  changes = if each(false, true) { compare(long, short) } else { compare(short, long) }
  expect tally(changes.rows).paired() == 280 and tally(changes.columns).paired() == 13
  expect changes.patch.edits.is_empty()
}
