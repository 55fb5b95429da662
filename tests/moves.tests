// Removing some lines and inserting others moves none of the rest, even when lines repeat.

import gridalign { Comparison, Grid, Line, compare }
import ../helpers { all_kept, words }

// How many lines are kept, moved, removed and inserted.
fn tally(lines: [Line]) -> (Int, Int, Int, Int) {
  (
    lines.count(line => line is :kept(_, _)),
    lines.count(line => line is :moved(_, _)),
    lines.count(line => line is :removed(_)),
    lines.count(line => line is :inserted(_)),
  )
}

fn compare_unedited(
  before: Grid<Text>,
  after: Grid<Text>,
  has_headings: Bool = false,
) -> Comparison<Text> {
  changes = compare(before, after, has_headings: has_headings)
  expect changes.patch.edits.is_empty()
  expect changes.patch.apply(before) == after and changes.patch.reversed().apply(after) == before
  changes
}

test "removing one row and inserting another moves no third" {
  (headings, first) = each(("", 0), ("item n / ", 1))
  before = words("{headings}tea 2 / bun 3 / tea 2 / bun 3")
  after = words("{headings}bun 3 / bun 3 / tea 2 / bun 3")
  (rows, rows_back) = (compare_unedited(before, after).rows, compare_unedited(after, before).rows)
  expect tally(rows) == (3 + first, 0, 1, 1) and rows.has(:removed(first))
  expect tally(rows_back) == (3 + first, 0, 1, 1) and rows_back.has(:inserted(first))
}

test "nor does removing one column and inserting another" {
  changes = compare_unedited(words("tea bun tea bun / 2 3 2 3"), words("bun bun tea bun / 3 3 2 3"))
  expect changes.rows == all_kept(2)
  expect tally(changes.columns) == (3, 0, 1, 1) and changes.columns.has(:removed(0))
}
