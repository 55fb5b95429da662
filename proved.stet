// States the rules that must always hold, in a user's terms and in the order that NOTES.md numbers
// them. The claims use none of the code's helpers, so that one slip can't change both.
//
// This file is only here for its proofs, and the package's users can't import it. Generic code is
// proved for the types that it's given here.

import diff
import ./gridalign { Comparison, Fraction, Grid, Patch, compare, compare_by }
import ./patch { reverse_goes_back, spares_difference }
import ./search/counts { add_counts }
import ./steps { inserts_are_sources }

// How two grids are compared: by `compare` or under a loose key, and with or without the options.
pub data Way { is_loose: Bool, options: Options? }

// The blank cells are those that `blanks` lists, so under the loose key one may have a filled
// cell's key.
pub data Options { has_headings: Bool, blanks: List<Text> }

// Rule 1. The patch turns the old grid into exactly the new one.
pub fn patch_old_grid(
  before: Grid<Text>,
  after: Grid<Text>,
  min_shared: Fraction,
  way: Way,
) -> Grid<Text> {
  claim succeeds and identical(result.rows, after.rows)

  compare_either_way(before, after, min_shared, way).patch.apply(before)
}

// So it does for numbers, under a key that makes different ones alike.
pub fn patch_numbers(before: Grid<Int>, after: Grid<Int>, min_shared: Fraction) -> Grid<Int> {
  claim succeeds and identical(result.rows, after.rows)

  compare_by(before, after, number => max(number, 0), (a, b) => a == b, min_shared).patch
    .apply(before)
}

// A patch never overwrites or removes a value other than the one that it was made for. So if it
// accepts another grid, whatever that has in place of an old value is still there afterward.
pub fn patch_another_grid(
  before: Grid<Text>,
  after: Grid<Text>,
  given: Grid<Text>,
  min_shared: Fraction,
  way: Way,
) -> Grid<Text> {
  claim if succeeds {
    given.height() == before.height() and given.width() == before.width()
  }

  claim every row, cells in given.rows {
    every column, cell in cells {
      if succeeds and before.rows.get(row)?.get(column) != cell {
        any new_cells in result.rows { new_cells.has(cell) }
      }
    }
  }

  patch = compare_either_way(before, after, min_shared, way).patch
  patched = patch.apply(given)

  // The patch accepts its own grid too, so it can't touch a cell in which the two differ.
  prove every row in 0..given.height() {
    every column in 0..given.width() {
      before.rows[row][column] == given.rows[row][column] or patch.spares(row, column)
    }
  } by {
    spares_difference(patch, before, given, row, column)
  }

  patched
}

// Rule 2. A cell is shown as edited only when its row and its column are both paired, and it really
// changed.
pub fn compare_for_edits(
  before: Grid<Text>,
  after: Grid<Text>,
  min_shared: Fraction,
  way: Way,
) -> Comparison<Text> {
  claim every row, cells in result.cells {
    every column, cell in cells {
      if cell is :edited(was, now) {
        was != now
          and (result.rows[row] is :kept(_, _) | :moved(_, _))
          and (result.columns[column] is :kept(_, _) | :moved(_, _))
      }
    }
  }

  compare_either_way(before, after, min_shared, way)
}

// Rule 3. Rows that share less than the fraction of the narrower row's cells are never paired.
pub fn compare_with_fraction(
  before: Grid<Text>,
  after: Grid<Text>,
  min_shared: Fraction,
) -> Comparison<Text> {
  claim every row in result.rows {
    if row is :kept(old_row, new_row) | :moved(old_row, new_row) {
      (was, now) = (before.rows[old_row], after.rows[new_row])
      shared = result.columns.count(column => {
        column is :kept(old_column, new_column) | :moved(old_column, new_column)
          and was[old_column] == now[new_column]
      })

      shared * min_shared.denominator >= min(was.size, now.size) * min_shared.numerator
    }
  }

  compare(before, after, min_shared)
}

// With blanks, data rows that share less than the fraction of the emptier row's filled cells are
// never paired, and nor are those that share none, unless both are wholly blank.
pub fn compare_with_blanks(
  before: Grid<Text>,
  after: Grid<Text>,
  min_shared: Fraction,
  is_loose: Bool,
  has_headings: Bool,
  blanks: [Text],
) -> Comparison<Text> {
  claim every row in result.rows {
    if row is :kept(old_row, new_row) | :moved(old_row, new_row)
        and (old_row > 0 or not has_headings) {
      (was, now) = (before.rows[old_row], after.rows[new_row])
      shared = result.columns.count(column => {
        column is :kept(old_column, new_column) | :moved(old_column, new_column)
          and not blanks.has(was[old_column])
          and not blanks.has(now[new_column])
          and is_match(was[old_column], now[new_column], is_loose)
      })

      (was_filled, now_filled) =
        (was.count(cell => not blanks.has(cell)), now.count(cell => not blanks.has(cell)))
      shared * min_shared.denominator >= min(was_filled, now_filled) * min_shared.numerator
        and (shared > 0 or was_filled + now_filled == 0)
    }
  }

  compare_with_options(before, after, min_shared, is_loose, has_headings, blanks)
}

// Rule 4, that the combined grid loses nothing and invents nothing, isn't restated here. It's the
// claim `result.shows(…)` on `compare_by`, which is proved for each call in this file.

// Rule 5. A grid compared with itself shows no changes.
pub fn compare_with_itself(grid: Grid<Text>, min_shared: Fraction, way: Way) -> Comparison<Text> {
  claim not result.has_changes() and shows_only_moves(result)
  claim every line in result.rows + result.columns { line is :kept(_, _) }

  compare_either_way(grid, grid, min_shared, way)
}

// Grids that differ always show some.
pub fn compare_for_changes(
  before: Grid<Text>,
  after: Grid<Text>,
  min_shared: Fraction,
  way: Way,
) -> Bool {
  claim result == (before.rows != after.rows)

  compare_either_way(before, after, min_shared, way).has_changes()
}

// Rule 6. If only the data rows were reordered, nothing is shown as inserted, removed or edited.
pub fn compare_reordered_rows(
  before: Grid<Text>,
  after: Grid<Text>,
  min_shared: Fraction,
  way: Way,
) -> Comparison<Text> {
  spec has_headings = way.options?.has_headings else false

  claim if is_permutation(before.rows, after.rows)
      and (not has_headings or before.rows.first() == after.rows.first()) {
    shows_only_moves(result)
  }

  compare_either_way(before, after, min_shared, way)
}

// Nor if only the columns were. `order` lists the old columns as the new grid has them.
pub fn compare_reordered_columns(
  before: Grid<Text>,
  after: Grid<Text>,
  order: [Int],
  min_shared: Fraction,
  way: Way,
) -> Comparison<Text> {
  proved require is_permutation(range_list(0, before.width()), order)
  proved require every column in order { 0 <= column < before.width() }
  proved require after.height() == before.height()
  proved require every row, cells in after.rows {
    cells.size == order.size
      and every column, cell in cells { cell == before.rows[row][order[column]] }
  }

  claim shows_only_moves(result)

  spec old_columns = before.columns()
  spec places = range_list(0, before.width())
  prove identical(old_columns, places.map(at => old_columns.get(at) else []))
  prove identical(after.columns(), order.map(at => old_columns.get(at) else []))
  proof permutation_map(places, order, at => old_columns.get(at) else [])
  compare_either_way(before, after, min_shared, way)
}

spec fn shows_only_moves(changes: Comparison<Text>) -> Bool {
  (every line in changes.rows + changes.columns { line is :kept(_, _) | :moved(_, _) })
    and (every cells in changes.cells {
      every cell in cells { cell is :same(_) }
    })
    and changes.patch.edits.is_empty()
}

// Rule 7. A patch from outside, whatever it holds, can't crash or hang the program that applies it.
// Nor can it make a grid that's out of proportion to the old one and the patch itself.
pub fn apply_any_patch(patch: Patch<Text>, before: Grid<Text>) -> Grid<Text> {
  claim never panics
  claim terminates
  claim if succeeds { result.height() <= before.height() + patch.rows.size }
  claim if succeeds { result.width() <= before.width() + patch.columns.size }

  // Those two bounds multiply, so they'd let a short patch make a huge grid. But the patch has to
  // spell out every cell of each line that it adds.
  claim every step in patch.rows {
    if succeeds and step is :insert(cells) { cells.size == result.width() }
  }

  claim every step in patch.columns {
    if succeeds and step is :insert(cells) { cells.size == result.height() }
  }

  // `apply` checks the length of each new line, and each inserted row is one of those.
  proof inserts_are_sources(patch.rows)

  // So is each inserted column.
  proof inserts_are_sources(patch.columns)
  patch.apply(before)
}

// A patch from outside can't crash or hang the program that reverses it either, and its reverse has
// no more steps than it has steps and removed lines, whatever size of grid it names.
pub fn reverse_any_patch(patch: Patch<Text>) -> Patch<Text> {
  claim never panics
  claim terminates
  claim if succeeds {
    result.rows.size <= patch.rows.size + patch.removed_rows.size
  }

  claim if succeeds {
    result.columns.size <= patch.columns.size + patch.removed_columns.size
  }

  claim if succeeds { result.edits.size == patch.edits.size }

  patch.reversed()
}

// Rule 8. With headings, the heading rows pair with each other and nothing else, and so do the two
// columns of a heading that's filled and occurs once in each.
pub fn compare_with_headings(
  before: Grid<Text>,
  after: Grid<Text>,
  min_shared: Fraction,
  is_loose: Bool,
  blanks: [Text],
) -> Comparison<Text> {
  proved require before.height() > 0 and after.height() > 0

  spec was = before.rows[0]
  spec now = after.rows[0]

  claim every row in result.rows { (row.before() == 0) == (row.after() == 0) }
  claim every column in result.columns {
    every new_column, heading in now {
      if column.before() is some(old_column)
          and is_only_one(was, old_column, heading, is_loose, blanks)
          and is_only_one(now, new_column, heading, is_loose, blanks) {
        column.after() == new_column
      }
    }
  }

  compare_with_options(before, after, min_shared, is_loose, true, blanks)
}

// Whether the only filled heading that matches this one is at that place.
spec fn is_only_one(
  headings: [Text],
  place: Int,
  heading: Text,
  is_loose: Bool,
  blanks: [Text],
) -> Bool {
  0 <= place < headings.size and every at, other in headings {
    (at == place) == (not blanks.has(other) and is_match(other, heading, is_loose))
  }
}

spec fn is_match(was: Text, now: Text, is_loose: Bool) -> Bool {
  was == now or (is_loose and was.lower_ascii() == now.lower_ascii())
}

// Rule 9. The reverse of a comparison's patch turns the new grid into exactly the old one, and the
// reverse of that turns the old grid into the new.
pub fn undo_and_redo(
  before: Grid<Text>,
  after: Grid<Text>,
  min_shared: Fraction,
  way: Way,
) -> (Grid<Text>, Grid<Text>) {
  claim succeeds and identical(result.0.rows, before.rows) and identical(result.1.rows, after.rows)

  patch = compare_either_way(before, after, min_shared, way).patch
  undo = patch.reversed()
  proof reverse_goes_back(patch, undo, before, after)
  redo = undo.reversed()
  proof reverse_goes_back(undo, redo, after, before)
  (undo.apply(after), redo.apply(before))
}

// If the reverse accepts a grid that has changed since, each changed value is still somewhere in
// the result.
pub fn undo_another_grid(
  before: Grid<Text>,
  after: Grid<Text>,
  given: Grid<Text>,
  min_shared: Fraction,
  way: Way,
) -> Grid<Text> {
  claim if succeeds {
    given.height() == after.height() and given.width() == after.width()
  }

  claim every row, cells in given.rows {
    every column, cell in cells {
      if succeeds and after.rows.get(row)?.get(column) != cell {
        any old_cells in result.rows { old_cells.has(cell) }
      }
    }
  }

  patch = compare_either_way(before, after, min_shared, way).patch
  undo = patch.reversed()
  proof reverse_goes_back(patch, undo, before, after)
  undone = undo.apply(given)
  prove every row in 0..given.height() {
    every column in 0..given.width() {
      after.rows[row][column] == given.rows[row][column] or undo.spares(row, column)
    }
  } by {
    spares_difference(undo, after, given, row, column)
  }

  undone
}

// Besides those rules, any two grids can be compared. Two panics are left out: one for a count of
// cells that no memory could hold, and one inside Stet's diff library, which this package can't
// prove unreachable.
pub fn compare_any_grids(
  before: Grid<Text>,
  after: Grid<Text>,
  min_shared: Fraction,
  way: Way,
) -> Comparison<Text> {
  claim never panics except [add_counts, diff.stop]
  claim terminates

  compare_either_way(before, after, min_shared, way)
}

// A claim that goes through this is proved for every way to compare.
fn compare_either_way(
  before: Grid<Text>,
  after: Grid<Text>,
  min_shared: Fraction,
  way: Way,
) -> Comparison<Text> {
  if way.options is some(options) {
    return compare_with_options(
      before, after, min_shared, way.is_loose, options.has_headings, options.blanks,
    )
  }

  if not way.is_loose { return compare(before, after, min_shared) }
  compare_by(before, after, name => name.lower_ascii(), (a, b) => a == b, min_shared)
}

fn compare_with_options(
  before: Grid<Text>,
  after: Grid<Text>,
  min_shared: Fraction,
  is_loose: Bool,
  has_headings: Bool,
  blanks: [Text],
) -> Comparison<Text> {
  if not is_loose {
    return compare(before, after, min_shared, has_headings, cell => blanks.has(cell))
  }

  compare_by(
    before,
    after,
    name => name.lower_ascii(),
    (a, b) => a == b,
    min_shared,
    has_headings,
    cell => blanks.has(cell),
  )
}
