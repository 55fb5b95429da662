// Compares two tables that have no keys, by aligning both their rows and their columns.
//
//     changes = gridalign.compare(before, after)
//     for row in changes.rows { … }          // kept, moved, inserted or removed
//     for cells in changes.cells { … }       // same, edited, inserted, removed or absent
//     rebuilt = changes.patch.apply(before)  // equal to `after`

pub module

import ./comparison { describe }
import ./fraction
import ./grid
import ./lines
import ./pairing { Alignment }
import ./patch
import ./search/align { align }
import ./search/codes { coded_rows }
import ./search/reordering { find_reordering, is_exact, is_reordered }
import ./steps

pub type Grid<T: Owned> = grid.Grid<T>
pub type Ragged = grid.Ragged
pub type Fraction = fraction.Fraction
pub type Comparison<T: Owned> = comparison.Comparison<T>
pub type Line = lines.Line
pub type Cell<T: Owned> = comparison.Cell<T>
pub type Patch<T: Owned> = patch.Patch<T>
pub type Step<T: Owned> = steps.Step<T>
pub type Edit<T: Owned> = patch.Edit<T>
pub type PatchError = patch.PatchError

pub const default_min_shared: fraction.Fraction = Fraction { numerator: 1, denominator: 2 }

// Aligns two grids, and returns the combined grid and the patch. Two rows are paired only if they
// have equal cells in at least `min_shared` of the wider grid's columns, and in at least one.
pub fn compare<T: Key + Copy + Owned>(
  before: Grid<T>,
  after: Grid<T>,
  min_shared: Fraction = default_min_shared,
) -> Comparison<T> {
  compare_by(before, after, cell => cell, (a, b) => a == b, min_shared)
}

// Is like `compare`, for cells that can't be a Map's key, such as floats, or that should be matched
// loosely. Cells with equal keys count as shared when lines are paired. `is_same` decides whether a
// paired cell was edited, and so what the patch holds, and should only accept an exact copy.
//
//     compare_by(before, after, x => x.bits(), (x, y) => x.bits() == y.bits())
//     compare_by(before, after, name => name.lower_ascii(), (a, b) => a == b)
pub fn compare_by<T: Copy + Owned, K: Key + Copy + Owned>(
  before: Grid<T>,
  after: Grid<T>,
  key: pure fn(T) -> K,
  is_same: pure fn(T, T) -> Bool,
  min_shared: Fraction = default_min_shared,
) -> Comparison<T> {
  claim result.patch.fits(before) and result.patch.makes(before, after, is_same)
  claim result.shows(before, after, is_same)
  claim if is_exact(is_same) and identical(before.rows, after.rows) { not result.has_changes() }
  claim if is_exact(is_same) and is_reordered(before, after) { result.has_only_moves() }
  claim every row in result.rows {
    if row.before() is some(old_row) and row.after() is some(new_row) {
      shared = result.columns.count(column => {
        column.before() is some(old_column)
          and column.after() is some(new_column)
          and is_alike(
            before.rows[old_row][old_column],
            after.rows[new_row][new_column],
            key,
            is_same,
          )
      })

      shared * min_shared.denominator >= max(before.width(), after.width()) * min_shared.numerator
    }
  }

  // Rows with nothing in common stay apart even at a fraction of 0, unless they have no cells.
  width = max(before.width(), after.width())
  needed = max(min_shared.least_of(width), min(width, 1))
  changes = describe(before, after, find_alignment(before, after, needed, key, is_same), is_same)

  // The search isn't proved, so the one rule that depends on it is checked against the real cells.
  if changes.rows.any(
    row => shares_too_little(before, after, row, changes.columns, needed, key, is_same)
  ) {
    panic("the search paired rows that share too few cells")
  }

  changes
}

fn find_alignment<T: Copy + Owned, K: Key + Copy + Owned>(
  before: Grid<T>,
  after: Grid<T>,
  needed: Size,
  key: pure fn(T) -> K,
  is_same: pure fn(T, T) -> Bool,
) -> Alignment {
  claim if is_exact(is_same) and identical(before.rows, after.rows) {
    result.rows.is_in_place() and result.columns.is_in_place()
  }

  claim if is_exact(is_same) and is_reordered(before, after) {
    result.is_reordering(before, after, is_same)
  }

  in_place = Alignment.by_position(before, after)
  if in_place.only_moves(before, after, is_same) { return in_place }

  found = align(coded_rows(before, after, key), needed)
  if found.only_moves(before, after, is_same) { return found }
  find_reordering(before, after, key, is_same) else found
}

fn shares_too_little<T: Owned, K: Key>(
  before: Grid<T>,
  after: Grid<T>,
  row: Line,
  columns: [Line],
  needed: Size,
  key: pure fn(T) -> K,
  is_same: pure fn(T, T) -> Bool,
) -> Bool {
  old_row = row.before() else return false
  new_row = row.after() else return false
  needed > columns.count(column => {
    column.before() is some(old_column)
      and column.after() is some(new_column)
      and is_alike(before.rows[old_row][old_column], after.rows[new_row][new_column], key, is_same)
  })
}

// `is_same` is asked first only because it saves making two keys.
fn is_alike<T, K: Key>(a: T, b: T, key: pure fn(T) -> K, is_same: pure fn(T, T) -> Bool) -> Bool {
  is_same(a, b) or key(a) == key(b)
}
