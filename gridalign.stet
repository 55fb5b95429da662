// Compares two tables that have no keys, by aligning both their rows and their columns.
//
//     changes = gridalign.compare(before, after)
//     for row in changes.rows { … }          // kept, moved, inserted or removed
//     for cells in changes.cells { … }       // same, edited, inserted, removed or absent
//     rebuilt = changes.patch.apply(before)  // equal to `after`

pub module

part proofs/gridalign

import ./comparison { describe }
import ./fraction
import ./grid
import ./lines { are_kept_in_order, has_every_pair }
import ./pairing { Alignment }
import ./patch
import ./search/align { align }
import ./search/blanks { part_blank_columns }
import ./search/codes { coded_rows }
import ./search/copies { prefer_copies }
import ./search/headings { heading_rows, named_columns }
import ./search/quotas { needed_by, quota_of }
import ./search/reordering { find_reordering, is_exact, is_reordered }
import ./search/terms { Terms }
import ./steps

pub type Grid<T: Owned> = grid.Grid<T>
pub type Ragged = grid.Ragged
pub type Fraction = fraction.Fraction
pub type Comparison<T: Owned> = comparison.Comparison<T>
pub type Line = lines.Line
pub type Cell<T: Owned> = comparison.Cell<T>
pub type Patch<T: Owned> = patch.Patch<T>
pub type Step<T: Owned> = steps.Step<T>
pub type Edit<T: Owned> = patch.Edit<T>
pub type PatchError = patch.PatchError

pub const default_min_shared: fraction.Fraction = Fraction { numerator: 1, denominator: 2 }

// What `is_blank` is unless you give one.
pub fn never_blank<T>(_cell: T) -> Bool { false }

// Aligns two grids, and returns the combined grid and the patch. Two rows are paired only if they
// have equal cells in at least `min_shared` of the narrower grid's columns, and in at least one.
//
// With `has_headings`, the first rows are always paired with each other, and so are the two
// columns of a heading that occurs just once in each.
//
// Cells that `is_blank` accepts are never counted as shared, and the fraction is then of the filled
// cells of the row that has fewer. A change to or from a blank is still an edit.
pub fn compare<T: Key + Copy + Owned>(
  before: Grid<T>,
  after: Grid<T>,
  min_shared: Fraction = default_min_shared,
  has_headings: Bool = false,
  is_blank: pure fn(T) -> Bool = never_blank,
) -> Comparison<T> {
  compare_by(before, after, cell => cell, (a, b) => a == b, min_shared, has_headings, is_blank)
}

// Is like `compare`, for cells that can't be a Map's key, such as floats, or that should be matched
// loosely. Cells with equal keys count as shared when lines are paired. `is_same` decides whether a
// paired cell was edited, and so what the patch holds, and should accept exact copies and nothing
// else. Lines whose keys are all equal may be compared each with each, so a key should tell most
// lines apart.
//
//     compare_by(before, after, x => x.bits(), (x, y) => x.bits() == y.bits())
//     compare_by(before, after, name => name.lower_ascii(), (a, b) => a == b)
pub fn compare_by<T: Copy + Owned, K: Key + Copy + Owned>(
  before: Grid<T>,
  after: Grid<T>,
  key: pure fn(T) -> K,
  is_same: pure fn(T, T) -> Bool,
  min_shared: Fraction = default_min_shared,
  has_headings: Bool = false,
  is_blank: pure fn(T) -> Bool = never_blank,
) -> Comparison<T> {
  claim result.patch.fits(before) and result.patch.makes(before, after, is_same)
  claim result.patch.recognizes(before, is_same)
  claim result.shows(before, after, is_same)
  claim are_kept_in_order(result.rows) and are_kept_in_order(result.columns)
  claim if is_exact(is_same) { result.has_changes() != identical(before.rows, after.rows) }
  claim if is_exact(is_same) and is_reordered(before, after, has_headings) {
    result.has_only_moves()
  }

  claim every row in result.rows {
    if row.before() is some(old_row)
        and row.after() is some(new_row)
        and not (has_headings and old_row == 0) {
      shared = result.columns.count(column => {
        column.before() is some(old_column)
          and column.after() is some(new_column)
          and is_shared(before, after, (old_row, old_column), (new_row, new_column), key, is_same)
      })

      shared * min_shared.denominator >= min(before.width(), after.width()) * min_shared.numerator
        and (shared > 0 or result.columns.is_empty())
    }
  }

  spec needed = needed_by(quota_of(before.width(), min_shared), quota_of(after.width(), min_shared))
  alignment = find_alignment(before, after, min_shared, key, is_same, has_headings, is_blank)
  changes = describe(before, after, alignment, is_same)

  // The combined grid has each pair of columns, so its rows share what the alignment's do.
  prove every old_row, partner in alignment.rows.new_of {
    if partner is some(new_row) {
      needed <= changes.columns.count(column => {
        column.before() is some(old_column)
          and column.after() is some(new_column)
          and is_shared(before, after, (old_row, old_column), (new_row, new_column), key, is_same)
      })
    }
  } by {
    has_every_pair(
      changes.columns,
      alignment.columns,
      alignment.columns.pairs(),
      (old_column, new_column) => {
        is_shared(before, after, (old_row, old_column), (partner else 0, new_column), key, is_same)
      },
    )
  }

  changes
}

// Returns the search's alignment with its ties given to exact copies, unless it overlooks that the
// grid is unchanged or only reordered.
fn find_alignment<T: Copy + Owned, K: Key + Copy + Owned>(
  before: Grid<T>,
  after: Grid<T>,
  min_shared: Fraction,
  key: pure fn(T) -> K,
  is_same: pure fn(T, T) -> Bool,
  has_headings: Bool,
  is_blank: pure fn(T) -> Bool,
) -> Alignment {
  spec needed = needed_by(quota_of(before.width(), min_shared), quota_of(after.width(), min_shared))

  claim result.is_for(before, after) and rows_share(needed, result, before, after, key, is_same)
  claim if is_exact(is_same) and identical(before.rows, after.rows) {
    result.rows.is_in_place() and result.columns.is_in_place()
  }

  claim if is_exact(is_same) and is_reordered(before, after, has_headings) {
    result.is_reordering(before, after, is_same)
  }

  in_place = Alignment.by_position(before, after)
  if in_place.only_moves(before, after, is_same) { return in_place }

  rows = coded_rows(before, after, key, is_blank)
  terms = Terms { pins: heading_rows(rows, has_headings), quotas: rows.quotas(min_shared) }
  named = named_columns(rows, has_headings)
  found = align(rows, terms, named)
  if found.only_moves(before, after, is_same) { return found }
  if find_reordering(before, after, key, is_same, has_headings) is some(reordering) {
    return reordering
  }

  traded = prefer_copies(found, before, after, rows, terms, is_same)
  best = part_blank_columns(traded, before, after, rows, terms, named, is_same)

  // Cells with the same code have the same key.
  prove every old_row, partner in best.rows.new_of {
    if partner is some(new_row) {
      rows.shared_by(old_row, new_row, best.columns.pairs()) <= best.columns.pairs().count(pair => {
        is_shared(before, after, (old_row, pair.before), (new_row, pair.after), key, is_same)
      })
    }
  }

  best
}

// Whether an old cell and a new one count as shared. Each is given by its row and its column.
spec fn is_shared<T: Owned, K: Key>(
  before: Grid<T>,
  after: Grid<T>,
  was_at: (Int, Int),
  now_at: (Int, Int),
  key: fn(T) -> K,
  is_same: fn(T, T) -> Bool,
) -> Bool {
  before.rows.get(was_at.0)?.get(was_at.1) is some(was)
    and after.rows.get(now_at.0)?.get(now_at.1) is some(now)
    and (is_same(was, now) or key(was) == key(now))
}
