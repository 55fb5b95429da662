// Compares two tables that have no keys, by aligning both their rows and their columns.
//
//     changes = gridalign.compare(before, after)
//     for row in changes.rows { … }          // kept, moved, inserted or removed
//     for cells in changes.cells { … }       // same, edited, inserted, removed or absent
//     rebuilt = changes.patch.apply(before)  // equal to `after`
//     undo = changes.patch.reversed()        // turns `after` into `before`
//
// The claims on `compare_by` are the package's promises for any cells, and proved.stet restates
// them for text, in the order of the rules in NOTES.md.

pub module

part proofs/gridalign

import ./comparison { describe }
import ./fraction
import ./grid
import ./lines { are_kept_in_order, has_each_line_once, has_every_pair }
import ./pairing { Alignment, Pair, Pairing }
import ./patch
import ./search/align { align }
import ./search/axis { Axis }
import ./search/blanks { part_blank_columns }
import ./search/codes { coded_rows, stands_for }
import ./search/copies { prefer_copies }
import ./search/headings { heading_rows, named_columns }
import ./search/matching { meets_terms }
import ./search/problem { Problem }
import ./search/quotas { Quotas, is_quota_for }
import ./search/reordering { find_reordering, is_exact, is_reordered }
import ./search/terms { Terms }
import ./steps

pub type Grid<T: Owned> = grid.Grid<T>
pub type Ragged = grid.Ragged
pub type Fraction = fraction.Fraction
pub type Comparison<T: Owned> = comparison.Comparison<T>
pub type Line = lines.Line
pub type Cell<T: Owned> = comparison.Cell<T>
pub type Patch<T: Owned> = patch.Patch<T>
pub type Step<T: Owned> = steps.Step<T>
pub type Edit<T: Owned> = patch.Edit<T>
pub type PatchError = patch.PatchError

pub const default_min_shared: fraction.Fraction = Fraction { numerator: 1, denominator: 2 }

// What `is_blank` is unless you give one.
pub fn never_blank<T>(_cell: T) -> Bool { false }

// Aligns two grids, and returns the combined grid and the patch. Two rows are paired only if they
// have equal cells in at least `min_shared` of the narrower grid's columns, and in at least one.
//
// With `has_headings`, the first rows are always paired with each other, and so are the two
// columns of a heading that occurs just once in each.
//
// Cells that `is_blank` accepts are never counted as shared, and the fraction is then of the filled
// cells of the row that has fewer. A change to or from a blank is still an edit.
pub fn compare<T: Key + Copy + Owned>(
  before: Grid<T>,
  after: Grid<T>,
  min_shared: Fraction = default_min_shared,
  has_headings: Bool = false,
  is_blank: pure fn(T) -> Bool = never_blank,
) -> Comparison<T> {
  compare_by(before, after, cell => cell, (a, b) => a == b, min_shared, has_headings, is_blank)
}

// Is like `compare`, for cells that can't be a Map's key, such as floats, or that should be matched
// loosely. Cells with equal keys count as shared when lines are paired. `is_same` decides whether a
// paired cell was edited, and so what the patch holds, and should accept exact copies and nothing
// else. Lines whose keys are all equal may be compared each with each, so a key should tell most
// lines apart.
//
//     compare_by(before, after, x => x.bits(), (x, y) => x.bits() == y.bits())
//     compare_by(before, after, name => name.lower_ascii(), (a, b) => a == b)
pub fn compare_by<T: Copy + Owned, K: Key + Copy + Owned>(
  before: Grid<T>,
  after: Grid<T>,
  key: pure fn(T) -> K,
  is_same: pure fn(T, T) -> Bool,
  min_shared: Fraction = default_min_shared,
  has_headings: Bool = false,
  is_blank: pure fn(T) -> Bool = never_blank,
) -> Comparison<T> {
  // The patch turns the old grid into the new one, and holds the values that it overwrites.
  claim result.patch.fits(before) and result.patch.makes(before, after, is_same)
  claim result.patch.recognizes(before, is_same)

  // Paired data rows share enough.
  claim every row in result.rows {
    if keeps_blanks(is_same, is_blank)
        and row.before() is some(old_row)
        and row.after() is some(new_row)
        and not (has_headings and old_row == 0) {
      share_enough(
        before, after, old_row, new_row, result.columns, min_shared, key, is_same, is_blank,
      )
    }
  }

  // The combined grid has every line once, and marks each line and cell truthfully.
  claim result.shows(before, after, is_same)
  claim are_kept_in_order(result.rows) and are_kept_in_order(result.columns)

  // It shows changes just if the grids differ, and shows a reordering as only moves.
  claim if is_exact(is_same) { result.has_changes() != identical(before.rows, after.rows) }
  claim if is_exact(is_same) and is_reordered(before, after, has_headings) {
    result.has_only_moves()
  }

  // The heading rows are paired, and so are the two columns of a heading that occurs once in each.
  claim if has_headings and before.height() > 0 and after.height() > 0 {
    every row in result.rows { (row.before() == 0) == (row.after() == 0) }
  }

  claim every column in result.columns {
    every new_column in 0..after.width() {
      if has_headings
          and is_exact(is_same)
          and column.before() is some(old_column)
          and have_one_name(before, after, old_column, new_column, key, is_blank) {
        column.after() == new_column
      }
    }
  }

  alignment = find_alignment(before, after, min_shared, key, is_same, has_headings, is_blank)
  changes = describe(before, after, alignment, is_same)
  proof lines_share_as_paired(
    changes.columns, alignment, before, after, min_shared, has_headings, key, is_same, is_blank,
  )
  changes
}

// Whether an old row and a new one share enough cells, in the columns that are shown as paired.
spec fn share_enough<T: Owned, K: Key>(
  before: Grid<T>,
  after: Grid<T>,
  old_row: Int,
  new_row: Int,
  columns: [Line],
  min_shared: Fraction,
  key: fn(T) -> K,
  is_same: fn(T, T) -> Bool,
  is_blank: fn(T) -> Bool,
) -> Bool {
  shared = columns.count(column => {
    column.before() is some(old_column)
      and column.after() is some(new_column)
      and is_shared(
        before,
        after,
        (old_row, old_column),
        (new_row, new_column),
        key,
        is_same,
        is_blank,
      )
  })

  is_enough(
    shared,
    filled_in(before, old_row, is_blank),
    filled_in(after, new_row, is_blank),
    min_shared,
  )
}

// Whether an old cell and a new one count as shared. Each is given by its row and its column.
spec fn is_shared<T: Owned, K: Key>(
  before: Grid<T>,
  after: Grid<T>,
  was_at: (Int, Int),
  now_at: (Int, Int),
  key: fn(T) -> K,
  is_same: fn(T, T) -> Bool,
  is_blank: fn(T) -> Bool,
) -> Bool {
  before.rows.get(was_at.0)?.get(was_at.1) is some(was)
    and after.rows.get(now_at.0)?.get(now_at.1) is some(now)
    and not is_blank(was)
    and not is_blank(now)
    and (is_same(was, now) or key(was) == key(now))
}

spec fn filled_in<T: Owned>(grid: Grid<T>, row: Int, is_blank: fn(T) -> Bool) -> Int {
  cells = grid.rows.get(row) else return 0
  cells.count(cell => not is_blank(cell))
}

// Whether two rows with these numbers of filled cells share enough of them to be paired.
spec fn is_enough(shared: Int, was_filled: Int, now_filled: Int, min_shared: Fraction) -> Bool {
  shared * min_shared.denominator >= min(was_filled, now_filled) * min_shared.numerator
    and (shared > 0 or was_filled + now_filled == 0)
}

// Whether `is_same` never takes a blank for a filled cell, as an exact one doesn't.
spec fn keeps_blanks<T: Owned>(is_same: fn(T, T) -> Bool, is_blank: fn(T) -> Bool) -> Bool {
  every a: T {
    every b: T { not is_same(a, b) or is_blank(a) == is_blank(b) }
  }
}

// Whether an old column and a new one have filled headings with the same key, and no other column
// does.
spec fn have_one_name<T: Owned, K: Key>(
  before: Grid<T>,
  after: Grid<T>,
  old_column: Int,
  new_column: Int,
  key: fn(T) -> K,
  is_blank: fn(T) -> Bool,
) -> Bool {
  before.rows.first() is some(was)
    and after.rows.first() is some(now)
    and is_name(was, old_column, key, is_blank)
    and is_name(now, new_column, key, is_blank)
    and key(was[old_column]) == key(now[new_column])
}

spec fn is_name<T: Owned, K: Key>(
  headings: [T],
  at: Int,
  key: fn(T) -> K,
  is_blank: fn(T) -> Bool,
) -> Bool {
  0 <= at < headings.size and not is_blank(headings[at]) and every other, heading in headings {
    other == at or is_blank(heading) or key(heading) != key(headings[at])
  }
}

// Returns the search's alignment with its ties given to exact copies, unless it overlooks that the
// grid is unchanged or only reordered.
fn find_alignment<T: Copy + Owned, K: Key + Copy + Owned>(
  before: Grid<T>,
  after: Grid<T>,
  min_shared: Fraction,
  key: pure fn(T) -> K,
  is_same: pure fn(T, T) -> Bool,
  has_headings: Bool,
  is_blank: pure fn(T) -> Bool,
) -> Alignment {
  claim result.is_for(before, after)
  claim if keeps_blanks(is_same, is_blank) {
    rows_share(result, before, after, min_shared, has_headings, key, is_same, is_blank)
  }

  claim if has_headings and before.height() > 0 and after.height() > 0 {
    result.rows.new_of[0] == 0
  }

  claim if has_headings and is_exact(is_same) {
    pairs_names(result.columns, before, after, key, is_blank)
  }

  claim if is_exact(is_same) and identical(before.rows, after.rows) {
    result.rows.is_in_place() and result.columns.is_in_place()
  }

  claim if is_exact(is_same) and is_reordered(before, after, has_headings) {
    result.is_reordering(before, after, is_same)
  }

  in_place = Alignment.by_position(before, after)
  proof moves_share_all(in_place, before, after, min_shared, has_headings, key, is_same, is_blank)
  if in_place.only_moves(before, after, is_same) { return in_place }

  rows = coded_rows(before, after, key, is_blank)
  terms = Terms { pins: heading_rows(rows, has_headings), quotas: Quotas.of(rows, min_shared) }
  named = named_columns(rows, has_headings)
  problem = Problem(rows, terms, named)
  found = align(problem)
  proof moves_share_all(found, before, after, min_shared, has_headings, key, is_same, is_blank)
  if found.only_moves(before, after, is_same) { return found }
  if find_reordering(before, after, key, is_same, has_headings) is some(reordering) {
    proof moves_share_all(
      reordering, before, after, min_shared, has_headings, key, is_same, is_blank,
    )
    return reordering
  }

  traded = prefer_copies(found, problem, before, after, is_same)
  best = part_blank_columns(traded, problem, before, after, is_same)
  proof codes_share_cells(
    best, problem.rows, problem.terms, before, after, min_shared, has_headings, key, is_same,
    is_blank,
  )
  best
}
