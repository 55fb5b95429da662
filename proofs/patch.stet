// The terms and lemmas that show that a patch destroys only the values that it was made for.

part of patch

// Whether each cell that the patch edits or removes has the value that the patch holds for it.
internal spec fn Patch.recognizes(self, before: Grid<T>, is_same: fn(T, T) -> Bool) -> Bool {
  rows = sources_of(@rows)
  columns = sources_of(@columns)
  @recognizes_removed(before, left_out(rows, @old_height), left_out(columns, @old_width), is_same)
    and every change in @edits { change.recognizes(before, rows, columns, is_same) }
}

spec fn Edit.recognizes(
  self,
  before: Grid<T>,
  rows: [Source<T>],
  columns: [Source<T>],
  is_same: fn(T, T) -> Bool,
) -> Bool {
  if rows.get(@row) is some(:old_line(row)) and columns.get(@column) is some(:old_line(column)) {
    holds(before, row, column, @old_value, is_same)
  }
}

spec fn Patch.recognizes_removed(
  self,
  before: Grid<T>,
  rows: [Size],
  columns: [Size],
  is_same: fn(T, T) -> Bool,
) -> Bool {
  @removed_rows.size == rows.size
    and @removed_columns.size == columns.size
    and (every at, row in rows {
      every column, value in @removed_rows[at] { holds(before, row, column, value, is_same) }
    })
    and every at, column in columns {
      every row, value in @removed_columns[at] { holds(before, row, column, value, is_same) }
    }
}

spec fn holds<T: Owned>(
  grid: Grid<T>,
  row: Int,
  column: Int,
  value: T,
  is_same: fn(T, T) -> Bool,
) -> Bool {
  0 <= row < grid.height()
    and 0 <= column < grid.width()
    and is_expected(value, grid.rows[row][column], is_same)
}

// If a patch accepts two grids, it neither removes nor edits a cell in which they differ.
internal proof fn spares_difference(
  patch: Patch<Text>,
  before: Grid<Text>,
  given: Grid<Text>,
  row: Int,
  column: Int,
) {
  require patch.fits(before), patch.recognizes(before, (a, b) => a == b)
  require patch.fits(given), patch.recognizes(given, (a, b) => a == b)
  require 0 <= row < given.height(), 0 <= column < given.width()

  claim before.rows[row][column] == given.rows[row][column] or patch.spares(row, column)

  if before.rows[row][column] != given.rows[row][column] {
    prove every at, removed in left_out(sources_of(patch.rows), patch.old_height) {
      patch.removed_rows[at][column] == before.rows[removed][column] and removed != row
    }

    prove every at, removed in left_out(sources_of(patch.columns), patch.old_width) {
      patch.removed_columns[at][row] == before.rows[row][removed] and removed != column
    }
  }
}

// Whether this cell of the old grid is copied to the new one, and isn't edited there.
internal spec fn Patch.spares(self, old_row: Int, old_column: Int) -> Bool {
  any row, row_source in sources_of(@rows) {
    row_source.copies(old_row) and any column, column_source in sources_of(@columns) {
      column_source.copies(old_column) and not @edits.any(change => change.is_at(row, column))
    }
  }
}
