// The terms and lemmas that show that a patch destroys only the values that it was made for, and
// that its reverse undoes it.

part of patch

// Whether each cell that the patch edits or removes has the value that the patch holds for it.
internal spec fn Patch.recognizes(self, before: Grid<T>, is_same: fn(T, T) -> Bool) -> Bool {
  rows = sources_of(@rows)
  columns = sources_of(@columns)
  @recognizes_removed(before, left_out(rows, @old_height), left_out(columns, @old_width), is_same)
    and every change in @edits { change.recognizes(before, rows, columns, is_same) }
}

spec fn Edit.recognizes(
  self,
  before: Grid<T>,
  rows: [Source<T>],
  columns: [Source<T>],
  is_same: fn(T, T) -> Bool,
) -> Bool {
  if rows.get(@row) is some(:old_line(row)) and columns.get(@column) is some(:old_line(column)) {
    holds(before, row, column, @old_value, is_same)
  }
}

spec fn Patch.recognizes_removed(
  self,
  before: Grid<T>,
  rows: [Size],
  columns: [Size],
  is_same: fn(T, T) -> Bool,
) -> Bool {
  @removed_rows.size == rows.size
    and @removed_columns.size == columns.size
    and (every at, row in rows {
      every column, value in @removed_rows[at] { holds(before, row, column, value, is_same) }
    })
    and every at, column in columns {
      every row, value in @removed_columns[at] { holds(before, row, column, value, is_same) }
    }
}

spec fn holds<T: Owned>(
  grid: Grid<T>,
  row: Int,
  column: Int,
  value: T,
  is_same: fn(T, T) -> Bool,
) -> Bool {
  0 <= row < grid.height()
    and 0 <= column < grid.width()
    and is_expected(value, grid.rows[row][column], is_same)
}

// If a patch accepts two grids, it neither removes nor edits a cell in which they differ.
internal proof fn spares_difference(
  patch: Patch<Text>,
  before: Grid<Text>,
  given: Grid<Text>,
  row: Int,
  column: Int,
) {
  require patch.fits(before), patch.recognizes(before, (a, b) => a == b)
  require patch.fits(given), patch.recognizes(given, (a, b) => a == b)
  require 0 <= row < given.height(), 0 <= column < given.width()

  claim before.rows[row][column] == given.rows[row][column] or patch.spares(row, column)

  if before.rows[row][column] != given.rows[row][column] {
    prove every at, removed in left_out(sources_of(patch.rows), patch.old_height) {
      patch.removed_rows[at][column] == before.rows[removed][column] and removed != row
    }

    prove every at, removed in left_out(sources_of(patch.columns), patch.old_width) {
      patch.removed_columns[at][row] == before.rows[row][removed] and removed != column
    }
  }
}

// Whether this cell of the old grid is copied to the new one, and isn't edited there.
internal spec fn Patch.spares(self, old_row: Int, old_column: Int) -> Bool {
  any row, row_source in sources_of(@rows) {
    row_source.copies(old_row) and any column, column_source in sources_of(@columns) {
      column_source.copies(old_column) and not @edits.any(change => change.is_at(row, column))
    }
  }
}

// If a patch was made for two grids, its reverse is as if made for them the other way round.
internal proof fn reverse_goes_back(
  patch: Patch<Text>,
  undo: Patch<Text>,
  before: Grid<Text>,
  after: Grid<Text>,
) {
  require patch.fits(before), patch.recognizes(before, (a, b) => a == b)
  require patch.makes(before, after, (a, b) => a == b)
  require undo.is_whole(), undo.is_reverse_of(patch)

  claim undo.fits(after) and undo.recognizes(after, (a, b) => a == b)
  claim undo.makes(after, before, (a, b) => a == b)

  reverse_recognizes(patch, undo, before, after)
  rows = sources_of(undo.rows)
  columns = sources_of(undo.columns)

  // The columns that the reverse inserts are those that the patch removed, and so checked.
  prove every column, source in columns {
    source is :old_line(_) or left_out(sources_of(patch.columns), patch.old_width).has(column)
  }

  prove has_new_columns(before, columns)

  prove every row, cells in before.rows {
    every column, cell in cells {
      unedited_cell(after, rows, columns, row, column) == cell
        or undo.edits.any(change => change.is_at(row, column))
    }
  } by {
    cell_comes_back(patch, undo, before, after, row, column)
  }
}

// The reverse removes and overwrites only what the patch wrote, so it accepts the new grid.
proof fn reverse_recognizes(
  patch: Patch<Text>,
  undo: Patch<Text>,
  before: Grid<Text>,
  after: Grid<Text>,
) {
  require patch.fits(before), patch.makes(before, after, (a, b) => a == b)
  require undo.is_whole(), undo.is_reverse_of(patch)

  claim undo.recognizes(after, (a, b) => a == b)

  prove every at, row in left_out(sources_of(undo.rows), undo.old_height) {
    every column, value in undo.removed_rows[at] {
      holds(after, row, column, value, (a, b) => a == b)
    }
  }

  prove every at, change in undo.edits {
    change.recognizes(after, sources_of(undo.rows), sources_of(undo.columns), (a, b) => a == b)
  } by {
    prove patch.edits[at].is_found_in(after)
  }
}

// An old cell is either put back with its line, or copied back, or else its edit is undone.
proof fn cell_comes_back(
  patch: Patch<Text>,
  undo: Patch<Text>,
  before: Grid<Text>,
  after: Grid<Text>,
  row: Int,
  column: Int,
) {
  require patch.fits(before), patch.recognizes(before, (a, b) => a == b)
  require patch.makes(before, after, (a, b) => a == b)
  require undo.fits(after), undo.is_reverse_of(patch)
  require 0 <= row < before.height(), 0 <= column < before.width()

  spec rows = sources_of(undo.rows)
  spec columns = sources_of(undo.columns)

  claim unedited_cell(after, rows, columns, row, column) == before.rows[row][column]
    or undo.edits.any(change => change.is_at(row, column))

  match (rows[row], columns[column]) {
    (:new_line(_), _) => {
      prove left_out(sources_of(patch.rows), patch.old_height).has(row)
    }
    (_, :new_line(_)) => {
      prove left_out(sources_of(patch.columns), patch.old_width).has(column)
    }
    (:old_line(new_row), :old_line(new_column)) => {
      if patch.edits.find_where(change => change.is_at(new_row, new_column)) is some(at) {
        prove undo.edits[at].is_at(row, column)
      }
    }
  }
}
