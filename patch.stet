// A patch, which rebuilds the new grid from the old one.

import ./grid { Grid }
import ./pairing { Alignment }
import ./steps { Source, Step, compress, expand, has_no_repeats, sources_of, stays_below }

// A cell's new value. The row and the column are those of the new grid.
pub data Edit<T: Owned> { row: Size, column: Size, value: T }

// The steps build the new grid's rows and columns, and then the edits are made. A patch is plain
// data, so that it can be saved or sent, and `apply` trusts none of it.
pub data Patch<T: Owned> {
  old_height: Size,
  old_width: Size,
  rows: List<Step<T>>,
  columns: List<Step<T>>,
  edits: List<Edit<T>>,
}

// `:wrong_size` holds the size of the grid that the patch was made for.
pub type PatchError = wrong_size(height: Size, width: Size) | damaged

PatchError is Shown {
  fn text(self) -> Text {
    match self {
      :wrong_size(height, width) => "the patch is for a grid of {height} by {width} cells"
      :damaged => "the patch is damaged: its parts don't fit together"
    }
  }
}

// Returns the new grid. A patch finds cells by position, so it can't tell the grid that it was made
// for from another of the same size.
pub fn Patch.apply<T: Owned + Copy>(self, before: Grid<T>) -> Grid<T> fails PatchError {
  spec row_sources = sources_of(@rows)
  spec column_sources = sources_of(@columns)

  claim never panics
  claim succeeds == @fits(before)
  claim if succeeds { result.rows.size == row_sources.size }
  claim if succeeds { row_sources.size <= before.height() + @rows.size }
  claim if succeeds { column_sources.size <= before.width() + @columns.size }
  claim if succeeds {
    every row, cells in result.rows {
      cells.size == column_sources.size and every column, cell in cells {
        follows_edits(
          cell,
          unedited_cell(before, row_sources, column_sources, row, column),
          @edits,
          row,
          column,
        )
      }
    }
  }

  if before.height() != @old_height or before.width() != @old_width {
    fail :wrong_size(@old_height, @old_width)
  }

  rows = expand(@rows, @old_height) else fail :damaged
  columns = expand(@columns, @old_width) else fail :damaged
  if not rows.all(row => row.has_length(columns.size)) { fail :damaged }
  if not columns.all(column => column.has_length(rows.size)) { fail :damaged }
  if @edits.any(change => change.row >= rows.size or change.column >= columns.size) {
    fail :damaged
  }

  var cells = List.filled_by(rows.size, row => {
    List.filled_by(columns.size, column => unedited_cell(before, rows, columns, row, column))
  })

  make_edits(edit cells, @edits)
  prove every row in cells { row.size == columns.size }
  Grid.new(cells) catch _ { panic("every row was built with one cell for each column") }
}

fn unedited_cell<T: Owned + Copy>(
  before: Grid<T>,
  rows: [Source<T>],
  columns: [Source<T>],
  row: Int,
  column: Int,
) -> T {
  match (rows[row], columns[column]) {
    (:new_line(cells), _) => cells[column]
    (_, :new_line(cells)) => cells[row]
    (:old_line(old_row), :old_line(old_column)) => before.rows[old_row][old_column]
  }
}

fn make_edits<T: Owned + Copy>(edit rows: List<List<T>>, edits: [Edit<T>]) {
  proved require every change in edits {
    change.row < rows.size and change.column < rows[change.row].size
  }

  claim never panics
  claim is_edited(rows, old rows, edits)

  for change in edits { rows[change.row][change.column] = change.value }
}

spec fn is_edited<T: Owned>(rows: [List<T>], unedited: [List<T>], edits: [Edit<T>]) -> Bool {
  rows.size == unedited.size and every row, cells in rows {
    cells.size == unedited[row].size and every column, cell in cells {
      follows_edits(cell, unedited[row][column], edits, row, column)
    }
  }
}

// Whether a cell has the value of an edit that names it, or else is left alone.
spec fn follows_edits<T: Owned>(
  cell: T,
  unedited: T,
  edits: [Edit<T>],
  row: Int,
  column: Int,
) -> Bool {
  if edits.any(change => change.is_at(row, column)) {
    edits.any(change => change.is_at(row, column) and identical(cell, change.value))
  } else {
    identical(cell, unedited)
  }
}

spec fn Edit.is_at(self, row: Int, column: Int) -> Bool { @row == row and @column == column }

// Whether the patch is whole, and was made for a grid of this size.
internal spec fn Patch.fits(self, before: Grid<T>) -> Bool {
  rows = sources_of(@rows)
  columns = sources_of(@columns)
  before.height() == @old_height
    and before.width() == @old_width
    and stays_below(@rows, @old_height)
    and stays_below(@columns, @old_width)
    and has_no_repeats(rows)
    and has_no_repeats(columns)
    and (every row in rows {
      if row is :new_line(cells) { cells.size == columns.size }
    })
    and (every column in columns {
      if column is :new_line(cells) { cells.size == rows.size }
    })
    and every change in @edits { change.row < rows.size and change.column < columns.size }
}

// Any alignment gives a correct patch, and a good one gives a small patch.
internal fn make_patch<T: Owned + Copy>(
  before: Grid<T>,
  after: Grid<T>,
  alignment: Alignment,
  is_same: pure fn(T, T) -> Bool,
) -> Patch<T> {
  require alignment.is_for(before, after)

  claim result.fits(before)
  claim result.makes(before, after, is_same)
  claim every row, cells in after.rows {
    every column in 0..cells.size {
      if has_changed(before, after, alignment, row, column, is_same) { not result.edits.is_empty() }
    }
  }

  claim every change in result.edits {
    has_changed(before, after, alignment, change.row, change.column, is_same)
  }

  row_sources = List.filled_by(
    after.height(),
    row => source_of(alignment.rows.old_of[row], () => after.rows[row]),
  )
  column_sources = List.filled_by(
    after.width(),
    column => source_of(
      alignment.columns.old_of[column],
      () => after.rows.map(cells => cells[column]),
    ),
  )

  Patch {
    old_height: before.height(),
    old_width: before.width(),
    rows: compress(row_sources, before.height()),
    columns: compress(column_sources, before.width()),
    edits: find_edits(before, after, alignment, is_same),
  }
}

fn find_edits<T: Owned + Copy>(
  before: Grid<T>,
  after: Grid<T>,
  alignment: Alignment,
  is_same: pure fn(T, T) -> Bool,
) -> List<Edit<T>> {
  require alignment.is_for(before, after)

  claim every change in result { change.is_found_in(after) }
  claim every change in result {
    has_changed(before, after, alignment, change.row, change.column, is_same)
  }

  claim every row, cells in after.rows {
    every column in 0..cells.size {
      if has_changed(before, after, alignment, row, column, is_same) {
        result.any(change => change.is_at(row, column))
      }
    }
  }

  var edits = List<Edit<T>>()
  for row, cells in after.rows {
    for column, value in cells {
      if has_changed(before, after, alignment, row, column, is_same) {
        edits.push(Edit { row, column, value })
      }
    }
  }

  edits
}

fn has_changed<T: Owned>(
  before: Grid<T>,
  after: Grid<T>,
  alignment: Alignment,
  row: Int,
  column: Int,
  is_same: pure fn(T, T) -> Bool,
) -> Bool {
  alignment.rows.old_of[row] is some(old_row)
    and alignment.columns.old_of[column] is some(old_column)
    and not is_same(before.rows[old_row][old_column], after.rows[row][column])
}

spec fn Edit.is_found_in(self, after: Grid<T>) -> Bool {
  @row < after.height() and @column < after.width() and identical(@value, after.rows[@row][@column])
}

fn source_of<T: Owned>(partner: Size?, cells: pure fn() -> List<T>) -> Source<T> {
  if partner is some(index) { :old_line(index) } else { :new_line(cells()) }
}

// Whether every edit writes the new grid's value, and every other cell is right without an edit.
internal spec fn Patch.makes<T: Owned + Copy>(
  self,
  before: Grid<T>,
  after: Grid<T>,
  is_same: fn(T, T) -> Bool,
) -> Bool {
  rows = sources_of(@rows)
  columns = sources_of(@columns)
  rows.size == after.height()
    and columns.size == after.width()
    and (every change in @edits { change.is_found_in(after) })
    and every row, cells in after.rows {
      every column, cell in cells {
        unedited = unedited_cell(before, rows, columns, row, column)
        identical(unedited, cell)
          or is_same(unedited, cell)
          or @edits.any(change => change.is_at(row, column))
      }
    }
}
