// A patch, which rebuilds the new grid from the old one, and can be reversed.

part proofs/patch

import ./grid { Grid }
import ./pairing { Alignment }
import ./placed { place, undoes, undoing_is_whole }
import ./steps {
  Source, Step, compress, expand, find_removed, has_no_repeats, inserted_lines, inserts_have_length,
  left_out, sources_of, stays_below,
}

// A cell's old value and its new one. The row and the column are those of the new grid.
pub data Edit<T: Owned> { row: Size, column: Size, old_value: T, value: T }

// The steps build the new grid's rows and columns, and then the edits are made. A patch is plain
// data, so that it can be saved or sent, and `apply` trusts none of it.
pub data Patch<T: Owned> {
  old_height: Size,
  old_width: Size,
  rows: List<Step<T>>,
  columns: List<Step<T>>,
  edits: List<Edit<T>>,
  // All the old cells of each line that no step copies, in the old grid's order.
  removed_rows: List<List<T>>,
  removed_columns: List<List<T>>,
}

// `:wrong_size` holds the size of the grid that the patch was made for. `:wrong_cell` names the
// first cell of the given grid that the patch would edit or remove, but that has another value.
pub type PatchError =
  | wrong_size(height: Size, width: Size)
  | damaged
  | wrong_cell(row: Size, column: Size)

PatchError is Shown {
  fn text(self) -> Text {
    match self {
      :wrong_size(height, width) => "the patch is for a grid of {height} by {width} cells"
      :damaged => "the patch is damaged: its parts don't fit together"
      :wrong_cell(row, column) => "the patch is for another value at row {row}, column {column}"
    }
  }
}

// Returns the new grid. Each cell that the patch edits or removes has to have the value that it was
// made for. Cells that it only keeps or moves aren't checked.
pub fn Patch.apply<T: Key + Copy + Owned>(self, before: Grid<T>) -> Grid<T> fails PatchError {
  claim never panics

  @apply_by(before, (a, b) => a == b)
}

// Is like `apply`, for cells that `compare` doesn't take. Pass the `is_same` that you compared
// with.
pub fn Patch.apply_by<T: Owned + Copy>(
  self,
  before: Grid<T>,
  is_same: pure fn(T, T) -> Bool,
) -> Grid<T> fails PatchError {
  spec row_sources = sources_of(@rows)
  spec column_sources = sources_of(@columns)

  claim succeeds == (@fits(before) and @recognizes(before, is_same))
  claim if succeeds { result.rows.size == row_sources.size }
  claim if succeeds { row_sources.size <= before.height() + @rows.size }
  claim if succeeds { column_sources.size <= before.width() + @columns.size }
  claim if succeeds {
    every row, cells in result.rows {
      cells.size == column_sources.size and every column, cell in cells {
        follows_edits(
          cell,
          unedited_cell(before, row_sources, column_sources, row, column),
          @edits,
          row,
          column,
        )
      }
    }
  }

  if before.height() != @old_height or before.width() != @old_width {
    fail :wrong_size(@old_height, @old_width)
  }

  rows = expand(@rows, @old_height) else fail :damaged
  columns = expand(@columns, @old_width) else fail :damaged
  if not rows.all(row => row.has_length(columns.size)) { fail :damaged }
  if not columns.all(column => column.has_length(rows.size)) { fail :damaged }
  if not @edits.all(change => change.has_old_cell(rows, columns)) { fail :damaged }

  (gone_rows, gone_columns) = (find_removed(rows, @old_height), find_removed(columns, @old_width))
  if not has_size(@removed_rows, gone_rows.size, @old_width) { fail :damaged }
  if not has_size(@removed_columns, gone_columns.size, @old_height) { fail :damaged }

  var wrong = @wrongly_edited(before, rows, columns, is_same)
  wrong.append(@wrongly_removed(before, gone_rows, gone_columns, is_same))
  if wrong.min() is some((row, column)) { fail :wrong_cell(row, column) }

  var cells = List.filled_by(rows.size, row => {
    List.filled_by(columns.size, column => unedited_cell(before, rows, columns, row, column))
  })

  make_edits(edit cells, @edits)
  prove every row in cells { row.size == columns.size }
  Grid.new(cells) catch _ { panic("every row was built with one cell for each column") }
}

// Returns the patch that undoes this one, by turning the new grid into the old. It only fails with
// `:damaged`.
pub fn Patch.reversed<T: Owned + Copy>(self) -> Patch<T> fails PatchError {
  claim never panics
  claim terminates
  claim succeeds
    == (@is_whole() and max(sources_of(@rows).size, sources_of(@columns).size) <= 1 << 56)
  claim if succeeds { result.is_whole() and result.is_reverse_of(self) }
  claim if succeeds {
    result.rows.size <= @rows.size + @removed_rows.size
      and result.columns.size <= @columns.size + @removed_columns.size
  }

  rows = place(@rows, @old_height) else fail :damaged
  columns = place(@columns, @old_width) else fail :damaged

  (new_rows, new_columns) = (inserted_lines(@rows), inserted_lines(@columns))
  proof inserts_have_length(@rows, columns.new_count)
  proof inserts_have_length(@columns, rows.new_count)
  if not (all_have_length(new_rows, columns.new_count)
      and all_have_length(new_columns, rows.new_count)
      and all_have_length(@removed_rows, @old_width)
      and all_have_length(@removed_columns, @old_height)) {
    fail :damaged
  }

  var edits = List<Edit<T>>()
  for at, change in @edits {
    invariant edits.size == at and every i, undo in edits {
      undo.is_reverse_of(@edits[i], sources_of(@rows), sources_of(@columns))
    }

    row = rows.old_line(change.row) else fail :damaged
    column = columns.old_line(change.column) else fail :damaged
    edits.push(Edit { row, column, old_value: change.value, value: change.old_value })
  }

  row_steps = rows.reversed(@removed_rows) else fail :damaged
  column_steps = columns.reversed(@removed_columns) else fail :damaged
  proof undoing_is_whole(sources_of(row_steps), sources_of(@rows), @removed_rows, @old_width)
  proof undoing_is_whole(
    sources_of(column_steps),
    sources_of(@columns),
    @removed_columns,
    @old_height,
  )
  Patch {
    old_height: rows.new_count,
    old_width: columns.new_count,
    rows: row_steps,
    columns: column_steps,
    edits,
    removed_rows: new_rows,
    removed_columns: new_columns,
  }
}

// An edit of an inserted line would have no old value to check.
fn Edit.has_old_cell(self, rows: [Source<T>], columns: [Source<T>]) -> Bool {
  rows.get(@row) is some(:old_line(_)) and columns.get(@column) is some(:old_line(_))
}

fn has_size<T: Owned>(lines: [List<T>], count: Size, length: Size) -> Bool {
  lines.size == count and all_have_length(lines, length)
}

fn all_have_length<T: Owned>(lines: [List<T>], length: Size) -> Bool {
  lines.all(cells => cells.size == length)
}

// Returns the row and the column of each cell that's to be edited, but has another value.
fn Patch.wrongly_edited(
  self,
  before: Grid<T>,
  rows: [Source<T>],
  columns: [Source<T>],
  is_same: pure fn(T, T) -> Bool,
) -> List<(Size, Size)> {
  proved require every row in rows { row.is_below(before.height()) }
  proved require every column in columns { column.is_below(before.width()) }

  claim result.is_empty()
    == every change in @edits { change.recognizes(before, rows, columns, is_same) }

  var wrong = List<(Size, Size)>()
  for change in @edits {
    if (rows[change.row], columns[change.column]) is (:old_line(row), :old_line(column))
        and not is_expected(change.old_value, before.rows[row][column], is_same) {
      wrong.push((row, column))
    }
  }

  wrong
}

// Does the same for the cells of the removed lines, whose indexes are given.
fn Patch.wrongly_removed(
  self,
  before: Grid<T>,
  rows: [Size],
  columns: [Size],
  is_same: pure fn(T, T) -> Bool,
) -> List<(Size, Size)> {
  proved require has_size(@removed_rows, rows.size, before.width())
    and every row in rows { row < before.height() }
  proved require has_size(@removed_columns, columns.size, before.height())
    and every column in columns { column < before.width() }

  claim result.is_empty() == @recognizes_removed(before, rows, columns, is_same)

  var wrong = List<(Size, Size)>()
  for at, row in rows {
    for column, value in @removed_rows[at] {
      if not is_expected(value, before.rows[row][column], is_same) { wrong.push((row, column)) }
    }
  }

  for at, column in columns {
    for row, value in @removed_columns[at] {
      if not is_expected(value, before.rows[row][column], is_same) { wrong.push((row, column)) }
    }
  }

  wrong
}

// A patch has to apply to its own grid even if `is_same` refuses a copy, as `==` does a NaN's. So
// one value that isn't the same as itself passes for another.
fn is_expected<T: Owned>(expected: T, found: T, is_same: pure fn(T, T) -> Bool) -> Bool {
  is_same(expected, found) or not (is_same(expected, expected) or is_same(found, found))
}

fn unedited_cell<T: Owned + Copy>(
  before: Grid<T>,
  rows: [Source<T>],
  columns: [Source<T>],
  row: Int,
  column: Int,
) -> T {
  match (rows[row], columns[column]) {
    (:new_line(cells), _) => cells[column]
    (_, :new_line(cells)) => cells[row]
    (:old_line(old_row), :old_line(old_column)) => before.rows[old_row][old_column]
  }
}

fn make_edits<T: Owned + Copy>(edit rows: List<List<T>>, edits: [Edit<T>]) {
  proved require every change in edits {
    change.row < rows.size and change.column < rows[change.row].size
  }

  claim never panics
  claim is_edited(rows, old rows, edits)

  for change in edits { rows[change.row][change.column] = change.value }
}

spec fn is_edited<T: Owned>(rows: [List<T>], unedited: [List<T>], edits: [Edit<T>]) -> Bool {
  rows.size == unedited.size and every row, cells in rows {
    cells.size == unedited[row].size and every column, cell in cells {
      follows_edits(cell, unedited[row][column], edits, row, column)
    }
  }
}

// Whether a cell has the value of an edit that names it, or else is left alone.
spec fn follows_edits<T: Owned>(
  cell: T,
  unedited: T,
  edits: [Edit<T>],
  row: Int,
  column: Int,
) -> Bool {
  if edits.any(change => change.is_at(row, column)) {
    edits.any(change => change.is_at(row, column) and identical(cell, change.value))
  } else {
    identical(cell, unedited)
  }
}

spec fn Edit.is_at(self, row: Int, column: Int) -> Bool { @row == row and @column == column }

// Whether the patch is whole, and was made for a grid of this size.
internal spec fn Patch.fits(self, before: Grid<T>) -> Bool {
  before.height() == @old_height and before.width() == @old_width and @is_whole()
}

// Whether its parts fit together, so that it isn't damaged.
internal spec fn Patch.is_whole(self) -> Bool {
  rows = sources_of(@rows)
  columns = sources_of(@columns)
  stays_below(@rows, @old_height)
    and stays_below(@columns, @old_width)
    and has_no_repeats(rows)
    and has_no_repeats(columns)
    and (every row in rows {
      if row is :new_line(cells) { cells.size == columns.size }
    })
    and (every column in columns {
      if column is :new_line(cells) { cells.size == rows.size }
    })
    and (every change in @edits {
      rows.get(change.row) is some(:old_line(_))
        and columns.get(change.column) is some(:old_line(_))
    })
    and @removed_rows.size == left_out(rows, @old_height).size
    and @removed_columns.size == left_out(columns, @old_width).size
    and (every cells in @removed_rows { cells.size == @old_width })
    and every cells in @removed_columns { cells.size == @old_height }
}

// Whether each of the two puts back the lines that the other removes, and undoes its moves and
// edits.
spec fn Patch.is_reverse_of(self, other: Patch<T>) -> Bool {
  rows = sources_of(@rows)
  columns = sources_of(@columns)
  other_rows = sources_of(other.rows)
  other_columns = sources_of(other.columns)
  @old_height == other_rows.size
    and @old_width == other_columns.size
    and other.old_height == rows.size
    and other.old_width == columns.size
    and undoes(rows, other_rows, other.removed_rows)
    and undoes(columns, other_columns, other.removed_columns)
    and undoes(other_rows, rows, @removed_rows)
    and undoes(other_columns, columns, @removed_columns)
    and @edits.size == other.edits.size
    and every at, undo in @edits {
      undo.is_reverse_of(other.edits[at], other_rows, other_columns)
    }
}

// The rows and the columns are those of the other edit's patch.
spec fn Edit.is_reverse_of(self, other: Edit<T>, rows: [Source<T>], columns: [Source<T>]) -> Bool {
  other.row < rows.size
    and other.column < columns.size
    and rows[other.row].copies(@row)
    and columns[other.column].copies(@column)
    and identical(@old_value, other.value)
    and identical(@value, other.old_value)
}

// Any alignment gives a correct patch, and a good one gives a small patch.
internal fn make_patch<T: Owned + Copy>(
  before: Grid<T>,
  after: Grid<T>,
  alignment: Alignment,
  is_same: pure fn(T, T) -> Bool,
) -> Patch<T> {
  require alignment.is_for(before, after)

  claim result.fits(before)
  claim result.recognizes(before, is_same)
  claim result.makes(before, after, is_same)
  claim every row, cells in after.rows {
    every column in 0..cells.size {
      if has_changed(before, after, alignment, row, column, is_same) { not result.edits.is_empty() }
    }
  }

  claim every change in result.edits {
    has_changed(before, after, alignment, change.row, change.column, is_same)
  }

  row_sources = List.filled_by(
    after.height(),
    row => source_of(alignment.rows.old_of[row], () => after.rows[row]),
  )
  column_sources = List.filled_by(
    after.width(),
    column => source_of(
      alignment.columns.old_of[column],
      () => after.rows.map(cells => cells[column]),
    ),
  )

  Patch {
    old_height: before.height(),
    old_width: before.width(),
    rows: compress(row_sources, before.height()),
    columns: compress(column_sources, before.width()),
    edits: find_edits(before, after, alignment, is_same),
    removed_rows: find_removed(row_sources, before.height()).map(row => before.rows[row]),
    removed_columns: find_removed(column_sources, before.width())
      .map(column => before.rows.map(cells => cells[column])),
  }
}

fn find_edits<T: Owned + Copy>(
  before: Grid<T>,
  after: Grid<T>,
  alignment: Alignment,
  is_same: pure fn(T, T) -> Bool,
) -> List<Edit<T>> {
  require alignment.is_for(before, after)

  claim every change in result { change.is_found_in(after) }
  claim every change in result {
    alignment.rows.old_of.get(change.row) is some(some(row))
      and alignment.columns.old_of.get(change.column) is some(some(column))
      and identical(change.old_value, before.rows[row][column])
  }

  claim every change in result {
    has_changed(before, after, alignment, change.row, change.column, is_same)
  }

  claim every row, cells in after.rows {
    every column in 0..cells.size {
      if has_changed(before, after, alignment, row, column, is_same) {
        result.any(change => change.is_at(row, column))
      }
    }
  }

  var edits = List<Edit<T>>()
  for row, cells in after.rows {
    old_row = alignment.rows.old_of[row] else continue
    for column, value in cells {
      old_column = alignment.columns.old_of[column] else continue
      old_value = before.rows[old_row][old_column]
      if not is_same(old_value, value) { edits.push(Edit { row, column, old_value, value }) }
    }
  }

  edits
}

spec fn has_changed<T: Owned>(
  before: Grid<T>,
  after: Grid<T>,
  alignment: Alignment,
  row: Int,
  column: Int,
  is_same: fn(T, T) -> Bool,
) -> Bool {
  alignment.rows.old_of[row] is some(old_row)
    and alignment.columns.old_of[column] is some(old_column)
    and not is_same(before.rows[old_row][old_column], after.rows[row][column])
}

spec fn Edit.is_found_in(self, after: Grid<T>) -> Bool {
  @row < after.height() and @column < after.width() and identical(@value, after.rows[@row][@column])
}

fn source_of<T: Owned>(partner: Size?, cells: pure fn() -> List<T>) -> Source<T> {
  if partner is some(index) { :old_line(index) } else { :new_line(cells()) }
}

// Whether every edit writes the new grid's value, and every other cell is right without an edit. An
// inserted column has to be right even where an inserted row hides it, since the reverse checks it.
internal spec fn Patch.makes<T: Owned + Copy>(
  self,
  before: Grid<T>,
  after: Grid<T>,
  is_same: fn(T, T) -> Bool,
) -> Bool {
  rows = sources_of(@rows)
  columns = sources_of(@columns)
  rows.size == after.height()
    and columns.size == after.width()
    and (every change in @edits { change.is_found_in(after) })
    and has_new_columns(after, columns)
    and every row, cells in after.rows {
      every column, cell in cells {
        unedited = unedited_cell(before, rows, columns, row, column)
        identical(unedited, cell)
          or is_same(unedited, cell)
          or @edits.any(change => change.is_at(row, column))
      }
    }
}

spec fn has_new_columns<T: Owned>(after: Grid<T>, columns: [Source<T>]) -> Bool {
  columns.size == after.width() and every column, source in columns {
    if source is :new_line(cells) {
      cells.size == after.height()
        and every row, cell in cells { identical(cell, after.rows[row][column]) }
    }
  }
}
