// The result of a comparison: one grid that holds both versions, marked with the changes.

import unicode
import ./grid { Grid }
import ./lines { Line, are_kept_in_order, has_each_line_once, kept_lines_stay, lay_out }
import ./pairing { Alignment }
import ./patch { Patch, make_patch }

// A cell is `:inserted` or `:removed` along with its row or its column. It's `:absent` where an
// inserted line crosses a removed one, since neither grid has a cell there.
pub type Cell<T: Owned> = same(T) | edited(before: T, after: T) | inserted(T) | removed(T) | absent

// `cells[r][c]` is where `rows[r]` crosses `columns[c]`.
pub data Comparison<T: Owned> {
  rows: List<Line>,
  columns: List<Line>,
  cells: List<List<Cell<T>>>,
  patch: Patch<T>,
}

// Whether anything was inserted, removed, moved or edited.
pub fn Comparison.has_changes(self) -> Bool {
  @rows.any(row => row is not :kept(_, _))
    or @columns.any(column => column is not :kept(_, _))
    or not @patch.edits.is_empty()
}

// Draws the combined grid as a plain table. A mark beside each row and above each column says if it
// was inserted (+), removed (-) or moved (>), and an edited cell reads `old -> new`.
pub fn Comparison.format(self, show: fn(T) -> Text) -> Text {
  var drawn = List<List<Text>>()
  if @columns.any(column => column is not :kept(_, _)) {
    drawn.push([""] + @columns.map(column => copy sign(column)))
  }

  for at, row in @rows {
    var texts: List<Text> = [sign(row)]
    for cell in @cells[at] {
      texts.push(match cell {
        :same(value) | :inserted(value) | :removed(value) => show(value)
        :edited(before, after) => "{show(before)} -> {show(after)}"
        :absent => ""
      })
    }

    drawn.push(texts)
  }

  unicode.format_table(drawn, [])
}

fn sign(line: Line) -> Str {
  match line {
    :kept(_, _) => ""
    :moved(_, _) => ">"
    :inserted(_) => "+"
    :removed(_) => "-"
  }
}

internal fn describe<T: Owned + Copy>(
  before: Grid<T>,
  after: Grid<T>,
  alignment: Alignment,
  is_same: pure fn(T, T) -> Bool,
) -> Comparison<T> {
  require alignment.is_for(before, after)

  claim every row in result.rows { row.agrees_with(alignment.rows) }
  claim every column in result.columns { column.agrees_with(alignment.columns) }
  claim result.shows(before, after, is_same)
  claim result.patch.fits(before) and result.patch.makes(before, after, is_same)
  claim result.patch.recognizes(before, is_same)
  claim are_kept_in_order(result.rows) and are_kept_in_order(result.columns)
  claim if not result.has_changes() {
    alignment.rows.is_in_place()
      and alignment.columns.is_in_place()
      and alignment.is_reordering(before, after, is_same)
  }

  claim if alignment.is_reordering(before, after, is_same) { result.has_only_moves() }
  claim if alignment.rows.is_in_place()
      and alignment.columns.is_in_place()
      and alignment.is_reordering(before, after, is_same) {
    not result.has_changes()
  }

  rows = lay_out(alignment.rows)
  columns = lay_out(alignment.columns)

  // Kept lines are in order, so if all are kept then none has changed its place.
  prove if every row in rows { row is :kept(_, _) } { alignment.rows.is_in_place() } by {
    kept_lines_stay(rows, alignment.rows)
  }

  // The same goes for the columns.
  prove if every column in columns { column is :kept(_, _) } {
    alignment.columns.is_in_place()
  } by {
    kept_lines_stay(columns, alignment.columns)
  }

  cells = rows.map(row => columns.map(column => mark(before, after, row, column, is_same)))
  Comparison { rows, columns, cells, patch: make_patch(before, after, alignment, is_same) }
}

fn mark<T: Owned + Copy>(
  before: Grid<T>,
  after: Grid<T>,
  row: Line,
  column: Line,
  is_same: pure fn(T, T) -> Bool,
) -> Cell<T> {
  claim result.is_true_to(before, after, row, column, is_same)

  match (
    cell_at(before, row.before(), column.before()),
    cell_at(after, row.after(), column.after()),
  ) {
    (some(old_value), some(new_value)) if is_same(old_value, new_value) => :same(new_value)
    (some(old_value), some(new_value)) => :edited(old_value, new_value)
    (none, some(new_value)) => :inserted(new_value)
    (some(old_value), none) => :removed(old_value)
    (none, none) => :absent
  }
}

fn cell_at<T: Owned>(grid: Grid<T>, row: Size?, column: Size?) -> read T? {
  grid.rows[try row][try column]
}

// Whether nothing was inserted, removed or edited.
internal spec fn Comparison.has_only_moves(self) -> Bool {
  (every row in @rows { row is :kept(_, _) | :moved(_, _) })
    and (every column in @columns { column is :kept(_, _) | :moved(_, _) })
    and (every cells in @cells {
      every cell in cells { cell is :same(_) }
    })
    and @patch.edits.is_empty()
}

// Whether every line of both grids is there once, no other is, and every cell is marked truthfully.
internal spec fn Comparison.shows<T: Owned + Copy>(
  self,
  before: Grid<T>,
  after: Grid<T>,
  is_same: fn(T, T) -> Bool,
) -> Bool {
  has_each_line_once(@rows, before.height(), after.height())
    and has_each_line_once(@columns, before.width(), after.width())
    and (every row in @rows { row.is_within(before.height(), after.height()) })
    and (every column in @columns { column.is_within(before.width(), after.width()) })
    and @cells.size == @rows.size
    and every row, cells in @cells {
      cells.size == @columns.size and every column, cell in cells {
        cell.is_true_to(before, after, @rows[row], @columns[column], is_same)
      }
    }
}

spec fn Cell.is_true_to<T: Owned + Copy>(
  self,
  before: Grid<T>,
  after: Grid<T>,
  row: Line,
  column: Line,
  is_same: fn(T, T) -> Bool,
) -> Bool {
  was = value_in(before, row.before(), column.before())
  now = value_in(after, row.after(), column.after())
  match self {
    :same(value) =>
      identical(now, some(value)) and was is some(old_value) and is_same(old_value, value)
    :edited(old_value, value) => identical(was, some(old_value))
      and identical(now, some(value))
      and not is_same(old_value, value)
    :inserted(value) => was is none and identical(now, some(value))
    :removed(old_value) => identical(was, some(old_value)) and now is none
    :absent => was is none and now is none
  }
}

spec fn value_in<T: Owned + Copy>(grid: Grid<T>, row: Size?, column: Size?) -> T? {
  cells = try grid.rows.get(try row)
  try cells.get(try column)
}
