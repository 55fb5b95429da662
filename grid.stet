// A rectangle of cells. Headings, if there are any, are its first row.

pub type Grid<T: Owned> { pub readonly rows: List<List<T>> }
  claim every row in @rows { row.size == @rows[0].size }

pub Grid is Equal

// The first row whose number of cells differs from that of row 0.
pub data Ragged { row: Size, cells: Size, expected: Size }

Ragged is Shown {
  fn text(self) -> Text {
    "row {@row} has {@cells.with_noun("cell", "cells")}, but row 0 has {@expected}"
  }
}

// Short rows are refused, since only the caller knows what a blank cell looks like.
pub fn Grid.new(take rows: List<List<T>>) -> Grid<T> fails Ragged {
  claim succeeds == every row in old rows { row.size == (old rows)[0].size }
  claim if succeeds { identical(result.rows, old rows) }

  if rows.find_where(row => row.size != rows[0].size) is some(row) {
    fail Ragged { row, cells: rows[row].size, expected: rows[0].size }
  }

  Grid { rows }
}

pub fn Grid.height(self) -> Size { @rows.size }

// A grid with no rows has no columns.
pub fn Grid.width(self) -> Size {
  if @rows.is_empty() { 0 } else { @rows[0].size }
}

// Returns a copy of each column's cells.
internal fn Grid.columns<T: Owned + Copy>(self) -> List<List<T>> {
  claim never panics
  claim result.size == @width()
  claim every column, cells in result {
    cells.size == @height() and every row, cell in cells { identical(cell, @rows[row][column]) }
  }

  List.filled_by(@width(), column => @rows.map(row => row[column]))
}
