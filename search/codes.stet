// Gives each cell of two grids a code, which says what its key is and whether it's blank.

import ../grid { Grid }
import ./axis { Axis, length_of }
import ./counts { add_counts }
import ./numbering { is_numbering, number_keys }

pub fn coded_rows<T: Owned, K: Key + Copy + Owned>(
  before: Grid<T>,
  after: Grid<T>,
  key: pure fn(T) -> K,
  is_blank: pure fn(T) -> Bool,
) -> Axis {
  claim result.is_valid()
  claim result.before.size == before.height() and length_of(result.before) == before.width()
  claim result.after.size == after.height() and length_of(result.after) == after.width()
  claim stands_for(result, before, after, key, is_blank)

  var codes = Map<K, Size>()
  var old_rows = encode(before, key, edit codes), new_rows = encode(after, key, edit codes)
  first_blank = Size(codes.size)
  if not before.rows.any(cells => cells.any(is_blank))
      and not after.rows.any(cells => cells.any(is_blank)) {
    return Axis { before: old_rows, after: new_rows, code_count: first_blank, first_blank }
  }

  // A blank may have the same key as a filled cell, so each key gets a second code for its blanks.
  code_count = add_counts(first_blank, first_blank)
  Axis {
    before: raise_blanks(old_rows, before, first_blank, is_blank),
    after: raise_blanks(new_rows, after, first_blank, is_blank),
    code_count,
    first_blank,
  }
}

// Whether the codes say which cells are blank, and which filled ones have the same key.
pub spec fn stands_for<T: Owned, K: Key>(
  axis: Axis,
  before: Grid<T>,
  after: Grid<T>,
  key: fn(T) -> K,
  is_blank: fn(T) -> Bool,
) -> Bool {
  marks_blanks(axis.before, before, axis.first_blank, is_blank)
    and marks_blanks(axis.after, after, axis.first_blank, is_blank)
    and every old_row, old_codes in axis.before {
      every old_column, old_code in old_codes {
        every new_row, new_codes in axis.after {
          every new_column, new_code in new_codes {
            if old_code < axis.first_blank and new_code < axis.first_blank {
              (old_code == new_code)
                == (key(before.rows[old_row][old_column]) == key(after.rows[new_row][new_column]))
            }
          }
        }
      }
    }
}

// Whether the codes from `first_blank` up are those of the blank cells.
spec fn marks_blanks<T: Owned>(
  lines: [List<Size>],
  grid: Grid<T>,
  first_blank: Int,
  is_blank: fn(T) -> Bool,
) -> Bool {
  lines.size == grid.height() and every row, line in lines {
    line.size == grid.rows[row].size
      and every column, code in line { (code >= first_blank) == is_blank(grid.rows[row][column]) }
  }
}

fn raise_blanks<T: Owned>(
  lines: [List<Size>],
  grid: Grid<T>,
  first_blank: Size,
  is_blank: pure fn(T) -> Bool,
) -> List<List<Size>> {
  proved require 2 * first_blank <= 1 << 56 and lines.size == grid.height()
  proved require every row, line in lines {
    line.size == grid.rows[row].size and every code in line { code < first_blank }
  }

  claim result.size == lines.size and every row, line in result {
    line.size == lines[row].size and every column, code in line {
      code == lines[row][column] + if is_blank(grid.rows[row][column]) { first_blank } else { 0 }
    }
  }

  List.filled_by(lines.size, row => List.filled_by(lines[row].size, column => {
    Size(lines[row][column] + if is_blank(grid.rows[row][column]) { first_blank } else { 0 })
  }))
}

fn encode<T: Owned, K: Key + Copy + Owned>(
  grid: Grid<T>,
  key: pure fn(T) -> K,
  edit codes: Map<K, Size>,
) -> List<List<Size>> {
  proved require is_numbering(codes)

  claim is_numbering(codes) and every known, code in old codes { codes.get(known) == code }
  claim result.size == grid.height()
    and every row, line in result { encodes(line, grid.rows[row], key, codes) }

  var lines = List<List<Size>>()
  for cells in grid.rows { lines.push(number_keys(cells.map(key), edit codes)) }
  lines
}

// Whether the line has the code of each cell's key.
spec fn encodes<T: Owned, K: Key + Owned>(
  line: [Size],
  cells: [T],
  key: fn(T) -> K,
  codes: Map<K, Size>,
) -> Bool {
  line.size == cells.size and every at, code in line { codes.get(key(cells[at])) == code }
}
