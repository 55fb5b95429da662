// Makes sure that grids which were only reordered are shown as that. The search sees only keys, so
// under a loose key it can't tell a line's own copy from another line that's merely alike.

import ../grid { Grid }
import ../pairing { Alignment, Pairing }
import ./equal { pair_by_kind }

// Returns an alignment that only moves the rows, or only the columns, if there is one. If either
// would do, it's the one that leaves more lines in order.
pub fn find_reordering<T: Owned + Copy, K: Key + Copy + Owned>(
  before: Grid<T>,
  after: Grid<T>,
  key: pure fn(T) -> K,
  is_same: pure fn(T, T) -> Bool,
) -> Alignment? {
  if before.height() != after.height() or before.width() != after.width() { return none }

  in_place = Alignment.by_position(before, after)
  var found = List<Alignment>()
  if pair_copies(before.rows, after.rows, key, is_same) is some(rows) {
    found.push(Alignment { ..in_place, rows })
  }

  if pair_copies(before.columns(), after.columns(), key, is_same) is some(columns) {
    found.push(Alignment { ..in_place, columns })
  }

  found.retain(alignment => alignment.only_moves(before, after, is_same))
  try found.max_by(alignment => alignment.lines_in_order())
}

// Pairs lines with their exact copies. It gives up if a new line is a copy of no old one.
fn pair_copies<T: Owned, K: Key + Copy + Owned>(
  old_lines: [List<T>],
  new_lines: [List<T>],
  key: pure fn(T) -> K,
  is_same: pure fn(T, T) -> Bool,
) -> Pairing? {
  require old_lines.size == new_lines.size

  // The first line that differs is usually an edited one, which settles it without the work below.
  for at, line in new_lines {
    if is_copy(old_lines[at], line, is_same) { continue }
    if not old_lines.any(other => is_copy(other, line, is_same)) { return none }
    break
  }

  // A line's kind is the index of the first old line that it's a copy of. Only lines with the same
  // keys have to be compared.
  var firsts = Map<List<K>, List<Size>>(), old_kinds = List<Size>()
  for at, line in old_lines {
    edit alike = firsts.get_or_insert(line.map(key), [])
    kind = Size(alike.first_where(first => is_copy(old_lines[first], line, is_same)) else at)
    if kind == at { alike.push(at) }
    old_kinds.push(kind)
  }

  var new_kinds = List<Size>()
  for line in new_lines {
    alike = try firsts.get(line.map(key))
    new_kinds.push(try alike.first_where(first => is_copy(old_lines[first], line, is_same)))
  }

  pair_by_kind(old_kinds, new_kinds)
}

fn is_copy<T: Owned>(line: [T], other: [T], is_same: pure fn(T, T) -> Bool) -> Bool {
  if line.size != other.size { return false }
  for at, cell in line {
    if not is_same(cell, other[at]) { return false }
  }

  true
}

// Whether `is_same` accepts exact copies and nothing else, as it should.
pub spec fn is_exact<T: Owned>(is_same: fn(T, T) -> Bool) -> Bool {
  every a: T {
    every b: T { is_same(a, b) == identical(a, b) }
  }
}
