// Makes sure that grids which were only reordered are shown as that. The search sees only keys, so
// under a loose key it can't tell a line's own copy from another line that's merely alike.

part proofs/reordering

import ../grid { Grid }
import ../pairing { Alignment, Pairing }
import ./numbering { Labels }
import ./order/in_order { pair_by_label }
import ./originals { Originals }

// Returns an alignment that only moves the rows, or only the columns, if there is one. If either
// would do, it's the one that leaves more lines in order. Heading rows stay where they are.
pub fn find_reordering<T: Owned + Copy, K: Key + Copy + Owned>(
  before: Grid<T>,
  after: Grid<T>,
  key: pure fn(T) -> K,
  is_same: pure fn(T, T) -> Bool,
  has_headings: Bool,
) -> Alignment? {
  claim if result is some(alignment) { alignment.is_reordering(before, after, is_same) }
  claim if result is some(alignment) and has_headings and before.height() > 0 {
    alignment.rows.new_of[0] == 0
  }

  claim if is_exact(is_same) and is_reordered(before, after, has_headings) { result is not none }

  if before.height() != after.height() or before.width() != after.width() { return none }

  in_place = Alignment.by_position(before, after)
  var found = List<Alignment>()
  if pair_copies(before.rows, after.rows, key, is_same) is some(rows) {
    var moved = Alignment { ..in_place, rows }
    if has_headings and before.height() > 0 { moved.rows.join(0, 0) }
    if moved.only_moves(before, after, is_same) { found.push(moved) }
  }

  if pair_copies(before.columns(), after.columns(), key, is_same) is some(columns) {
    moved = Alignment { ..in_place, columns }
    if moved.only_moves(before, after, is_same) { found.push(moved) }
  }

  try found.max_by(alignment => alignment.lines_in_order())
}

// Pairs lines with their exact copies. It gives up if a new line is a copy of no old one.
fn pair_copies<T: Owned, K: Key + Copy + Owned>(
  old_lines: [List<T>],
  new_lines: [List<T>],
  key: pure fn(T) -> K,
  is_same: pure fn(T, T) -> Bool,
) -> Pairing? {
  proved require old_lines.size == new_lines.size

  claim if result is some(pairing) { pairing.has_counts(old_lines.size, new_lines.size) }
  claim if is_exact(is_same) and is_permutation(old_lines, new_lines) {
    result is some(pairing) and pairing.is_complete() and every after, partner in pairing.old_of {
      if partner is some(before) { identical(old_lines[before], new_lines[after]) }
    }
  }

  // The first line that differs is usually an edited one, which settles it without the work below.
  for at, line in new_lines {
    if is_copy(old_lines[at], line, is_same) { continue }
    if not old_lines.any(other => is_copy(other, line, is_same)) { return none }
    break
  }

  labels = try label_by_originals(old_lines, new_lines, key, is_same)
  pairing = pair_by_label(labels.before, labels.after)
  prove if is_exact(is_same) and is_permutation(old_lines, new_lines) { pairing.is_complete() } by {
    pairs_every_copy(pairing.new_of, pairing.old_of, old_lines, new_lines)
    pairs_every_copy(pairing.old_of, pairing.new_of, new_lines, old_lines)
  }

  pairing
}

// Labels each old and each new line by its original. It returns none as soon as a new line has
// none.
fn label_by_originals<T: Owned, K: Key + Copy + Owned>(
  old_lines: [List<T>],
  new_lines: [List<T>],
  key: pure fn(T) -> K,
  is_same: pure fn(T, T) -> Bool,
) -> Labels? {
  claim if result is some(labels) { labels.has_counts(old_lines.size, new_lines.size) }
  claim if is_exact(is_same) and result is some(labels) {
    are_originals(labels.before, old_lines, old_lines)
      and are_originals(labels.after, new_lines, old_lines)
  }

  claim if is_exact(is_same) and is_permutation(old_lines, new_lines) { result is not none }

  var originals = Originals<List<K>>.new()
  for at, line in old_lines {
    invariant if is_exact(is_same) { are_originals(originals.of_old, old_lines[..at], old_lines) }
    invariant if is_exact(is_same) {
      every i, original in originals.of_old {
        originals.by_key.get(old_lines[i].map(key)) is some(alike) and alike.has(original)
      }
    }

    originals.add(line.map(key), first => is_copy(old_lines[first], line, is_same))
  }

  var of_new = List<Size>()
  for at, line in new_lines {
    invariant if is_exact(is_same) { are_originals(of_new, new_lines[..at], old_lines) }

    of_new.push(
      try originals.find(line.map(key), first => is_copy(old_lines[first], line, is_same))
    )
  }

  Labels { before: originals.of_old, after: of_new }
}

// Whether only the data rows were reordered, or only the columns.
pub spec fn is_reordered<T: Owned + Copy>(
  before: Grid<T>,
  after: Grid<T>,
  has_headings: Bool,
) -> Bool {
  before.height() == after.height()
    and before.width() == after.width()
    and ((is_permutation(before.rows, after.rows)
        and (not has_headings or identical(before.rows.first(), after.rows.first())))
      or is_permutation(before.columns(), after.columns()))
}

fn is_copy<T: Owned>(line: [T], other: [T], is_same: pure fn(T, T) -> Bool) -> Bool {
  claim if is_exact(is_same) { result == identical(line, other) }

  if line.size != other.size { return false }
  for at, cell in line {
    if not is_same(cell, other[at]) { return false }
  }

  true
}

// Whether `is_same` accepts exact copies and nothing else, as it should.
pub spec fn is_exact<T: Owned>(is_same: fn(T, T) -> Bool) -> Bool {
  every a: T {
    every b: T { is_same(a, b) == identical(a, b) }
  }
}
