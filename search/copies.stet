// The search sees only keys, so lines whose keys are all equal are a tie to it. This breaks such
// ties, by having those lines trade partners until exact copies are paired with each other.

part proofs/copies

import ../grid { Grid }
import ../pairing { Alignment, Pair, Pairing }
import ./axis { Axis }
import ./matching { meets_terms, pair_tokens }
import ./numbering { number_both, number_keys }
import ./order/in_order { pair_equal_in_order }
import ./problem { Problem, max_rounds }
import ./tokens { cell_tokens }
import ./untangle { untangle }

// Where the paired lines cross them, lines of one group have equal keys, and lines that have the
// same variant too are exact copies.
data Kind { group: Size, variant: Size? }

// Which rows are copies depends on the paired columns, and the other way around, so they take
// turns. The rows go first and last.
pub fn prefer_copies<T: Owned + Copy>(
  take found: Alignment,
  problem: Problem,
  before: Grid<T>,
  after: Grid<T>,
  is_same: pure fn(T, T) -> Bool,
) -> Alignment {
  proved require has_shape(problem.rows, before.rows, after.rows)
  proved require found.is_for(before, after) and problem.is_solved_by(found)

  claim result.is_for(before, after) and problem.is_solved_by(result)

  if not has_loose_match(found, before, after, problem.rows, is_same) { return found }

  (old_columns, new_columns) = (before.columns(), after.columns())
  var columns = found.columns
  var rows = pair_rows_with_copies(problem, columns, before, after, is_same, some(found.rows))

  // Columns that were paired by their values aren't parted for the sake of their headings.
  if not problem.terms.has_data_pair(rows) { return Alignment { rows, columns } }
  for _ in 0..max_rounds {
    // Each round ends with rows that share enough in the columns that go with them.
    invariant problem.is_solved_by(Alignment { rows, columns })

    var next =
      trade_for_copies(columns, old_columns, new_columns, problem.columns, rows.pairs(), is_same)

    // A named column has no look-alike to trade with, and pinning it again makes that plain to the
    // prover.
    next.pin(problem.named)
    if next == columns { break }

    // Columns that traded may differ in the unpaired rows, so more of those may share enough now.
    columns = next
    rows = pair_rows_with_copies(problem, columns, before, after, is_same)
  }

  Alignment { rows, columns }
}

// Whether some paired cells have equal keys but aren't the same, which an exact key rules out.
fn has_loose_match<T: Owned>(
  alignment: Alignment,
  before: Grid<T>,
  after: Grid<T>,
  codes: Axis,
  is_same: pure fn(T, T) -> Bool,
) -> Bool {
  proved require alignment.is_for(before, after) and has_shape(codes, before.rows, after.rows)

  columns = alignment.columns.pairs()
  for row in alignment.rows.pairs() {
    (was, now) = (before.rows[row.before], after.rows[row.after])
    for column in columns {
      if codes.before[row.before][column.before] == codes.after[row.after][column.after]
          and not is_same(was[column.before], now[column.after]) {
        return true
      }
    }
  }

  false
}

// Is like `problem.pair_rows`, but gives rows their exact copies. A caller that has paired the rows
// by their keys already can pass those as `by_keys`, to save doing so again.
internal fn pair_rows_with_copies<T: Owned>(
  problem: Problem,
  columns: Pairing,
  before: Grid<T>,
  after: Grid<T>,
  is_same: pure fn(T, T) -> Bool,
  take by_keys: Pairing? = none,
) -> Pairing {
  proved require has_shape(problem.rows, before.rows, after.rows)
  proved require problem.columns.is_paired_by(columns)
  proved require if by_keys is some(rows) {
    meets_terms(problem.rows, rows, columns.pairs(), problem.terms)
  }

  claim meets_terms(problem.rows, result, columns.pairs(), problem.terms)

  // If the same terms hold for all rows, no trade can break them.
  crossings = columns.pairs()
  if problem.terms.flat_need() is not none and not problem.rows.has_blanks() {
    rows = by_keys else problem.pair_rows(columns)
    return trade_for_copies(rows, before.rows, after.rows, problem.rows, crossings, is_same)
  }

  // Otherwise the rows are paired afresh, with exact copies first and then those with equal keys.
  (old_kinds, new_kinds) =
    sort_into_kinds(before.rows, after.rows, problem.rows, crossings, is_same)
  labels = [number_both(old_kinds, new_kinds), problem.rows.labels(crossings)]
  pair_tokens(cell_tokens(problem.rows, crossings, _ => true), problem.terms, labels)
}

// Pairs as many lines with exact copies as it can, by trades within their groups.
fn trade_for_copies<T: Owned>(
  take pairing: Pairing,
  old_lines: [List<T>],
  new_lines: [List<T>],
  codes: Axis,
  crossings: [Pair],
  is_same: pure fn(T, T) -> Bool,
) -> Pairing {
  proved require has_shape(codes, old_lines, new_lines) and codes.is_crossed_by(crossings)
  proved require codes.is_paired_by(pairing)

  claim codes.is_paired_by(result)
  claim every before, partner in result.new_of {
    if partner is some(after) {
      any pair_before, pair_partner in (old pairing).new_of {
        pair_partner is some(pair_after)
          and codes.shared_by(before, after, crossings)
            >= codes.shared_by(pair_before, pair_after, crossings)
      }
    }
  }

  (old_kinds, new_kinds) = sort_into_kinds(old_lines, new_lines, codes, crossings, is_same)
  trade_by_kind(pairing, old_kinds, new_kinds)
}

// A line's variant is the first old line that it's a copy of, if there is one.
fn sort_into_kinds<T: Owned>(
  old_lines: [List<T>],
  new_lines: [List<T>],
  codes: Axis,
  crossings: [Pair],
  is_same: pure fn(T, T) -> Bool,
) -> (List<Kind>, List<Kind>) {
  proved require has_shape(codes, old_lines, new_lines) and codes.is_crossed_by(crossings)

  claim are_grouped(result.0, codes.before, crossings, at => at.before)
  claim are_grouped(result.1, codes.after, crossings, at => at.after)

  old_keys = codes.before.map(line => crossings.map(at => line[at.before]))
  new_keys = codes.after.map(line => crossings.map(at => line[at.after]))
  var groups = Map<List<Size>, Size>()
  old_groups = number_keys(old_keys, edit groups)
  new_groups = number_keys(new_keys, edit groups)

  var firsts = List.filled(groups.size, List<Size>()), old_kinds = List<Kind>()
  for line, group in old_groups {
    invariant firsts.size == groups.size and every alike in firsts {
      every first in alike { first < line }
    }

    invariant old_kinds.size == line
      and every at, kind in old_kinds { kind.group == old_groups[at] }

    variant = Size(
      firsts[group].first_where(first => crossings.all(at => {
        is_same(old_lines[first][at.before], old_lines[line][at.before])
      })) else line
    )
    if variant == line { firsts[group].push(line) }
    old_kinds.push(Kind { group, variant })
  }

  var new_kinds = List<Kind>()
  for line, group in new_groups {
    variant = firsts[group].first_where(first => crossings.all(at => {
      is_same(old_lines[first][at.before], new_lines[line][at.after])
    }))

    new_kinds.push(Kind { group, variant })
  }

  (old_kinds, new_kinds)
}

fn trade_by_kind(take pairing: Pairing, old_kinds: [Kind], new_kinds: [Kind]) -> Pairing {
  proved require pairing.has_counts(old_kinds.size, new_kinds.size)

  claim pairs_same_groups(result, old pairing, old_kinds, new_kinds)

  copies = pair_equal_in_order(old_kinds, new_kinds, _ => true).pairs()
  paired = pairing.pairs().count(pair => old_kinds[pair.before] == new_kinds[pair.after])
  if paired == copies.size { return pairing }

  for pair in copies {
    // The partners that they leave get each other. If one of those is of this group, the other
    // shares as much as it did.
    group = old_kinds[pair.before].group
    if (pairing.new_of[pair.before] is some(after) and new_kinds[after].group == group)
        or (pairing.old_of[pair.after] is some(before) and old_kinds[before].group == group) {
      pairing.join(pair.before, pair.after)
    }
  }

  // The trades took no account of the other lines' order. So copies trade again among themselves,
  // and then the rest.
  untangled = untangle(pairing, old_kinds, new_kinds)
  old_rest = pin_copies(untangled.new_of, old_kinds, new_kinds)
  new_rest = pin_copies(untangled.old_of, new_kinds, old_kinds)
  untangle(untangled, old_rest, new_rest)
}

// Gives each line that's paired with a copy a kind of its own, and the rest of its group one kind.
fn pin_copies(partners: [Size?], kinds: [Kind], other_kinds: [Kind]) -> List<Kind> {
  proved require partners.size == kinds.size
    and every partner in partners { (partner else -1) < other_kinds.size }

  claim result.size == kinds.size and every line, kind in result { kind.group == kinds[line].group }

  List.filled_by(kinds.size, line => {
    has_copy = partners[line] is some(other) and other_kinds[other] == kinds[line]
    Kind { group: kinds[line].group, variant: if has_copy { Size(line) } else { none } }
  })
}
