// The search sees only keys, so lines whose keys are all equal are a tie to it. This breaks such
// ties, by having those lines trade partners until exact copies are paired with each other.

part proofs/copies

import ../grid { Grid }
import ../pairing { Alignment, Pair, Pairing }
import ./axis { Axis }
import ./matching { meets_terms, pair_tokens }
import ./numbering { Labels, number_both }
import ./order/in_order { pair_equal_in_order }
import ./originals { Originals }
import ./problem { Problem, max_rounds }
import ./tokens { cell_tokens }
import ./untangle { untangle }

// Where the paired lines cross them, lines with the same label have equal keys, and those that have
// the same original too are exact copies.
data Identity { label: Size, original: Size? }

// Which rows are copies depends on the paired columns, and the other way around, so they take
// turns. The rows go first and last.
pub fn prefer_copies<T: Owned + Copy>(
  take found: Alignment,
  problem: Problem,
  before: Grid<T>,
  after: Grid<T>,
  is_same: pure fn(T, T) -> Bool,
) -> Alignment {
  proved require has_shape(problem.rows, before.rows, after.rows)
  proved require found.is_for(before, after) and problem.is_solved_by(found)

  claim result.is_for(before, after) and problem.is_solved_by(result)

  if not has_loose_match(found, before, after, problem.rows, is_same) { return found }

  (old_columns, new_columns) = (before.columns(), after.columns())
  var columns = found.columns
  var rows = pair_rows_with_copies(problem, columns, before, after, is_same, some(found.rows))

  // Columns that were paired by their values aren't parted for the sake of their headings.
  if not problem.terms.has_data_pair(rows) { return Alignment { rows, columns } }
  for _ in 0..max_rounds {
    // Each round ends with rows that share enough in the columns that go with them.
    invariant problem.is_solved_by(Alignment { rows, columns })

    var next =
      trade_for_copies(columns, old_columns, new_columns, problem.columns, rows.pairs(), is_same)

    // A named column has no look-alike to trade with, and pinning it again makes that plain to the
    // prover.
    next.pin(problem.named)
    if next == columns { break }

    // Columns that traded may differ in the unpaired rows, so more of those may share enough now.
    columns = next
    rows = pair_rows_with_copies(problem, columns, before, after, is_same)
  }

  Alignment { rows, columns }
}

// Whether some paired cells have equal keys but aren't the same, which an exact key rules out.
fn has_loose_match<T: Owned>(
  alignment: Alignment,
  before: Grid<T>,
  after: Grid<T>,
  codes: Axis,
  is_same: pure fn(T, T) -> Bool,
) -> Bool {
  proved require alignment.is_for(before, after) and has_shape(codes, before.rows, after.rows)

  columns = alignment.columns.pairs()
  for row in alignment.rows.pairs() {
    (was, now) = (before.rows[row.before], after.rows[row.after])
    for column in columns {
      if codes.before[row.before][column.before] == codes.after[row.after][column.after]
          and not is_same(was[column.before], now[column.after]) {
        return true
      }
    }
  }

  false
}

// Is like `problem.pair_rows`, but gives rows their exact copies. A caller that has paired the rows
// by their keys already can pass those as `paired`, to save doing so again.
internal fn pair_rows_with_copies<T: Owned>(
  problem: Problem,
  columns: Pairing,
  before: Grid<T>,
  after: Grid<T>,
  is_same: pure fn(T, T) -> Bool,
  take paired: Pairing? = none,
) -> Pairing {
  proved require has_shape(problem.rows, before.rows, after.rows)
  proved require problem.columns.is_paired_by(columns)
  proved require if paired is some(rows) {
    meets_terms(problem.rows, rows, columns.pairs(), problem.terms)
  }

  claim meets_terms(problem.rows, result, columns.pairs(), problem.terms)

  // If the same terms hold for all rows, no trade can break them.
  crossings = columns.pairs()
  if problem.terms.flat_need() is not none and not problem.rows.has_blanks() {
    rows = paired else problem.pair_rows(columns)
    return trade_for_copies(rows, before.rows, after.rows, problem.rows, crossings, is_same)
  }

  // Otherwise the rows are paired afresh, with exact copies first and then those with equal keys.
  (old_identities, new_identities) =
    identify(before.rows, after.rows, problem.rows, crossings, is_same)
  by_key = Labels {
    before: old_identities.map(identity => identity.label),
    after: new_identities.map(identity => identity.label),
  }

  labels = [number_both(old_identities, new_identities), by_key]
  pair_tokens(cell_tokens(problem.rows, crossings, _ => true), problem.terms, labels)
}

// Pairs as many lines with exact copies as it can, by trades among those with equal keys.
fn trade_for_copies<T: Owned>(
  take pairing: Pairing,
  old_lines: [List<T>],
  new_lines: [List<T>],
  codes: Axis,
  crossings: [Pair],
  is_same: pure fn(T, T) -> Bool,
) -> Pairing {
  proved require has_shape(codes, old_lines, new_lines) and codes.is_crossed_by(crossings)
  proved require codes.is_paired_by(pairing)

  claim codes.is_paired_by(result)
  claim every before, partner in result.new_of {
    if partner is some(after) {
      any pair_before, pair_partner in (old pairing).new_of {
        pair_partner is some(pair_after)
          and codes.shared_by(before, after, crossings)
            >= codes.shared_by(pair_before, pair_after, crossings)
      }
    }
  }

  (old_identities, new_identities) = identify(old_lines, new_lines, codes, crossings, is_same)
  trade_by_identity(pairing, old_identities, new_identities)
}

fn identify<T: Owned>(
  old_lines: [List<T>],
  new_lines: [List<T>],
  codes: Axis,
  crossings: [Pair],
  is_same: pure fn(T, T) -> Bool,
) -> (List<Identity>, List<Identity>) {
  proved require has_shape(codes, old_lines, new_lines) and codes.is_crossed_by(crossings)

  claim are_labeled(result.0, codes.before, crossings, at => at.before)
  claim are_labeled(result.1, codes.after, crossings, at => at.after)

  labels = codes.labels(crossings)
  var originals = Originals<Size>.new()
  for line, label in labels.before {
    originals.add(label, first => {
      crossings.all(at => is_same(old_lines[first][at.before], old_lines[line][at.before]))
    })
  }

  old_identities = List.filled_by(old_lines.size, line => {
    Identity { label: labels.before[line], original: originals.of_old[line] }
  })

  new_identities = List.filled_by(new_lines.size, line => {
    original = originals.find(labels.after[line], first => {
      crossings.all(at => is_same(old_lines[first][at.before], new_lines[line][at.after]))
    })

    Identity { label: labels.after[line], original }
  })

  (old_identities, new_identities)
}

fn trade_by_identity(
  take pairing: Pairing,
  old_identities: [Identity],
  new_identities: [Identity],
) -> Pairing {
  proved require pairing.has_counts(old_identities.size, new_identities.size)

  claim pairs_same_labels(result, old pairing, old_identities, new_identities)

  copies = pair_equal_in_order(old_identities, new_identities, _ => true).pairs()
  already_paired =
    pairing.pairs().count(pair => old_identities[pair.before] == new_identities[pair.after])
  if already_paired == copies.size { return pairing }

  for pair in copies {
    // The partners that they leave get each other. If one of those has this label, the other
    // shares as much as it did.
    label = old_identities[pair.before].label
    if (pairing.new_of[pair.before] is some(after) and new_identities[after].label == label)
        or (pairing.old_of[pair.after] is some(before) and old_identities[before].label == label) {
      pairing.join(pair.before, pair.after)
    }
  }

  // The trades took no account of the other lines' order. So copies trade again among themselves,
  // and then the rest.
  untangled = untangle(pairing, old_identities, new_identities)
  old_rest = pin_copies(untangled.new_of, old_identities, new_identities)
  new_rest = pin_copies(untangled.old_of, new_identities, old_identities)
  untangle(untangled, old_rest, new_rest)
}

// Makes each line that's paired with a copy its own original, so that it can't trade. The rest get
// none, so that any with the same label can.
fn pin_copies(
  partners: [Size?],
  identities: [Identity],
  other_identities: [Identity],
) -> List<Identity> {
  proved require partners.size == identities.size
    and every partner in partners { (partner else -1) < other_identities.size }

  claim result.size == identities.size
    and every line, identity in result { identity.label == identities[line].label }

  List.filled_by(identities.size, line => {
    has_copy = partners[line] is some(other) and other_identities[other] == identities[line]
    Identity { label: identities[line].label, original: if has_copy { Size(line) } else { none } }
  })
}
