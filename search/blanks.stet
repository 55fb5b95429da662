// A column that's blank in every paired row pairs only with another such. The search keeps that
// rule when it pairs the columns, but the rows have the last turn, and may then be other ones.

import ../grid { Grid }
import ../pairing { Alignment, Pairing }
import ./axis { Axis }
import ./copies { has_shape, pair_copied_rows }
import ./matching { meets_terms, pair_lines }
import ./terms { Terms }

// Parts the columns that break the rule, and pairs the rows again, until none does.
pub fn part_blank_columns<T: Owned>(
  take found: Alignment,
  before: Grid<T>,
  after: Grid<T>,
  codes: Axis,
  terms: Terms,
  named: Pairing,
  is_same: pure fn(T, T) -> Bool,
) -> Alignment {
  proved require codes.is_valid() and has_shape(codes, before.rows, after.rows)
  proved require found.is_for(before, after)
    and found.columns.includes(named)
    and terms.are_for(codes)
    and meets_terms(codes, found.rows, found.columns.pairs(), terms)

  claim result.is_for(before, after)
    and result.columns.includes(named)
    and meets_terms(codes, result.rows, result.columns.pairs(), terms)

  if not codes.has_blanks() { return found }

  // Each round but the last parts some columns, so there can't be more rounds than this.
  var rows = found.rows, columns = found.columns
  for _ in 0..before.width() {
    invariant columns.includes(named) and meets_terms(codes, rows, columns.pairs(), terms)

    pairs = rows.pairs()
    mismatched = columns.pairs().filter(column => {
      (was_blank, is_blank) = codes.are_blank_at(pairs, column)
      was_blank != is_blank
    })

    if mismatched.is_empty() { break }
    columns.remove(mismatched, named)
    rows = pair_lines(codes, columns.pairs(), terms)
    rows = pair_copied_rows(rows, before, after, codes, columns.pairs(), terms, is_same)
  }

  Alignment { rows, columns }
}
