// A column that's blank in every paired row pairs only with another such. The search keeps that
// rule when it pairs the columns, but the rows have the last turn, and may then be other ones.

import ../grid { Grid }
import ../pairing { Alignment }
import ./copies { has_shape, pair_rows_with_copies }
import ./problem { Problem }

// Parts the columns that break the rule, and pairs the rows again, until none does.
pub fn part_blank_columns<T: Owned>(
  take found: Alignment,
  problem: Problem,
  before: Grid<T>,
  after: Grid<T>,
  is_same: pure fn(T, T) -> Bool,
) -> Alignment {
  proved require has_shape(problem.rows, before.rows, after.rows)
  proved require found.is_for(before, after) and problem.is_solved_by(found)

  claim result.is_for(before, after) and problem.is_solved_by(result)

  if not problem.rows.has_blanks() { return found }

  // Each round but the last parts some columns, so there can't be more rounds than this.
  var rows = found.rows, columns = found.columns
  for _ in 0..before.width() {
    invariant problem.is_solved_by(Alignment { rows, columns })

    pairs = rows.pairs()
    mismatched = columns.pairs().filter(column => {
      (was_blank, is_blank) = problem.rows.are_blank_at(pairs, column)
      was_blank != is_blank
    })

    if mismatched.is_empty() { break }
    columns.remove(mismatched, problem.named)
    rows = pair_rows_with_copies(problem, columns, before, after, is_same)
  }

  Alignment { rows, columns }
}
