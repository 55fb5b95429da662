// Searches for the alignment of two grids. It guesses how the columns pair up, and then improves
// the rows and the columns in turn. The patch and the combined grid are right whatever it returns.

import ../fraction { Fraction }
import ../pairing { Alignment, Pairing }
import ./codes { Axis }
import ./overlap { pair_by_overlap }

// The pairings usually settle in a round or two, but two of them can also take turns forever.
const max_rounds = 8

// Columns are paired if they agree in this much of the paired rows, or on a landmark.
const min_shared_by_columns = Fraction { numerator: 1, denominator: 2 }

type Problem {
  rows: Axis,
  columns: Axis,
  is_landmark: List<Bool>,
  // How many cells two rows have to share.
  needed: Size,
}

pub fn align(take rows: Axis, needed: Size) -> Alignment {
  columns = rows.transposed()
  is_landmark = rows.landmarks()
  problem = Problem { rows, columns, is_landmark, needed }
  problem.refine(pair_by_overlap(problem.columns.value_tokens(), 1))
}

// The rows are always paired last, so that they share enough in the columns that are returned.
fn Problem.refine(self, guess: Pairing) -> Alignment {
  var alignment = Alignment { rows: @pair_rows(guess), columns: guess }
  for _ in 0..max_rounds {
    // With no paired rows, nothing is known that could improve the columns.
    if alignment.rows.pairs().is_empty() { break }
    columns = @pair_columns(alignment.rows)
    if columns == alignment.columns { break }
    alignment = Alignment { rows: @pair_rows(columns), columns }
  }

  alignment
}

fn Problem.pair_rows(self, columns: Pairing) -> Pairing {
  pair_by_overlap(@rows.cell_tokens(columns.pairs(), _ => true), @needed)
}

fn Problem.pair_columns(self, rows: Pairing) -> Pairing {
  pairs = rows.pairs()
  var columns = pair_by_overlap(
    @columns.cell_tokens(pairs, _ => true),
    min_shared_by_columns.least_of(pairs.size),
  )
  if not columns.has_room() { return columns }

  // A column that keeps its heading is the same column, even if all its numbers have changed.
  var landmarks = @columns.cell_tokens(pairs, code => @is_landmark[code])
  for pair in columns.pairs() {
    landmarks.before[pair.before].clear()
    landmarks.after[pair.after].clear()
  }

  for pair in pair_by_overlap(landmarks, 1).pairs() { columns.add(pair.before, pair.after) }
  columns
}
