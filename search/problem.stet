// What the search is given, and its two steps: pairing the rows under some pairing of the columns,
// and the columns under some pairing of the rows.

import diff
import ../fraction { Fraction }
import ../pairing { Alignment, Pairing }
import ./axis { Axis, length_of }
import ./counts { add_counts }
import ./matching { meets_terms, pair_any_shared, pair_lines }
import ./quotas { Quotas }
import ./terms { Terms }
import ./tokens { cell_tokens }

// The pairings usually settle in a round or two, but two of them can also take turns forever.
internal const max_rounds = 8

// Columns are paired if they agree on a landmark, or in this much of the emptier one's filled cells
// in the paired rows.
internal const min_shared_by_columns = Fraction(1, 2)

pub type Problem {
  pub readonly rows: Axis,
  pub readonly columns: Axis,
  // For each code, whether it occurs just once in each grid.
  pub readonly is_landmark: List<Bool>,
  // Which rows may pair.
  pub readonly terms: Terms,
  // The columns that their headings pair.
  pub readonly named: Pairing,
}
  claim @rows.is_valid() and @columns.is_valid() and @columns.is_transpose_of(@rows)
  claim @is_landmark.size == @rows.code_count
  claim @terms.are_for(@rows) and @columns.is_paired_by(@named)

pub fn Problem.new(take rows: Axis, take terms: Terms, take named: Pairing) -> Problem {
  proved require rows.is_valid() and terms.are_for(rows)
  proved require named.has_counts(length_of(rows.before), length_of(rows.after))

  claim result.rows == old rows and result.terms == old terms and result.named == old named

  columns = rows.transposed()
  is_landmark = rows.landmarks()
  Problem { rows, columns, is_landmark, terms, named }
}

// Whether the paired rows share enough in the paired columns, and those include the named ones.
pub spec fn Problem.is_solved_by(self, alignment: Alignment) -> Bool {
  meets_terms(@rows, alignment.rows, alignment.columns.pairs(), @terms)
    and alignment.columns.includes(@named)
}

// The height of the shorter grid, which is the most rows that can pair.
internal fn Problem.height(self) -> Size { min(@rows.before.size, @rows.after.size) }

internal fn Problem.pair_rows(self, columns: Pairing) -> Pairing {
  proved require @columns.is_paired_by(columns)

  claim meets_terms(@rows, result, columns.pairs(), @terms)

  pair_lines(@rows, columns.pairs(), @terms)
}

internal fn Problem.pair_columns(self, rows: Pairing) -> Pairing {
  proved require @rows.is_paired_by(rows)

  claim never panics except [add_counts, diff.stop]
  claim result.includes(@named)

  pairs = rows.pairs()
  quotas = Quotas.at_crossings(@columns, pairs, min_shared_by_columns)
  var columns = pair_lines(@columns, pairs, Terms { pins: @named, quotas })
  if not columns.has_room() { return columns }

  // A column that keeps its heading is the same column, even if all its numbers have changed.
  var landmarks = cell_tokens(@columns, pairs, code => @is_landmark[code])
  taken = columns.pairs()
  for done, pair in taken {
    invariant landmarks.is_valid()
      and columns.has_counts(landmarks.before.size, landmarks.after.size)
    invariant every cleared in taken[..done] {
      landmarks.before[cleared.before].is_empty() and landmarks.after[cleared.after].is_empty()
    }

    landmarks.before[pair.before].clear()
    landmarks.after[pair.after].clear()
  }

  extra = pair_any_shared(landmarks).pairs()
  for done, pair in extra {
    invariant columns.includes(@named)
    invariant every later in done..extra.size {
      columns.can_add(extra[later].before, extra[later].after)
    }

    columns.add(pair.before, pair.after)
  }

  columns
}
