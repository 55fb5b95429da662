// Makes guesses at how the columns pair up. Every guess keeps the columns that headings name.

import ../pairing { Pair, Pairing }
import ./axis { Axis }
import ./equal { pair_equal }
import ./judging { pairs_enough_columns }
import ./matching { pair_any_shared, pair_around }
import ./problem { Problem, min_shared_by_columns }
import ./quotas { Quotas, needed_by }
import ./tokens { cell_tokens, value_tokens }

// Returns ways to pair the rows that don't depend on the columns.
internal fn guess_rows(problem: Problem) -> List<Pairing> {
  claim every rows in result { problem.rows.is_paired_by(rows) }

  [
    pair_any_shared(value_tokens(problem.rows, code => problem.is_landmark[code])),
    by_position(problem.rows),
  ]
}

// Returns ways to pair the columns, with the most trusted first. Values alone can't tell apart
// columns that hold much the same ones, such as several of yes and no, and refining a guess can't
// mend one that's far off.
internal fn guess_columns(problem: Problem, row_guesses: [Pairing]) -> List<Pairing> {
  proved require every rows in row_guesses { problem.rows.is_paired_by(rows) }

  claim result.size > 0 and every guess in result { guess.includes(problem.named) }

  var guesses: List<Pairing> = [columns_by_values(problem)]
  for rows in row_guesses {
    guesses.push_unique(
      pair_around(problem.named, cell_tokens(problem.columns, rows.pairs(), _ => true))
    )
  }

  guesses.push_unique(columns_by_headings(problem))
  guesses.push_unique(columns_by_position(problem))
  guesses
}

internal fn columns_by_values(problem: Problem) -> Pairing {
  claim result.includes(problem.named)

  pair_around(problem.named, value_tokens(problem.columns, _ => true))
}

// The first rows get a guess to themselves, since a value that occurs once in each grid by chance
// counts for as much as a heading does among the other landmarks.
fn columns_by_headings(problem: Problem) -> Pairing {
  claim result.includes(problem.named)

  first_rows = by_position(problem.rows).pairs().first_items(1)
  pair_around(
    problem.named,
    cell_tokens(problem.columns, first_rows, code => problem.is_landmark[code]),
  )
}

// Pairs the named columns, and the others in order.
fn columns_by_position(problem: Problem) -> Pairing {
  claim result.includes(problem.named)

  var columns = problem.named
  pair_equal(
    edit columns,
    problem.columns.before.map(_ => 0),
    problem.columns.after.map(_ => 0),
    _ => true,
  )
  columns
}

fn by_position(axis: Axis) -> Pairing { Pairing.by_position(axis.before.size, axis.after.size) }

// Adds to each guess the columns that it leaves out and that share a landmark. In a mostly blank
// sheet a few ticks are enough for rows to pair, so a guess without the names would compare every
// two rows.
internal fn completed(problem: Problem, guesses: [Pairing]) -> List<Pairing> {
  proved require guesses.size > 0 and every guess in guesses { guess.includes(problem.named) }

  claim result.size > 0 and every guess in result { guess.includes(problem.named) }

  names = value_tokens(problem.columns, code => problem.is_landmark[code])
  var completed = List<Pairing>()
  for guess in guesses { completed.push_unique(pair_around(guess, names)) }
  completed
}

// Returns each guess without the columns that seldom agree in some guess at the rows, if that takes
// any out and leaves enough.
internal fn trimmed(problem: Problem, guesses: [Pairing], row_guesses: [Pairing]) -> List<Pairing> {
  proved require every guess in guesses { guess.includes(problem.named) }
  proved require every rows in row_guesses { problem.rows.is_paired_by(rows) }

  claim every guess in result { guess.includes(problem.named) }

  var shorter = List<Pairing>()
  for rows in row_guesses {
    for guess in guesses {
      var columns = guess
      columns.remove(seldom_agreeing(problem, guess, rows), problem.named)
      if columns != guess and pairs_enough_columns(problem, columns) {
        shorter.push_unique(columns)
      }
    }
  }

  shorter
}

// Returns the paired columns that agree in too few of these rows.
fn seldom_agreeing(problem: Problem, columns: Pairing, rows: Pairing) -> List<Pair> {
  proved require problem.columns.is_paired_by(columns) and problem.rows.is_paired_by(rows)

  claim every pair in result { columns.has(pair) }

  pairs = rows.pairs()
  quotas = Quotas.at_crossings(problem.columns, pairs, min_shared_by_columns)
  columns.pairs().filter(pair => {
    problem.rows.count_shared(pairs, [pair])
      < needed_by(quotas.before[pair.before], quotas.after[pair.after])
  })
}
