// Searches for the alignment of two grids. The plan is this:
// 1. Make a few guesses at how the columns pair up (guesses.stet).
// 2. In a tall sheet, try them on a sample of the rows (sample.stet). Drop those that do badly, and
//    put off those that look slow or wrong, since they may not be needed (judging.stet).
// 3. Refine each guess that's left, by pairing the rows and the columns in turn (problem.stet).
// 4. Take the best outcome. If there's none, pair the columns by their values alone.
//
// The patch and the combined grid are right whatever it returns, so all that it has to prove is
// that paired rows share enough, that named columns stay paired, and that it ends without a panic.

import diff
import ../pairing { Alignment, Pair, Pairing }
import ./counts { add_counts }
import ./guesses { columns_by_values, completed, guess_columns, guess_rows, trimmed }
import ./judging { contenders, is_conclusive, is_doubtful, is_slow, rank }
import ./matching { pair_lines }
import ./problem { Problem, max_rounds, min_shared_by_columns }
import ./quotas { Quotas }
import ./sample { Trial, are_trials, sample_size, try_on_sample }
import ./terms { Terms }

pub fn align(problem: Problem) -> Alignment {
  claim never panics except [add_counts, diff.stop]
  claim terminates
  claim problem.is_solved_by(result)

  row_guesses = guess_rows(problem)
  guesses = guess_columns(problem, row_guesses)
  var outcomes = List<Alignment>()
  if guesses.size > 1 and problem.height() > sample_size {
    outcomes = refine_in_stages(problem, guesses, row_guesses)
  } else {
    for guess in guesses { refine(problem, guess, edit outcomes) }
  }

  best = outcomes.find_min_by(outcome => rank(problem, outcome)) else return last_resort(problem)
  outcomes.swap_remove(best)
}

// Under a bad guess no row has a close match, and looking for one can compare every two rows. So
// the guesses are refined in three stages, which stop as soon as an outcome is conclusive.
fn refine_in_stages(
  problem: Problem,
  take guesses: List<Pairing>,
  row_guesses: [Pairing],
) -> List<Alignment> {
  proved require guesses.size > 0 and every guess in guesses { guess.includes(problem.named) }
  proved require every rows in row_guesses { problem.rows.is_paired_by(rows) }

  claim every outcome in result { problem.is_solved_by(outcome) }

  // With blanks, each guess is given the columns of names before it's tried on the sample.
  if problem.rows.has_blanks() { guesses = completed(problem, guesses) }
  trials = contenders(problem, try_on_sample(problem, guesses))

  // First come the guesses that did well on the sample.
  var outcomes = List<Alignment>(), doubtful = List<Trial>()
  for trial in take trials {
    invariant are_trials(doubtful, problem)
    invariant every outcome in outcomes { problem.is_solved_by(outcome) }

    if is_doubtful(trial) {
      doubtful.push(trial)
    } else {
      refine(problem, trial.guess, edit outcomes)
    }
  }

  if doubtful.is_empty() or outcomes.any(outcome => is_conclusive(problem, outcome)) {
    return outcomes
  }

  // The others may only have paired some columns with their replacements, so they're next tried
  // without those, if that makes them quick.
  all_row_guesses = row_guesses + doubtful.map(trial => trial.rows)
  shorter = trimmed(problem, doubtful.map(trial => trial.guess), all_row_guesses)
  for trial in try_on_sample(problem, shorter) {
    // There's nothing to learn from a part of what's been found already.
    is_known = outcomes.any(outcome => is_part_of(trial.guess, outcome.columns))
    if not is_known and not is_slow(trial) { refine(problem, trial.guess, edit outcomes) }
  }

  if outcomes.any(outcome => is_conclusive(problem, outcome)) { return outcomes }

  // Last, they're refined as they are, however long that takes.
  for trial in doubtful { refine(problem, trial.guess, edit outcomes) }
  outcomes
}

fn is_part_of(guess: Pairing, columns: Pairing) -> Bool {
  guess.pairs().all(pair => columns.new_of.get(pair.before) == some(some(pair.after)))
}

// Adds what a guess settles on to the outcomes, unless it pairs no data rows or leads to one that's
// there already. The rows are always paired last, so that they share enough in the columns that go
// with them.
fn refine(problem: Problem, take guess: Pairing, edit outcomes: List<Alignment>) {
  proved require guess.includes(problem.named)
    and every outcome in outcomes { problem.is_solved_by(outcome) }

  claim every outcome in outcomes { problem.is_solved_by(outcome) }

  var columns = guess, latest: Alignment? = none
  for _ in 0..max_rounds {
    if outcomes.any(outcome => outcome.columns == columns) { return }
    rows = problem.pair_rows(columns)

    // Dropping the columns that seldom agree can leave too few for any rows to pair. Then we go
    // back a round, and drop only those that never do.
    if not problem.terms.has_data_pair(rows) {
      columns = columns_that_ever_agree(problem, latest else return)
      outcomes.push(Alignment { rows: problem.pair_rows(columns), columns })
      return
    }

    next = problem.pair_columns(rows)
    latest = Alignment { rows, columns }
    if next == columns { break }
    columns = next
  }

  if latest is some(outcome) { outcomes.push(outcome) }
}

// Returns those of the paired columns that share a cell in some pair of rows, or are both blank in
// all.
fn columns_that_ever_agree(problem: Problem, alignment: Alignment) -> Pairing {
  proved require problem.is_solved_by(alignment)

  claim result.includes(problem.named)

  rows = alignment.rows.pairs()
  var apart = List<Pair>()
  for pair in alignment.columns.pairs() {
    if problem.rows.count_shared(rows, [pair]) == 0
        and problem.rows.are_blank_at(rows, pair) != (true, true) {
      apart.push(pair)
    }
  }

  var columns = alignment.columns
  columns.remove(apart, problem.named)
  columns
}

// If no guess pairs any data rows that have something in common, there's nothing but their values
// to pair the columns by.
fn last_resort(problem: Problem) -> Alignment {
  claim problem.is_solved_by(result)

  // These are the heading rows, and those with nothing to share.
  rows = problem.pair_rows(Pairing(problem.columns.before.size, problem.columns.after.size))
  by_values = columns_by_values(problem)
  if not problem.rows.has_blanks() { return Alignment { rows, columns: by_values } }

  // The rest go by those rows if any is a data row. If not, it's the wholly blank ones that pair.
  quotas = if rows == problem.terms.pins {
    Quotas.of(problem.columns, min_shared_by_columns)
  } else {
    Quotas.at_crossings(problem.columns, rows.pairs(), min_shared_by_columns)
  }

  columns = pair_lines(problem.columns, rows.pairs(), Terms { pins: by_values, quotas })
  Alignment { rows: problem.pair_rows(columns), columns }
}
