// Searches for the alignment of two grids. It guesses how the columns pair up, and then improves
// the rows and the columns in turn. The patch and the combined grid are right whatever it returns,
// so all that it has to prove is that paired rows share enough, and that it ends without a panic.

import diff
import ../pairing { Alignment, Pair, Pairing }
import ./axis { Axis }
import ./counts { add_counts }
import ./equal { pair_equal }
import ./guesses { columns_by_values, completed, guess_columns, guess_rows, seldom_agreeing }
import ./matching { pair_lines }
import ./problem { Problem, max_rounds, min_shared_by_columns }
import ./quotas { Quotas }
import ./sample { sample_size, try_on_sample }
import ./terms { Terms }

pub fn align(problem: Problem) -> Alignment {
  claim never panics except [add_counts, diff.stop]
  claim terminates
  claim problem.is_solved_by(result)

  row_guesses = guess_rows(problem)
  guesses = promising(problem, guess_columns(problem, row_guesses))
  var outcomes = List<Alignment>()
  for guess in guesses.quick { refine(problem, guess, edit outcomes) }
  if guesses.slow.size > 0 and not outcomes.any(outcome => is_conclusive(problem, outcome)) {
    refine_slow(problem, guesses.slow, row_guesses + guesses.sampled_rows, edit outcomes)
  }

  if outcomes.find_min_by(outcome => rank(problem, outcome)) is some(best) {
    return outcomes.swap_remove(best)
  }

  last_resort(problem)
}

// If no guess pairs any data rows that have something in common, there's nothing but their values
// to pair the columns by.
fn last_resort(problem: Problem) -> Alignment {
  claim problem.is_solved_by(result)

  // These are the heading rows, and those with nothing to share.
  rows = problem.pair_rows(Pairing(problem.columns.before.size, problem.columns.after.size))
  by_values = columns_by_values(problem)
  if not problem.rows.has_blanks() { return Alignment { rows, columns: by_values } }

  // The rest go by those rows if any is a data row. If not, it's the wholly blank ones that pair.
  quotas = if rows == problem.terms.pins {
    Quotas.of(problem.columns, min_shared_by_columns)
  } else {
    Quotas.at_crossings(problem.columns, rows.pairs(), min_shared_by_columns)
  }

  columns = pair_lines(problem.columns, rows.pairs(), Terms { pins: by_values, quotas })
  Alignment { rows: problem.pair_rows(columns), columns }
}

// A guess counts as slow if many rows have no close match under it, or only a stranger.
// `sampled_rows` has how each of those paired the sample.
data Guesses {
  quick: List<Pairing> = [],
  slow: List<Pairing> = [],
  sampled_rows: List<Pairing> = [],
}

spec fn is_guessed_by(problem: Problem, guesses: Guesses) -> Bool {
  (every guess in guesses.quick { guess.includes(problem.named) })
    and (every guess in guesses.slow { guess.includes(problem.named) })
    and every rows in guesses.sampled_rows { problem.rows.is_paired_by(rows) }
}

// Under a bad guess no row has a close match, and looking for one can compare every two rows. So on
// tall grids the guesses are tried on a sample, and those that do much worse than the best are
// dropped.
fn promising(problem: Problem, take guesses: List<Pairing>) -> Guesses {
  proved require guesses.size > 0 and every guess in guesses { guess.includes(problem.named) }

  claim is_guessed_by(problem, result)

  height = min(problem.rows.before.size, problem.rows.after.size)
  if guesses.size == 1 or height <= sample_size { return Guesses { quick: guesses } }
  if problem.rows.has_blanks() { guesses = completed(problem, guesses) }

  trials = try_on_sample(problem.rows, problem.terms.quotas, problem.is_landmark, guesses)
  leader = trials.find_max_by(trial => trial.shared()) else panic("there's always a guess")

  // A sample can be unlucky, but unchanged rows are quick to count in the whole grid. So the guess
  // that finds the most of those stays, unless they're nothing beside what the leader explains.
  unchanged = guesses.map(guess => F64(count_unchanged(problem.rows, guess.pairs())))
  enough = max(unchanged[leader], trials[leader].shared() / F64(sample_size) * F64(height) / 10.0)
  most = unchanged.find_max_by(cells => cells) else leader

  var kept = Guesses {}
  for at, guess in take guesses {
    is_spared = at == most and unchanged[at] > enough
    if trials[at].is_behind(trials[leader]) and not is_spared { continue }
    if trials[at].is_slow() or trials[at].favors_strangers() {
      kept.slow.push(guess)
      kept.sampled_rows.push(trials[at].rows)
    } else {
      kept.quick.push(guess)
    }
  }

  kept
}

// Counts the filled cells at the crossings of those lines that have an exact copy there.
fn count_unchanged(axis: Axis, crossings: [Pair]) -> Size {
  proved require axis.is_crossed_by(crossings)

  claim never panics except [add_counts]

  labels = axis.labels(crossings)
  var copies = Pairing(axis.before.size, axis.after.size)
  pair_equal(edit copies, labels.before, labels.after, _ => true)
  axis.count_shared(copies.pairs(), crossings)
}

// A guess may be slow only because it pairs columns with their replacements. So each is first tried
// without the columns that seldom agree in some guess at the rows, if that makes it quick. The slow
// guesses themselves are tried only if that leaves the answer in doubt.
fn refine_slow(
  problem: Problem,
  guesses: [Pairing],
  row_guesses: [Pairing],
  edit outcomes: List<Alignment>,
) {
  proved require every guess in guesses { guess.includes(problem.named) }
  proved require every rows in row_guesses { problem.rows.is_paired_by(rows) }
  proved require every outcome in outcomes { problem.is_solved_by(outcome) }

  claim every outcome in outcomes { problem.is_solved_by(outcome) }

  var trimmed = List<Pairing>()
  for rows in row_guesses {
    invariant every guess in trimmed { guess.includes(problem.named) }

    for guess in guesses {
      var columns = guess
      columns.remove(seldom_agreeing(problem, guess, rows), problem.named)
      if columns != guess and pairs_half(problem, columns) { trimmed.push_unique(columns) }
    }
  }

  trials = try_on_sample(problem.rows, problem.terms.quotas, problem.is_landmark, trimmed)
  for at, guess in trimmed {
    // There's nothing to learn from a part of what's been found already.
    is_known = outcomes.any(
      outcome => guess.pairs()
        .all(pair => outcome.columns.new_of.get(pair.before) == some(some(pair.after)))
    )
    if not is_known and not trials[at].is_slow() { refine(problem, guess, edit outcomes) }
  }

  if outcomes.any(outcome => is_conclusive(problem, outcome)) { return }
  for guess in guesses { refine(problem, guess, edit outcomes) }
}

fn pairs_half(problem: Problem, columns: Pairing) -> Bool {
  columns.pairs().size * 2 >= min(problem.columns.before.size, problem.columns.after.size)
}

// Whether nearly every row has a close match, in half of the columns or more. Those have to tell
// most rows apart, or else the matches might be chance. A slow guess that shares more than such an
// alignment does so by chance, as strangers do in a tall sheet.
fn is_conclusive(problem: Problem, alignment: Alignment) -> Bool {
  proved require problem.rows.is_paired_by(alignment.rows)
    and problem.columns.is_paired_by(alignment.columns)

  if not pairs_half(problem, alignment.columns) { return false }
  (height, crossings) =
    (min(problem.rows.before.size, problem.rows.after.size), alignment.columns.pairs())
  var close = 0, different = Set<List<Size>>()
  for pair in alignment.rows.pairs() {
    (was, now) = (problem.rows.before[pair.before], problem.rows.after[pair.after])
    if crossings.count(at => was[at.before] != now[at.after]) <= 1 {
      close += 1
      different.add(crossings.map(at => was[at.before]))
    }
  }

  close * 10 >= height * 9 and different.size * 2 >= height
}

// Adds what a guess settles on to the outcomes, unless it pairs no data rows or leads to one that's
// there already. The rows are always paired last, so that they share enough in the columns that go
// with them.
fn refine(problem: Problem, take guess: Pairing, edit outcomes: List<Alignment>) {
  proved require guess.includes(problem.named)
    and every outcome in outcomes { problem.is_solved_by(outcome) }

  claim every outcome in outcomes { problem.is_solved_by(outcome) }

  var columns = guess, latest: Alignment? = none
  for _ in 0..max_rounds {
    if outcomes.any(outcome => outcome.columns == columns) { return }
    rows = problem.pair_rows(columns)

    // Dropping the columns that seldom agree can leave too few for any rows to pair. Then we go
    // back a round, and drop only those that never do.
    if not problem.terms.has_data_pair(rows) {
      columns = columns_that_ever_agree(problem, latest else return)
      outcomes.push(Alignment { rows: problem.pair_rows(columns), columns })
      return
    }

    next = problem.pair_columns(rows)
    latest = Alignment { rows, columns }
    if next == columns { break }
    columns = next
  }

  if latest is some(outcome) { outcomes.push(outcome) }
}

// Returns those of the paired columns that share a cell in some pair of rows, or are both blank in
// all.
fn columns_that_ever_agree(problem: Problem, alignment: Alignment) -> Pairing {
  proved require problem.is_solved_by(alignment)

  claim result.includes(problem.named)

  rows = alignment.rows.pairs()
  var apart = List<Pair>()
  for pair in alignment.columns.pairs() {
    if problem.rows.count_shared(rows, [pair]) == 0
        and problem.rows.are_blank_at(rows, pair) != (true, true) {
      apart.push(pair)
    }
  }

  var columns = alignment.columns
  columns.remove(apart, problem.named)
  columns
}

// Lower is better: the most cells that stay the same, and then the fewest moves.
fn rank(problem: Problem, alignment: Alignment) -> (Int, Int) {
  proved require problem.is_solved_by(alignment)

  shared = problem.rows.count_shared(alignment.rows.pairs(), alignment.columns.pairs())
  (-shared, -alignment.lines_in_order())
}
