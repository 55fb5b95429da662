// Searches for the alignment of two grids. It guesses how the columns pair up, and then improves
// the rows and the columns in turn. The patch and the combined grid are right whatever it returns,
// so all that it has to prove is that paired rows share enough, and that it ends without a panic.

import diff
import ../fraction { Fraction }
import ../pairing { Alignment, Pair, Pairing }
import ./axis { Axis, length_of }
import ./counts { add_counts }
import ./equal { pair_equal }
import ./matching { meets_terms, pair_any_shared, pair_around, pair_lines }
import ./quotas { Quotas, needed_by }
import ./sample { sample_size, try_on_sample }
import ./terms { Terms }
import ./tokens { cell_tokens, value_tokens }

// The pairings usually settle in a round or two, but two of them can also take turns forever.
internal const max_rounds = 8

// Columns are paired if they agree on a landmark, or in this much of the emptier one's filled cells
// in the paired rows.
const min_shared_by_columns = Fraction { numerator: 1, denominator: 2 }

type Problem {
  rows: Axis,
  columns: Axis,
  is_landmark: List<Bool>,
  // Which rows may pair.
  terms: Terms,
  // The columns that their headings pair.
  named: Pairing,
}
  claim @rows.is_valid() and @columns.is_valid() and @columns.is_transpose_of(@rows)
  claim @is_landmark.size == @rows.code_count
  claim @terms.are_for(@rows) and @columns.is_paired_by(@named)

pub fn align(take rows: Axis, terms: Terms, named: Pairing) -> Alignment {
  proved require rows.is_valid() and terms.are_for(rows)
  proved require named.has_counts(length_of(rows.before), length_of(rows.after))

  claim never panics except [add_counts, diff.stop]
  claim terminates
  claim meets_terms(old rows, result.rows, result.columns.pairs(), terms)
  claim result.columns.includes(named)

  problem = Problem(rows, terms, named)
  row_guesses = problem.row_guesses()
  guesses = problem.promising(problem.guesses(row_guesses))
  var outcomes = List<Alignment>()
  for guess in guesses.quick { problem.refine(guess, edit outcomes) }
  if guesses.slow.size > 0 and not outcomes.any(outcome => problem.is_conclusive(outcome)) {
    problem.refine_slow(guesses.slow, row_guesses + guesses.sampled_rows, edit outcomes)
  }

  if outcomes.find_min_by(outcome => problem.rank(outcome)) is some(best) {
    return outcomes.swap_remove(best)
  }

  problem.last_resort()
}

// If no guess pairs any data rows that have something in common, there's nothing but their values
// to pair the columns by.
fn Problem.last_resort(self) -> Alignment {
  claim @is_solved_by(result)

  // These are the heading rows, and those with nothing to share.
  rows = @pair_rows(Pairing(@columns.before.size, @columns.after.size))
  by_values = @columns_by_values()
  if not @rows.has_blanks() { return Alignment { rows, columns: by_values } }

  // The rest go by those rows if any is a data row. If not, it's the wholly blank ones that pair.
  quotas = if rows == @terms.pins {
    Quotas.of(@columns, min_shared_by_columns)
  } else {
    Quotas.at_crossings(@columns, rows.pairs(), min_shared_by_columns)
  }

  columns = pair_lines(@columns, rows.pairs(), Terms { pins: by_values, quotas })
  Alignment { rows: @pair_rows(columns), columns }
}

spec fn Problem.is_solved_by(self, alignment: Alignment) -> Bool {
  meets_terms(@rows, alignment.rows, alignment.columns.pairs(), @terms)
    and alignment.columns.includes(@named)
}

fn Problem.new(take rows: Axis, terms: Terms, named: Pairing) -> Problem {
  proved require rows.is_valid() and terms.are_for(rows)
  proved require named.has_counts(length_of(rows.before), length_of(rows.after))

  claim result.rows == old rows and result.terms == terms and result.named == named

  columns = rows.transposed()
  is_landmark = rows.landmarks()
  Problem { rows, columns, is_landmark, terms, named }
}

// Returns ways to pair the rows that don't depend on the columns.
fn Problem.row_guesses(self) -> List<Pairing> {
  claim every rows in result { @rows.is_paired_by(rows) }

  [pair_any_shared(value_tokens(@rows, code => @is_landmark[code])), by_position(@rows)]
}

// Returns ways to pair the columns, with the most trusted first. Values alone can't tell apart
// columns that hold much the same ones, such as several of yes and no, and refining a guess can't
// mend one that's far off.
fn Problem.guesses(self, row_guesses: [Pairing]) -> List<Pairing> {
  proved require every rows in row_guesses { @rows.is_paired_by(rows) }

  claim result.size > 0 and every guess in result { guess.includes(@named) }

  var guesses: List<Pairing> = [@columns_by_values()]
  for rows in row_guesses {
    guesses.push_unique(pair_around(@named, cell_tokens(@columns, rows.pairs(), _ => true)))
  }

  guesses.push_unique(@columns_by_headings())
  guesses.push_unique(@columns_by_position())
  guesses
}

fn Problem.columns_by_values(self) -> Pairing {
  claim result.includes(@named)

  pair_around(@named, value_tokens(@columns, _ => true))
}

// The first rows get a guess to themselves, since a value that occurs once in each grid by chance
// counts for as much as a heading does among the other landmarks.
fn Problem.columns_by_headings(self) -> Pairing {
  claim result.includes(@named)

  first_rows = by_position(@rows).pairs().first_items(1)
  pair_around(@named, cell_tokens(@columns, first_rows, code => @is_landmark[code]))
}

// Pairs the named columns, and the others in order.
fn Problem.columns_by_position(self) -> Pairing {
  claim result.includes(@named)

  var columns = @named
  pair_equal(edit columns, @columns.before.map(_ => 0), @columns.after.map(_ => 0), _ => true)
  columns
}

fn by_position(axis: Axis) -> Pairing { Pairing.by_position(axis.before.size, axis.after.size) }

// A guess counts as slow if many rows have no close match under it, or only a stranger.
// `sampled_rows` has how each of those paired the sample.
data Guesses {
  quick: List<Pairing> = [],
  slow: List<Pairing> = [],
  sampled_rows: List<Pairing> = [],
}

spec fn Problem.is_guessed_by(self, guesses: Guesses) -> Bool {
  (every guess in guesses.quick { guess.includes(@named) })
    and (every guess in guesses.slow { guess.includes(@named) })
    and every rows in guesses.sampled_rows { @rows.is_paired_by(rows) }
}

// Under a bad guess no row has a close match, and looking for one can compare every two rows. So on
// tall grids the guesses are tried on a sample, and those that do much worse than the best are
// dropped.
fn Problem.promising(self, take guesses: List<Pairing>) -> Guesses {
  proved require guesses.size > 0 and every guess in guesses { guess.includes(@named) }

  claim @is_guessed_by(result)

  height = min(@rows.before.size, @rows.after.size)
  if guesses.size == 1 or height <= sample_size { return Guesses { quick: guesses } }
  if @rows.has_blanks() { guesses = @completed(guesses) }

  trials = try_on_sample(@rows, @terms.quotas, @is_landmark, guesses)
  leader = trials.find_max_by(trial => trial.shared()) else panic("there's always a guess")

  // A sample can be unlucky, but unchanged rows are quick to count in the whole grid. So the guess
  // that finds the most of those stays, unless they're nothing beside what the leader explains.
  unchanged = guesses.map(guess => F64(count_unchanged(@rows, guess.pairs())))
  enough = max(unchanged[leader], trials[leader].shared() / F64(sample_size) * F64(height) / 10.0)
  most = unchanged.find_max_by(cells => cells) else leader

  var kept = Guesses {}
  for at, guess in take guesses {
    is_spared = at == most and unchanged[at] > enough
    if trials[at].is_behind(trials[leader]) and not is_spared { continue }
    if trials[at].is_slow() or trials[at].favors_strangers() {
      kept.slow.push(guess)
      kept.sampled_rows.push(trials[at].rows)
    } else {
      kept.quick.push(guess)
    }
  }

  kept
}

// Counts the filled cells at the crossings of those lines that have an exact copy there.
fn count_unchanged(axis: Axis, crossings: [Pair]) -> Size {
  proved require axis.is_crossed_by(crossings)

  claim never panics except [add_counts]

  labels = axis.labels(crossings)
  var copies = Pairing(axis.before.size, axis.after.size)
  pair_equal(edit copies, labels.before, labels.after, _ => true)
  axis.count_shared(copies.pairs(), crossings)
}

// A guess may be slow only because it pairs columns with their replacements. So each is first tried
// without the columns that seldom agree in some guess at the rows, if that makes it quick. The slow
// guesses themselves are tried only if that leaves the answer in doubt.
fn Problem.refine_slow(
  self,
  guesses: [Pairing],
  row_guesses: [Pairing],
  edit outcomes: List<Alignment>,
) {
  proved require every guess in guesses { guess.includes(@named) }
  proved require every rows in row_guesses { @rows.is_paired_by(rows) }
  proved require every outcome in outcomes { @is_solved_by(outcome) }

  claim every outcome in outcomes { @is_solved_by(outcome) }

  var trimmed = List<Pairing>()
  for rows in row_guesses {
    invariant every guess in trimmed { guess.includes(@named) }

    for guess in guesses {
      var columns = guess
      columns.remove(@seldom_agreeing(guess, rows), @named)
      if columns != guess and @pairs_half(columns) { trimmed.push_unique(columns) }
    }
  }

  trials = try_on_sample(@rows, @terms.quotas, @is_landmark, trimmed)
  for at, guess in trimmed {
    // There's nothing to learn from a part of what's been found already.
    is_known = outcomes.any(
      outcome => guess.pairs()
        .all(pair => outcome.columns.new_of.get(pair.before) == some(some(pair.after)))
    )
    if not is_known and not trials[at].is_slow() { @refine(guess, edit outcomes) }
  }

  if outcomes.any(outcome => @is_conclusive(outcome)) { return }
  for guess in guesses { @refine(guess, edit outcomes) }
}

// Returns the paired columns that agree in too few of these rows.
fn Problem.seldom_agreeing(self, columns: Pairing, rows: Pairing) -> List<Pair> {
  proved require @columns.is_paired_by(columns) and @rows.is_paired_by(rows)

  claim every pair in result { columns.has(pair) }

  pairs = rows.pairs()
  quotas = Quotas.at_crossings(@columns, pairs, min_shared_by_columns)
  columns.pairs().filter(pair => {
    @rows.count_shared(pairs, [pair])
      < needed_by(quotas.before[pair.before], quotas.after[pair.after])
  })
}

fn Problem.pairs_half(self, columns: Pairing) -> Bool {
  columns.pairs().size * 2 >= min(@columns.before.size, @columns.after.size)
}

// Whether nearly every row has a close match, in half of the columns or more. Those have to tell
// most rows apart, or else the matches might be chance. A slow guess that shares more than such an
// alignment does so by chance, as strangers do in a tall sheet.
fn Problem.is_conclusive(self, alignment: Alignment) -> Bool {
  proved require @rows.is_paired_by(alignment.rows) and @columns.is_paired_by(alignment.columns)

  if not @pairs_half(alignment.columns) { return false }
  (height, crossings) = (min(@rows.before.size, @rows.after.size), alignment.columns.pairs())
  var close = 0, different = Set<List<Size>>()
  for pair in alignment.rows.pairs() {
    (was, now) = (@rows.before[pair.before], @rows.after[pair.after])
    if crossings.count(at => was[at.before] != now[at.after]) <= 1 {
      close += 1
      different.add(crossings.map(at => was[at.before]))
    }
  }

  close * 10 >= height * 9 and different.size * 2 >= height
}

// Adds to each guess the columns that it leaves out and that share a landmark. In a mostly blank
// sheet a few ticks are enough for rows to pair, so a guess without the names would compare every
// two rows.
fn Problem.completed(self, guesses: [Pairing]) -> List<Pairing> {
  proved require guesses.size > 0 and every guess in guesses { guess.includes(@named) }

  claim result.size > 0 and every guess in result { guess.includes(@named) }

  names = value_tokens(@columns, code => @is_landmark[code])
  var completed = List<Pairing>()
  for guess in guesses { completed.push_unique(pair_around(guess, names)) }
  completed
}

// Adds what a guess settles on to the outcomes, unless it pairs no data rows or leads to one that's
// there already. The rows are always paired last, so that they share enough in the columns that go
// with them.
fn Problem.refine(self, take guess: Pairing, edit outcomes: List<Alignment>) {
  proved require guess.includes(@named) and every outcome in outcomes { @is_solved_by(outcome) }

  claim every outcome in outcomes { @is_solved_by(outcome) }

  var columns = guess, latest: Alignment? = none
  for _ in 0..max_rounds {
    if outcomes.any(outcome => outcome.columns == columns) { return }
    rows = @pair_rows(columns)

    // Dropping the columns that seldom agree can leave too few for any rows to pair. Then we go
    // back a round, and drop only those that never do.
    if not @terms.has_data_pair(rows) {
      columns = @columns_that_ever_agree(latest else return)
      outcomes.push(Alignment { rows: @pair_rows(columns), columns })
      return
    }

    next = @pair_columns(rows)
    latest = Alignment { rows, columns }
    if next == columns { break }
    columns = next
  }

  if latest is some(outcome) { outcomes.push(outcome) }
}

// Returns those of the paired columns that share a cell in some pair of rows, or are both blank in
// all.
fn Problem.columns_that_ever_agree(self, alignment: Alignment) -> Pairing {
  proved require @is_solved_by(alignment)

  claim result.includes(@named)

  rows = alignment.rows.pairs()
  var apart = List<Pair>()
  for pair in alignment.columns.pairs() {
    if @rows.count_shared(rows, [pair]) == 0 and @rows.are_blank_at(rows, pair) != (true, true) {
      apart.push(pair)
    }
  }

  var columns = alignment.columns
  columns.remove(apart, @named)
  columns
}

// Lower is better: the most cells that stay the same, and then the fewest moves.
fn Problem.rank(self, alignment: Alignment) -> (Int, Int) {
  proved require @is_solved_by(alignment)

  shared = @rows.count_shared(alignment.rows.pairs(), alignment.columns.pairs())
  (-shared, -alignment.lines_in_order())
}

fn Problem.pair_rows(self, columns: Pairing) -> Pairing {
  proved require @columns.is_paired_by(columns)

  claim meets_terms(@rows, result, columns.pairs(), @terms)

  pair_lines(@rows, columns.pairs(), @terms)
}

fn Problem.pair_columns(self, rows: Pairing) -> Pairing {
  proved require @rows.is_paired_by(rows)

  claim never panics except [add_counts, diff.stop]
  claim result.includes(@named)

  pairs = rows.pairs()
  quotas = Quotas.at_crossings(@columns, pairs, min_shared_by_columns)
  var columns = pair_lines(@columns, pairs, Terms { pins: @named, quotas })
  if not columns.has_room() { return columns }

  // A column that keeps its heading is the same column, even if all its numbers have changed.
  var landmarks = cell_tokens(@columns, pairs, code => @is_landmark[code])
  taken = columns.pairs()
  for done, pair in taken {
    invariant landmarks.is_valid()
      and columns.has_counts(landmarks.before.size, landmarks.after.size)
    invariant every cleared in taken[..done] {
      landmarks.before[cleared.before].is_empty() and landmarks.after[cleared.after].is_empty()
    }

    landmarks.before[pair.before].clear()
    landmarks.after[pair.after].clear()
  }

  extra = pair_any_shared(landmarks).pairs()
  for done, pair in extra {
    invariant columns.includes(@named)
    invariant every later in done..extra.size {
      columns.can_add(extra[later].before, extra[later].after)
    }

    columns.add(pair.before, pair.after)
  }

  columns
}
