// Judges guesses by their trials, and outcomes by what they explain. The numbers here only steer
// the search, so no claim depends on them, but answers and times do.

import ../fraction { Fraction }
import ../pairing { Alignment, Pair, Pairing }
import ./axis { Axis }
import ./counts { add_counts }
import ./equal { pair_equal }
import ./problem { Problem }
import ./sample { Trial, are_trials, sample_size }

// Two rows are a close match if they differ in no more than this many of the paired columns.
const max_misses_when_close = 1

// A guess is behind if it trails the leader by this much of the cells that the leader explains, or
// of those that it doesn't. In a sheet that's mostly blank, even a bad guess explains most of them.
const margin_behind_leader = Fraction(1, 10)

// A guess is spared only if its unchanged rows hold over this much of what the leader explains.
const min_unchanged_to_spare = Fraction(1, 10)

// A guess is doubtful if more of the sample's rows than these have no close match, or were paired
// with strangers.
const max_rows_not_close = Fraction(1, 3)
const max_rows_with_strangers = Fraction(1, 10)

// An outcome is conclusive if it pairs this much of the narrower grid's columns, and gives this
// much of the shorter grid's rows a close match. Those columns also have to tell this much of its
// rows apart, or else the matches might be chance.
const min_paired_columns = Fraction(1, 2)
const min_close_rows = Fraction(9, 10)
const min_distinct_rows = Fraction(1, 2)

// Drops the guesses that did much worse than the best one, apart from one that may be spared.
internal fn contenders(problem: Problem, take trials: List<Trial>) -> List<Trial> {
  proved require trials.size > 0 and are_trials(trials, problem)

  claim are_trials(result, problem)

  leader = trials.find_max_by(trial => trial.shared()) else panic("there's always a guess")
  spared = spared_guess(problem, trials, leader)
  stays =
    List.filled_by(trials.size, at => spared == at or not is_behind(trials[at], trials[leader]))

  var kept = List<Trial>()
  for at, trial in take trials {
    if stays[at] { kept.push(trial) }
  }

  kept
}

fn is_behind(trial: Trial, leader: Trial) -> Bool {
  (best, cells) = (leader.shared(), F64(trial.scores.size) * F64(trial.width))
  margin = margin_behind_leader.times(min(best, cells - best))

  // A guess isn't marked down for columns that it leaves out, such as a renamed one, since refining
  // may yet pair them.
  trial.shared() + max(leader.reach() - trial.reach(), 0.0) < best - margin
}

// A sample can be unlucky, but unchanged rows are quick to count in the whole grid. So this returns
// the guess that finds the most of those, unless they're nothing beside what the leader explains.
fn spared_guess(problem: Problem, trials: [Trial], leader: Size) -> Size? {
  proved require leader < trials.size and are_trials(trials, problem)

  unchanged = trials.map(trial => F64(count_unchanged(problem.rows, trial.guess.pairs())))
  most = try unchanged.find_max_by(cells => cells)
  explained = trials[leader].shared() / F64(sample_size) * F64(problem.height())
  enough = max(unchanged[leader], min_unchanged_to_spare.times(explained))
  if unchanged[most] > enough { most } else { none }
}

// Counts the filled cells at the crossings of those rows that have an exact copy there.
fn count_unchanged(rows: Axis, crossings: [Pair]) -> Size {
  proved require rows.is_crossed_by(crossings)

  claim never panics except [add_counts]

  labels = rows.labels(crossings)
  var copies = Pairing(rows.before.size, rows.after.size)
  pair_equal(edit copies, labels.before, labels.after, _ => true)
  rows.count_shared(copies.pairs(), crossings)
}

// Whether a guess should wait until the others have been refined.
internal fn is_doubtful(trial: Trial) -> Bool {
  with_strangers = trial.scores.count(score => score.is_with_stranger)
  is_slow(trial) or max_rows_with_strangers.is_exceeded_by(with_strangers, trial.scores.size)
}

// Whether so many rows have no close match that searching for their partners may compare every two.
// The search looks only for filled cells, so only those can be missed.
internal fn is_slow(trial: Trial) -> Bool {
  not_close = trial.scores.count(score => not is_close(score.reach - score.shared))
  max_rows_not_close.is_exceeded_by(not_close, trial.scores.size)
}

fn is_close(misses: Int) -> Bool { misses <= max_misses_when_close }

// Whether an outcome explains the sheet so well that a doubtful guess could share more only by
// chance, as strangers do in a tall sheet. Any cell that differs is a miss here, even a blank.
internal fn is_conclusive(problem: Problem, outcome: Alignment) -> Bool {
  proved require problem.is_solved_by(outcome)

  if not pairs_enough_columns(problem, outcome.columns) { return false }
  crossings = outcome.columns.pairs()
  var close = 0, distinct_rows = Set<List<Size>>()
  for pair in outcome.rows.pairs() {
    (was, now) = (problem.rows.before[pair.before], problem.rows.after[pair.after])
    if is_close(crossings.count(at => was[at.before] != now[at.after])) {
      close += 1
      distinct_rows.add(crossings.map(at => was[at.before]))
    }
  }

  min_close_rows.is_met_by(close, problem.height())
    and min_distinct_rows.is_met_by(distinct_rows.size, problem.height())
}

// Whether an outcome with these columns could be conclusive.
internal fn pairs_enough_columns(problem: Problem, columns: Pairing) -> Bool {
  width = min(problem.columns.before.size, problem.columns.after.size)
  min_paired_columns.is_met_by(columns.pairs().size, width)
}

// Lower is better: the most cells that stay the same, and then the fewest moves.
internal fn rank(problem: Problem, outcome: Alignment) -> (Int, Int) {
  proved require problem.is_solved_by(outcome)

  shared = problem.rows.count_shared(outcome.rows.pairs(), outcome.columns.pairs())
  (-shared, -outcome.lines_in_order())
}
