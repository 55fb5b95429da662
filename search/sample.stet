// Tries ways to pair the columns on a sample of the rows, which is far quicker than on all of them.

import random
import ../pairing { Pair, Pairing }
import ./axis { Axis, length_of }
import ./matching { pair_lines }
import ./quotas { Quotas }
import ./terms { Terms }

// How many rows a guess is tried on, before it's given all of them.
internal const sample_size = 100

// How many cells a row shares with the best partner that it can find, and how many filled ones it
// has in the paired columns. The partner is a stranger if the row has landmarks there, such as its
// name, and they share none.
data Score { shared: Size, reach: Size, is_with_stranger: Bool }

// How a guess paired the sample's rows, which are `width` cells wide, and how it did on each.
internal type Trial { internal readonly rows: Pairing, scores: List<Score>, width: Size }

// Returns a trial of each guess. The sample is of the shorter grid, whose rows are likelier to have
// partners.
internal fn try_on_sample(
  rows: Axis,
  quotas: Quotas,
  is_landmark: [Bool],
  guesses: [Pairing],
) -> List<Trial> {
  proved require rows.is_valid() and quotas.has_counts(rows.before.size, rows.after.size)
  proved require is_landmark.size == rows.code_count
  proved require every guess in guesses {
    guess.has_counts(length_of(rows.before), length_of(rows.after))
  }

  claim result.size == guesses.size and every trial in result { rows.is_paired_by(trial.rows) }

  // The sample goes on the old side, since it's old lines that search.
  is_mirrored = rows.before.size > rows.after.size
  height = min(rows.before.size, rows.after.size)
  picks = pick(height)
  sample = Axis {
    before: picks.map(at => if is_mirrored { rows.after[at] } else { rows.before[at] }),
    after: if is_mirrored { rows.before } else { rows.after },
    code_count: rows.code_count,
    first_blank: rows.first_blank,
  }

  terms = Terms {
    pins: Pairing(sample.before.size, sample.after.size),
    quotas: Quotas {
      before: picks.map(at => if is_mirrored { quotas.after[at] } else { quotas.before[at] }),
      after: if is_mirrored { quotas.before } else { quotas.after },
    },
  }

  guesses.map(guess => {
    crossings = if is_mirrored { guess.mirrored().pairs() } else { guess.pairs() }
    pairing = pair_lines(sample, crossings, terms)
    var whole = Pairing(height, sample.after.size)
    for pair in pairing.pairs() { whole.join(picks[pair.before], pair.after) }
    Trial {
      rows: if is_mirrored { whole.mirrored() } else { whole },
      scores: List.filled_by(
        picks.size,
        at => score_of(sample, at, pairing, crossings, is_landmark),
      ),
      width: sample.before.first()?.size else 0,
    }
  })
}

// Picks the first row, since headings may be all that tells two guesses apart, and the others at
// random, since evenly spaced ones may all have the same place in their groups. The seed is fixed,
// so that the same grids always get the same answer.
fn pick(height: Size) -> List<Size> {
  claim every at in result { at < height }

  if height == 0 { return [] }
  var rng = random.new(0)
  [0] + rng.sample(List.filled_by(height - 1, at => Size(at + 1)), sample_size - 1).sorted()
}

fn score_of(
  sample: Axis,
  before: Size,
  pairing: Pairing,
  crossings: [Pair],
  is_landmark: [Bool],
) -> Score {
  proved require sample.is_valid()
    and sample.is_crossed_by(crossings)
    and sample.is_paired_by(pairing)
  proved require before < sample.before.size and is_landmark.size == sample.code_count

  line = sample.before[before]
  filled = crossings.filter(at => line[at.before] < sample.first_blank)
  after = pairing.new_of[before]
    else return Score { shared: 0, reach: filled.size, is_with_stranger: false }
  (pair, landmarks) = (Pair { before, after }, filled.filter(at => is_landmark[line[at.before]]))
  Score {
    shared: sample.count_shared([pair], filled),
    reach: filled.size,
    is_with_stranger: landmarks.size > 0 and sample.count_shared([pair], landmarks) == 0,
  }
}

internal fn Trial.shared(self) -> F64 { @scores.sum(score => F64(score.shared)) }

// Whether over a third of the rows have no close match, which is one that lacks at most one cell.
// Searching for their partners may compare every two rows.
internal fn Trial.is_slow(self) -> Bool {
  @scores.count(score => score.reach - score.shared > 1) * 3 > @scores.size
}

// Whether over a tenth of the rows were paired with strangers.
internal fn Trial.favors_strangers(self) -> Bool {
  @scores.count(score => score.is_with_stranger) * 10 > @scores.size
}

fn Trial.reach(self) -> F64 { @scores.sum(score => F64(score.reach)) }

// Whether the guess did much worse than the best one.
internal fn Trial.is_behind(self, leader: Trial) -> Bool {
  // The margin is a tenth of the cells that the best guess explains, or of those that it doesn't,
  // since in a sheet that's mostly blank even a bad guess explains most of them.
  best = leader.shared()
  margin = min(best, F64(@scores.size) * F64(@width) - best) / 10.0

  // A guess isn't marked down for columns that it leaves out, such as a renamed one, since refining
  // may yet pair them.
  @shared() + max(leader.reach() - @reach(), 0.0) < best - margin
}
