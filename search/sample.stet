// Tries ways to pair the columns on a sample of the rows, which is far quicker than on all of them.

import random
import ../pairing { Pair, Pairing }
import ./axis { Axis }
import ./matching { pair_lines }
import ./problem { Problem }
import ./quotas { Quotas }
import ./terms { Terms }

// How many rows a guess is tried on, before it's given all of them.
internal const sample_size = 100

// How many cells a row shares with the best partner that it can find, and how many filled ones it
// has in the paired columns. The partner is a stranger if the row has landmarks there, such as its
// name, and they share none.
internal data Score { shared: Size, reach: Size, is_with_stranger: Bool }

// A guess at the columns, how it paired the sample's rows, and how it did on each of those. They're
// `width` cells wide.
internal data Trial { guess: Pairing, rows: Pairing, scores: List<Score>, width: Size }

internal spec fn are_trials(trials: [Trial], problem: Problem) -> Bool {
  every trial in trials {
    trial.guess.includes(problem.named) and problem.rows.is_paired_by(trial.rows)
  }
}

// Returns a trial of each guess. The sample is of the shorter grid, whose rows are likelier to have
// partners.
internal fn try_on_sample(problem: Problem, guesses: [Pairing]) -> List<Trial> {
  proved require every guess in guesses { guess.includes(problem.named) }

  claim result.size == guesses.size and are_trials(result, problem)

  rows = problem.rows
  quotas = problem.terms.quotas
  height = problem.height()

  // The sample goes on the old side, since it's old lines that search.
  is_mirrored = rows.before.size > rows.after.size
  picks = pick(height)
  sample = Axis {
    before: picks.map(at => if is_mirrored { rows.after[at] } else { rows.before[at] }),
    after: if is_mirrored { rows.before } else { rows.after },
    code_count: rows.code_count,
    first_blank: rows.first_blank,
  }

  terms = Terms {
    pins: Pairing(sample.before.size, sample.after.size),
    quotas: Quotas {
      before: picks.map(at => if is_mirrored { quotas.after[at] } else { quotas.before[at] }),
      after: if is_mirrored { quotas.before } else { quotas.after },
    },
  }

  guesses.map(guess => {
    crossings = if is_mirrored { guess.mirrored().pairs() } else { guess.pairs() }
    pairing = pair_lines(sample, crossings, terms)
    var whole = Pairing(height, sample.after.size)
    for pair in pairing.pairs() { whole.join(picks[pair.before], pair.after) }
    Trial {
      guess,
      rows: if is_mirrored { whole.mirrored() } else { whole },
      scores: List.filled_by(
        picks.size,
        at => score_of(sample, at, pairing, crossings, problem.is_landmark),
      ),
      width: sample.before.first()?.size else 0,
    }
  })
}

// Picks the first row, since headings may be all that tells two guesses apart, and the others at
// random, since evenly spaced ones may all have the same place in their groups. The seed is fixed,
// so that the same grids always get the same answer.
fn pick(height: Size) -> List<Size> {
  claim every at in result { at < height }

  if height == 0 { return [] }
  var rng = random.new(0)
  [0] + rng.sample(List.filled_by(height - 1, at => Size(at + 1)), sample_size - 1).sorted()
}

fn score_of(
  sample: Axis,
  before: Size,
  pairing: Pairing,
  crossings: [Pair],
  is_landmark: [Bool],
) -> Score {
  proved require sample.is_valid()
    and sample.is_crossed_by(crossings)
    and sample.is_paired_by(pairing)
  proved require before < sample.before.size and is_landmark.size == sample.code_count

  line = sample.before[before]
  filled = crossings.filter(at => line[at.before] < sample.first_blank)
  after = pairing.new_of[before]
    else return Score { shared: 0, reach: filled.size, is_with_stranger: false }
  (pair, landmarks) = (Pair { before, after }, filled.filter(at => is_landmark[line[at.before]]))
  Score {
    shared: sample.count_shared([pair], filled),
    reach: filled.size,
    is_with_stranger: landmarks.size > 0 and sample.count_shared([pair], landmarks) == 0,
  }
}

internal fn Trial.shared(self) -> F64 { @scores.sum(score => F64(score.shared)) }

internal fn Trial.reach(self) -> F64 { @scores.sum(score => F64(score.reach)) }
