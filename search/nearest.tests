import random
import ../helpers { Few }

// Lines with a token for each column, unless it's blank there. They're enough to be sorted into
// groups.
data LineShape {
  extra_columns: Few,
  extra_values: Few,
  blank_tenths: Few,
  is_named: Bool,
  seed: u64,
}

const line_count = 600

fn LineShape.line(self, edit rng: random.Rng) -> List<Size> {
  var tokens = List<Size>()
  for column in 0..@extra_columns + 2 {
    if rng.below(10) >= @blank_tenths { tokens.push(column * 10 + rng.below(@extra_values + 2)) }
  }

  if @is_named { tokens.push(100 + rng.below(line_count)) }
  tokens
}

// Ranks every unpaired line that shares enough.
fn best_of_all(index: Index, seeker: Seeker, floor: Int, pairing: Pairing) -> Match? {
  var matches = List<Match>()
  for after, line in index.new_lines {
    common = seeker.tokens.filter(token => line.has(token))
    needed = max(floor, min(seeker.quota, index.new_quotas[after]))
    if pairing.old_of[after] is not none or common.size < needed { continue }
    matches.push(Match {
      before: seeker.before,
      after,
      shared: common.size,
      frequency: try common.map(token => index.frequencies[token]).min(),
      distance: (after - seeker.expected_at).abs(),
    })
  }

  try matches.min_by(found => found.rank())
}

test "a search finds the best of all the lines, while more and more of them are taken" (
  shape: LineShape,
) {
  var rng = random.new(shape.seed)
  sets = TokenSets {
    before: List.filled_by(line_count, _ => shape.line(edit rng)),
    after: List.filled_by(line_count, _ => shape.line(edit rng)),
    token_count: 100 + line_count,
  }

  quotas = Quotas {
    before: sets.before.map(line => Size(rng.between(1, line.size + 1))),
    after: sets.after.map(line => Size(rng.between(1, line.size + 1))),
  }

  var pairing = Pairing(line_count, line_count)
  var index = Index(sets, quotas, pairing)
  for seeker in index.seekers(sets, quotas, pairing)[..60] {
    floor = rng.between(1, seeker.tokens.size + 1)
    expected = best_of_all(index, seeker, floor, pairing)
    expect index.best_match(seeker, floor, pairing) == expected

    // The lines go roughly from the top down, so that a search has many to step over.
    for _ in 0..10 {
      taken = rng.below(seeker.before * 10 + 10)
      if pairing.can_add(taken, taken) { pairing.add(taken, taken) }
    }
  }
}
