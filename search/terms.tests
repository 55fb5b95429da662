// A line's tokens are the bits of a byte. Few bits make for twins, and few labels for exact copies.
data BitLine { bits: u8, quota: Quota, label: Bool }
type Quota = Int where 0 <= it <= 4

// The check below compares every two lines, so there can't be many.
type Lines = List<BitLine> where it.size <= 30

fn BitLine.tokens(self, token_count: Size) -> List<Size> {
  List
    .filled_by(token_count, token => Size(token))
    .filter(token => @quota > 0 and ((Int(@bits) >> token) & 1) == 1)
}

test "pins hold, and no two lines are left apart that may pair and would both do better together" (
  old_lines: Lines,
  new_lines: Lines,
) {
  token_count = each(2, 3, 8)
  (was, now) = (
    old_lines.map(line => line.tokens(token_count)),
    new_lines.map(line => line.tokens(token_count)),
  )
  labels = number_both(
    old_lines.map(line => (line.tokens(token_count), line.label)),
    new_lines.map(line => (line.tokens(token_count), line.label)),
  )

  var pins = Pairing(was.size, now.size)
  if pins.can_add(1, 2) { pins.add(1, 2) }
  quotas = Quotas {
    before: old_lines.map(line => Size(line.quota)),
    after: new_lines.map(line => Size(line.quota)),
  }

  pairing = pair_on_terms(
    TokenSets { before: was, after: now, token_count },
    Terms { pins, quotas },
    [labels],
  )

  // Each two lines that may pair have a merit, which is higher if they should go first.
  merits = List.filled_by(was.size, before => List.filled_by(now.size, after => {
    if pins.new_of[before] == after { return 100 }
    (quota, other) = (quotas.before[before], quotas.after[after])
    shared = was[before].count(token => now[after].has(token))
    may_pair = quota + other == 0 or (shared > 0 and shared >= min(quota, other))
    if may_pair {
      2 * shared + Int(labels.before[before] == labels.after[after])
    } else {
      -1
    }
  }))

  expect pairing.pairs().all(pair => merits[pair.before][pair.after] >= 0)
  for before, row in merits {
    for after, merit in row {
      expect merit < 0
        or (pairing.new_of[before] is some(other) and row[other] >= merit)
        or (pairing.old_of[after] is some(rival) and merits[rival][after] >= merit)
    }
  }
}

test "of several twins, the one that went is left out, whatever their quotas" {
  sets = TokenSets { before: [[0], [1], [0], [0]], after: [[1], [0], [0]], token_count: 2 }
  quotas = Quotas { before: [1, 1, 2, 3], after: [1, 1, 1] }
  expect pair_on_terms(sets, Terms { pins: Pairing(4, 3), quotas }).new_of
    == [none, some(0), some(1), some(2)]
}
