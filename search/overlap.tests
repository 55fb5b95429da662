// Reads lines whose tokens are letters.
fn letters(text: Str) -> List<List<Size>> {
  text.words().map(word => Set.of(word.bytes).keys().map(letter => Size(letter)).sorted())
}

fn partners(before: Str, after: Str, needed: Size) -> List<Size?> {
  sets = TokenSets { before: letters(before), after: letters(after), token_count: 256 }
  pair_by_overlap(sets, needed).new_of
}

test "lines need enough tokens in common" {
  expect partners("abc def", "dyz abx", 2) == [some(1), none]
  expect partners("abc def", "dyz abx", 1) == [some(1), some(0)]
}

test "the line that shares the most gets the partner" {
  expect partners("abx abcy d", "abcd", 2) == [none, some(0), none]
}

test "a rare token breaks a tie" { expect partners("abn", "abm abo anz", 2) == [some(2)] }

test "and then position does" {
  expect partners("x y abc", "ab x y ac", 1) == [some(1), some(2), some(3)]
}

test "position allows for how far the lines above have shifted" {
  expect partners("x abc", "p ab q x ac", 1) == [some(3), some(4)]
}

test "a line that loses its first choice doesn't get ahead of one with a rarer token" {
  expect partners("ab az m m m z z z c", "abc mz", 1)[..3] == [some(0), none, some(1)]
}

// Each bit is a token. The check below compares every two lines, so there can't be many.
type Lines = List<u8> where it.size <= 40

fn tokens_of(bits: u8) -> List<Size> {
  List.filled_by(8, token => Size(token)).filter(token => ((Int(bits) >> token) & 1) == 1)
}

test "no two lines are left apart that would both do better together" (
  old_bits: Lines,
  new_bits: Lines,
) {
  needed = each(1, 2, 4)
  sets = TokenSets {
    before: old_bits.map(bits => tokens_of(bits)),
    after: new_bits.map(bits => tokens_of(bits)),
    token_count: 8,
  }

  pairing = pair_by_overlap(sets, needed)
  for pair in pairing.pairs() { expect common(sets, pair.before, pair.after) >= needed }
  for before, new_partner in pairing.new_of {
    for after, old_partner in pairing.old_of {
      shared = common(sets, before, after)
      expect shared < needed
        or (new_partner is some(other) and common(sets, before, other) >= shared)
        or (old_partner is some(rival) and common(sets, rival, after) >= shared)
    }
  }
}

fn common(sets: TokenSets, before: Size, after: Size) -> Int {
  sets.before[before].count(token => sets.after[after].has(token))
}

test "of several equal lines, the one that went is the one that's left out" {
  expect partners("x a x b x", "a x b x", 1) == [none, some(0), some(1), some(2), some(3)]
  expect partners("a x b x", "x a x b x", 1) == [some(1), some(2), some(3), some(4)]
}

test "an edit to one of several equal lines moves nothing" {
  expect partners("ab ab ab c", "ab ac ab c", 1) == [some(0), some(1), some(2), some(3)]
  expect partners("ab ac ab c", "ab ab ab c", 1) == [some(0), some(1), some(2), some(3)]
}
