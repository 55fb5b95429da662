// Replaces keys by numbers, which are equal just where the keys are. A cell's number is called its
// code, and a line's is called its label.

// A label for each old line and each new one.
internal data Labels { before: List<Size>, after: List<Size> }

// Keys are numbered as they're met, after those that `codes` has already.
internal fn number_keys<K: Key + Copy + Owned>(keys: [K], edit codes: Map<K, Size>) -> List<Size> {
  proved require is_numbering(codes)

  claim never panics
  claim is_numbering(codes) and every known, code in old codes { codes.get(known) == code }
  claim result.size == keys.size and every at, code in result { codes.get(keys[at]) == code }

  keys.map(key => Size(codes.get_or_insert(key, codes.size)))
}

internal spec fn is_numbering<K: Key + Owned>(codes: Map<K, Size>) -> Bool {
  every key, code in codes {
    code < codes.size
      and every other_key, other_code in codes { code != other_code or key == other_key }
  }
}

// Numbers the keys of both sides together.
internal fn number_both<K: Key + Copy + Owned>(old_keys: [K], new_keys: [K]) -> Labels {
  claim never panics
  claim result.before.size == old_keys.size and result.after.size == new_keys.size
  claim tells_apart(result.before, old_keys, result.before, old_keys)
  claim tells_apart(result.before, old_keys, result.after, new_keys)
  claim tells_apart(result.after, new_keys, result.after, new_keys)

  var codes = Map<K, Size>()
  before = number_keys(old_keys, edit codes)
  Labels { before, after: number_keys(new_keys, edit codes) }
}

// Whether keys of the two lists that have the same number are equal.
spec fn tells_apart<K: Key>(
  numbers: [Size],
  keys: [K],
  other_numbers: [Size],
  others: [K],
) -> Bool {
  numbers.size == keys.size and other_numbers.size == others.size and every at, number in numbers {
    every other, other_number in other_numbers {
      number != other_number or keys[at] == others[other]
    }
  }
}

internal spec fn Labels.has_counts(self, old_count: Int, new_count: Int) -> Bool {
  @before.size == old_count and @after.size == new_count
}

// Whether no other item equals this one.
pub spec fn is_alone<K: Key>(items: [K], at: Int) -> Bool {
  0 <= at < items.size and every other, item in items { other == at or item != items[at] }
}

// Returns the codes that occur more than once.
internal fn repeats_in(codes: [Size]) -> Set<Size> {
  claim every at, code in codes { not (result.has(code) and is_alone(codes, at)) }

  var seen = Set<Size>(), repeats = Set<Size>()
  for done, code in codes {
    invariant every known in seen {
      any earlier in 0..done { codes[earlier] == known }
    }

    if seen.has(code) { repeats.add(code) } else { seen.add(code) }
  }

  repeats
}
