// Replaces items by numbers, which are equal just where the items' keys are.

// Keys are numbered as they're met, after those that `codes` has already.
internal fn number_items<T: Owned, K: Key + Copy + Owned>(
  items: [T],
  key: pure fn(T) -> K,
  edit codes: Map<K, Size>,
) -> List<Size> {
  proved require is_numbering(codes)

  claim never panics
  claim is_numbering(codes) and every known, code in old codes { codes.get(known) == code }
  claim encodes(result, items, key, codes)

  var numbers = List<Size>()
  numbers.reserve(items.size)
  for item in items { numbers.push(codes.get_or_insert(key(item), codes.size)) }

  numbers
}

internal spec fn is_numbering<K: Key + Owned>(codes: Map<K, Size>) -> Bool {
  every key, code in codes {
    code < codes.size
      and every other_key, other_code in codes { code != other_code or key == other_key }
  }
}

internal spec fn encodes<T: Owned, K: Key + Owned>(
  line: [Size],
  cells: [T],
  key: fn(T) -> K,
  codes: Map<K, Size>,
) -> Bool {
  line.size == cells.size and every at, code in line { codes.get(key(cells[at])) == code }
}
