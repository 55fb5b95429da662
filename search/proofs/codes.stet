// The terms and lemmas that show that codes and tokens stand for the cells.

part of codes

spec fn encodes<T: Owned, K: Key + Owned>(
  line: [Size],
  cells: [T],
  key: fn(T) -> K,
  codes: Map<K, Size>,
) -> Bool {
  line.size == cells.size and every at, code in line { codes.get(key(cells[at])) == code }
}

// Whether `longer` is `tokens` with one more at the end.
spec fn is_with(longer: [Size], tokens: [Size], last: Int) -> Bool {
  longer.size == tokens.size + 1 and longer[..tokens.size] == tokens and longer[tokens.size] == last
}

// If two lines each gain at most one new token, they have one more in common only if it's the same.
proof fn common_after_adding(
  a: [Size],
  b: [Size],
  new_a: [Size],
  new_b: [Size],
  x: Int,
  y: Int,
  first: Int,
) {
  require every token in a { token < first }, every token in b { token < first }
  require new_a == a or (x >= first and is_with(new_a, a, x))
  require new_b == b or (y >= first and is_with(new_b, b, y))

  claim count_common(new_a, new_b) <= count_common(a, b) + Int(x == y and x >= first)
}
