// The terms and lemmas that show that tokens never overstate what two lines share.

part of tokens

// Whether no two lines have more tokens in common than they have cells.
spec fn bounds_common(axis: Axis, sets: TokenSets, crossings: [Pair]) -> Bool {
  sets.before.size == axis.before.size
    and sets.after.size == axis.after.size
    and every before, line in sets.before {
      every after, other in sets.after {
        count_common(line, other) <= axis.shared_by(before, after, crossings)
      }
    }
}

// Whether `longer` is `tokens` with one more at the end.
spec fn is_with(longer: [Size], tokens: [Size], last: Int) -> Bool {
  longer.size == tokens.size + 1 and longer[..tokens.size] == tokens and longer[tokens.size] == last
}

// If two lines each gain at most one new token, they have one more in common only if it's the same.
proof fn common_after_adding(
  a: [Size],
  b: [Size],
  new_a: [Size],
  new_b: [Size],
  x: Int,
  y: Int,
  first: Int,
) {
  require every token in a { token < first }, every token in b { token < first }
  require new_a == a or (x >= first and is_with(new_a, a, x))
  require new_b == b or (y >= first and is_with(new_b, b, y))

  claim count_common(new_a, new_b) <= count_common(a, b) + Int(x == y and x >= first)
}
