// The terms that show that lines which trade partners share as much as they did.

part of copies

// Whether there's a code for each cell of these lines.
internal spec fn has_shape<T: Owned>(
  codes: Axis,
  old_lines: [List<T>],
  new_lines: [List<T>],
) -> Bool {
  codes.before.size == old_lines.size
    and codes.after.size == new_lines.size
    and (every at, line in old_lines { codes.before[at].size == line.size })
    and every at, line in new_lines { codes.after[at].size == line.size }
}

// Whether lines of one group have the same codes at the crossings.
spec fn are_grouped(
  kinds: [Kind],
  lines: [List<Size>],
  crossings: [Pair],
  place: fn(Pair) -> Size,
) -> Bool {
  kinds.size == lines.size and every line, kind in kinds {
    every other, other_kind in kinds {
      if kind.group == other_kind.group {
        every at in crossings { lines[line].get(place(at)) == lines[other].get(place(at)) }
      }
    }
  }
}

// Whether each pair is of the same two groups as some earlier pair.
spec fn pairs_same_groups(
  pairing: Pairing,
  earlier: Pairing,
  old_kinds: [Kind],
  new_kinds: [Kind],
) -> Bool {
  pairing.has_counts(old_kinds.size, new_kinds.size)
    and earlier.has_counts(old_kinds.size, new_kinds.size)
    and every before, partner in pairing.new_of {
      if partner is some(after) {
        any pair_before, pair_partner in earlier.new_of {
          pair_partner is some(pair_after)
            and old_kinds[pair_before].group == old_kinds[before].group
            and new_kinds[pair_after].group == new_kinds[after].group
        }
      }
    }
}
