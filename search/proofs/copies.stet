// The terms that show that lines which trade partners share as much as they did.

part of copies

// Whether there's a code for each cell of these lines.
internal spec fn has_shape<T: Owned>(
  codes: Axis,
  old_lines: [List<T>],
  new_lines: [List<T>],
) -> Bool {
  codes.before.size == old_lines.size
    and codes.after.size == new_lines.size
    and (every at, line in old_lines { codes.before[at].size == line.size })
    and every at, line in new_lines { codes.after[at].size == line.size }
}

// Whether lines with the same label have the same codes at the crossings.
spec fn are_labeled(
  identities: [Identity],
  lines: [List<Size>],
  crossings: [Pair],
  place: fn(Pair) -> Size,
) -> Bool {
  identities.size == lines.size and every line, identity in identities {
    every other, other_identity in identities {
      if identity.label == other_identity.label {
        every at in crossings { lines[line].get(place(at)) == lines[other].get(place(at)) }
      }
    }
  }
}

// Whether each pair has the same two labels as some earlier pair.
spec fn pairs_same_labels(
  pairing: Pairing,
  earlier: Pairing,
  old_identities: [Identity],
  new_identities: [Identity],
) -> Bool {
  pairing.has_counts(old_identities.size, new_identities.size)
    and earlier.has_counts(old_identities.size, new_identities.size)
    and every before, partner in pairing.new_of {
      if partner is some(after) {
        any pair_before, pair_partner in earlier.new_of {
          pair_partner is some(pair_after)
            and old_identities[pair_before].label == old_identities[before].label
            and new_identities[pair_after].label == new_identities[after].label
        }
      }
    }
}
