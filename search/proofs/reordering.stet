// The terms and lemmas that show that every line of a reordered grid finds its copy.

part of reordering

// Whether each line's original is the first old line that's identical to it.
spec fn are_originals<T: Owned>(originals: [Size], lines: [List<T>], old_lines: [List<T>]) -> Bool {
  originals.size == lines.size and every at, original in originals {
    original < old_lines.size
      and identical(old_lines[original], lines[at])
      and every earlier in 0..original { not identical(old_lines[earlier], lines[at]) }
  }
}

// If each line has as many copies on one side as on the other, and no two are left apart, then all
// are paired.
proof fn pairs_every_copy<T: Exact>(
  partners: [Size?],
  other_partners: [Size?],
  lines: [T],
  others: [T],
) {
  require partners.size == lines.size, other_partners.size == others.size
  require is_permutation(lines, others)
  require every other, partner in other_partners {
    if partner is some(at) {
      at < lines.size and partners[at] == other and identical(lines[at], others[other])
    }
  }

  require every at, line in lines {
    every other, other_line in others {
      partners[at] is not none
        or other_partners[other] is not none
        or not identical(line, other_line)
    }
  }

  claim every at, partner in partners { partner is not none } by {
    here = places_of(lines, lines[at])
    there = places_of(others, lines[at])
    permutation_count_of(lines, others, lines[at])
    if partner is none {
      pigeonhole(there, other => other_partners[other] else -1, here)
    }
  }
}

spec fn places_of<T: Exact>(lines: [T], line: T) -> [Int] {
  claim result.size == lines.count_of(line) and result.all_distinct(at => at)
  claim every at in result { 0 <= at < lines.size and identical(lines[at], line) }
  claim every at, other in lines {
    if identical(other, line) { result.has(at) }
  }

  last = lines.last() else return []
  places_of(lines[..lines.size - 1], line)
    + if identical(last, line) { [lines.size - 1] } else { [] }
}
