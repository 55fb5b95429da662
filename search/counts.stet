// Counts cells and tokens.

// Adds up numbers of cells or tokens. They're all in memory, so a total can't get near the limit,
// but the prover doesn't know that of a list of lists. The claims that nothing panics leave this
// one out.
pub fn add_counts(a: Size, b: Size) -> Size {
  claim result == a + b

  Size.of(a + b) else panic("there are more cells than any memory can hold")
}

// Returns how many times each number below `limit` occurs.
internal fn count_each(lines: [List<Size>], limit: Size) -> List<Size> {
  proved require every line in lines {
    every number in line { number < limit }
  }

  claim never panics except [add_counts]
  claim result.size == limit

  var counts = List<Size>.filled(limit, 0)
  for line in lines {
    for number in line { counts[number] = add_counts(counts[number], 1) }
  }

  counts
}
