// Lays out the rows, or the columns, of the combined grid.

part proofs/lines

import ./pairing { Pair, Pairing }

// What became of a row or a column, with its index in each grid that has it. A line that's kept or
// moved is paired, and may have edited cells. A kept one can still shift as others come and go.
pub type Line =
  | kept(before: Size, after: Size)
  | moved(before: Size, after: Size)
  | inserted(after: Size)
  | removed(before: Size)

// The line's index in the old grid.
pub fn Line.before(self) -> Size? {
  match self {
    :kept(before, _) | :moved(before, _) | :removed(before) => before
    :inserted(_) => none
  }
}

// The line's index in the new grid.
pub fn Line.after(self) -> Size? {
  match self {
    :kept(_, after) | :moved(_, after) | :inserted(after) => after
    :removed(_) => none
  }
}

// Lists the lines in their new order. A removed line follows the last kept line that it used to
// follow, and so comes before any that were inserted in its place.
internal fn lay_out(pairing: Pairing) -> List<Line> {
  claim every line in result { line.agrees_with(pairing) }
  claim has_each_line_once(result, pairing.new_of.size, pairing.old_of.size)
  claim are_kept_in_order(result)
  claim if pairing.is_in_place() {
    every line in result { line is :kept(_, _) }
  }

  is_kept = find_kept(pairing)

  // For each old line, the new index that follows the last kept line up to there.
  var gaps = List<Int>(), gap = 0
  for before, partner in pairing.new_of {
    if is_kept[before] and partner is some(after) { gap = after + 1 }
    gaps.push(gap)
  }

  var lines = List<Line>()
  for before, partner in pairing.new_of {
    invariant every at in 0..pairing.new_of.size {
      lines.count(line => line.before() == at) == Int(at < before and pairing.new_of[at] is none)
    }

    if partner is none { lines.push(:removed(before)) }
  }

  for after, partner in pairing.old_of {
    invariant every at in 0..pairing.new_of.size {
      lines.count(line => line.before() == at) == Int((pairing.new_of[at] else -1) < after)
    }

    invariant every at in 0..pairing.old_of.size {
      lines.count(line => line.after() == at) == Int(at < after)
    }

    lines.push(match partner {
      some(before) if is_kept[before] => :kept(before, after)
      some(before) => :moved(before, after)
      none => :inserted(after)
    })
  }

  prove every line in lines {
    if line is :kept(before, _) { is_kept[before] }
  }

  // The sort is stable, so a removed line stays ahead of the new line with the same key.
  lines.sort_by_int(line => match line {
    :removed(before) => gaps[before]
    :kept(_, after) | :moved(_, after) | :inserted(after) => after
  })

  lines
}

// Says for each old line whether it's paired, and needn't be called moved.
fn find_kept(pairing: Pairing) -> List<Bool> {
  claim result.size == pairing.new_of.size
  claim if pairing.is_in_place() {
    every is_kept in result { is_kept }
  }

  claim every before, is_kept in result {
    every earlier in 0..before {
      if is_kept and result[earlier] {
        (pairing.new_of[earlier] else 0) < (pairing.new_of[before] else 0)
      }
    }
  }

  var is_kept = List.filled(pairing.new_of.size, false)
  run = pairing.pairs_in_order()
  for pair in run {
    invariant is_kept.size == pairing.new_of.size and every before, kept in is_kept {
      not kept or any other in run { other.before == before }
    }

    is_kept[pair.before] = true
  }

  is_kept
}

internal spec fn Line.agrees_with(self, pairing: Pairing) -> Bool {
  (if @before() is some(before) {
    before < pairing.new_of.size and pairing.new_of[before] == @after()
  })
    and (if @after() is some(after) {
      after < pairing.old_of.size and pairing.old_of[after] == @before()
    })
}

internal spec fn Line.is_within(self, old_count: Int, new_count: Int) -> Bool {
  (@before() else -1) < old_count and (@after() else -1) < new_count
}

// Whether the kept lines are in the same order in both grids.
internal spec fn are_kept_in_order(lines: [Line]) -> Bool {
  every line in lines {
    every other in lines {
      if line is :kept(before, after) and other is :kept(other_before, other_after) {
        (before < other_before) == (after < other_after)
      }
    }
  }
}

pub spec fn has_each_line_once(lines: [Line], old_count: Int, new_count: Int) -> Bool {
  (every before in 0..old_count { lines.count(line => line.before() == before) == 1 })
    and every after in 0..new_count { lines.count(line => line.after() == after) == 1 }
}
