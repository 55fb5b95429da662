// Says how much two lines have to share. Each line has a quota, and the lower of the two applies.

import ../fraction { Fraction }
import ../pairing { Pair }
import ./axis { Axis }

pub data Quotas { before: List<Size>, after: List<Size> }

// Returns the quotas that a fraction of their filled cells sets for these lines.
pub fn Quotas.of(axis: Axis, min_shared: Fraction) -> Quotas {
  claim never panics
  claim result.are_for(axis, min_shared)

  Quotas {
    before: axis.before.map(
      line => quota_of(line.count(code => code < axis.first_blank), min_shared)
    ),
    after: axis.after.map(
      line => quota_of(line.count(code => code < axis.first_blank), min_shared)
    ),
  }
}

pub spec fn Quotas.are_for(self, axis: Axis, min_shared: Fraction) -> Bool {
  @has_counts(axis.before.size, axis.after.size)
    and (every at, line in axis.before {
      is_quota_for(@before[at], line.count(code => code < axis.first_blank), min_shared)
    })
    and every at, line in axis.after {
      is_quota_for(@after[at], line.count(code => code < axis.first_blank), min_shared)
    }
}

// Is like `of`, but counts only the cells at the crossings.
internal fn Quotas.at_crossings(axis: Axis, crossings: [Pair], min_shared: Fraction) -> Quotas {
  proved require axis.is_crossed_by(crossings)

  claim never panics
  claim result.has_counts(axis.before.size, axis.after.size)

  Quotas {
    before: axis.before.map(
      line => quota_of(crossings.count(at => line[at.before] < axis.first_blank), min_shared)
    ),
    after: axis.after.map(
      line => quota_of(crossings.count(at => line[at.after] < axis.first_blank), min_shared)
    ),
  }
}

// Returns the quota of a line that has this many cells to share. It's 0 only if there are none.
fn quota_of(cells: Size, min_shared: Fraction) -> Size {
  claim is_quota_for(result, cells, min_shared)

  max(min_shared.least_of(cells), min(cells, 1))
}

// Lines with nothing in common stay apart, unless neither has anything to share.
pub fn needed_by(quota: Size, other: Size) -> Size {
  max(min(quota, other), min(max(quota, other), 1))
}

internal fn Quotas.flat(old_count: Size, new_count: Size, quota: Size) -> Quotas {
  Quotas { before: List.filled(old_count, quota), after: List.filled(new_count, quota) }
}

pub spec fn Quotas.has_counts(self, old_count: Int, new_count: Int) -> Bool {
  @before.size == old_count and @after.size == new_count
}

pub spec fn Quotas.needed(self, before: Int, after: Int) -> Int {
  needed_by(@before.get(before) else 0, @after.get(after) else 0)
}

// Returns what any two lines have to share, if each grid's lines all have one quota.
internal fn Quotas.flat_need(self) -> Size? {
  claim if result is some(needed) {
    every before in 0..@before.size {
      every after in 0..@after.size { @needed(before, after) == needed }
    }
  }

  (old_quota, new_quota) = (@before.first() else 0, @after.first() else 0)
  if @before.any(quota => quota != old_quota) or @after.any(quota => quota != new_quota) {
    return none
  }

  needed_by(old_quota, new_quota)
}

// Whether sharing that many cells would be enough for a line, and it has that many.
pub spec fn is_quota_for(quota: Int, cells: Int, min_shared: Fraction) -> Bool {
  quota * min_shared.denominator >= cells * min_shared.numerator and min(cells, 1) <= quota <= cells
}
