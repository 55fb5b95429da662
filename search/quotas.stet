// Says how much two lines have to share. Each line has a quota, and the lower of the two applies.

import ../fraction { Fraction }

pub data Quotas { before: List<Size>, after: List<Size> }

// Returns the quota of a line that has this many cells to share. It's 0 only if there are none.
pub fn quota_of(cells: Size, min_shared: Fraction) -> Size {
  claim is_quota_for(result, cells, min_shared)

  max(min_shared.least_of(cells), min(cells, 1))
}

// Lines with nothing in common stay apart, unless neither has anything to share.
pub fn needed_by(quota: Size, other: Size) -> Size {
  max(min(quota, other), min(max(quota, other), 1))
}

internal fn Quotas.flat(old_count: Size, new_count: Size, quota: Size) -> Quotas {
  Quotas { before: List.filled(old_count, quota), after: List.filled(new_count, quota) }
}

pub spec fn Quotas.has_counts(self, old_count: Int, new_count: Int) -> Bool {
  @before.size == old_count and @after.size == new_count
}

pub spec fn Quotas.needed(self, before: Int, after: Int) -> Int {
  needed_by(@before.get(before) else 0, @after.get(after) else 0)
}

// Returns what any two lines have to share, if each grid's lines all have one quota.
internal fn Quotas.flat_need(self) -> Size? {
  claim if result is some(needed) {
    every before in 0..@before.size {
      every after in 0..@after.size { @needed(before, after) == needed }
    }
  }

  (old_quota, new_quota) = (@before.first() else 0, @after.first() else 0)
  if @before.any(quota => quota != old_quota) or @after.any(quota => quota != new_quota) {
    return none
  }

  needed_by(old_quota, new_quota)
}

// Whether sharing that many cells would be enough for a line, and it has that many.
pub spec fn is_quota_for(quota: Int, cells: Int, min_shared: Fraction) -> Bool {
  quota * min_shared.denominator >= cells * min_shared.numerator and min(cells, 1) <= quota <= cells
}
