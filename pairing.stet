// Says which old line became which new one. A line is a row or a column.

import ./grid { Grid }

internal type Pairing {
  internal readonly new_of: List<Size?>,
  internal readonly old_of: List<Size?>,
}
  // The two lists mirror each other, so no line has two partners.
  claim every before, partner in @new_of {
    if partner is some(after) { after < @old_of.size and @old_of[after] == before }
  }

  claim every after, partner in @old_of {
    if partner is some(before) { before < @new_of.size and @new_of[before] == after }
  }

Pairing is Equal

internal data Pair { before: Size, after: Size }

// Whether it comes before the other in both grids.
internal spec fn Pair.precedes(self, other: Pair) -> Bool {
  @before < other.before and @after < other.after
}

internal spec fn are_within(pairs: [Pair], old_count: Int, new_count: Int) -> Bool {
  every pair in pairs { pair.before < old_count and pair.after < new_count }
}

internal data Alignment { rows: Pairing, columns: Pairing }

// Whether the pairings have the sizes of these grids.
internal fn Alignment.is_for<T: Owned>(self, before: Grid<T>, after: Grid<T>) -> Bool {
  @rows.has_counts(before.height(), after.height())
    and @columns.has_counts(before.width(), after.width())
}

// Pairs each row and column with the one in the same place.
internal fn Alignment.by_position<T: Owned>(before: Grid<T>, after: Grid<T>) -> Alignment {
  Alignment {
    rows: Pairing.by_position(before.height(), after.height()),
    columns: Pairing.by_position(before.width(), after.width()),
  }
}

// Whether every line has a partner, and no cell has changed.
internal fn Alignment.only_moves<T: Owned>(
  self,
  before: Grid<T>,
  after: Grid<T>,
  is_same: pure fn(T, T) -> Bool,
) -> Bool {
  require @is_for(before, after)

  claim result == @is_reordering(before, after, is_same)

  if not (@rows.is_complete() and @columns.is_complete()) { return false }
  columns = @columns.pairs()
  @rows.pairs().all(row => columns.all(column => {
    is_same(before.rows[row.before][column.before], after.rows[row.after][column.after])
  }))
}

// What `only_moves` tests, for claims to use.
internal spec fn Alignment.is_reordering<T: Owned>(
  self,
  before: Grid<T>,
  after: Grid<T>,
  is_same: fn(T, T) -> Bool,
) -> Bool {
  @is_for(before, after)
    and @rows.is_complete()
    and @columns.is_complete()
    and every row, row_partner in @rows.old_of {
      every column, column_partner in @columns.old_of {
        if row_partner is some(old_row) and column_partner is some(old_column) {
          is_same(before.rows[old_row][old_column], after.rows[row][column])
        }
      }
    }
}

// How many rows and columns needn't be called moved.
internal fn Alignment.lines_in_order(self) -> Int {
  @rows.pairs_in_order().size + @columns.pairs_in_order().size
}

internal fn Pairing.has_counts(self, old_count: Size, new_count: Size) -> Bool {
  @new_of.size == old_count and @old_of.size == new_count
}

// Starts with nothing paired.
internal fn Pairing.new(old_count: Size, new_count: Size) -> Pairing {
  Pairing { new_of: List.filled(old_count, none), old_of: List.filled(new_count, none) }
}

internal fn Pairing.by_position(old_count: Size, new_count: Size) -> Pairing {
  claim never panics
  claim result.has_counts(old_count, new_count)
  claim if old_count == new_count { result.is_in_place() }

  var pairing = Pairing(old_count, new_count)
  for at in 0..min(old_count, new_count) { pairing.add(at, at) }
  pairing
}

// Whether both lines exist, and neither has a partner.
internal fn Pairing.can_add(self, before: Size, after: Size) -> Bool {
  before < @new_of.size
    and after < @old_of.size
    and @new_of[before] is none
    and @old_of[after] is none
}

internal fn Pairing.add(edit self, before: Size, after: Size) {
  require before < @new_of.size, after < @old_of.size
  require @new_of[before] is none, @old_of[after] is none

  @new_of[before] = after
  @old_of[after] = before
}

// Pairs two lines that may have partners. If both do, those are paired with each other.
internal fn Pairing.join(edit self, before: Size, after: Size) {
  require before < @new_of.size, after < @old_of.size

  (other_before, other_after) = (@old_of[after], @new_of[before])
  if other_before is some(line) { @new_of[line] = other_after }
  if other_after is some(line) { @old_of[line] = other_before }
  @new_of[before] = after
  @old_of[after] = before
}

// Joins each pair of the pins.
internal fn Pairing.pin(edit self, pins: Pairing) {
  proved require @has_counts(pins.new_of.size, pins.old_of.size)

  claim @includes(pins)

  for before, partner in pins.new_of {
    if partner is some(after) { @join(before, after) }
  }
}

// Parts these pairs, apart from any that are pinned.
internal fn Pairing.remove(edit self, parted: [Pair], pins: Pairing) {
  proved require @includes(pins) and every pair in parted { pair.before < @new_of.size }

  claim never panics
  claim (old self).includes(self) and @includes(pins)

  for pair in parted {
    if pins.new_of[pair.before] is none and @new_of[pair.before] is some(after) {
      @new_of[pair.before] = none
      @old_of[after] = none
    }
  }
}

// Swaps the old grid and the new.
internal fn Pairing.mirrored(take self) -> Pairing {
  Pairing { new_of: take @old_of, old_of: take @new_of }
}

// Whether both grids still have an unpaired line.
internal fn Pairing.has_room(self) -> Bool { @new_of.has(none) and @old_of.has(none) }

// Whether no line has a partner.
internal fn Pairing.is_empty(self) -> Bool { @new_of.all(partner => partner is none) }

// Whether every line has a partner.
internal fn Pairing.is_complete(self) -> Bool { not @new_of.has(none) and not @old_of.has(none) }

// Whether every line is paired with the one in the same place.
internal spec fn Pairing.is_in_place(self) -> Bool {
  @new_of.size == @old_of.size
    and (every at, partner in @old_of { partner == at })
    and every at, partner in @new_of { partner == at }
}

internal spec fn Pairing.has(self, pair: Pair) -> Bool {
  pair.after < @old_of.size
    and @old_of[pair.after] == pair.before
    and pair.before < @new_of.size
    and @new_of[pair.before] == pair.after
}

// Whether it's for the same lines as the other, and has all of its pairs.
internal spec fn Pairing.includes(self, other: Pairing) -> Bool {
  @has_counts(other.new_of.size, other.old_of.size)
    and every before, partner in other.new_of { partner is none or @new_of[before] == partner }
}

// Returns the pairs in their new order.
internal fn Pairing.pairs(self) -> List<Pair> {
  claim never panics
  claim result.size <= @old_of.size and result.size <= @new_of.size
  claim if @is_complete() { result.size == @old_of.size and result.size == @new_of.size }
  claim every pair in result { @has(pair) }
  claim every after, partner in @old_of {
    if partner is some(before) { result.has(Pair { before, after }) }
  }

  claim every at, pair in result {
    every earlier in 0..at { result[earlier].after < pair.after }
  }

  claim if @is_in_place() {
    result.size == @old_of.size and every at, pair in result { pair.before == at }
  }

  var pairs = List<Pair>()
  for after, partner in @old_of {
    if partner is some(before) { pairs.push(Pair { before, after }) }
  }

  proof pigeonhole_in_range(pairs, pair => pair.before, 0, @new_of.size)
  prove if @is_complete() { @new_of.size <= @old_of.size } by {
    pigeonhole_in_range(@new_of, partner => partner else 0, 0, @old_of.size)
  }

  pairs
}

// Returns a largest set of pairs that are in the same order in both grids. Calling the others moved
// explains the new order with the fewest moves.
internal fn Pairing.pairs_in_order(self) -> List<Pair> {
  claim never panics
  claim terminates
  claim every pair in result { @has(pair) }
  claim every at, pair in result {
    every earlier in 0..at { result[earlier].precedes(pair) }
  }

  claim if @is_in_place() {
    result.size == @old_of.size and every at, pair in result { pair.before == at }
  }

  pairs = @pairs()

  // This is patience sorting. ends[n] is the pair that best ends a rising run of n + 1 pairs.
  var ends = List<Size>(), previous = List<Size?>()
  for at, pair in pairs {
    invariant previous.size == at and every end in ends { end < at }
    invariant every i, link in previous {
      if link is some(earlier) { earlier < i and pairs[earlier].precedes(pairs[i]) }
    }

    invariant if @is_in_place() {
      ends.size == at
        and (every i, end in ends { end == i })
        and every i, link in previous { (link else -1) == i - 1 }
    }

    length = ends.partition_point(end => pairs[end].before < pair.before)
    previous.push(if length == 0 { none } else { ends[length - 1] })
    if length == ends.size { ends.push(at) } else { ends[length] = at }
  }

  var run = List<Pair>(), next: Size? = ends.last()
  while next is some(at) {
    invariant (next else -1) < pairs.size and every pair in run { @has(pair) }
    invariant if @is_in_place() {
      run.size + (next else -1) + 1 == pairs.size
        and every i, pair in run { pair.before == pairs.size - 1 - i }
    }

    invariant every i, pair in run {
      (if next is some(link) { pairs[link].precedes(pair) })
        and every later in 0..i { pair.precedes(run[later]) }
    }

    decreases (next else -1) + 1

    run.push(pairs[at])
    next = previous[at]
  }

  run.reversed()
}
