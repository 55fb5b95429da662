// The rows of both grids, or their columns, with a number in place of each cell. The search sees
// only these, so it needn't know the cells' type, and the same code serves for rows and columns.
// When it pairs one kind of line, the pairs of the other kind are its crossings.

import ../pairing { Pair, Pairing }
import ./counts { add_counts, count_each }
import ./numbering { Labels, number_both }

// Equal cells have the same code, below `code_count`. Filled cells have those below `first_blank`,
// and only they are ever shared.
pub data Axis {
  before: List<List<Size>>,
  after: List<List<Size>>,
  code_count: Size,
  first_blank: Size,
}

internal fn Axis.has_blanks(self) -> Bool { @first_blank < @code_count }

pub spec fn Axis.is_valid(self) -> Bool {
  are_coded(@before, @code_count) and are_coded(@after, @code_count)
}

// Whether the lines have one length, and every code is in range.
spec fn are_coded(lines: [List<Size>], code_count: Int) -> Bool {
  every line in lines {
    line.size == length_of(lines) and every code in line { code < code_count }
  }
}

pub spec fn length_of(lines: [List<Size>]) -> Int {
  if lines.is_empty() { 0 } else { lines[0].size }
}

pub spec fn Axis.is_paired_by(self, pairing: Pairing) -> Bool {
  pairing.has_counts(@before.size, @after.size)
}

// Whether each pair names a place in the old lines and one in the new lines.
internal spec fn Axis.is_crossed_by(self, crossings: [Pair]) -> Bool {
  every crossing in crossings {
    (every line in @before { crossing.before < line.size })
      and every line in @after { crossing.after < line.size }
  }
}

internal fn Axis.transposed(self) -> Axis {
  proved require @is_valid()

  claim never panics
  claim result.is_valid() and result.is_transpose_of(self)

  Axis {
    before: transpose(@before),
    after: transpose(@after),
    code_count: @code_count,
    first_blank: @first_blank,
  }
}

// Whether the sizes are those of the other axis. Lines with no cells have no lines that cross them.
internal spec fn Axis.is_transpose_of(self, other: Axis) -> Bool {
  @code_count == other.code_count
    and @first_blank == other.first_blank
    and @before.size == length_of(other.before)
    and @after.size == length_of(other.after)
    and (every line in @before { line.size == other.before.size })
    and every line in @after { line.size == other.after.size }
}

fn transpose(lines: [List<Size>]) -> List<List<Size>> {
  first = lines.first() else return []
  List.filled_by(first.size, at => lines.map(line => line[at]))
}

// Gives two lines the same label if they have the same codes at the crossings.
internal fn Axis.labels(self, crossings: [Pair]) -> Labels {
  proved require @is_crossed_by(crossings)

  claim result.has_counts(@before.size, @after.size)

  number_both(
    @before.map(line => crossings.map(at => line[at.before])),
    @after.map(line => crossings.map(at => line[at.after])),
  )
}

// Says for each code whether it occurs exactly once in each grid, as a heading or a name does.
internal fn Axis.landmarks(self) -> List<Bool> {
  proved require @is_valid()

  claim never panics except [add_counts]
  claim result.size == @code_count

  in_before = count_each(@before, @code_count)
  in_after = count_each(@after, @code_count)
  List.filled_by(@code_count, code => in_before[code] == 1 and in_after[code] == 1)
}

// How many cells an old line and a new one share, at these crossings.
pub spec fn Axis.shared_by(self, before: Int, after: Int, crossings: [Pair]) -> Int {
  crossings.count(crossing => {
    @before.get(before)?.get(crossing.before) is some(code)
      and code < @first_blank
      and @after.get(after)?.get(crossing.after) == code
  })
}

// Counts the filled cells that are equal where a pair of these lines meets a crossing pair.
internal fn Axis.count_shared(self, pairs: [Pair], crossings: [Pair]) -> Size {
  proved require @is_crossed_by(crossings)
  proved require every pair in pairs { pair.before < @before.size and pair.after < @after.size }

  claim never panics except [add_counts]
  claim result <= pairs.size * crossings.size

  var total: Size = 0
  for at, pair in pairs {
    invariant total <= at * crossings.size

    (line, other) = (@before[pair.before], @after[pair.after])
    total = add_counts(total, crossings.count(crossing => {
      line[crossing.before] < @first_blank and line[crossing.before] == other[crossing.after]
    }))
  }

  total
}

// Says whether a crossing's old line is blank wherever these pairs meet it, and whether its new one
// is.
internal fn Axis.are_blank_at(self, pairs: [Pair], crossing: Pair) -> (Bool, Bool) {
  proved require @is_crossed_by([crossing])
  proved require every pair in pairs { pair.before < @before.size and pair.after < @after.size }

  claim never panics

  (
    pairs.all(pair => @before[pair.before][crossing.before] >= @first_blank),
    pairs.all(pair => @after[pair.after][crossing.after] >= @first_blank),
  )
}
