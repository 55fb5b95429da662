// Replaces cells by numbers, so that the search needn't know their type, and turns lines of those
// numbers into tokens.

import ../grid { Grid }
import ../pairing { Pair }
import ./overlap { TokenSets, count_tokens }

// The rows of both grids, or their columns. Equal cells have the same code, below `code_count`.
pub data Axis { before: List<List<Size>>, after: List<List<Size>>, code_count: Size }

pub fn coded_rows<T: Owned, K: Key + Copy + Owned>(
  before: Grid<T>,
  after: Grid<T>,
  key: pure fn(T) -> K,
) -> Axis {
  var codes = Map<K, Size>()
  old_rows =
    before.rows.map(row => row.map(cell => Size(codes.get_or_insert(key(cell), codes.size))))
  new_rows =
    after.rows.map(row => row.map(cell => Size(codes.get_or_insert(key(cell), codes.size))))
  Axis { before: old_rows, after: new_rows, code_count: codes.size }
}

internal fn Axis.transposed(self) -> Axis {
  Axis { before: transpose(@before), after: transpose(@after), code_count: @code_count }
}

fn transpose(lines: [List<Size>]) -> List<List<Size>> {
  first = lines.first() else return []
  List.filled_by(first.size, at => lines.map(line => line[at]))
}

// Two lines share a token for each value that both have and `counts` accepts, wherever it stands in
// them. A line's second 7 is another token than its first, so repeats count as often as both lines
// have them.
internal fn Axis.value_tokens(self, counts: fn(Size) -> Bool) -> TokenSets {
  var first_tokens = List<Size>(), token_count = 0
  for count in count_tokens(@before + @after, @code_count) {
    first_tokens.push(token_count)
    token_count += count
  }

  TokenSets {
    before: @before.map(line => number_repeats(line.filter(counts), first_tokens)),
    after: @after.map(line => number_repeats(line.filter(counts), first_tokens)),
    token_count,
  }
}

fn number_repeats(line: [Size], first_tokens: [Size]) -> List<Size> {
  var tokens = line.map(code => first_tokens[code])
  tokens.sort_by_int(token => token)
  for at in 1..tokens.size { tokens[at] = max(tokens[at], tokens[at - 1] + 1) }
  tokens
}

// Two lines share a token for each of the crossing pairs in which they have the same value, if it's
// one that `counts` accepts.
internal fn Axis.cell_tokens(self, crossings: [Pair], counts: fn(Size) -> Bool) -> TokenSets {
  var before = List.filled(@before.size, List<Size>())
  var after = List.filled(@after.size, List<Size>())
  var latest_tokens = List.filled(@code_count, -1), token_count = 0
  for crossing in crossings {
    // Tokens are numbered as they're met, so any below this one belong to an earlier crossing.
    first_token = token_count
    for at, line in @before {
      code = line[crossing.before]
      if not counts(code) { continue }
      if latest_tokens[code] < first_token {
        latest_tokens[code] = token_count
        token_count += 1
      }

      before[at].push(latest_tokens[code])
    }

    for at, line in @after {
      token = latest_tokens[line[crossing.after]]
      if token >= first_token { after[at].push(token) }
    }
  }

  TokenSets { before, after, token_count }
}

// Says for each code whether it occurs exactly once in each grid, as a heading or a name does.
internal fn Axis.landmarks(self) -> List<Bool> {
  in_before = count_tokens(@before, @code_count)
  in_after = count_tokens(@after, @code_count)
  List.filled_by(@code_count, code => in_before[code] == 1 and in_after[code] == 1)
}

// Counts the cells that are equal where a pair of these lines meets a crossing pair.
internal fn Axis.count_shared(self, pairs: [Pair], crossings: [Pair]) -> Int {
  pairs.sum(
    pair => crossings.count(
      crossing => @before[pair.before][crossing.before] == @after[pair.after][crossing.after]
    )
  )
}
