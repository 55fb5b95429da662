// Replaces cells by numbers, so that the search needn't know their type, and turns lines of those
// numbers into tokens.

part proofs/codes

import ../fraction { Fraction }
import ../grid { Grid }
import ../pairing { Pair, Pairing }
import ./counts { add_counts }
import ./equal { pair_equal }
import ./numbering { Labels, is_numbering, number_both, number_keys }
import ./overlap {
  TokenSets, are_token_sets, count_common, count_tokens, is_rising, pair_by_overlap,
}
import ./quotas { Quotas, is_quota_for, quota_of }
import ./terms { Terms, pair_on_terms }

// The rows of both grids, or their columns. Equal cells have the same code, below `code_count`.
// Filled cells have those below `first_blank`, and only they are ever shared.
pub data Axis {
  before: List<List<Size>>,
  after: List<List<Size>>,
  code_count: Size,
  first_blank: Size,
}

internal fn Axis.has_blanks(self) -> Bool { @first_blank < @code_count }

pub spec fn Axis.is_valid(self) -> Bool {
  are_coded(@before, @code_count) and are_coded(@after, @code_count)
}

// Whether the lines have one length, and every code is in range.
spec fn are_coded(lines: [List<Size>], code_count: Int) -> Bool {
  every line in lines {
    line.size == length_of(lines) and every code in line { code < code_count }
  }
}

pub spec fn length_of(lines: [List<Size>]) -> Int {
  if lines.is_empty() { 0 } else { lines[0].size }
}

pub spec fn Axis.is_paired_by(self, pairing: Pairing) -> Bool {
  pairing.has_counts(@before.size, @after.size)
}

pub spec fn Axis.is_bound_by(self, terms: Terms) -> Bool {
  terms.has_counts(@before.size, @after.size)
}

// Whether each pair names a place in the old lines and one in the new lines.
internal spec fn Axis.is_crossed_by(self, crossings: [Pair]) -> Bool {
  every crossing in crossings {
    (every line in @before { crossing.before < line.size })
      and every line in @after { crossing.after < line.size }
  }
}

// How many cells an old line and a new one share, at these crossings.
pub spec fn Axis.shared_by(self, before: Int, after: Int, crossings: [Pair]) -> Int {
  crossings.count(crossing => {
    @before.get(before)?.get(crossing.before) is some(code)
      and code < @first_blank
      and @after.get(after)?.get(crossing.after) == code
  })
}

// Whether the pairing is for these lines and has the pins, and each other pair shares enough cells.
pub spec fn Axis.has_only_close_pairs(
  self,
  pairing: Pairing,
  crossings: [Pair],
  terms: Terms,
) -> Bool {
  @is_paired_by(pairing)
    and pairing.includes(terms.pins)
    and every before, partner in pairing.new_of {
      if partner is some(after) {
        terms.pins.new_of.get(before) == some(partner)
          or @shared_by(before, after, crossings) >= terms.quotas.needed(before, after)
      }
    }
}

pub fn coded_rows<T: Owned, K: Key + Copy + Owned>(
  before: Grid<T>,
  after: Grid<T>,
  key: pure fn(T) -> K,
  is_blank: pure fn(T) -> Bool,
) -> Axis {
  claim result.is_valid()
  claim result.before.size == before.height() and length_of(result.before) == before.width()
  claim result.after.size == after.height() and length_of(result.after) == after.width()
  claim result.stands_for(before, after, key, is_blank)

  var codes = Map<K, Size>()
  var old_rows = encode(before, key, edit codes), new_rows = encode(after, key, edit codes)
  first_blank = Size(codes.size)
  if not before.rows.any(cells => cells.any(is_blank))
      and not after.rows.any(cells => cells.any(is_blank)) {
    return Axis { before: old_rows, after: new_rows, code_count: first_blank, first_blank }
  }

  // A blank may have the same key as a filled cell, so each key gets a second code for its blanks.
  code_count = add_counts(first_blank, first_blank)
  Axis {
    before: raise_blanks(old_rows, before, first_blank, is_blank),
    after: raise_blanks(new_rows, after, first_blank, is_blank),
    code_count,
    first_blank,
  }
}

// Whether the codes say which cells are blank, and which filled ones have the same key.
pub spec fn Axis.stands_for<T: Owned, K: Key>(
  self,
  before: Grid<T>,
  after: Grid<T>,
  key: fn(T) -> K,
  is_blank: fn(T) -> Bool,
) -> Bool {
  marks_blanks(@before, before, @first_blank, is_blank)
    and marks_blanks(@after, after, @first_blank, is_blank)
    and every old_row, old_codes in @before {
      every old_column, old_code in old_codes {
        every new_row, new_codes in @after {
          every new_column, new_code in new_codes {
            if old_code < @first_blank and new_code < @first_blank {
              (old_code == new_code)
                == (key(before.rows[old_row][old_column]) == key(after.rows[new_row][new_column]))
            }
          }
        }
      }
    }
}

// Whether the codes from `first_blank` up are those of the blank cells.
spec fn marks_blanks<T: Owned>(
  lines: [List<Size>],
  grid: Grid<T>,
  first_blank: Int,
  is_blank: fn(T) -> Bool,
) -> Bool {
  lines.size == grid.height() and every row, line in lines {
    line.size == grid.rows[row].size
      and every column, code in line { (code >= first_blank) == is_blank(grid.rows[row][column]) }
  }
}

fn raise_blanks<T: Owned>(
  lines: [List<Size>],
  grid: Grid<T>,
  first_blank: Size,
  is_blank: pure fn(T) -> Bool,
) -> List<List<Size>> {
  proved require 2 * first_blank <= 1 << 56 and lines.size == grid.height()
  proved require every row, line in lines {
    line.size == grid.rows[row].size and every code in line { code < first_blank }
  }

  claim result.size == lines.size and every row, line in result {
    line.size == lines[row].size and every column, code in line {
      code == lines[row][column] + if is_blank(grid.rows[row][column]) { first_blank } else { 0 }
    }
  }

  List.filled_by(lines.size, row => List.filled_by(lines[row].size, column => {
    Size(lines[row][column] + if is_blank(grid.rows[row][column]) { first_blank } else { 0 })
  }))
}

fn encode<T: Owned, K: Key + Copy + Owned>(
  grid: Grid<T>,
  key: pure fn(T) -> K,
  edit codes: Map<K, Size>,
) -> List<List<Size>> {
  proved require is_numbering(codes)

  claim is_numbering(codes) and every known, code in old codes { codes.get(known) == code }
  claim result.size == grid.height()
    and every row, line in result { encodes(line, grid.rows[row], key, codes) }

  var lines = List<List<Size>>()
  for cells in grid.rows { lines.push(number_keys(cells.map(key), edit codes)) }
  lines
}

internal fn Axis.transposed(self) -> Axis {
  proved require @is_valid()

  claim never panics
  claim result.is_valid() and result.is_transpose_of(self)

  Axis {
    before: transpose(@before),
    after: transpose(@after),
    code_count: @code_count,
    first_blank: @first_blank,
  }
}

// Whether the sizes are those of the other axis. Lines with no cells have no lines that cross them.
internal spec fn Axis.is_transpose_of(self, other: Axis) -> Bool {
  @code_count == other.code_count
    and @first_blank == other.first_blank
    and @before.size == length_of(other.before)
    and @after.size == length_of(other.after)
    and (every line in @before { line.size == other.before.size })
    and every line in @after { line.size == other.after.size }
}

fn transpose(lines: [List<Size>]) -> List<List<Size>> {
  first = lines.first() else return []
  List.filled_by(first.size, at => lines.map(line => line[at]))
}

// Two lines share a token for each filled value that both have and `counts` accepts, wherever it
// stands in them. A line's second 7 is another token than its first, so repeats count as often as
// both lines have them.
internal fn Axis.value_tokens(self, counts: fn(Size) -> Bool) -> TokenSets {
  proved require @is_valid()

  claim result.is_valid()
    and result.before.size == @before.size
    and result.after.size == @after.size

  var first_tokens = List<Size>(), total: Size = 0
  for at, count in count_tokens(@before + @after, @code_count) {
    invariant first_tokens.size == at and every first in first_tokens { first <= total }

    first_tokens.push(total)
    total = add_counts(total, count)
  }

  // Every token is below `total`. The spare ones make it plain to the prover that they're in range.
  token_count = add_counts(total, max(@before.first()?.size else 0, @after.first()?.size else 0))
  TokenSets {
    before: @before.map(
      line => number_repeats(
        line.filter(code => code < @first_blank and counts(code)),
        first_tokens,
      )
    ),
    after: @after.map(
      line => number_repeats(
        line.filter(code => code < @first_blank and counts(code)),
        first_tokens,
      )
    ),
    token_count,
  }
}

fn number_repeats(line: [Size], first_tokens: [Size]) -> List<Size> {
  spec highest = first_tokens.max() else 0

  proved require every code in line { code < first_tokens.size }
  proved require highest + line.size <= 1 << 56

  claim never panics
  claim is_rising(result) and every token in result { token < highest + line.size }

  var tokens = line.map(code => first_tokens[code])
  tokens.sort_by_int(token => token)
  for at in 1..tokens.size {
    invariant every i, token in tokens {
      token <= highest + if i < at { i } else { 0 }
    }

    tokens[at] = max(tokens[at], tokens[at - 1] + 1)
  }

  tokens
}

// Two lines share a token for each of the crossing pairs in which they have the same value, if it's
// filled and `counts` accepts it.
internal fn Axis.cell_tokens(self, crossings: [Pair], counts: fn(Size) -> Bool) -> TokenSets {
  proved require @is_valid() and @is_crossed_by(crossings)

  claim result.is_valid() and @bounds_common(result, crossings)

  var sets = TokenSets {
    before: List.filled(@before.size, List<Size>()),
    after: List.filled(@after.size, List<Size>()),
    token_count: 0,
  }

  var latest_tokens = List.filled(@code_count, -1)
  for at, crossing in crossings {
    invariant sets.is_valid() and @bounds_common(sets, crossings[..at])
    invariant latest_tokens.size == @code_count
      and every token in latest_tokens { token < sets.token_count }

    @add_tokens(crossing, counts, edit sets, edit latest_tokens)
  }

  sets
}

// Pairs the lines by the cells that they share at the crossings.
internal fn Axis.pair_lines(self, crossings: [Pair], terms: Terms) -> Pairing {
  proved require @is_valid() and @is_crossed_by(crossings) and @is_bound_by(terms)

  claim @has_only_close_pairs(result, crossings, terms)

  sets = @cell_tokens(crossings, _ => true)
  if @plain_need(terms) is some(needed) { return pair_by_overlap(sets, needed) }
  if not @has_blanks() { return pair_on_terms(sets, terms) }

  // Blanks make no tokens, so it takes the codes to tell which twins are exact copies.
  pair_on_terms(sets, terms, [@labels(crossings)])
}

// Gives two lines the same label if they have the same codes at the crossings.
internal fn Axis.labels(self, crossings: [Pair]) -> Labels {
  proved require @is_crossed_by(crossings)

  claim result.has_counts(@before.size, @after.size)

  number_both(
    @before.map(line => crossings.map(at => line[at.before])),
    @after.map(line => crossings.map(at => line[at.after])),
  )
}

// Returns what any two lines have to share, if there's no more to pairing them than that.
internal fn Axis.plain_need(self, terms: Terms) -> Size? {
  if terms.pins.is_empty() and not @has_blanks() { terms.quotas.flat_need() } else { none }
}

// Returns the quotas that a fraction of their filled cells sets for these lines.
pub fn Axis.quotas(self, min_shared: Fraction) -> Quotas {
  claim never panics
  claim @has_quotas(result, min_shared)

  Quotas {
    before: @before.map(line => quota_of(line.count(code => code < @first_blank), min_shared)),
    after: @after.map(line => quota_of(line.count(code => code < @first_blank), min_shared)),
  }
}

pub spec fn Axis.has_quotas(self, quotas: Quotas, min_shared: Fraction) -> Bool {
  quotas.has_counts(@before.size, @after.size)
    and (every at, line in @before {
      is_quota_for(quotas.before[at], line.count(code => code < @first_blank), min_shared)
    })
    and every at, line in @after {
      is_quota_for(quotas.after[at], line.count(code => code < @first_blank), min_shared)
    }
}

// Is like `quotas`, but counts only the cells at the crossings.
internal fn Axis.quotas_at(self, crossings: [Pair], min_shared: Fraction) -> Quotas {
  proved require @is_crossed_by(crossings)

  claim never panics
  claim result.has_counts(@before.size, @after.size)

  Quotas {
    before: @before.map(
      line => quota_of(crossings.count(at => line[at.before] < @first_blank), min_shared)
    ),
    after: @after.map(
      line => quota_of(crossings.count(at => line[at.after] < @first_blank), min_shared)
    ),
  }
}

// Whether no two lines have more tokens in common than they have cells.
internal spec fn Axis.bounds_common(self, sets: TokenSets, crossings: [Pair]) -> Bool {
  sets.before.size == @before.size
    and sets.after.size == @after.size
    and every before, line in sets.before {
      every after, other in sets.after {
        count_common(line, other) <= @shared_by(before, after, crossings)
      }
    }
}

// Adds the tokens of one crossing. `latest_tokens` has the last token that each code was given.
fn Axis.add_tokens(
  self,
  crossing: Pair,
  counts: fn(Size) -> Bool,
  edit sets: TokenSets,
  edit latest_tokens: List<Int>,
) {
  proved require @is_valid() and @is_crossed_by([crossing])
  proved require sets.is_valid()
    and sets.before.size == @before.size
    and sets.after.size == @after.size
  proved require latest_tokens.size == @code_count
    and every token in latest_tokens { token < sets.token_count }

  claim sets.is_valid() and sets.before.size == @before.size and sets.after.size == @after.size
  claim latest_tokens.size == @code_count
    and every token in latest_tokens { token < sets.token_count }
  claim every before, line in sets.before {
    every after, other in sets.after {
      count_common(line, other)
        <= count_common((old sets).before[before], (old sets).after[after]) + Int(
          @before[before][crossing.before] == @after[after][crossing.after]
            and @before[before][crossing.before] < @first_blank
        )
    }
  }

  // Tokens are numbered as they're met, so any below this one belong to an earlier crossing.
  first_token = sets.token_count
  for at, line in @before {
    invariant sets.token_count >= first_token
      and identical(sets.after, (old sets).after)
      and sets.before.size == @before.size
    invariant latest_tokens.size == @code_count and every code, token in latest_tokens {
      token < sets.token_count
        and (token < first_token or code < @first_blank)
        and every other in 0..code { token < first_token or latest_tokens[other] != token }
    }

    invariant every i, tokens in sets.before {
      token = latest_tokens[@before[i][crossing.before]]
      tokens == (old sets).before[i]
        or (i < at and token >= first_token and is_with(tokens, (old sets).before[i], token))
    }

    code = line[crossing.before]
    if code >= @first_blank or not counts(code) { continue }
    if latest_tokens[code] < first_token {
      latest_tokens[code] = sets.token_count
      sets.token_count = add_counts(sets.token_count, 1)
    }

    sets.before[at].push(latest_tokens[code])
  }

  spec halfway = sets
  for at, line in @after {
    invariant sets.token_count == halfway.token_count
      and identical(sets.before, halfway.before)
      and sets.after.size == @after.size
    invariant every i, tokens in sets.after {
      token = latest_tokens[@after[i][crossing.after]]
      tokens == (old sets).after[i]
        or (i < at and token >= first_token and is_with(tokens, (old sets).after[i], token))
    }

    token = latest_tokens[line[crossing.after]]
    if token >= first_token { sets.after[at].push(token) }
  }

  prove every before, line in sets.before {
    every after, other in sets.after {
      count_common(line, other)
        <= count_common((old sets).before[before], (old sets).after[after]) + Int(
          @before[before][crossing.before] == @after[after][crossing.after]
            and @before[before][crossing.before] < @first_blank
        )
    }
  } by {
    common_after_adding(
      (old sets).before[before],
      (old sets).after[after],
      line,
      other,
      latest_tokens[@before[before][crossing.before]],
      latest_tokens[@after[after][crossing.after]],
      first_token,
    )
  }
}

// Says for each code whether it occurs exactly once in each grid, as a heading or a name does.
internal fn Axis.landmarks(self) -> List<Bool> {
  proved require @is_valid()

  claim never panics except [add_counts]
  claim result.size == @code_count

  in_before = count_tokens(@before, @code_count)
  in_after = count_tokens(@after, @code_count)
  List.filled_by(@code_count, code => in_before[code] == 1 and in_after[code] == 1)
}

// Counts the filled cells that are equal where a pair of these lines meets a crossing pair.
internal fn Axis.count_shared(self, pairs: [Pair], crossings: [Pair]) -> Size {
  proved require @is_crossed_by(crossings)
  proved require every pair in pairs { pair.before < @before.size and pair.after < @after.size }

  claim never panics except [add_counts]
  claim result <= pairs.size * crossings.size

  var total: Size = 0
  for at, pair in pairs {
    invariant total <= at * crossings.size

    (line, other) = (@before[pair.before], @after[pair.after])
    total = add_counts(total, crossings.count(crossing => {
      line[crossing.before] < @first_blank and line[crossing.before] == other[crossing.after]
    }))
  }

  total
}

// Counts the filled cells at the crossings of those lines that have an exact copy there.
internal fn Axis.count_unchanged(self, crossings: [Pair]) -> Size {
  proved require @is_crossed_by(crossings)

  claim never panics except [add_counts]

  labels = @labels(crossings)
  var copies = Pairing(@before.size, @after.size)
  pair_equal(edit copies, labels.before, labels.after, _ => true)
  @count_shared(copies.pairs(), crossings)
}

// Says whether a crossing's old line is blank wherever these pairs meet it, and whether its new one
// is.
internal fn Axis.are_blank_at(self, pairs: [Pair], crossing: Pair) -> (Bool, Bool) {
  proved require @is_crossed_by([crossing])
  proved require every pair in pairs { pair.before < @before.size and pair.after < @after.size }

  claim never panics

  (
    pairs.all(pair => @before[pair.before][crossing.before] >= @first_blank),
    pairs.all(pair => @after[pair.after][crossing.after] >= @first_blank),
  )
}
