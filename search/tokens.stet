// Turns lines into sets of tokens, so that two lines have a token in common for each thing that
// they share. That's either a value anywhere in them, or a value at one crossing.

part proofs/tokens

import ../pairing { Pair, Pairing }
import ./axis { Axis }
import ./counts { add_counts, count_each }
import ./quotas { Quotas }

internal data TokenSets { before: List<List<Size>>, after: List<List<Size>>, token_count: Size }

internal spec fn TokenSets.is_valid(self) -> Bool {
  are_token_sets(@before, @token_count) and are_token_sets(@after, @token_count)
}

// Whether each line's tokens are in rising order, and less than `token_count`.
internal spec fn are_token_sets(lines: [List<Size>], token_count: Int) -> Bool {
  every line in lines {
    is_rising(line) and every token in line { token < token_count }
  }
}

internal spec fn is_rising(numbers: [Size]) -> Bool {
  every at, number in numbers {
    every earlier in 0..at { numbers[earlier] < number }
  }
}

internal spec fn count_common(line: [Size], other: [Size]) -> Int {
  line.count(token => other.has(token))
}

// Whether the pairing is for these lines and has the earlier one's pairs, and each that it adds
// shares enough.
internal spec fn TokenSets.meets_quotas(
  self,
  earlier: Pairing,
  pairing: Pairing,
  quotas: Quotas,
) -> Bool {
  pairing.has_counts(@before.size, @after.size)
    and pairing.includes(earlier)
    and every before, partner in pairing.new_of {
      if partner is some(after) {
        earlier.new_of.get(before) == some(partner)
          or count_common(@before[before], @after[after]) >= quotas.needed(before, after)
      }
    }
}

// Whether the pairing is for these lines, and each pair shares enough.
internal spec fn TokenSets.all_pairs_share(self, pairing: Pairing, needed: Int) -> Bool {
  pairing.has_counts(@before.size, @after.size) and every before, partner in pairing.new_of {
    if partner is some(after) { count_common(@before[before], @after[after]) >= needed }
  }
}

// A token that only one side has can't be shared. Without those, most edited lines become twins.
internal fn TokenSets.drop_one_sided_tokens(edit self) {
  proved require @is_valid()

  claim never panics except [add_counts]
  claim @is_valid() and @before.size == (old @before).size and @after.size == (old @after).size
  claim every before, line in @before {
    every after, other in @after {
      count_common(line, other) <= count_common((old @before)[before], (old @after)[after])
    }
  }

  in_before = count_each(@before, @token_count)
  in_after = count_each(@after, @token_count)
  for edit line in @before { line.retain(token => in_after[token] > 0) }
  for edit line in @after { line.retain(token => in_before[token] > 0) }
}

// Two lines share a token for each filled value that both have and `counts` accepts, wherever it
// stands in them. A line's second 7 is another token than its first, so repeats count as often as
// both lines have them.
internal fn value_tokens(axis: Axis, counts: fn(Size) -> Bool) -> TokenSets {
  proved require axis.is_valid()

  claim result.is_valid()
    and result.before.size == axis.before.size
    and result.after.size == axis.after.size

  var first_tokens = List<Size>(), total: Size = 0
  for at, count in count_each(axis.before + axis.after, axis.code_count) {
    invariant first_tokens.size == at and every first in first_tokens { first <= total }

    first_tokens.push(total)
    total = add_counts(total, count)
  }

  // Every token is below `total`. The spare ones make it plain to the prover that they're in range.
  token_count =
    add_counts(total, max(axis.before.first()?.size else 0, axis.after.first()?.size else 0))
  TokenSets {
    before: axis.before.map(
      line => number_repeats(
        line.filter(code => code < axis.first_blank and counts(code)),
        first_tokens,
      )
    ),
    after: axis.after.map(
      line => number_repeats(
        line.filter(code => code < axis.first_blank and counts(code)),
        first_tokens,
      )
    ),
    token_count,
  }
}

fn number_repeats(line: [Size], first_tokens: [Size]) -> List<Size> {
  spec highest = first_tokens.max() else 0

  proved require every code in line { code < first_tokens.size }
  proved require highest + line.size <= 1 << 56

  claim never panics
  claim is_rising(result) and every token in result { token < highest + line.size }

  var tokens = line.map(code => first_tokens[code])
  tokens.sort_by_int(token => token)
  for at in 1..tokens.size {
    invariant every i, token in tokens {
      token <= highest + if i < at { i } else { 0 }
    }

    tokens[at] = max(tokens[at], tokens[at - 1] + 1)
  }

  tokens
}

// Two lines share a token for each of the crossing pairs in which they have the same value, if it's
// filled and `counts` accepts it.
internal fn cell_tokens(axis: Axis, crossings: [Pair], counts: fn(Size) -> Bool) -> TokenSets {
  proved require axis.is_valid() and axis.is_crossed_by(crossings)

  claim result.is_valid() and bounds_common(axis, result, crossings)

  var sets = TokenSets {
    before: List.filled(axis.before.size, List<Size>()),
    after: List.filled(axis.after.size, List<Size>()),
    token_count: 0,
  }

  var latest_tokens = List.filled(axis.code_count, -1)
  for at, crossing in crossings {
    invariant sets.is_valid() and bounds_common(axis, sets, crossings[..at])
    invariant latest_tokens.size == axis.code_count
      and every token in latest_tokens { token < sets.token_count }

    add_tokens(axis, crossing, counts, edit sets, edit latest_tokens)
  }

  sets
}

// Adds the tokens of one crossing. `latest_tokens` has the last token that each code was given.
fn add_tokens(
  axis: Axis,
  crossing: Pair,
  counts: fn(Size) -> Bool,
  edit sets: TokenSets,
  edit latest_tokens: List<Int>,
) {
  proved require axis.is_valid() and axis.is_crossed_by([crossing])
  proved require sets.is_valid()
    and sets.before.size == axis.before.size
    and sets.after.size == axis.after.size
  proved require latest_tokens.size == axis.code_count
    and every token in latest_tokens { token < sets.token_count }

  claim sets.is_valid()
    and sets.before.size == axis.before.size
    and sets.after.size == axis.after.size
  claim latest_tokens.size == axis.code_count
    and every token in latest_tokens { token < sets.token_count }
  claim every before, line in sets.before {
    every after, other in sets.after {
      count_common(line, other)
        <= count_common((old sets).before[before], (old sets).after[after]) + Int(
          axis.before[before][crossing.before] == axis.after[after][crossing.after]
            and axis.before[before][crossing.before] < axis.first_blank
        )
    }
  }

  // Tokens are numbered as they're met, so any below this one belong to an earlier crossing.
  first_token = sets.token_count
  for at, line in axis.before {
    invariant sets.token_count >= first_token
      and identical(sets.after, (old sets).after)
      and sets.before.size == axis.before.size
    invariant latest_tokens.size == axis.code_count and every code, token in latest_tokens {
      token < sets.token_count
        and (token < first_token or code < axis.first_blank)
        and every other in 0..code { token < first_token or latest_tokens[other] != token }
    }

    invariant every i, tokens in sets.before {
      token = latest_tokens[axis.before[i][crossing.before]]
      tokens == (old sets).before[i]
        or (i < at and token >= first_token and is_with(tokens, (old sets).before[i], token))
    }

    code = line[crossing.before]
    if code >= axis.first_blank or not counts(code) { continue }
    if latest_tokens[code] < first_token {
      latest_tokens[code] = sets.token_count
      sets.token_count = add_counts(sets.token_count, 1)
    }

    sets.before[at].push(latest_tokens[code])
  }

  spec halfway = sets
  for at, line in axis.after {
    invariant sets.token_count == halfway.token_count
      and identical(sets.before, halfway.before)
      and sets.after.size == axis.after.size
    invariant every i, tokens in sets.after {
      token = latest_tokens[axis.after[i][crossing.after]]
      tokens == (old sets).after[i]
        or (i < at and token >= first_token and is_with(tokens, (old sets).after[i], token))
    }

    token = latest_tokens[line[crossing.after]]
    if token >= first_token { sets.after[at].push(token) }
  }

  prove every before, line in sets.before {
    every after, other in sets.after {
      count_common(line, other)
        <= count_common((old sets).before[before], (old sets).after[after]) + Int(
          axis.before[before][crossing.before] == axis.after[after][crossing.after]
            and axis.before[before][crossing.before] < axis.first_blank
        )
    }
  } by {
    common_after_adding(
      (old sets).before[before],
      (old sets).after[after],
      line,
      other,
      latest_tokens[axis.before[before][crossing.before]],
      latest_tokens[axis.after[after][crossing.after]],
      first_token,
    )
  }
}
