// Pairs lines by how much they overlap. Each line is a set of tokens, and the caller decides what a
// token stands for, so this serves for both rows and columns.

import ../pairing { Pairing }
import ./counts { add_counts }
import ./equal { pair_equal_in_order }
import ./nearest { pair_nearest }
import ./quotas { Quotas }
import ./untangle { untangle }

internal data TokenSets { before: List<List<Size>>, after: List<List<Size>>, token_count: Size }

internal spec fn TokenSets.is_valid(self) -> Bool {
  are_token_sets(@before, @token_count) and are_token_sets(@after, @token_count)
}

// Whether each line's tokens are in rising order, and less than `token_count`.
internal spec fn are_token_sets(lines: [List<Size>], token_count: Int) -> Bool {
  every line in lines {
    is_rising(line) and every token in line { token < token_count }
  }
}

internal spec fn is_rising(numbers: [Size]) -> Bool {
  every at, number in numbers {
    every earlier in 0..at { numbers[earlier] < number }
  }
}

internal spec fn count_common(line: [Size], other: [Size]) -> Int {
  line.count(token => other.has(token))
}

// Whether the pairing is for these lines and has the earlier one's pairs, and each that it adds
// shares enough.
internal spec fn TokenSets.adds_only_close_pairs(
  self,
  earlier: Pairing,
  pairing: Pairing,
  quotas: Quotas,
) -> Bool {
  pairing.has_counts(@before.size, @after.size)
    and pairing.includes(earlier)
    and every before, partner in pairing.new_of {
      if partner is some(after) {
        earlier.new_of.get(before) == some(partner)
          or count_common(@before[before], @after[after]) >= quotas.needed(before, after)
      }
    }
}

// Whether the pairing is for these lines, and each pair shares enough.
internal spec fn TokenSets.has_only_close_pairs(self, pairing: Pairing, needed: Int) -> Bool {
  pairing.has_counts(@before.size, @after.size) and every before, partner in pairing.new_of {
    if partner is some(after) { count_common(@before[before], @after[after]) >= needed }
  }
}

// Pairs lines that share at least `needed` tokens, taking those that share the most first. So no
// two lines are left apart that share enough, and share more with each other than with their
// partners.
internal fn pair_by_overlap(take sets: TokenSets, needed: Size) -> Pairing {
  proved require sets.is_valid()

  claim (old sets).has_only_close_pairs(result, needed)

  sets.drop_one_sided_tokens()

  // Twins have the same tokens, so neither could do better, and they're paired without a search.
  twins = pair_equal_in_order(sets.before, sets.after, line => line.size >= needed)
  var pairing = twins
  pair_nearest(edit pairing, sets, Quotas.flat(sets.before.size, sets.after.size, max(needed, 1)))
  if pairing == twins { pairing } else { untangle(pairing, sets.before, sets.after) }
}

// A token that only one side has can't be shared. Without those, most edited lines become twins.
internal fn TokenSets.drop_one_sided_tokens(edit self) {
  proved require @is_valid()

  claim never panics except [add_counts]
  claim @is_valid() and @before.size == (old @before).size and @after.size == (old @after).size
  claim every before, line in @before {
    every after, other in @after {
      count_common(line, other) <= count_common((old @before)[before], (old @after)[after])
    }
  }

  in_before = count_tokens(@before, @token_count)
  in_after = count_tokens(@after, @token_count)
  for edit line in @before { line.retain(token => in_after[token] > 0) }
  for edit line in @after { line.retain(token => in_before[token] > 0) }
}

// Returns how many times each token occurs.
internal fn count_tokens(lines: [List<Size>], token_count: Size) -> List<Size> {
  proved require every line in lines {
    every token in line { token < token_count }
  }

  claim never panics except [add_counts]
  claim result.size == token_count

  var counts = List<Size>.filled(token_count, 0)
  for line in lines {
    for token in line { counts[token] = add_counts(counts[token], 1) }
  }

  counts
}
