// Pairs lines by how much they overlap. Each line is a set of tokens, and the caller decides what a
// token stands for, so this serves for both rows and columns.

import ../pairing { Pairing }
import ./equal { pair_equal }
import ./nearest { pair_nearest }
import ./untangle { untangle }

// Each line's tokens are in rising order, and less than `token_count`.
internal data TokenSets { before: List<List<Size>>, after: List<List<Size>>, token_count: Size }

// Pairs lines that share at least `needed` tokens, taking those that share the most first. So no
// two lines are left apart that share enough, and share more with each other than with their
// partners.
internal fn pair_by_overlap(take sets: TokenSets, needed: Size) -> Pairing {
  sets.drop_one_sided_tokens()
  var pairing = Pairing(sets.before.size, sets.after.size)

  // Twins have the same tokens, so neither could do better, and they're paired without a search.
  pair_equal(edit pairing, sets.before, sets.after, line => line.size >= needed)
  pair_nearest(edit pairing, sets, max(needed, 1))
  untangle(pairing, sets)
}

// A token that only one side has can't be shared. Without those, most edited lines become twins.
fn TokenSets.drop_one_sided_tokens(edit self) {
  in_before = count_tokens(@before, @token_count)
  in_after = count_tokens(@after, @token_count)
  for edit line in @before { line.retain(token => in_after[token] > 0) }
  for edit line in @after { line.retain(token => in_before[token] > 0) }
}

// Returns how many times each token occurs.
internal fn count_tokens(lines: [List<Size>], token_count: Size) -> List<Int> {
  var counts = List.filled(token_count, 0)
  for line in lines {
    for token in line { counts[token] += 1 }
  }

  counts
}
