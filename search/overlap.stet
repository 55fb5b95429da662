// Pairs lines by how much they overlap, when none is pinned and any two have to share the same
// number of tokens. matching.stet says when this is used, and when terms.stet is.

import ../pairing { Pairing }
import ./nearest { pair_nearest }
import ./order/in_order { pair_equal_in_order }
import ./quotas { Quotas }
import ./tokens { TokenSets }
import ./untangle { untangle }

// Pairs lines that share at least `needed` tokens, taking those that share the most first. So no
// two lines are left apart that share enough, and share more with each other than with their
// partners.
internal fn pair_by_overlap(take sets: TokenSets, needed: Size) -> Pairing {
  proved require sets.is_valid()

  claim (old sets).all_pairs_share(result, needed)

  sets.drop_one_sided_tokens()

  // Twins have the same tokens, so neither could do better, and they're paired without a search.
  twins = pair_equal_in_order(sets.before, sets.after, line => line.size >= needed)
  var pairing = twins
  pair_nearest(edit pairing, sets, Quotas.flat(sets.before.size, sets.after.size, max(needed, 1)))
  if pairing == twins { pairing } else { untangle(pairing, sets.before, sets.after) }
}
