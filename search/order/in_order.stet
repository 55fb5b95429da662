// Pairs equal lines so that as few as possible seem to have moved. Those that stay in order are a
// common subsequence of the two lists, and the rest of this folder is ways to find a long one:
// - exact.stet finds the longest, unless a great many lines moved. It uses paths.stet if few lines
//   are passed over, and band.stet if many are.
// - estimates.stet finds a long one when that gives up.

import diff
import ../../pairing { Pair, Pairing }
import ../equal { leaves_none_apart, pair_equal }
import ../numbering { number_keys, repeats_in }
import ./estimates { subsequence_by_diff, subsequence_by_runs }
import ./exact { exact_subsequence }

// Pairs equal lines that `may_pair` accepts, with as many as it can in order. Pairing them first
// come, first served and then trading partners won't do, since a trade changes only one side.
pub fn pair_equal_in_order<K: Key + Copy + Owned>(
  old_items: [K],
  new_items: [K],
  may_pair: pure fn(K) -> Bool,
) -> Pairing {
  claim result.has_counts(old_items.size, new_items.size)
  claim every before, partner in result.new_of {
    if partner is some(after) {
      old_items[before] == new_items[after] and may_pair(new_items[after])
    }
  }

  var labels = Map<K, Size>()
  offered = number_keys(old_items, edit labels)
  unoffered = Size(labels.size)
  pair_by_label(offered, new_items.map(item => if may_pair(item) {
    labels.get(item) else unoffered
  } else {
    unoffered
  }))
}

// Pairs lines with the same label until one side has no more, with as many as it can in order.
pub fn pair_by_label(old_labels: [Size], new_labels: [Size]) -> Pairing {
  claim result.has_counts(old_labels.size, new_labels.size)
  claim every before, partner in result.new_of {
    if partner is some(after) { old_labels[before] == new_labels[after] }
  }

  claim leaves_none_apart(result, old_labels, new_labels, _ => true)

  // The pairs in order promise the prover nothing, so they're only taken as suggestions.
  var pairing = Pairing(old_labels.size, new_labels.size)
  for pair in best_subsequence(old_labels, new_labels) {
    if pairing.can_add(pair.before, pair.after)
        and old_labels[pair.before] == new_labels[pair.after] {
      pairing.add(pair.before, pair.after)
    }
  }

  pair_equal(edit pairing, old_labels, new_labels, _ => true)
  pairing
}

// Returns pairs of lines that have the same label and are in order. They're as many as there can
// be, unless a great many lines moved.
fn best_subsequence(old_labels: [Size], new_labels: [Size]) -> List<Pair> {
  claim never panics except [diff.stop]

  // If no line has a choice of partners, there's nothing to search for.
  if repeats_in(old_labels).is_empty() and repeats_in(new_labels).is_empty() { return [] }
  if exact_subsequence(old_labels, new_labels) is some(pairs) { return pairs }

  // A diff loses its way after a large removal, and runs mislead if they match only by chance.
  by_runs = subsequence_by_runs(old_labels, new_labels)
  by_diff = subsequence_by_diff(old_labels, new_labels)
  if by_runs.size > by_diff.size { by_runs } else { by_diff }
}
