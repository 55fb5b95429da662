// Finds a long common subsequence of two lists of labels, when too many lines moved to find the
// longest.

import diff
import ../../pairing { Pair, Pairing, are_within }
import ../equal { pair_equal }
import ../numbering { number_both, repeats_in }
import ./exact { exact_subsequence }

// Lists that still repeat at this length do so in a pattern, and longer runs would too.
const max_doublings = 6

// Though each line may repeat, a long enough run of them doesn't, so runs show where the two lists
// correspond. Those that stayed whole cut the lists into stretches, and each is searched by itself.
internal fn subsequence_by_runs(old_labels: [Size], new_labels: [Size]) -> List<Pair> {
  claim never panics except [diff.stop]

  cuts = starts_of_unique_runs(old_labels, new_labels)
  var pairs = List<Pair>()
  for at in 0..=cuts.size {
    start = if at == 0 { Pair { before: 0, after: 0 } } else { cuts[at - 1] }
    end = cuts.get(at) else Pair { before: old_labels.size, after: new_labels.size }
    (was, now) = (old_labels[start.before..end.before], new_labels[start.after..end.after])
    for pair in exact_subsequence(was, now) else subsequence_by_diff(was, now) {
      pairs.push(Pair { before: start.before + pair.before, after: start.after + pair.after })
    }
  }

  pairs
}

// Returns pairs of equal items that are in order, and that each begin a run which occurs just once
// in each list.
fn starts_of_unique_runs(old_items: [Size], new_items: [Size]) -> List<Pair> {
  claim never panics
  claim are_within(result, old_items.size, new_items.size)
  claim every at in 1..result.size { result[at - 1].precedes(result[at]) }

  // Each item stands for the run that begins with it. Runs grow until most of the old ones differ.
  var runs = number_both(old_items, new_items)
  for doublings in 0..max_doublings {
    if Set.of(runs.before).size * 2 > old_items.size { break }
    runs = number_both(doubled(runs.before, 1 << doublings), doubled(runs.after, 1 << doublings))
  }

  (old_repeats, new_repeats) = (repeats_in(runs.before), repeats_in(runs.after))
  var pairing = Pairing(old_items.size, new_items.size)
  pair_equal(edit pairing, runs.before, runs.after, run => {
    not old_repeats.has(run) and not new_repeats.has(run)
  })

  pairing.pairs_in_order()
}

// Joins each run of this length to the one that follows it, if any does.
fn doubled(runs: [Size], length: Size) -> List<(Size, Size?)> {
  claim result.size == runs.size

  List.filled_by(runs.size, at => (runs[at], copy runs.get(at + length)))
}

// An ordinary diff is quick, and does well if no large block was removed or inserted.
internal fn subsequence_by_diff(old_labels: [Size], new_labels: [Size]) -> List<Pair> {
  claim are_within(result, old_labels.size, new_labels.size)

  // The library promises the prover nothing about its indexes.
  diff.items(old_labels, new_labels).filter_map(change => {
    :same(before, after) = change else return none
    if before < old_labels.size and after < new_labels.size { Pair { before, after } } else { none }
  })
}
