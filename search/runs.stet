// Finds lines that stayed in order when too many have to move for an exact search. Though each line
// may repeat, a long enough run of them doesn't, so runs show where the two lists correspond.

import ../pairing { Pair, Pairing }
import ./equal { pair_equal }
import ./in_order { are_within }
import ./numbering { number_both, repeats_in }

// Lists that still repeat at this length do so in a pattern, and longer runs would too.
const max_doublings = 6

// Returns pairs of equal items that are in order, and that each begin a run which occurs just once
// in each list.
internal fn starts_of_unique_runs(old_items: [Size], new_items: [Size]) -> List<Pair> {
  claim never panics
  claim are_within(result, old_items.size, new_items.size)
  claim every at in 1..result.size { result[at - 1].precedes(result[at]) }

  // Each item stands for the run that begins with it. Runs grow until most of the old ones differ.
  var runs = number_both(old_items, new_items)
  for doublings in 0..max_doublings {
    if Set.of(runs.before).size * 2 > old_items.size { break }
    runs = number_both(doubled(runs.before, 1 << doublings), doubled(runs.after, 1 << doublings))
  }

  (old_repeats, new_repeats) = (repeats_in(runs.before), repeats_in(runs.after))
  var pairing = Pairing(old_items.size, new_items.size)
  pair_equal(edit pairing, runs.before, runs.after, run => {
    not old_repeats.has(run) and not new_repeats.has(run)
  })

  pairing.pairs_in_order()
}

// Joins each run of this length to the one that follows it, if any does.
fn doubled(runs: [Size], length: Size) -> List<(Size, Size?)> {
  claim result.size == runs.size

  List.filled_by(runs.size, at => (runs[at], copy runs.get(at + length)))
}
