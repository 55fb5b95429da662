import random
import ../../helpers { Few, expect_longest_subsequence, textbook_subsequence_size }

// Long enough to fill several words.
type Length = Int where 0 <= it <= 300

test "it finds as many equal items in order as there are, unless those are too few" (
  old_count: Length,
  new_count: Length,
  variety: Few,
  seed: u64,
) {
  var rng = random.new(seed)
  old_items = List.filled_by(old_count, _ => Size(rng.below(1 << variety)))
  new_items = List.filled_by(new_count, _ => Size(rng.below(1 << variety)))
  most = textbook_subsequence_size(old_items, new_items)
  expect subsequence_by_band(old_items, new_items, most + 1) is none

  pairs = subsequence_by_band(old_items, new_items, each(0, most)) else panic("it gave up")
  expect_longest_subsequence(pairs, old_items, new_items)
}
