import random
import ../helpers { Few, most_in_order }

// Long enough to fill several words.
type Length = Int where 0 <= it <= 300

test "it finds as many equal items in order as there are, unless those are too few" (
  old_count: Length,
  new_count: Length,
  variety: Few,
  seed: u64,
) {
  var rng = random.new(seed)
  old_items = List.filled_by(old_count, _ => Size(rng.below(1 << variety)))
  new_items = List.filled_by(new_count, _ => Size(rng.below(1 << variety)))
  most = most_in_order(old_items, new_items)
  expect longest_in_band(old_items, new_items, most + 1) is none

  pairs = longest_in_band(old_items, new_items, each(0, most)) else panic("it gave up")
  expect pairs.size == most
  for at, pair in pairs {
    expect old_items[pair.before] == new_items[pair.after]
    expect at == 0 or (pairs[at - 1].before < pair.before and pairs[at - 1].after < pair.after)
  }
}
