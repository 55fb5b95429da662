import random
import ../../helpers { Few, expect_longest_subsequence }

// Lists this short never use up the steps.
type Items = List<Few> where it.size <= 30

test "it finds as many equal items in order as there are" (first: Items, second: Items) {
  (old_items, new_items) = (first.map(item => Size(item)), second.map(item => Size(item)))
  pairs = exact_subsequence(old_items, new_items) else panic("it gave up")
  expect_longest_subsequence(pairs, old_items, new_items)

  // The search by paths doesn't need the items that only one list has to be taken out.
  (short, long) = if old_items.size <= new_items.size {
    (old_items, new_items)
  } else {
    (new_items, old_items)
  }

  by_paths = subsequence_by_paths(short, long) else panic("it gave up")
  expect_longest_subsequence(by_paths, short, long)
}

test "it gives up on a long shuffle, but not on a large removal with a few moves" {
  var rng = random.new(1)
  items = List.filled_by(30_000, _ => Size(rng.below(8)))
  expect exact_subsequence(items, items.reversed()) is none

  fewer = items[20..1000] + items[28_000..] + items[..20]
  expect exact_subsequence(items, fewer) is some(pairs) and pairs.size >= fewer.size - 20
}
