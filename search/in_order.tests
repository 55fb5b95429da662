import random
import ../helpers { Few, most_in_order }

// Lists this short never use up the steps.
type Items = List<Few> where it.size <= 30

test "it finds as many equal items in order as there are" (first: Items, second: Items) {
  (old_items, new_items) = (first.map(item => Size(item)), second.map(item => Size(item)))
  pairs = longest_in_order(old_items, new_items) else panic("it gave up")
  expect pairs.size == most_in_order(old_items, new_items)
  for at, pair in pairs {
    expect old_items[pair.before] == new_items[pair.after]
    expect at == 0 or (pairs[at - 1].before < pair.before and pairs[at - 1].after < pair.after)
  }
}

test "it gives up on a long shuffle, but not on a large removal with a few moves" {
  var rng = random.new(1)
  items = List.filled_by(30_000, _ => Size(rng.below(8)))
  expect longest_in_order(items, items.reversed()) is none

  fewer = items[20..1000] + items[28_000..] + items[..20]
  expect longest_in_order(items, fewer) is some(pairs) and pairs.size >= fewer.size - 20
}
