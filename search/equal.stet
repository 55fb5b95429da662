// Pairs equal lines first come, first served, which takes no search. Each line is given as one item
// that stands for it. To have the fewest lines move, see order/in_order.stet.

import ../pairing { Pairing }

// Gives each unpaired old line the first unpaired new line that equals it, if `may_pair` accepts
// it.
internal fn pair_equal<K: Key + Copy + Owned>(
  edit pairing: Pairing,
  old_items: [K],
  new_items: [K],
  may_pair: pure fn(K) -> Bool,
) {
  proved require pairing.has_counts(old_items.size, new_items.size)

  claim never panics
  claim pairing.has_counts(old_items.size, new_items.size)
  claim every before, partner in pairing.new_of {
    partner == (old pairing).new_of[before]
      or (partner is some(after)
        and old_items[before] == new_items[after]
        and may_pair(new_items[after]))
  }

  claim pairing.includes(old pairing) and leaves_none_apart(pairing, old_items, new_items, may_pair)

  var waiting = Map<K, List<Size>>()
  for after, item in reverse new_items {
    invariant lists_unpaired(waiting, pairing, new_items, after, may_pair)

    if pairing.old_of[after] is none and may_pair(item) {
      waiting.get_or_insert(item, []).push(after)
    }
  }

  for before, item in old_items {
    invariant pairing.has_counts(old_items.size, new_items.size) and pairing.includes(old pairing)
    invariant lists_unpaired(waiting, pairing, new_items, 0, may_pair)
    invariant every at, partner in pairing.new_of {
      partner == (old pairing).new_of[at]
        or (partner is some(after)
          and old_items[at] == new_items[after]
          and may_pair(new_items[after]))
    }

    invariant leaves_none_apart(pairing, old_items[..before], new_items, may_pair)

    if pairing.new_of[before] is not none { continue }
    edit twins = waiting.get(item) else continue
    if twins.pop() is some(after) { pairing.add(before, after) }
  }
}

// Whether no two equal lines that may pair are both left without a partner.
internal spec fn leaves_none_apart<K: Key>(
  pairing: Pairing,
  old_items: [K],
  new_items: [K],
  may_pair: fn(K) -> Bool,
) -> Bool {
  every before, old_item in old_items {
    every after, new_item in new_items {
      not (pairing.can_add(before, after) and old_item == new_item and may_pair(new_item))
    }
  }
}

// Whether `waiting` lists just the unpaired lines from `start` on that may pair, latest first.
spec fn lists_unpaired<K: Key + Owned>(
  waiting: Map<K, List<Size>>,
  pairing: Pairing,
  items: [K],
  start: Int,
  may_pair: fn(K) -> Bool,
) -> Bool {
  (every item, lines in waiting {
    every at, line in lines {
      start <= line < items.size
        and pairing.old_of.get(line) is some(none)
        and items[line] == item
        and may_pair(items[line])
        and every earlier in 0..at { lines[earlier] > line }
    }
  })
    and every line, item in items {
      if line >= start and pairing.old_of.get(line) is some(none) and may_pair(item) {
        waiting.get(item) is some(lines) and any listed in lines { listed == line }
      }
    }
}
