// Pairs lines that are equal, which takes no search. Each line is given as one item that stands for
// it.

import diff
import ../pairing { Pair, Pairing }
import ./in_order { are_within, longest_in_order }
import ./numbering { number_keys, repeats_in }
import ./runs { starts_of_unique_runs }

// Pairs equal lines that `may_pair` accepts, with as many as it can in order. Pairing them first
// come, first served and then trading partners won't do, since a trade changes only one side.
internal fn pair_equal_in_order<K: Key + Copy + Owned>(
  old_items: [K],
  new_items: [K],
  may_pair: pure fn(K) -> Bool,
) -> Pairing {
  claim result.has_counts(old_items.size, new_items.size)
  claim every before, partner in result.new_of {
    if partner is some(after) {
      old_items[before] == new_items[after] and may_pair(new_items[after])
    }
  }

  var kinds = Map<K, Size>()
  offered = number_keys(old_items, edit kinds)
  unoffered = Size(kinds.size)
  pair_by_kind(offered, new_items.map(item => if may_pair(item) {
    kinds.get(item) else unoffered
  } else {
    unoffered
  }))
}

// Pairs lines of the same kind until one side has no more of it, with as many as it can in order.
internal fn pair_by_kind(old_kinds: [Size], new_kinds: [Size]) -> Pairing {
  claim result.has_counts(old_kinds.size, new_kinds.size)
  claim every before, partner in result.new_of {
    if partner is some(after) { old_kinds[before] == new_kinds[after] }
  }

  claim leaves_none_apart(result, old_kinds, new_kinds, _ => true)

  // The pairs in order promise the prover nothing, so they're only taken as suggestions.
  var pairing = Pairing(old_kinds.size, new_kinds.size)
  for pair in kinds_in_order(old_kinds, new_kinds) {
    if pairing.can_add(pair.before, pair.after)
        and old_kinds[pair.before] == new_kinds[pair.after] {
      pairing.add(pair.before, pair.after)
    }
  }

  pair_equal(edit pairing, old_kinds, new_kinds, _ => true)
  pairing
}

// Returns pairs of lines of the same kind that are in order. They're as many as there can be,
// unless a great many lines moved.
fn kinds_in_order(old_kinds: [Size], new_kinds: [Size]) -> List<Pair> {
  claim never panics except [diff.stop]

  // If no line has a choice of partners, there's nothing to search for.
  if repeats_in(old_kinds).is_empty() and repeats_in(new_kinds).is_empty() { return [] }
  if most_in_order(old_kinds, new_kinds) is some(pairs) { return pairs }

  // A diff loses its way after a large removal, and runs mislead if they match only by chance.
  (by_runs, by_diff) = (same_between_runs(old_kinds, new_kinds), same_by_diff(old_kinds, new_kinds))
  if by_runs.size > by_diff.size { by_runs } else { by_diff }
}

// The runs that stayed whole cut the lists into stretches, which are searched one by one.
fn same_between_runs(old_kinds: [Size], new_kinds: [Size]) -> List<Pair> {
  claim never panics except [diff.stop]

  cuts = starts_of_unique_runs(old_kinds, new_kinds)
  var pairs = List<Pair>()
  for at in 0..=cuts.size {
    start = if at == 0 { Pair { before: 0, after: 0 } } else { cuts[at - 1] }
    end = cuts.get(at) else Pair { before: old_kinds.size, after: new_kinds.size }
    (was, now) = (old_kinds[start.before..end.before], new_kinds[start.after..end.after])
    for pair in most_in_order(was, now) else same_by_diff(was, now) {
      pairs.push(Pair { before: start.before + pair.before, after: start.after + pair.after })
    }
  }

  pairs
}

fn most_in_order(old_kinds: [Size], new_kinds: [Size]) -> List<Pair>? {
  claim never panics
  claim if result is some(pairs) { are_within(pairs, old_kinds.size, new_kinds.size) }

  // A line whose kind the other side lacks would only slow the search.
  (old_lines, new_lines) = (lines_among(old_kinds, new_kinds), lines_among(new_kinds, old_kinds))
  pairs =
    try longest_in_order(old_lines.map(at => old_kinds[at]), new_lines.map(at => new_kinds[at]))
  pairs.map(pair => Pair { before: old_lines[pair.before], after: new_lines[pair.after] })
}

fn same_by_diff(old_kinds: [Size], new_kinds: [Size]) -> List<Pair> {
  claim are_within(result, old_kinds.size, new_kinds.size)

  // The library promises the prover nothing about its indexes.
  diff.items(old_kinds, new_kinds).filter_map(change => {
    :same(before, after) = change else return none
    if before < old_kinds.size and after < new_kinds.size { Pair { before, after } } else { none }
  })
}

// Returns the lines whose kinds are among the others.
fn lines_among(kinds: [Size], others: [Size]) -> List<Size> {
  known = Set.of(others)
  List.filled_by(kinds.size, at => Size(at)).filter(at => known.has(kinds[at]))
}

// Gives each unpaired old line the first unpaired new line that equals it, if `may_pair` accepts
// it.
internal fn pair_equal<K: Key + Copy + Owned>(
  edit pairing: Pairing,
  old_items: [K],
  new_items: [K],
  may_pair: pure fn(K) -> Bool,
) {
  proved require pairing.has_counts(old_items.size, new_items.size)

  claim never panics
  claim pairing.has_counts(old_items.size, new_items.size)
  claim every before, partner in pairing.new_of {
    partner == (old pairing).new_of[before]
      or (partner is some(after)
        and old_items[before] == new_items[after]
        and may_pair(new_items[after]))
  }

  claim pairing.includes(old pairing) and leaves_none_apart(pairing, old_items, new_items, may_pair)

  var waiting = Map<K, List<Size>>()
  for after, item in reverse new_items {
    invariant lists_unpaired(waiting, pairing, new_items, after, may_pair)

    if pairing.old_of[after] is none and may_pair(item) {
      waiting.get_or_insert(item, []).push(after)
    }
  }

  for before, item in old_items {
    invariant pairing.has_counts(old_items.size, new_items.size) and pairing.includes(old pairing)
    invariant lists_unpaired(waiting, pairing, new_items, 0, may_pair)
    invariant every at, partner in pairing.new_of {
      partner == (old pairing).new_of[at]
        or (partner is some(after)
          and old_items[at] == new_items[after]
          and may_pair(new_items[after]))
    }

    invariant leaves_none_apart(pairing, old_items[..before], new_items, may_pair)

    if pairing.new_of[before] is not none { continue }
    edit twins = waiting.get(item) else continue
    if twins.pop() is some(after) { pairing.add(before, after) }
  }
}

// Whether no two equal lines that may pair are both left without a partner.
internal spec fn leaves_none_apart<K: Key>(
  pairing: Pairing,
  old_items: [K],
  new_items: [K],
  may_pair: fn(K) -> Bool,
) -> Bool {
  every before, old_item in old_items {
    every after, new_item in new_items {
      not (pairing.can_add(before, after) and old_item == new_item and may_pair(new_item))
    }
  }
}

// Whether `waiting` lists just the unpaired lines from `start` on that may pair, latest first.
spec fn lists_unpaired<K: Key + Owned>(
  waiting: Map<K, List<Size>>,
  pairing: Pairing,
  items: [K],
  start: Int,
  may_pair: fn(K) -> Bool,
) -> Bool {
  (every item, lines in waiting {
    every at, line in lines {
      start <= line < items.size
        and pairing.old_of.get(line) is some(none)
        and items[line] == item
        and may_pair(items[line])
        and every earlier in 0..at { lines[earlier] > line }
    }
  })
    and every line, item in items {
      if line >= start and pairing.old_of.get(line) is some(none) and may_pair(item) {
        waiting.get(item) is some(lines) and any listed in lines { listed == line }
      }
    }
}
