// Lines with the same tokens, such as blank rows, can trade partners without sharing any less. This
// trades them so that fewer lines seem to have moved.

import diff
import ../pairing { Pairing }
import ./overlap { TokenSets }

internal fn untangle(take pairing: Pairing, sets: TokenSets) -> Pairing {
  trade_old_lines(trade_old_lines(pairing, sets.before).mirrored(), sets.after).mirrored()
}

// Each paired new line wants any old line of its partner's kind. An ordinary diff of the kinds that
// are offered against those that are wanted finds the ones that can be had in order.
fn trade_old_lines(take pairing: Pairing, old_lines: [List<Size>]) -> Pairing {
  in_order = pairing.pairs_in_order().size
  if in_order == pairing.pairs().size { return pairing }

  var kinds = Map<List<Size>, Size>()
  offered: List<Size?> = old_lines.map(line => some(Size(kinds.get_or_insert(line, kinds.size))))
  if kinds.size == old_lines.size { return pairing }
  wanted: List<Size?> = pairing.old_of.map(partner => offered[try partner])

  var traded = Pairing(offered.size, wanted.size)
  for change in diff.items(offered, wanted) {
    if change is :same(before, after) { traded.add(before, after) }
  }

  var spare = Map<Size?, List<Size>>()
  for before, kind in reverse offered {
    if traded.new_of[before] is none { spare.get_or_insert(kind, []).push(before) }
  }

  for after, kind in wanted {
    if kind is none or traded.old_of[after] is not none { continue }
    traded.add(
      spare[kind].pop() else panic("a kind is wanted no more often than it's offered"),
      after,
    )
  }

  // A long diff isn't always the shortest.
  if traded.pairs_in_order().size > in_order { traded } else { pairing }
}
