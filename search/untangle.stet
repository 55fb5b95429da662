// Lines with the same tokens, such as blank rows, can trade partners without sharing any less. This
// trades them so that fewer lines seem to have moved.

import ../pairing { Pairing }
import ./equal { pair_by_kind }
import ./overlap { TokenSets }

internal fn untangle(take pairing: Pairing, sets: TokenSets) -> Pairing {
  trade_old_lines(trade_old_lines(pairing, sets.before).mirrored(), sets.after).mirrored()
}

// Each paired new line wants any old line of its partner's kind.
fn trade_old_lines(take pairing: Pairing, old_lines: [List<Size>]) -> Pairing {
  in_order = pairing.pairs_in_order().size
  if in_order == pairing.pairs().size { return pairing }

  var kinds = Map<List<Size>, Size>()
  offered = old_lines.map(line => Size(kinds.get_or_insert(line, kinds.size)))
  if kinds.size == old_lines.size { return pairing }

  // A new line that has no partner wants a kind that isn't offered.
  wanted =
    pairing.old_of.map(partner => if partner is some(at) { offered[at] } else { Size(kinds.size) })
  traded = pair_by_kind(offered, wanted)

  // A long diff isn't always the shortest.
  if traded.pairs_in_order().size > in_order { traded } else { pairing }
}
