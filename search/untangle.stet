// Lines with the same tokens, such as blank rows, can trade partners without sharing any less. This
// trades them so that fewer lines seem to have moved.

import ../pairing { Pairing }
import ./numbering { is_alone, number_keys }
import ./order/in_order { pair_by_label }

internal fn untangle<K: Key + Copy + Owned>(
  take pairing: Pairing,
  old_lines: [K],
  new_lines: [K],
) -> Pairing {
  proved require pairing.has_counts(old_lines.size, new_lines.size)

  claim result.has_counts(old_lines.size, new_lines.size)
  claim every before, partner in result.new_of {
    if partner is some(after) {
      any pair_before, pair_partner in (old pairing).new_of {
        pair_partner is some(pair_after)
          and old_lines[pair_before] == old_lines[before]
          and new_lines[pair_after] == new_lines[after]
      }
    }
  }

  claim every before, partner in (old pairing).new_of {
    if partner is some(after) and is_alone(old_lines, before) and is_alone(new_lines, after) {
      result.new_of[before] == after
    }
  }

  trade_old_lines(trade_old_lines(pairing, old_lines).mirrored(), new_lines).mirrored()
}

// Each paired new line wants any old line with its partner's label.
fn trade_old_lines<K: Key + Copy + Owned>(take pairing: Pairing, old_lines: [K]) -> Pairing {
  proved require pairing.new_of.size == old_lines.size

  claim result.has_counts(old_lines.size, (old pairing).old_of.size)
  claim every after, partner in result.old_of {
    if partner is some(before) {
      (old pairing).old_of[after] is some(earlier) and old_lines[earlier] == old_lines[before]
    }
  }

  claim every before, partner in (old pairing).new_of {
    if partner is some(after) and is_alone(old_lines, before) { result.old_of[after] == before }
  }

  in_order = pairing.pairs_in_order().size
  if in_order == pairing.pairs().size { return pairing }

  var labels = Map<K, Size>()
  offered = number_keys(old_lines, edit labels)
  if labels.size == old_lines.size { return pairing }

  // A new line that has no partner wants a label that isn't offered.
  wanted =
    pairing.old_of.map(partner => if partner is some(at) { offered[at] } else { Size(labels.size) })
  traded = pair_by_label(offered, wanted)

  // A long diff isn't always the shortest.
  if traded.pairs_in_order().size > in_order { traded } else { pairing }
}
