// Pairs lines by what they share, and is the one place that chooses between the two ways to do so.
//
// terms.stet can handle any terms. But to allow for pins, labels and a quota for each line, it has
// to number the lines several times over and pair the twins from both sides. Most comparisons need
// none of that, and overlap.stet does without it. Using terms.stet for them too takes about a tenth
// longer, and changes some answers where many thousands of repeated lines moved. So both stay.

import ../pairing { Pair, Pairing }
import ./axis { Axis }
import ./numbering { Labels }
import ./overlap { pair_by_overlap }
import ./quotas { Quotas }
import ./terms { Terms, pair_on_terms }
import ./tokens { TokenSets, cell_tokens }

// Pairs the lines by the cells that they share at the crossings.
internal fn pair_lines(axis: Axis, crossings: [Pair], terms: Terms) -> Pairing {
  proved require axis.is_valid() and axis.is_crossed_by(crossings) and terms.are_for(axis)

  claim meets_terms(axis, result, crossings, terms)

  sets = cell_tokens(axis, crossings, _ => true)
  if not axis.has_blanks() { return pair_tokens(sets, terms) }

  // Blanks make no tokens, so it takes the codes to tell which twins are exact copies.
  pair_tokens(sets, terms, [axis.labels(crossings)])
}

// Pairs any lines that have a token in common.
internal fn pair_any_shared(take sets: TokenSets) -> Pairing {
  proved require sets.is_valid()

  claim (old sets).all_pairs_share(result, 1)

  pair_around(Pairing(sets.before.size, sets.after.size), sets)
}

// Keeps the pins, and pairs any other lines that have a token in common.
internal fn pair_around(pins: Pairing, take sets: TokenSets) -> Pairing {
  proved require sets.is_valid() and pins.has_counts(sets.before.size, sets.after.size)

  claim result.includes(pins)
  claim if pins.is_empty() { (old sets).all_pairs_share(result, 1) }

  pair_tokens(sets, Terms { pins, quotas: Quotas.flat(sets.before.size, sets.after.size, 1) })
}

// Pairs the lines that share the most tokens first. A tie goes to lines that have the same label in
// one of the `labels`, which go from the strictest to the loosest.
internal fn pair_tokens(take sets: TokenSets, terms: Terms, labels: [Labels] = []) -> Pairing {
  proved require sets.is_valid() and terms.has_counts(sets.before.size, sets.after.size)
  proved require every level in labels { level.has_counts(sets.before.size, sets.after.size) }

  claim (old sets).meets_quotas(terms.pins, result, terms.quotas)

  if labels.is_empty() and terms.flat_need() is some(needed) {
    return pair_by_overlap(sets, needed)
  }

  pair_on_terms(sets, terms, labels)
}

// Whether the pairing is for these lines and has the pins, and each other pair shares enough cells.
pub spec fn meets_terms(axis: Axis, pairing: Pairing, crossings: [Pair], terms: Terms) -> Bool {
  axis.is_paired_by(pairing)
    and pairing.includes(terms.pins)
    and every before, partner in pairing.new_of {
      if partner is some(after) {
        terms.pins.new_of.get(before) == some(partner)
          or axis.shared_by(before, after, crossings) >= terms.quotas.needed(before, after)
      }
    }
}
