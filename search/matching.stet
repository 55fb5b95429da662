// Pairs the lines of an axis by what they share.

import ../pairing { Pair, Pairing }
import ./axis { Axis }
import ./overlap { pair_by_overlap }
import ./terms { Terms, pair_on_terms }
import ./tokens { cell_tokens }

// Pairs the lines by the cells that they share at the crossings.
internal fn pair_lines(axis: Axis, crossings: [Pair], terms: Terms) -> Pairing {
  proved require axis.is_valid() and axis.is_crossed_by(crossings) and terms.are_for(axis)

  claim meets_terms(axis, result, crossings, terms)

  sets = cell_tokens(axis, crossings, _ => true)
  if plain_need(axis, terms) is some(needed) { return pair_by_overlap(sets, needed) }
  if not axis.has_blanks() { return pair_on_terms(sets, terms) }

  // Blanks make no tokens, so it takes the codes to tell which twins are exact copies.
  pair_on_terms(sets, terms, [axis.labels(crossings)])
}

// Returns what any two lines have to share, if there's no more to pairing them than that.
internal fn plain_need(axis: Axis, terms: Terms) -> Size? {
  if terms.pins.is_empty() and not axis.has_blanks() { terms.quotas.flat_need() } else { none }
}

// Whether the pairing is for these lines and has the pins, and each other pair shares enough cells.
pub spec fn meets_terms(axis: Axis, pairing: Pairing, crossings: [Pair], terms: Terms) -> Bool {
  axis.is_paired_by(pairing)
    and pairing.includes(terms.pins)
    and every before, partner in pairing.new_of {
      if partner is some(after) {
        terms.pins.new_of.get(before) == some(partner)
          or axis.shared_by(before, after, crossings) >= terms.quotas.needed(before, after)
      }
    }
}
