// Finds the longest common subsequence of two lists of labels, by whichever method is quicker.

import ../../pairing { Pair, Pairing, are_within }
import ../equal { pair_equal }
import ./band { subsequence_by_band }
import ./paths { subsequence_by_paths }

// The longest is found if no more than this many equal lines have to be out of order. Finding it
// for a shuffle would take time that grows with the square of the lines.
const max_moves = 10_000

// Returns a largest set of pairs of lines that have the same label and are in the same order in
// both lists, or none if that would leave too many moves, as a long shuffle does.
internal fn exact_subsequence(old_labels: [Size], new_labels: [Size]) -> List<Pair>? {
  claim never panics
  claim terminates
  claim if result is some(pairs) { are_within(pairs, old_labels.size, new_labels.size) }

  // A line whose label the other side lacks would only slow the search.
  (old_lines, new_lines) =
    (lines_among(old_labels, new_labels), lines_among(new_labels, old_labels))
  (was, now) = (old_lines.map(at => old_labels[at]), new_lines.map(at => new_labels[at]))
  if was.size <= now.size {
    pairs = try pair_short_with_long(was, now)
    return pairs.map(pair => Pair { before: old_lines[pair.before], after: new_lines[pair.after] })
  }

  mirrored = try pair_short_with_long(now, was)
  mirrored.map(pair => Pair { before: old_lines[pair.after], after: new_lines[pair.before] })
}

fn pair_short_with_long(short: [Size], long: [Size]) -> List<Pair>? {
  proved require short.size <= long.size

  claim if result is some(pairs) { are_within(pairs, short.size, long.size) }

  if subsequence_by_paths(short, long) is some(pairs) { return pairs }

  var equal = Pairing(short.size, long.size)
  pair_equal(edit equal, short, long, _ => true)
  subsequence_by_band(short, long, max(equal.pairs().size - max_moves, 0))
}

// Returns the lines whose labels are among the others.
fn lines_among(labels: [Size], others: [Size]) -> List<Size> {
  known = Set.of(others)
  List.filled_by(labels.size, at => Size(at)).filter(at => known.has(labels[at]))
}
