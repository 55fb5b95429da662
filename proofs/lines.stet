// The lemmas that carry a count of pairs over to the lines that were laid out from them.

part of lines

// At least as many paired lines pass a test as do pairs of the pairing that they were laid out
// from.
internal proof fn has_every_pair(
  lines: [Line],
  pairing: Pairing,
  pairs: [Pair],
  passes: fn(Size, Size) -> Bool,
) {
  require has_each_line_once(lines, pairing.new_of.size, pairing.old_of.size)
  require every line in lines { line.agrees_with(pairing) }
  require pairs.all_distinct(pair => pair.after), every pair in pairs { pairing.has(pair) }

  claim pairs.count(pair => passes(pair.before, pair.after)) <= lines.count(
    line => line.before() is some(before) and line.after() is some(after) and passes(before, after)
  )

  passing = lines.filter(
    line => line.before() is some(before) and line.after() is some(after) and passes(before, after)
  )
  wanted = pairs.filter(pair => passes(pair.before, pair.after))
  places = passing.map(line => Int(line.after() else -1))
  prove every pair in wanted { places.has(pair.after) } by {
    has_new_line(lines, pairing.new_of.size, pairing.old_of.size, pair.after)
  }

  pigeonhole(wanted, pair => Int(pair.after), places)
}

proof fn has_new_line(lines: [Line], old_count: Int, new_count: Int, after: Int) {
  require has_each_line_once(lines, old_count, new_count), 0 <= after < new_count

  claim any line in lines { line.after() == after }

  count_range(lines, line => line.after() == after)
}
