// The lemmas that relate a pairing to the lines that were laid out from it.

part of lines

// At least as many paired lines pass a test as do pairs of the pairing that they were laid out
// from.
internal proof fn has_every_pair(
  lines: [Line],
  pairing: Pairing,
  pairs: [Pair],
  passes: fn(Size, Size) -> Bool,
) {
  require has_each_line_once(lines, pairing.new_of.size, pairing.old_of.size)
  require every line in lines { line.agrees_with(pairing) }
  require pairs.all_distinct(pair => pair.after), every pair in pairs { pairing.has(pair) }

  claim pairs.count(pair => passes(pair.before, pair.after)) <= lines.count(
    line => line.before() is some(before) and line.after() is some(after) and passes(before, after)
  )

  passing = lines.filter(
    line => line.before() is some(before) and line.after() is some(after) and passes(before, after)
  )
  wanted = pairs.filter(pair => passes(pair.before, pair.after))
  places = passing.map(line => Int(line.after() else -1))
  prove every pair in wanted { places.has(pair.after) } by {
    has_line(lines, pairing.new_of.size, pairing.old_of.size, pair.after)
  }

  pigeonhole(wanted, pair => Int(pair.after), places)
}

// If every line is kept, none has changed its place.
internal proof fn kept_lines_stay(lines: [Line], pairing: Pairing) {
  require has_each_line_once(lines, pairing.new_of.size, pairing.old_of.size)
  require every line in lines { line.agrees_with(pairing) and line is :kept(_, _) }
  require are_kept_in_order(lines)

  claim pairing.is_in_place()

  prove every before, partner in pairing.new_of {
    partner is some(after) and lines.has(:kept(before, after))
  }

  rising_is_no_lower(pairing.new_of)
  rising_is_no_lower(pairing.old_of)
}

proof fn rising_is_no_lower(partners: [Size?]) {
  require every at, partner in partners {
    partner is some(index) and (at == 0 or (partners[at - 1] else index) < index)
  }

  claim every at, partner in partners { (partner else -1) >= at }
}

proof fn has_line(lines: [Line], old_count: Int, new_count: Int, index: Int) {
  require has_each_line_once(lines, old_count, new_count)

  claim if 0 <= index < old_count {
    any line in lines { line.before() == index }
  }

  claim if 0 <= index < new_count {
    any line in lines { line.after() == index }
  }

  count_range(lines, line => line.before() == index)
  count_range(lines, line => line.after() == index)
}
