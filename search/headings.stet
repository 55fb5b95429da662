// Finds the lines that headings pair, whatever the data is.

import ../pairing { Pairing }
import ./axis { Axis, length_of }
import ./equal { pair_equal }
import ./numbering { is_alone, repeats_in }

// Pairs the first rows if they hold headings, and no others.
pub fn heading_rows(rows: Axis, has_headings: Bool) -> Pairing {
  claim rows.is_paired_by(result) and every before, partner in result.new_of {
    partner == if has_headings and before == 0 and rows.after.size > 0 { some(0) } else { none }
  }

  var pins = Pairing(rows.before.size, rows.after.size)
  if has_headings and pins.can_add(0, 0) { pins.add(0, 0) }
  pins
}

// Pairs the two columns of each filled heading that occurs just once in each heading row.
pub fn named_columns(rows: Axis, has_headings: Bool) -> Pairing {
  claim result.has_counts(length_of(rows.before), length_of(rows.after))
  claim if has_headings and rows.before.first() is some(was) and rows.after.first() is some(now) {
    every before, code in was {
      every after, other in now {
        if code == other
            and code < rows.first_blank
            and is_alone(was, before)
            and is_alone(now, after) {
          result.new_of[before] == after
        }
      }
    }
  }

  old_headings = rows.before.first() else return Pairing(0, rows.after.first()?.size else 0)
  new_headings = rows.after.first() else return Pairing(old_headings.size, 0)
  var pins = Pairing(old_headings.size, new_headings.size)
  if not has_headings { return pins }

  (old_repeats, new_repeats) = (repeats_in(old_headings), repeats_in(new_headings))
  pair_equal(edit pins, old_headings, new_headings, code => {
    code < rows.first_blank and not old_repeats.has(code) and not new_repeats.has(code)
  })

  pins
}
