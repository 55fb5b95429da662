// Finds the lines that headings pair, whatever the data is.

import ../pairing { Pairing }
import ./codes { Axis }
import ./equal { pair_equal }
import ./overlap { count_tokens }

// Pairs the first rows if they hold headings, and no others.
pub fn heading_rows(rows: Axis, has_headings: Bool) -> Pairing {
  var pins = Pairing(rows.before.size, rows.after.size)
  if has_headings and pins.can_add(0, 0) { pins.add(0, 0) }
  pins
}

// Pairs the two columns of each filled heading that occurs just once in each heading row.
pub fn named_columns(rows: Axis, has_headings: Bool) -> Pairing {
  proved require rows.is_valid()

  old_headings = rows.before.first() else return Pairing(0, rows.after.first()?.size else 0)
  new_headings = rows.after.first() else return Pairing(old_headings.size, 0)
  var pins = Pairing(old_headings.size, new_headings.size)
  if not has_headings { return pins }

  in_before = count_tokens([old_headings], rows.code_count)
  in_after = count_tokens([new_headings], rows.code_count)
  pair_equal(
    edit pins,
    old_headings,
    new_headings,
    code => code < rows.first_blank and in_before[code] == 1 and in_after[code] == 1,
  )
  pins
}
