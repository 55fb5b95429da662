// Finds the lines that headings pair, whatever the data is.

import ../pairing { Pairing }
import ./codes { Axis }

// Pairs the first rows if they hold headings, and no others.
pub fn heading_rows(rows: Axis, has_headings: Bool) -> Pairing {
  var pins = Pairing(rows.before.size, rows.after.size)
  if has_headings and pins.can_add(0, 0) { pins.add(0, 0) }
  pins
}
