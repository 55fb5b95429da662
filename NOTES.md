# Notes

## Open questions about the spec
- **What if `is_same` refuses a copy, as `==` does a NaN's?** A patch has to apply to its own grid, and
  to refuse any other value, but such an `is_same` can't tell the two apart. So `apply_by` lets one value
  that isn't the same as itself pass for another. That's right for floats, but under `==` a record that
  holds a NaN passes for any other that does. An exact `is_same`, such as one by bits, has no such gap.

## Rules that must always hold
1. The patch turns my old grid into exactly my new one, and never overwrites or removes a value other
   than the one that it was made for.
2. A cell is shown as edited only when its row and its column are both paired, and it really changed.
3. Rows that share less than my chosen fraction of the narrower row's cells are never paired.
4. The combined grid loses nothing and invents nothing: each old and each new row and column is in
   it once, with its own values.
5. A grid compared with itself shows no changes, and grids that differ always show some.
6. If I only reorder the rows, or only the columns, nothing is shown as inserted, removed or edited.
   That holds however loose a key I give `compare_by`.
7. A patch from outside, whatever it holds, can't crash my program or fill its memory.

## Other rules
- A patch is refused as damaged if it copies an old row or column twice, edits a cell of one that it
  inserts, or doesn't hold just the cells of those that it removes. No comparison makes such a patch.
- A heading or an id counts as one cell, like any other. So a row pairs with a stranger that shares more
  cells than its namesake does.
- Rows with no cell in common are never paired, even at a fraction of 0. Grids with no columns have
  their rows paired in order.
- Two columns are paired if they agree in at least half of the paired rows, or if in one of those
  rows they share a value that occurs just once in each grid, such as a heading. If that would leave
  too few columns for any rows to pair, it's enough to agree in one row. If no rows pair even so,
  columns are paired by the values that they hold.
- A removed row and an inserted one never share enough, in the paired columns, to be a pair.
- The rows that share the most cells are paired first. A tie goes to the pair with the rarest shared
  value, and then to the nearest in position. But rows that differ only in values that the other grid
  lacks in those columns count as copies, and copies are paired so that the fewest move.
- Of several alignments that are tried, the one that leaves the most cells with the same key wins,
  and then the one with the most lines in order.
- If a reordering of the rows would explain the whole grid, and so would one of the columns, it's the
  one with fewer moves.
- As few lines as possible are called moved, so removing or inserting any number moves no other. More
  may be called moved when lines repeat and many hundreds really moved, or when lines with equal keys
  both repeat and were edited.
- The combined grid is in the new order, and a removed line follows the last kept line that it used
  to follow.
- A grid with no rows has no columns.
- Refining stops after eight rounds if the pairings haven't settled. The rules above that must always
  hold still do, but a column may then be left apart from its exact copy.
