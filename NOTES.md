# Notes
There are no open questions about the spec.

## Rules that must always hold
1. The patch turns my old grid into exactly my new one, and never overwrites or removes a value other
   than the one that it was made for.
2. A cell is shown as edited only when its row and its column are both paired, and it really changed.
3. Rows that share less than my chosen fraction of the narrower row's cells are never paired. Nor are rows
   that share no cell, even at a fraction of 0, unless neither has any to share. With blanks, only filled
   cells are shared, and the fraction is of those of the row that has fewer, counted over the whole row.
   With headings, the two heading rows are the one exception.
4. The combined grid loses nothing and invents nothing: each old and each new row and column is in
   it once, with its own values.
5. A grid compared with itself shows no changes, and grids that differ always show some.
6. If I only reorder the rows, or only the columns, nothing is shown as inserted, removed or edited.
   That holds however loose a key I give `compare_by`. With headings, it's for the data rows.
7. A patch from outside, whatever it holds, can't crash my program or fill its memory, whether I apply it
   or reverse it.
8. With headings, the heading rows pair with each other and nothing else, and so do the two columns of
   a heading that's filled and occurs once in each.
9. The reverse of a comparison's patch turns my new grid into exactly my old one, whatever options I
   compared with. It needs only the patch, however long ago I saved that, and reversing twice gives a patch
   that does what the first one did.

## Other rules
### Which lines pair
- The rows that share the most cells are paired first, and no removed row shares enough with an inserted
  one to be a pair. An id counts as one cell, so a row pairs with a stranger that shares more cells than its
  namesake does.
- A tie between rows goes to a pair that's exactly the same in the paired columns, blanks included, then to
  the pair with the rarest shared value, and then to the nearest in position. But rows that differ only in
  blanks and in values that the other grid lacks in those columns count as copies, and copies are paired so
  that the fewest move. Columns are ranked and their ties are broken in the same way.
- Two columns are paired if they agree in at least half of the paired rows, or if in one of those rows they
  share a value that occurs just once in each grid, such as a heading. A blank isn't an occurrence of a value
  or a heading, even if it has the same key. If that would leave too few columns for any rows to pair, it's
  enough to agree in one row.
- If no data rows with filled cells pair even so, columns are paired by the values that they hold, headings
  included. The rest go by the wholly blank data rows that pair, and if there are none, wholly blank columns
  pair with each other. With both options and no data rows paired, a column with a blank heading stays apart
  from one with a filled heading.
- A grid with no rows has no columns, and grids with no columns have their rows paired in order.

### Which alignment wins
- Of several alignments that are tried, the one that leaves the most filled cells with the same key wins,
  and then the one with the most lines in order. So if a reordering of the rows would explain the whole grid,
  and so would one of the columns, it's the one with fewer moves.
- In a sheet of over 100 rows, an alignment that leaves many rows with no close match, or only a stranger,
  isn't tried if another pairs half of the columns, tells most rows apart by them, and has nine rows in ten
  differ in at most one cell.
- Refining stops after eight rounds if the pairings haven't settled. A column may then be left apart from
  its exact copy or its best partner.

### Height and time
- Whether my unchanged rows and columns are found doesn't depend on my sheet's height, or on its rows
  coming in groups of one size, except that a taller sheet has more strangers to share cells by chance.
- When nearly every row is unchanged in the columns that stay, or differs in one cell, the time grows with
  the cells and not with the square of the rows. README.md has the times, and the exceptions.
- A replaced column may pair with its replacement by chance, and that outranks the two rules above.

### Moves and order
- As few lines as possible are called moved, so removing and inserting any number moves no other. An
  inserted copy of a removed line counts as that line, moved. More may be called moved when lines repeat
  and over 10,000 moved, or when lines with equal keys both repeat and were edited. With blanks, so may
  they when repeated lines were edited or differ in how many cells are filled outside the paired lines.
- The combined grid is in the new order, and a removed line follows the last kept line that it used
  to follow.

### Damaged patches
- A patch is damaged if it copies an old row or column twice, edits a cell of one that it inserts, or doesn't
  hold just the cells of those that it removes. Reversing also fails as damaged if the patch would make more
  than 2^56 rows or columns, which no grid can have.
