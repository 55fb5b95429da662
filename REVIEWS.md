# Reviews

## 2027-01-07, of 1fe3a05
I called the library from a program that isn't committed, with and without headings, blanks and a loose key.
- 200,000 small drawn pairs against NOTES.md's rules for pairing, and about 180,000 that were built from a known
  change. Every patch and every reverse was exact, and reversing twice gave the same patch.
- 100,000 tampered patches against a model of `apply`. Each result, error and named cell agreed. A reverse refused
  its grid only in the cases of NOTES.md's open question.
- JSON with NaN, the infinities, -0.0, optional cells, bytes and a patch of 30 MB, and `format` with odd text.
- 600 drawn revisions of 8,000 rows for time, and the slowest again at 100,000.

I found no lost data and no panic. The three bugs are all of time, and in each the answer is right in the end.

### Bugs
In each of these, every row is unchanged or differs in one cell. README.md gives such sheets about 8 seconds for each
million cells, and warns of quadratic time only "when most rows have no close match". A rating is a random digit from
1 to 5, cells are Text, and there are no options unless I name one. The times are from `stet build`, with up to three
runs at once on four cores.

**1. Dropping one column and adding row numbers takes five minutes.**
- Input: headings `a b c d e` over 100,000 rows of five ratings. The new sheet is `a b no c d`: column e is gone, and
  `no` holds 1 to 100,000. Nothing else changes.
- Right: one column removed and one inserted, in about 4 seconds, since that's half a million cells. If e stays, it
  takes 0.4.
- Seen: 321 seconds. It's 12 at 25,000 rows, and 56 at 50,000. With `has_headings: true`, and `no` as the first column,
  it's 188.

**2. Refreshing one column of a named sheet takes over a minute.**
- Input: headings over 100,000 rows of a unique name and ten ratings. In the new sheet, the last column's ratings are
  drawn again. Each row keeps its name, its place, and at least ten of its eleven cells.
- Right: every line kept, and about 80,000 edits, in about 9 seconds. If the new values are `1x` to `5x`, it takes 1.3.
- Seen: 82 seconds, with or without `has_headings`. It's 3.5 at 25,000 rows, and 16 at 50,000.
- A rolling report is as slow. With a name and twelve months of ratings under `has_headings`, dropping the first month
  and adding a new one takes 94 seconds.

**3. Adding a column to a double-spaced sheet takes four minutes, at some heights.**
- Input: no headings, and 100,001 rows that are empty and filled by turns, with an empty one first. A filled row has a
  unique name and eleven ratings. The new sheet has one more column in front, with a rating in each filled row.
- Right: one column inserted, in seconds. With 99,999 such rows, it takes 1.4.
- Seen: 259 seconds. Likewise, 20,001 rows take 8 seconds, and 19,999 take 0.2.

### For the owner to decide
README.md or NOTES.md allows each of these, but each could hurt a user.
1. **An undo on a sheet that has since been sorted can spoil it, with no error.** Take the patch from
   `name qty price / figs 5 12 / yams 3 25` to `name qty / figs 5 / yams 3`. On `name qty / yams 3 / figs 5`, its reverse
   gives each the other's price. And if a patch changed `Ann Leeds no` to `Ann Leeds yes`, and Ann has since traded
   places with `Bob York yes`, the reverse sets Bob to `no`. You accepted that there's no checksum before there was an
   undo, which is meant for a sheet that has changed since. Should a patch check which rows it writes to?
2. **Renumbering the rows of a narrow sheet turns one person into another.** With `has_headings`, compare
   `no name paid / 1 Ann yes / 2 Bob yes / 3 Cy yes / 4 Di no / 5 Ed no` with
   `no name paid / 1 Bob yes / 2 Cy yes / 3 Di no / 4 Ed no`. Only Ann left. It shows Ann edited to Bob, Bob to Cy and
   Di to Ed, with Cy and Ed removed and Di inserted. Without the option it's right here, but with 1,000 rows about 250
   are removed and inserted either way. That follows from giving a tie to the nearest row, though the true pairing
   shares more cells in all. Should that count first?
3. **Replacing a column in a sheet with no names shows thousands of changes, even with headings.** In 10,000 rows of
   five ratings, replace column e by a new column f of ratings. With or without the options, e is paired with f, and
   about 7,600 rows are moved and 2,800 cells edited. README.md warns of this for narrow sheets.
4. **With blanks, adding a filled column parts the blank rows.** With both options, `a / c / _` against
   `a b / c c / _ b` shows the last row as removed and inserted. That's your rule for rows with no filled cell in
   common, but README.md also says that added columns and filled-in cells don't count against a row.

### What's called proved
I checked each sentence against its claims. "An undo loses no later change" and "A patch loses no value that it wasn't
made for" promised more than the claims do, as the first question shows, so README.md now gives that limit. The rest
hold.
