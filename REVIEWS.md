# Reviews

## 2027-01-07, of 1fe3a05
I called the library from a program that isn't committed, with and without headings, blanks and a loose key.
- 200,000 small drawn pairs against NOTES.md's rules for pairing, and about 180,000 that were built from a known
  change. Every patch and every reverse was exact, and reversing twice gave the same patch.
- 100,000 tampered patches against a model of `apply`. Each result, error and named cell agreed. A reverse refused
  its grid only in the cases of NOTES.md's open question.
- JSON with NaN, the infinities, -0.0, optional cells, bytes and a patch of 30 MB, and `format` with odd text.
- 600 drawn revisions of 8,000 rows for time, and the slowest again at 100,000.

I found no lost data and no panic. The three bugs are all of time, and in each the answer is right in the end.

### Bugs
In each of these, every row is unchanged or differs in one cell. README.md gives such sheets about 8 seconds for each
million cells, and warns of quadratic time only "when most rows have no close match". A rating is a random digit from
1 to 5, cells are Text, and there are no options unless I name one. The times are from `stet build`, with up to three
runs at once on four cores.

**1. Dropping one column and adding row numbers takes five minutes.**
- Input: headings `a b c d e` over 100,000 rows of five ratings. The new sheet is `a b no c d`: column e is gone, and
  `no` holds 1 to 100,000. Nothing else changes.
- Right: one column removed and one inserted, in about 4 seconds, since that's half a million cells. If e stays, it
  takes 0.4.
- Seen: 321 seconds. It's 12 at 25,000 rows, and 56 at 50,000. With `has_headings: true`, and `no` as the first column,
  it's 188.

**2. Refreshing one column of a named sheet takes over a minute.**
- Input: headings over 100,000 rows of a unique name and ten ratings. In the new sheet, the last column's ratings are
  drawn again. Each row keeps its name, its place, and at least ten of its eleven cells.
- Right: every line kept, and about 80,000 edits, in about 9 seconds. If the new values are `1x` to `5x`, it takes 1.3.
- Seen: 82 seconds, with or without `has_headings`. It's 3.5 at 25,000 rows, and 16 at 50,000.
- A rolling report is as slow. With a name and twelve months of ratings under `has_headings`, dropping the first month
  and adding a new one takes 94 seconds.

**3. Adding a column to a double-spaced sheet takes four minutes, at some heights.**
- Input: no headings, and 100,001 rows that are empty and filled by turns, with an empty one first. A filled row has a
  unique name and eleven ratings. The new sheet has one more column in front, with a rating in each filled row.
- Right: one column inserted, in seconds. With 99,999 such rows, it takes 1.4.
- Seen: 259 seconds. Likewise, 20,001 rows take 8 seconds, and 19,999 take 0.2.

### For the owner to decide
README.md or NOTES.md allows each of these, but each could hurt a user.
1. **An undo on a sheet that has since been sorted can spoil it, with no error.** Take the patch from
   `name qty price / figs 5 12 / yams 3 25` to `name qty / figs 5 / yams 3`. On `name qty / yams 3 / figs 5`, its reverse
   gives each the other's price. And if a patch changed `Ann Leeds no` to `Ann Leeds yes`, and Ann has since traded
   places with `Bob York yes`, the reverse sets Bob to `no`. You accepted that there's no checksum before there was an
   undo, which is meant for a sheet that has changed since. Should a patch check which rows it writes to?
2. **Renumbering the rows of a narrow sheet turns one person into another.** With `has_headings`, compare
   `no name paid / 1 Ann yes / 2 Bob yes / 3 Cy yes / 4 Di no / 5 Ed no` with
   `no name paid / 1 Bob yes / 2 Cy yes / 3 Di no / 4 Ed no`. Only Ann left. It shows Ann edited to Bob, Bob to Cy and
   Di to Ed, with Cy and Ed removed and Di inserted. Without the option it's right here, but with 1,000 rows about 250
   are removed and inserted either way. That follows from giving a tie to the nearest row, though the true pairing
   shares more cells in all. Should that count first?
3. **Replacing a column in a sheet with no names shows thousands of changes, even with headings.** In 10,000 rows of
   five ratings, replace column e by a new column f of ratings. With or without the options, e is paired with f, and
   about 7,600 rows are moved and 2,800 cells edited. README.md warns of this for narrow sheets.
4. **With blanks, adding a filled column parts the blank rows.** With both options, `a / c / _` against
   `a b / c c / _ b` shows the last row as removed and inserted. That's your rule for rows with no filled cell in
   common, but README.md also says that added columns and filled-in cells don't count against a row.

### What's called proved
I checked each sentence against its claims. "An undo loses no later change" and "A patch loses no value that it wasn't
made for" promised more than the claims do, as the first question shows, so README.md now gives that limit. The rest
hold.

## 2027-01-07, a second review, of 6205a25
The code is the same as in the review above, whose bugs are still open. That one looked mostly at patches and time, so I
looked at whether the combined grid shows the change that was really made. I called the library from a program that
isn't committed, with and without the options, at fractions from 0 to 1.
- 52,000 revisions with a known answer, of sheets with up to about 1,200 rows. They had ids, notes, near copies of columns,
  subtotals, repeated heading rows and groups of rows of one size.
- 120,000 small sheets whose rows repeat, and some of up to 20,000 rows, against an exact count of the fewest moves.
- 60,000 small revisions against the rules for the best partner, exact copies and the combined grid's order, which all
  held. In 30,000 more, lines were only removed or only inserted. Those were all right with no options. With blanks or a
  loose key, 571 showed more than that. Most that I read were question 4 above, or the limit in README.md's "Loose keys".
- 1,048,576 rows with the spec's own changes (13 to 16 seconds, and 2 GB), 16,000 columns, 200,000 rows of floats with
  NaN and -0.0, doubled rows and columns, blank padding, and a transposed sheet.

I found no lost data and no panic, and each patch and reverse that I checked was exact. The three bugs are wrong
reports, given with no warning. Cells are Text, and there are no options unless I name one.

### Bugs
**1. Every unchanged row of a quarterly report is shown as removed and inserted, if it has just 100 shops.**
- Input: headings `shop quarter sales costs stock`, and four rows, Q1 to Q4, for each of the shops S1 to S100. The
  figures are random, from 1 to 9,999, but all of Q4's are still 0. The new sheet has Q4's figures filled in, and a new
  column `fees` after `quarter`, with 0 in every row. So `S1 Q1 2202 9326 1034` becomes `S1 Q1 0 2202 9326 1034`.
- Right: one column inserted, five kept, and the heading row and the 300 rows of Q1 to Q3 kept. They lost no cell, and
  README.md says that added columns don't count against a row. With 99 or 101 shops, that's the answer. README.md's
  warning of a poor alignment is mainly for small or narrow sheets, and those with few values and no headings or names.
- Seen: those 301 rows are all removed and inserted. `sales` is paired with `fees`, and `costs` and `stock` are removed
  and inserted. Only the Q4 rows, whose figures all changed, are kept, and no cell is edited. That's so in 20 draws of 20.
- Of 20 to 419 shops, it happens at 100, 200, 300 and 400. It does at 1,000 too, and with twelve months in place of
  the quarters. With `has_headings: true` it's right.
- I also drew 5,000 sheets of 100 groups, and changed each group's last row and some columns. At least 16 lost over half of
  their unchanged cells, mostly where that row was a subtotal, and at a fraction of 3/4 or 1. With 101 groups, none did.

**2. Trimming a log and adding 50 rows shows 900 untouched rows as moved.**
- Input: headings over 10,000 rows, each a random one of 200 different rows, such as an item and its price. The new
  sheet drops the first 9,000 rows, keeps the last 1,000 in order, and has 50 more such rows at its end.
- Right: the 1,000 are kept, and at most the 50 are called moved, as copies of dropped rows. NOTES.md says that
  "removing or inserting any number moves no other", and its exception is for when "many hundreds really moved". If
  only 20 rows are added, 20 are moved.
- Seen: 897 to 922 rows moved in each of 20 draws, with or without `has_headings`. Dropping 5,000 and adding 100 shows
  about 4,450 moved. With 2,000 rows, dropping 1,000 and adding 100 shows 850 or more in 8 draws of 20.

**3. Removing one row and inserting another can move a third, even in four rows.**
- Input: `tea 2 / bun 3 / tea 2 / bun 3` against `bun 3 / bun 3 / tea 2 / bun 3`.
- Right: the first row is removed, one is inserted, and the other three are kept, by the same rule of NOTES.md. None
  of its exceptions applies, and the last three rows haven't even changed places.
- Seen: the third row is removed, the first is moved, and the last is inserted. It's the same under a heading row, unless
  `has_headings` is set. About one in 20 drawn sheets of 30 such rows, with three removed and three inserted, had one
  move too many.

### For the owner to decide
**The taller the sheet, the more people who left are shown as edited into people who joined.** Take 20,000 rows of
`id name city status qty price`, with a unique id and name, 30 cities, two statuses, 100 quantities and 10,000 prices.
Drop the first half, and add 10,000 new people. With or without both options, 5,838 of those who left are paired with a
stranger, which makes 17,514 edits. It's 139 of 1,000 at 2,000 rows, and none at 200. Each pair shares three cells of six by
chance, so your rules call for it, and at `Fraction(2, 3)` there are none. But README.md warns of strangers only for rows
with a name and one tick. Should it say that a tall sheet needs a higher fraction?
