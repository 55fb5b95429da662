# gridalign
This package compares two versions of a table whose rows have no keys. Say that you get a sheet back in which
someone added a column, renamed another, sorted the rows and fixed three numbers. An ordinary diff would
call nearly everything changed. gridalign pairs the columns and the rows by what they hold, so it can tell
inserted, removed and moved ones from edited cells.

You get one combined grid that's marked with the changes, and a patch that turns the old grid into the new one.
The cells can be of any type. On this page, a line is a row or a column.

## Comparing two sheets
Add the package to your program with `stet add PATH/TO/gridalign local/gridalign`. Then make a `Grid` of each
sheet, and pass both to `compare`.

```stet
import local/gridalign { Grid }

fn main() {
  before = Grid<Text>.new([
    ["item", "aisle", "stock", "price"],
    ["pears", "2", "40", "3.10"],
    ["figs", "5", "12", "6.50"],
    ["yams", "3", "25", "1.80"],
  ])

  after = Grid<Text>.new([
    ["item", "origin", "aisle", "stock", "cost"],
    ["figs", "TR", "5", "12", "6.50"],
    ["pears", "BE", "2", "44", "3.10"],
    ["limes", "MX", "4", "60", "0.40"],
  ])

  changes = gridalign.compare(before, after)
  Console.print(changes.format(cell => cell))
  Console.print("{changes.patch.apply(before) == after}")
}
```
```text
          +
   item   origin  aisle  stock     price -> cost
>  figs   TR      5      12        6.50
   pears  BE      2      40 -> 44  3.10
-  yams           3      25        1.80
+  limes  MX      4      60        0.40

true
```
A `+` marks a line that was inserted, a `-` one that was removed, and a `>` one that moved. An edited cell shows
both of its values, so a renamed column is an edited cell in the first row. demo/main.stet does the same with CSV.

Two rows are paired only if they share at least half of the narrower row's cells, unless you choose another
fraction. If your sheets have [headings or many empty cells](#headings-and-blanks), say so. To compare floats,
or to match cells by a [loose key](#loose-keys) that ignores something such as capitals, use `compare_by`.

A patch has a reverse, which [undoes it](#undoing-a-patch), but not safely on a sheet that has since been sorted.
Before you rely on a comparison, read its [limits](#limits), and for a large sheet its [times](#time-and-memory).

## What's proved
For any two grids of text, the patch is exact and the combined grid is true to both. In full, these are proved:
- Applying the patch to the old grid succeeds, and gives exactly the new one.
- If the patch or its reverse accepts another grid than the one that it was made for, each value in which
  the two differ, place by place, is still somewhere in the result. That doesn't make the result right. If
  you've sorted the sheet since, it may still be accepted, and values may be written into the wrong rows.
- A cell is marked as edited only if its row and its column are both paired and its value changed.
- Paired rows share at least the chosen fraction of the narrower row's cells, and at least one cell if
  either has any. Under `compare_by`, cells with equal keys count as shared. With blanks, only filled cells
  count, and the fraction is of the row that has fewer of them. With headings, the heading rows are exempt.
- The combined grid has each old and each new row and column exactly once, and no others. Each of its
  cells has the mark and the values that the two grids give it. The lines that are called kept are in
  the same order in both grids.
- `has_changes` is true exactly when the grids differ, so a grid compared with itself shows no changes.
- If only the data rows were reordered, or only the columns, nothing is shown as inserted, removed or
  edited, and the patch edits no cell.
- `apply` ends and doesn't panic, whatever the patch holds. A patch lists steps, each of which copies some
  old lines or inserts a new one. The grid grows by at most one row or column for each step, and the patch
  has to hold every cell of a line that it inserts, so a small one can't make a huge grid.
- `reversed` ends and doesn't panic either, whatever the patch holds. The reverse has as many edits as the
  patch, and at most one step for each of its steps and removed lines, whatever size of grid it names.
- With headings, if both grids have rows, the heading rows are paired with each other and nothing else. So
  are the two columns of a heading that's filled and occurs once in each.
- The patch can be reversed. Applying its reverse to the new grid succeeds, and gives exactly the old one,
  and the reverse of that turns the old grid into the new.
- A comparison always ends, and doesn't panic. That leaves out two panics: one for more than 2^56
  cells, and one inside Stet's `diff` library, which the proof couldn't rule out and no test reaches.

They're proved for grids of Text of any size, both for `compare` and for `compare_by` with the loose key
`lower_ascii` and `==`. That's with or without headings, and with no test for blanks or one that accepts any
given list of texts. Other cell types, keys and tests run the same code, but aren't proved.

The proofs say nothing about running out of memory, or about how long a call takes. They take on trust
that some of Stet's library code works as it says. If your `key`, `is_same` or `is_blank` panics, so
does the call that you gave it to. The rules need an `is_same` that accepts exact copies and nothing else: a change
that it lets through isn't shown, may be missing from the patch, and isn't refused by `apply_by`. None of
the rules above is left to a check of the answer at run time.

## What's only tested
The search is a heuristic, and may report more changes than were made. That's likeliest when several
columns hold the same few values and there are no headings or names, even if nothing was shuffled. It
can happen with headings too, if the sheet is small or narrow. The patch is still exact.

These are tested, but not proved:
- The search finds a good alignment when something was inserted, removed or edited, or when both rows and
  columns moved. The tests cover which columns are paired, how ties are broken, and that exact copies are paired
  first under a loose key. They also check that rows which share enough aren't shown as removed and inserted,
  and that a sheet's height and the size of its groups don't change what's found.
- The heading rows are called kept and not moved.
- With blanks, exact copies are paired first, wholly blank rows do pair, and columns that no heading names
  follow the rules below.
- The combined grid is in the new order, and as few lines as possible are called moved. NOTES.md has the
  exceptions.
- A patch is small, refuses just the grids that it should, and gives the right error and cell for a bad patch or
  a wrong grid. The same goes for a reverse, which also leaves a later change in the right place.
- Reversing twice gives the very same patch, and the reverse of a hand-written patch does what's described below.
- A patch can be sent as JSON, and `format` draws the grid as shown. `format` may panic on a Comparison that you
  put together yourself, if it has more `rows` than rows of `cells`.

## The calls
| Call | What it does |
|-|-|
| `Grid.new(rows)` | This makes a grid. It fails with `Ragged` if the rows differ in length. |
| `compare(before, after, min_shared, has_headings, is_blank)` | This compares grids of any type that can be a Map's key. Two rows pair only if they share `min_shared` of the narrower row's cells, in paired columns, so columns that were only added or only removed don't count against a row. That's `Fraction(1, 2)` unless you say otherwise. The last two are options, which are described below. |
| `compare_by(before, after, key, is_same, min_shared, has_headings, is_blank)` | This compares grids of any other type. Lines are paired by the cells' keys, which may be loose, and `is_same` says whether a cell is unchanged, so it should be exact. For floats, pass `x => x.bits()` and `(x, y) => x.bits() == y.bits()`. |
| `changes.rows`, `changes.columns` | These are the lines of the combined grid. Each is `:kept(before, after)`, `:moved(before, after)`, `:inserted(after)` or `:removed(before)`. Indexes start at 0. |
| `changes.cells[r][c]` | A cell is `:same(value)`, `:edited(before, after)`, `:inserted(value)`, `:removed(value)`, or `:absent` where an inserted line crosses a removed one. |
| `changes.has_changes()` | This says whether the grids differ. |
| `changes.format(show)` | This draws the combined grid as text. |
| `changes.patch.apply(before)` | This returns the new grid, for cells that `compare` takes. A patch is plain data, which you can send as JSON in a record of your own. |
| `changes.patch.apply_by(before, is_same)` | This does the same for any other cells. Pass the `is_same` that you compared with. |
| `changes.patch.reversed()` | This returns the patch that turns the new grid into the old one, for cells of any type. |

## Headings and blanks
Unless you say otherwise, a heading or an empty cell is a cell like any other, and either can mislead the
comparison. `compare` and `compare_by` take two options for that, alone or together.

```stet
import local/gridalign { Grid }

fn main() {
  before = Grid<Text>.new([
    ["id", "name", "mon", "tue", "wed"],
    ["P1", "Ann", "", "", ""],
    ["P2", "Bob", "x", "", ""],
  ])

  after = Grid<Text>.new([
    ["ID", "NAME", "mon", "tue", "wed"],
    ["P1", "Ann", "x", "x", "x"],
    ["N3", "Cy", "x", "", ""],
  ])

  changes = gridalign.compare(before, after, has_headings: true, is_blank: cell => cell.is_empty())
  Console.print(changes.format(cell => cell).trim_end())
}
```
```text
   id -> ID  name -> NAME  mon    tue    wed
   P1        Ann            -> x   -> x   -> x
-  P2        Bob           x
+  N3        Cy            x
```
`has_headings: true` says that the first row of each grid holds headings, and the rest are data.
- The two heading rows are always kept as a pair, however little they share.
- A heading that occurs just once in each heading row pairs its two columns, whatever their data. Under a
  loose key, headings are matched and counted by key.
- The other columns are paired as usual, and their heading counts as one cell. If no data rows pair, they
  go by their values.

`is_blank` says which cells are blank. The others are filled.
- A blank is never counted as shared, whatever its key, and a blank heading names no column.
- `min_shared` is a fraction of the filled cells of the row that has fewer, so only filling cells in, or
  only clearing them, doesn't count against a row. At one half, a row with just a name and one tick may
  still pair with a stranger who has that tick. A higher fraction keeps those apart.
- Rows with no filled cell in common never pair, unless both are wholly blank.
- The rows that share the most filled cells pair first, and one that's exactly the same in the paired
  columns comes before any other.
- Columns go likewise, over the paired rows, and have to agree in half of the filled cells of the one that
  has fewer. A column that's blank in every paired row pairs only with another such.
- Only the pairing is affected. Filling a cell, clearing it, or changing one kind of blank to another is an
  edit, which the patch carries and checks.

## Applying a patch
A patch holds the old value of each cell that it edits, and of each cell in a row or column that it
removes. Applying it fails with the first of these that's true:
1. `:wrong_size(height, width)`: it was made for a grid of that size, and this one has another.
2. `:damaged`: its parts don't fit together.
3. `:wrong_cell(row, column)`: the grid has another value in one of those cells. This names the first,
   by row and then column of the given grid, counted from 0.

Cells that the patch only keeps or moves aren't checked, and there's no checksum. So it accepts any grid
that differs only in those, and a patch that only inserts or moves lines accepts any grid of its size.

There's one limit. An `is_same` that refuses a copy, as `==` does a NaN's, can't tell a patch's own value
from another such. So `apply_by` lets one value that isn't the same as itself pass for another. That's
right for floats, but under `==` a record that holds a NaN passes for any other that does. An exact
`is_same`, such as one by bits, has no such gap.

## Undoing a patch
`reversed` needs only the patch, and neither grid, so it also works on one that you saved long ago.

```stet
import local/gridalign { Grid }

fn main() {
  before = Grid<Text>.new([["figs", "5", "12"], ["yams", "3", "25"]])
  after = Grid<Text>.new([["figs", "5", "14"], ["kale", "7", "31"]])
  patch = gridalign.compare(before, after).patch

  undo = patch.reversed()
  Console.print("{undo.apply(after) == before}")

  // The figs have since gone to aisle 6. The patch didn't touch that cell, so it stays.
  latest = Grid<Text>.new([["figs", "6", "14"], ["kale", "7", "31"]])
  for row in undo.apply(latest).rows { Console.print(row.join(" ")) }
}
```
```text
true
figs 6 12
yams 3 25
```
The reverse takes out the rows and columns that were inserted, puts back those that were removed, returns
moved ones to their places, and gives edited cells their old values. It's an ordinary patch, which you can
save, send, apply or reverse again, and reversing twice gives the first patch back. So it checks a grid as
above: that has to have the new grid's size, and the new value in each cell that was edited or inserted.

**Don't undo on a sheet that has since been sorted.** A patch goes by position and has no checksum, so the
undo may write into the wrong rows with no error. Put the rows back in their earlier order first.

`reversed` fails with `:damaged` if the patch's parts don't fit together, which is never so of a
comparison's. A patch that you write by hand may disagree with itself. It may give one cell two values, by two
edits or where an inserted row crosses an inserted column, or it may leave columns but no rows. Such a patch is
still applied, but its reverse refuses the new grid.

## Loose keys
A key is loose if cells that differ can have the same one, as `Ann` and `ANN` do under `lower_ascii`. Such cells
count as shared when `compare_by` pairs lines, and are still shown as edited.

Among rows whose keys are equal in every paired column, those that are exactly the same in those columns
are paired with each other first, even if that means a move. The same goes for columns, over the paired
rows. Where each choice depends on the other, they take turns: first rows with equal keys trade partners,
and then columns do. If any columns traded, the rows are paired afresh and it starts again, up to eight
times. The rows always have the last turn, which can now and then leave a column apart from its copy.
With either option, the rows are paired afresh with exact copies first, and don't trade. Columns don't
trade if no data rows with filled cells are paired.

## Limits
- Renumbering the rows of a narrow sheet can show one person as edited into another, since a number counts
  for as much as a name. Leave the column of numbers out of both grids.
- In a sheet with no names, a replaced column may pair with its replacement, and then shows false moves. With
  names it still may, if it has very few values or you don't set `has_headings`. Add a column of names or
  ids, or leave the replaced column out of one grid.
- With blanks, a wholly blank row that gains a filled cell is removed and inserted, even if the cell is in a
  new column. To keep such a row, give it a name or an id in both grids.
- A tall sheet may need a higher fraction, since strangers share cells by chance. If people who left are
  shown as edited into people who joined, try `Fraction(2, 3)` or more.

## Time and memory
Sheets in which most rows are unchanged, or differ in one cell, take about 3 seconds for each million cells,
and up to about 8 if they have few different values (test/large.stet goes up to 100,000 rows and 20,000
columns). On 100,000 rows, refreshing one of ten ratings or rolling a twelve-month report on takes a second or
two, and dropping one of five ratings while numbering the rows takes about 3 (test/ratings.stet).

With both options, a mostly blank sheet of 100,000 named rows and ten columns, in which a tenth of the people
were replaced, takes a second or two. It takes 3 to 6 if it was also shuffled and most headings were renamed.

Reversing a patch takes about as long as applying it, or less. For a sheet of 100,000 rows and six columns
that was sorted, each takes a few hundredths of a second.

The time to compare grows with the square of the rows when the columns have few different values, and most
rows differ from their best partner in more than two cells, or more than three when the rows have ids. The
time can also grow with the square of the columns, when many of them hold the same few values.

Three kinds of sheet are slower than their cells suggest, though each row differs in at most one cell of the
columns that stay. In the first, columns of few values were replaced, and strangers share as much as a row's
real partner. The second has many blanks and a fraction near 1. In the third, a great many rows that repeat were
removed and some were added, and finding the fewest moves takes time that grows with the rows removed times the
rows left.

| Sheets | Seconds |
|-|-|
| 20,000 rows of ten digits, and an unrelated sheet | 15 |
| 40,000 rows of an id and eleven ratings, with a fifth of the ratings changed | 2 |
| 8,000 names with 30 blank columns, and the same sheet filled in with ticks, without `is_blank` | 15 |
| With both options, 100,000 names with nine columns that are 30% ticks, and 40,000 ticks changed | 1 |
| 100 rows of 4,000 ticks, shuffled and with three edits | 5 to 15 |
| 100,000 rows of nine ratings and no names, with two columns replaced and an edit in each row | 25 |
| With `has_headings`, 100,000 shuffled names with 16 columns of yes and no, five of them replaced | 80 |
| With blanks and a fraction of 1, 100,000 rows of twelve ratings that are half blank, with an edit in each | 25 |
| A log of a million rows that repeat, with the first half dropped and 100 added | 10 |

The time also grows with the square of the number of different lines that `compare_by`'s key makes alike,
since those can only be told apart by asking `is_same` of each two. With a key that sorts 100,000
rows into just eight groups, that takes about 10 seconds if they were only shuffled, and about 30 if even
one cell was edited and kept its key.

The combined grid has a cell wherever one of its rows crosses one of its columns. So comparing 10,000
rows with an unrelated sheet of 10,000 columns makes 100 million cells, however small both sheets are.
