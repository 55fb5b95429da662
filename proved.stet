// This file is only here for its proofs, and the package's users can't import it. Generic code is
// proved for the types that it's given here.

import ./gridalign { Fraction, Grid, compare, compare_by }

// The patch turns the old grid into exactly the new one.
pub fn patch_texts(before: Grid<Text>, after: Grid<Text>, min_shared: Fraction) -> Grid<Text> {
  claim succeeds and identical(result.rows, after.rows)

  compare(before, after, min_shared).patch.apply(before)
}

// So it does with a key that makes different cells alike.
pub fn patch_numbers(before: Grid<Int>, after: Grid<Int>, min_shared: Fraction) -> Grid<Int> {
  claim succeeds and identical(result.rows, after.rows)

  compare_by(before, after, number => max(number, 0), (a, b) => a == b, min_shared).patch
    .apply(before)
}
