import ../grid { Grid }
import ../helpers { Few, Sketch, TallSketch, shuffle_columns, shuffle_rows }
import ./codes { coded_rows }

fn plain_terms(before: Grid<Int>, after: Grid<Int>, needed: Size) -> Terms {
  Terms {
    pins: Pairing(before.height(), after.height()),
    quotas: Quotas.flat(before.height(), after.height(), needed),
  }
}

// Expects the search itself to pair every line, with no cell changed, and to move none of them if
// the grid is as it was.
fn expect_reorderings_found(before: Grid<Int>, seed: u64, least: Few) {
  needed = min(max(least, 1), before.width())
  for after in [before, shuffle_rows(before, seed), shuffle_columns(before, seed)] {
    found = align(
      Problem(
        coded_rows(before, after, cell => cell, _ => false),
        plain_terms(before, after, needed),
        Pairing(before.width(), after.width()),
      )
    )
    (rows, columns) = (found.rows.pairs(), found.columns.pairs())
    expect rows.size == before.height() and columns.size == before.width()
    expect rows.all(row => columns.all(column => {
      before.rows[row.before][column.before] == after.rows[row.after][column.after]
    }))

    if after == before {
      expect (rows + columns).all(pair => pair.before == pair.after)
    }
  }
}

test "the search finds a reordering of a small grid" (sketch: Sketch, seed: u64, least: Few) {
  expect_reorderings_found(sketch.grid(), seed, least)
}

test "and of a grid that it samples" (sketch: TallSketch, seed: u64, least: Few) {
  expect_reorderings_found(sketch.grid(), seed, least)
}

test "sampling drops the bad guess and keeps the good one, whichever grid is taller" {
  // Each column has its own values, and the new grid has its first column last.
  rows = List.filled_by(150, row => List.filled_by(4, column => row * 4 + column))
  (old_count, new_count) = each((101, 101), (150, 101), (101, 150))
  before = Grid.new(rows[..old_count])
  after = Grid.new(rows[..new_count].map(row => row[1..] + row[..1]))
  problem = Problem(
    coded_rows(before, after, cell => cell, _ => false),
    plain_terms(before, after, 2),
    Pairing(4, 4),
  )

  var rotated = Pairing(4, 4)
  for column in 0..4 { rotated.add((column + 1) % 4, column) }
  trials = contenders(problem, try_on_sample(problem, [Pairing.by_position(4, 4), rotated]))
  expect trials.map(trial => trial.guess) == [rotated] and not is_doubtful(trials[0])
}
