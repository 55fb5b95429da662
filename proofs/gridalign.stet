// The terms and lemmas that show that paired rows share enough cells, and that headings pair
// columns.

part of gridalign

spec fn count_shared<T: Owned, K: Key>(
  before: Grid<T>,
  after: Grid<T>,
  old_row: Int,
  new_row: Int,
  columns: [Pair],
  key: fn(T) -> K,
  is_same: fn(T, T) -> Bool,
  is_blank: fn(T) -> Bool,
) -> Int {
  columns.count(pair => {
    is_shared(before, after, (old_row, pair.before), (new_row, pair.after), key, is_same, is_blank)
  })
}

// Whether every two paired data rows share enough cells, in paired columns.
spec fn rows_share<T: Owned, K: Key>(
  alignment: Alignment,
  before: Grid<T>,
  after: Grid<T>,
  min_shared: Fraction,
  has_headings: Bool,
  key: fn(T) -> K,
  is_same: fn(T, T) -> Bool,
  is_blank: fn(T) -> Bool,
) -> Bool {
  every old_row, partner in alignment.rows.new_of {
    if partner is some(new_row) and not (has_headings and old_row == 0) {
      is_enough(
        count_shared(
          before,
          after,
          old_row,
          new_row,
          alignment.columns.pairs(),
          key,
          is_same,
          is_blank,
        ),
        filled_in(before, old_row, is_blank),
        filled_in(after, new_row, is_blank),
        min_shared,
      )
    }
  }
}

// Whether the two columns of each heading that occurs once in each grid are paired.
spec fn pairs_names<T: Owned, K: Key>(
  columns: Pairing,
  before: Grid<T>,
  after: Grid<T>,
  key: fn(T) -> K,
  is_blank: fn(T) -> Bool,
) -> Bool {
  every old_column, partner in columns.new_of {
    every new_column in 0..after.width() {
      if have_one_name(before, after, old_column, new_column, key, is_blank) {
        partner == new_column
      }
    }
  }
}

// The combined grid has each pair of columns, so its rows share what the alignment's do.
proof fn lines_share_as_paired<T: Owned, K: Key>(
  columns: [Line],
  alignment: Alignment,
  before: Grid<T>,
  after: Grid<T>,
  min_shared: Fraction,
  has_headings: Bool,
  key: fn(T) -> K,
  is_same: fn(T, T) -> Bool,
  is_blank: fn(T) -> Bool,
) {
  require alignment.is_for(before, after),
    has_each_line_once(columns, before.width(), after.width())
  require every column in columns { column.agrees_with(alignment.columns) }
  require if keeps_blanks(is_same, is_blank) {
    rows_share(alignment, before, after, min_shared, has_headings, key, is_same, is_blank)
  }

  claim every old_row, partner in alignment.rows.new_of {
    if partner is some(new_row)
        and keeps_blanks(is_same, is_blank)
        and not (has_headings and old_row == 0) {
      share_enough(before, after, old_row, new_row, columns, min_shared, key, is_same, is_blank)
    }
  } by {
    has_every_pair(
      columns,
      alignment.columns,
      alignment.columns.pairs(),
      (old_column, new_column) => {
        is_shared(
          before,
          after,
          (old_row, old_column),
          (partner else 0, new_column),
          key,
          is_same,
          is_blank,
        )
      },
    )
  }
}

// Rows that were only moved share all of their filled cells.
proof fn moves_share_all<T: Owned, K: Key>(
  alignment: Alignment,
  before: Grid<T>,
  after: Grid<T>,
  min_shared: Fraction,
  has_headings: Bool,
  key: fn(T) -> K,
  is_same: fn(T, T) -> Bool,
  is_blank: fn(T) -> Bool,
) {
  claim if alignment.is_reordering(before, after, is_same) and keeps_blanks(is_same, is_blank) {
    rows_share(alignment, before, after, min_shared, has_headings, key, is_same, is_blank)
  }

  if not (alignment.is_reordering(before, after, is_same) and keeps_blanks(is_same, is_blank)) {
    return
  }

  columns = alignment.columns.pairs()
  prove every old_row, partner in alignment.rows.new_of {
    if partner is some(new_row) {
      shared = count_shared(before, after, old_row, new_row, columns, key, is_same, is_blank)
      filled_in(before, old_row, is_blank) <= shared
        and filled_in(after, new_row, is_blank) <= shared
    }
  } by {
    new_row = partner else 0
    passing = columns.filter(pair => {
      is_shared(
        before,
        after,
        (old_row, pair.before),
        (new_row, pair.after),
        key,
        is_same,
        is_blank,
      )
    })

    count_is_within(
      before.rows[old_row],
      cell => not is_blank(cell),
      passing.map(pair => Int(pair.before)),
    )
    count_is_within(
      after.rows[new_row],
      cell => not is_blank(cell),
      passing.map(pair => Int(pair.after)),
    )
  }
}

// If the place of each item that passes a test is listed, no more items pass than there are places.
proof fn count_is_within<T: Exact>(items: [T], passes: fn(T) -> Bool, places: [Int]) {
  require every at, item in items { not passes(item) or places.has(at) }

  claim items.count(passes) <= places.size

  pigeonhole(places_where(items, passes), at => at, places)
}

spec fn places_where<T: Exact>(items: [T], passes: fn(T) -> Bool) -> [Int] {
  claim result.size == items.count(passes) and result.all_distinct(at => at)
  claim every at in result { 0 <= at < items.size and passes(items[at]) }

  last = items.last() else return []
  places_where(items[..items.size - 1], passes) + if passes(last) { [items.size - 1] } else { [] }
}

// Rows whose codes meet their quotas share enough of their cells.
proof fn codes_share_cells<T: Owned, K: Key>(
  alignment: Alignment,
  rows: Axis,
  terms: Terms,
  before: Grid<T>,
  after: Grid<T>,
  min_shared: Fraction,
  has_headings: Bool,
  key: fn(T) -> K,
  is_same: fn(T, T) -> Bool,
  is_blank: fn(T) -> Bool,
) {
  require alignment.is_for(before, after), stands_for(rows, before, after, key, is_blank)
  require terms.are_for(rows), terms.quotas.are_for(rows, min_shared)
  require every row, partner in terms.pins.new_of { partner is none or (has_headings and row == 0) }
  require meets_terms(rows, alignment.rows, alignment.columns.pairs(), terms)

  claim rows_share(alignment, before, after, min_shared, has_headings, key, is_same, is_blank)

  columns = alignment.columns.pairs()

  // A row has a filled code for each filled cell, so its quota is for the right number.
  prove every row, line in rows.before {
    line.count(code => code < rows.first_blank) == filled_in(before, row, is_blank)
  }

  // The same goes for the new rows.
  prove every row, line in rows.after {
    line.count(code => code < rows.first_blank) == filled_in(after, row, is_blank)
  }

  // Cells with the same code have the same key.
  prove every old_row, partner in alignment.rows.new_of {
    if partner is some(new_row) {
      rows.shared_by(old_row, new_row, columns)
        <= count_shared(before, after, old_row, new_row, columns, key, is_same, is_blank)
    }
  }

  prove every old_row, partner in alignment.rows.new_of {
    if partner is some(new_row) and not (has_headings and old_row == 0) {
      is_enough(
        count_shared(before, after, old_row, new_row, columns, key, is_same, is_blank),
        filled_in(before, old_row, is_blank),
        filled_in(after, new_row, is_blank),
        min_shared,
      )
    }
  } by {
    new_row = partner else 0
    lower_quota_is_enough(
      count_shared(before, after, old_row, new_row, columns, key, is_same, is_blank),
      (terms.quotas.before[old_row], terms.quotas.after[new_row]),
      (filled_in(before, old_row, is_blank), filled_in(after, new_row, is_blank)),
      min_shared,
    )
  }
}

proof fn lower_quota_is_enough(
  shared: Int,
  quotas: (Int, Int),
  filled: (Int, Int),
  min_shared: Fraction,
) {
  require is_quota_for(quotas.0, filled.0, min_shared), is_quota_for(quotas.1, filled.1, min_shared)
  require shared >= min(quotas.0, quotas.1), shared > 0 or quotas.0 + quotas.1 == 0

  claim is_enough(shared, filled.0, filled.1, min_shared)
}
