// The terms and lemmas that show that paired rows share enough cells.

part of gridalign

// Whether every two paired rows share that many cells, in paired columns.
spec fn rows_share<T: Owned, K: Key>(
  needed: Int,
  alignment: Alignment,
  before: Grid<T>,
  after: Grid<T>,
  key: fn(T) -> K,
  is_same: fn(T, T) -> Bool,
) -> Bool {
  every old_row, partner in alignment.rows.new_of {
    if partner is some(new_row) {
      needed <= alignment.columns.pairs().count(pair => {
        is_shared(before, after, (old_row, pair.before), (new_row, pair.after), key, is_same)
      })
    }
  }
}
