// These see only what the package exports.

import gridalign { Fraction, Grid, compare, compare_by }
import ../helpers { saved_and_loaded, words }

type Value = blank | number(Int) | label(Text)

test "cells can be of the caller's own type" {
  before = Grid<Value>.new([[:label("tea"), :blank], [:label("rye"), :number(2)]])
  after = Grid<Value>.new([[:label("tea"), :number(1)], [:label("rye"), :number(2)]])
  expect compare(before, after).cells[0] == [:same(:label("tea")), :edited(:blank, :number(1))]
  expect compare(before, after, min_shared: Fraction(1, 1)).rows[0] == :removed(0)
}

test "a patch can be sent as JSON" {
  before = Grid<Int>.new([[1, 2, 3], [4, 5, 6]])
  after = Grid<Int>.new([[4, 5, 6, 0], [7, 8, 9, 0], [1, 22, 3, 0]])
  expect saved_and_loaded(compare(before, after).patch).apply(before) == after
}

test "a patch checks just the cells that it edits or removes, and still does after JSON" {
  (before, after) = (words("figs 5 12 / yams 3 25 / kale 7 31"), words("figs 5 14 / yams 3 25"))
  made = compare(before, after).patch
  patch = each(made, saved_and_loaded(made))
  expect patch.apply(words("kale 7 31 / yams 3 25 / figs 5 12")) fails :wrong_cell(0, 2)
  expect patch.apply(words("figs 5 12 / yams 3 25 / kale 9 31")) fails :wrong_cell(2, 1)
  expect patch.apply(words("figs 5 12 / yams 3 99 / kale 7 31")) == words("figs 5 14 / yams 3 99")
  expect patch.apply(after) fails :wrong_size(3, 3)
}

test "the first wrong cell is named by its place in the given grid" {
  patch = compare(words("figs 5 12 / yams 3 25"), words("yams 25 / figs 14")).patch
  expect patch.edits.size == 1 and patch.removed_columns == [["5", "3"]]
  expect patch.apply(words("figs 5 12 / yams 4 25")) fails :wrong_cell(1, 1)
  expect patch.apply(words("figs 5 13 / yams 4 25")) fails :wrong_cell(0, 2)
}

fn is_same_float(x: F64, y: F64, by_bits: Bool) -> Bool {
  if by_bits { x.bits() == y.bits() } else { x == y }
}

test "a patch that overwrites a NaN applies to its own grid, and not to the new one" {
  by_bits = each(true, false)
  before = Grid<F64>.new([[1.0, 2.0, 0.0 / 0.0], [4.0, 5.0, 6.0]])
  after = Grid<F64>.new([[1.0, 2.0, 3.0], [4.0, 5.0, 6.0]])
  made = compare_by(before, after, x => x.bits(), (x, y) => is_same_float(x, y, by_bits)).patch
  patch = each(made, saved_and_loaded(made))
  expect patch.apply_by(before, (x, y) => is_same_float(x, y, by_bits)) == after
  expect patch.apply_by(after, (x, y) => is_same_float(x, y, by_bits)) fails :wrong_cell(0, 2)
}

test "old cells that are none survive JSON" {
  before = Grid<Int?>.new([[1, 2, none], [4, 5, 6], [none, 8, 9]])
  after = Grid<Int?>.new([[1, 2, 3], [4, 5, 6]])
  expect saved_and_loaded(compare(before, after).patch).apply(before) == after
}

test "an empty grid can be filled, and a full one emptied" {
  (empty, full) = (Grid<Int>.new([]), Grid<Int>.new([[1, 2]]))
  expect compare(empty, full).cells == [[:inserted(1), :inserted(2)]]
  expect compare(full, empty).cells == [[:removed(1), :removed(2)]]
  expect compare(full, empty).patch.apply(full) == empty
}

test "both options work for cells of the caller's own type" {
  before = Grid<Value>.new([[:label("a"), :label("b"), :label("c")], [:number(1), :blank, :blank]])
  after =
    Grid<Value>.new([[:label("A"), :label("b"), :label("c")], [:number(1), :number(2), :number(3)]])
  changes = compare(before, after, has_headings: true, is_blank: cell => cell is :blank)
  expect changes.rows == [:kept(0, 0), :kept(1, 1)] and changes.patch.edits.size == 3
}
