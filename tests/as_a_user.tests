// These see only what the package exports.

import gridalign { Fraction, Grid, compare }

type Value = blank | number(Int) | label(Text)

test "cells can be of the caller's own type" {
  before = Grid<Value>.new([[:label("tea"), :blank], [:label("rye"), :number(2)]])
  after = Grid<Value>.new([[:label("tea"), :number(1)], [:label("rye"), :number(2)]])
  expect compare(before, after).cells[0] == [:same(:label("tea")), :edited(:blank, :number(1))]
  expect compare(before, after, min_shared: Fraction(1, 1)).rows[0] == :removed(0)
}

test "an empty grid can be filled, and a full one emptied" {
  (empty, full) = (Grid<Int>.new([]), Grid<Int>.new([[1, 2]]))
  expect compare(empty, full).cells == [[:inserted(1), :inserted(2)]]
  expect compare(full, empty).cells == [[:removed(1), :removed(2)]]
  expect compare(full, empty).patch.apply(full) == empty
}

test "both options work for cells of the caller's own type" {
  before = Grid<Value>.new([[:label("a"), :label("b"), :label("c")], [:number(1), :blank, :blank]])
  after =
    Grid<Value>.new([[:label("A"), :label("b"), :label("c")], [:number(1), :number(2), :number(3)]])
  changes = compare(before, after, has_headings: true, is_blank: cell => cell is :blank)
  expect changes.rows == [:kept(0, 0), :kept(1, 1)] and changes.patch.edits.size == 3
}
