// These see only what the package exports.

import gridalign { Fraction, Grid, Patch, compare }
import json { Json }

type Value = blank | number(Int) | label(Text)

test "cells can be of the caller's own type" {
  before = Grid<Value>.new([[:label("tea"), :blank], [:label("rye"), :number(2)]])
  after = Grid<Value>.new([[:label("tea"), :number(1)], [:label("rye"), :number(2)]])
  expect compare(before, after).cells[0] == [:same(:label("tea")), :edited(:blank, :number(1))]
  expect compare(before, after, min_shared: Fraction(1, 1)).rows[0] == :removed(0)
}

data Revision { patch: Patch<Int> }

Revision is Json

test "a patch can be sent as JSON" {
  before = Grid<Int>.new([[1, 2, 3], [4, 5, 6]])
  after = Grid<Int>.new([[4, 5, 6, 0], [7, 8, 9, 0], [1, 22, 3, 0]])
  sent = json.encode(Revision { patch: compare(before, after).patch })
  expect json.decode<Revision>(sent).patch.apply(before) == after
}

test "an empty grid can be filled, and a full one emptied" {
  (empty, full) = (Grid<Int>.new([]), Grid<Int>.new([[1, 2]]))
  expect compare(empty, full).cells == [[:inserted(1), :inserted(2)]]
  expect compare(full, empty).cells == [[:removed(1), :removed(2)]]
  expect compare(full, empty).patch.apply(full) == empty
}
