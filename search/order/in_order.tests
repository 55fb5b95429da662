test "a line that moves past others with its label is the only one out of order" {
  expect pair_by_label([0, 1, 0, 2, 0], [1, 0, 2, 0, 0]).pairs_in_order().size == 4
}

test "what one side has more of is left over" {
  expect pair_by_label([0, 0, 1], [1, 0, 2]).pairs().size == 2
}
