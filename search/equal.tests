test "equal lines pair first come, first served, around those that are paired already" {
  var pairing = Pairing(4, 4)
  pairing.add(0, 1)
  pair_equal(edit pairing, [7, 7, 7, 9], [7, 7, 9, 7], item => item != 9)
  expect pairing.new_of == [some(1), some(0), some(3), none]
}

test "a line that moves past others of its kind is the only one out of order" {
  expect pair_by_kind([0, 1, 0, 2, 0], [1, 0, 2, 0, 0]).pairs_in_order().size == 4
}

test "what one side has more of is left over" {
  expect pair_by_kind([0, 0, 1], [1, 0, 2]).pairs().size == 2
}
