test "equal lines pair first come, first served, around those that are paired already" {
  var pairing = Pairing(4, 4)
  pairing.add(0, 1)
  pair_equal(edit pairing, [7, 7, 7, 9], [7, 7, 9, 7], item => item != 9)
  expect pairing.new_of == [some(1), some(0), some(3), none]
}
