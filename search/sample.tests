test "the sample comes from the whole height of the grid, and from each place in its groups" {
  (height, group) = (each(120, 400, 1000, 100_000), each(2, 3, 4, 5, 10))
  picks = pick(height)
  expect Set.of(picks).size == 100 and picks[0] == 0
  expect Set.of(picks.map(at => at * 10 / height)).size == 10
  expect Set.of(picks.map(at => at % group)).size == group
}
