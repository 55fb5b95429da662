test "the sample comes from the whole height of the grid, and from each place in its groups" {
  (height, group) = (each(120, 400, 1000, 100_000), each(2, 3, 4, 5, 10))
  picks = pick(100, height)
  expect Set.of(picks).size == 100
  expect Set.of(picks.map(at => at * 10 / height)).size == 10
  expect Set.of(picks.map(at => at % group)).size == group
}

// A trial in which these many rows, from `first` on, keep all five of their cells.
fn trial_of(first: Size, count: Size, size: Size) -> Trial {
  scores = List.filled_by(size, at => {
    Score { shared: if first <= at < first + count { 5 } else { 0 }, reach: 5 }
  })

  Trial { rows: Pairing(size, size), scores, width: 5 }
}

test "a guess is behind only if the sample is large enough to show it" {
  expect trial_of(51, 49, 100).standing(trial_of(0, 51, 100)) == :close
  expect trial_of(60, 40, 100).standing(trial_of(0, 60, 100)) == :unsure
  expect trial_of(240, 160, 400).standing(trial_of(0, 240, 400)) == :behind
  expect trial_of(0, 0, 100).standing(trial_of(1, 2, 100)) == :unsure
}

test "the headings decide between guesses that both explain all the other rows" {
  expect pick(100, 1000)[0] == 0
  expect trial_of(1, 99, 100).standing(trial_of(0, 100, 100)) == :behind
}
