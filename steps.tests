test "old lines that stay together share a step" {
  sources: List<Source<Int>> = [
    :old_line(2),
    :old_line(3),
    :new_line([7]),
    :old_line(4),
    :old_line(0),
  ]
  steps = compress(sources, 5)
  expect steps == [:copy_old(2, 4), :insert([7]), :copy_old(4, 5), :copy_old(0, 1)]
  expect expand(steps, 5) == sources
}

test "a step that's empty, backward or out of range is refused" {
  (start, end) = each((1, 1), (2, 1), (0, 4), (0, 1 << 50))
  expect expand<Int>([:copy_old(start, end)], 3) is none
}

test "a line can't be copied twice, even by steps that only overlap" {
  expect expand<Int>([:copy_old(0, 2), :insert([7]), :copy_old(1, 3)], 3) is none
}
