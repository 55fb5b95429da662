fn sample() -> List<Step<Int>> { [:copy_old(3, 5), :insert([7]), :copy_old(0, 2)] }

test "each new line is traced to its old one" {
  steps = sample()
  placed = place(steps, 6) else panic("the steps are in range")
  expect placed.new_count == 5
  expect List.filled_by(6, line => placed.old_line(line))
    == [some(3), some(4), none, some(0), some(1), none]
}

test "reversed steps return runs to their places, and put the removed lines between them" {
  steps = sample()
  expect place(steps, 6)?.reversed([[8], [9]])
    == [:copy_old(3, 5), :insert([8]), :copy_old(0, 2), :insert([9])]
}

test "there has to be one removed line for each that's left out" {
  steps = sample()
  expect place(steps, 6)?.reversed(List.filled(each(0, 1, 3), [8])) is none
}

test "a step that's empty, backward or out of range can't be placed" {
  (start, end) = each((1, 1), (2, 1), (0, 4), (0, 1 << 50))
  steps: List<Step<Int>> = [:copy_old(start, end)]
  expect place(steps, 3) is none
}

test "nor can more lines than a grid can have" {
  steps: List<Step<Int>> = [:copy_old(0, 1 << 56), :insert([])]
  expect place(steps[..1], 1 << 56)?.new_count == 1 << 56
  expect place(steps, 1 << 56) is none
}

test "steps that copy a line twice have no reverse" {
  (start, end) = each((0, 3), (0, 1), (1, 2), (2, 4))
  steps: List<Step<Int>> = [:copy_old(0, 3), :copy_old(start, end)]
  expect place(steps, 4)?.reversed(List.filled(each(0..4), [8])) is none
}
