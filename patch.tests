import ./helpers { Aligned, Few, Sketch, pairing_of, words }

fn sample() -> Patch<Text> {
  make_patch(
    words("a b / c d / e f"),
    words("a b x / c D y / p q r"),
    Alignment {
      rows: pairing_of(3, 3, [(0, 0), (1, 1)]),
      columns: pairing_of(2, 3, [(0, 0), (1, 1)]),
    },
    (a, b) => a == b,
  )
}

test "a patch holds only what's new, and what it overwrites or removes" {
  expect sample() == Patch<Text> {
    old_height: 3,
    old_width: 2,
    rows: [:copy_old(0, 2), :insert(["p", "q", "r"])],
    columns: [:copy_old(0, 2), :insert(["x", "y", "r"])],
    edits: [Edit { row: 1, column: 1, old_value: "d", value: "D" }],
    removed_rows: [["e", "f"]],
    removed_columns: [],
  }
}

test "any alignment gives a patch that works" (aligned: Aligned) {
  (before, after) = (aligned.before.grid(), aligned.after.grid())
  expect make_patch(before, after, aligned.alignment(), (a, b) => a == b).apply(before) == after
}

test "a grid of another size is refused" {
  expect sample().apply(words(each("a b / c d", "a / c / e"))) fails :wrong_size(3, 2)
  expect "{PatchError.wrong_size(3, 2)}" == "the patch is for a grid of 3 by 2 cells"
}

test "a damaged patch is refused, and has no reverse" {
  var patch = sample()
  match each(0..13) {
    0 => patch.rows[0] = :copy_old(2, 4)
    1 => patch.columns[0] = :copy_old(1, 3)
    2 => patch.rows[1] = :insert(["p"])
    3 => patch.columns[1] = :insert(["x"])
    4 => patch.edits[0].row = 3
    5 => patch.edits[0].column = 3
    6 => patch.edits[0].row = 2
    7 => patch.edits[0].column = 2
    8 => patch.removed_rows.clear()
    9 => patch.removed_rows[0] = ["e"]
    10 => patch.removed_rows[0].push("g")
    11 => patch.removed_rows.push(["c", "d"])
    else => patch.removed_columns.push(["b", "d", "f"])
  }

  expect patch.apply(words("a b / c d / e f")) fails :damaged
  expect patch.reversed() fails :damaged

  // A wrong size is reported before that, and a wrong cell after it.
  expect patch.apply(words("a b / c d")) fails :wrong_size(3, 2)
  expect patch.apply(words("a b / c X / X X")) fails :damaged
}

test "a patch can't remove a column without holding all of its cells" {
  before = words("a b / c d")
  alignment = Alignment.by_position(before, words("a / c"))
  var patch = make_patch(before, words("a / c"), alignment, (a, b) => a == b)
  expect patch.removed_columns == [["b", "d"]]
  if each(false, true) { patch.removed_columns.clear() } else { patch.removed_columns[0] = ["b"] }
  expect patch.apply(before) fails :damaged
  expect patch.reversed() fails :damaged
}

expect "{PatchError.wrong_cell(0, 2)}" == "the patch is for another value at row 0, column 2"

test "no patch can cause a panic" (patch: Patch<Int>, sketch: Sketch) {
  before = sketch.grid()
  _ = Patch { ..patch, old_height: before.height(), old_width: before.width() }.apply(
    before
  ) catch e {
    expect e is :damaged
      or (e is :wrong_cell(row, column) and row < before.height() and column < before.width())
  }
}

test "a small patch can't fill the memory by copying the same lines again and again" {
  before = Grid.new(List.filled(100, List.filled(100, 0)))
  again = List.filled(10, Step<Int>.copy_old(0, 100))
  once = again[..1]
  (rows, columns) = each((again[..], once), (once, again[..]), (again[..], again[..]))
  patch = Patch<Int> {
    old_height: 100,
    old_width: 100,
    rows,
    columns,
    edits: [],
    removed_rows: [],
    removed_columns: [],
  }

  expect patch.apply(before) fails :damaged
  expect patch.reversed() fails :damaged
}

test "the reverse is the patch that the same alignment gives from the new grid to the old" (
  aligned: Aligned,
) {
  (before, after, alignment) = (aligned.before.grid(), aligned.after.grid(), aligned.alignment())
  patch = make_patch(before, after, alignment, (a, b) => a == b)
  mirrored = Alignment { rows: alignment.rows.mirrored(), columns: alignment.columns.mirrored() }
  var undo = patch.reversed()
  expect undo.apply(after) == before and undo.reversed() == patch
  undo.edits.sort_by(change => (change.row, change.column))
  expect undo == make_patch(after, before, mirrored, (a, b) => a == b)
}

test "a small patch that says it's for a huge grid is reversed without filling the memory" {
  (half, whole) = (Size(1 << 55), Size(1 << 56))
  swap: List<Step<Int>> = [:copy_old(half, whole), :copy_old(0, half)]
  var patch = Patch<Int> {
    old_height: whole,
    old_width: whole,
    rows: swap,
    columns: swap,
    edits: [Edit { row: 1, column: half + 2, old_value: 3, value: 4 }],
    removed_rows: [],
    removed_columns: [],
  }

  expect patch.reversed()
    == Patch { ..patch, edits: [Edit { row: half + 1, column: 2, old_value: 4, value: 3 }] }

  // Now it leaves out half of the lines, and doesn't hold them.
  patch.edits.clear()
  if each(false, true) { patch.rows.pop() } else { patch.columns.pop() }
  expect patch.reversed() fails :damaged
}

test "no patch can cause a panic when it's reversed" (patch: Patch<Int>) {
  _ = patch.reversed() catch e { expect e is :damaged }
}

// Makes a change that no comparison would, though `apply` accepts some of them.
fn tamper(edit patch: Patch<Int>, how: Few, a: Few, b: Few) {
  edit steps = if b % 2 == 0 { patch.rows } else { patch.columns }
  match how {
    0 => steps.insert(min(a, steps.size), :copy_old(a, b))
    1 if a < steps.size => { _ = steps.remove(a) }
    2 if a < steps.size => steps[a] = :insert(List.filled(b, 9))
    3 if a < steps.size => steps.swap(0, a)
    4 if a < patch.removed_rows.size => patch.removed_rows[a] = List.filled(b, 9)
    5 => patch.removed_columns.grow_to(a, List.filled(b, 9))
    else => patch.edits.push(Edit { row: a, column: b, old_value: 0, value: 9 })
  }
}

test "a patch that was tampered with has a reverse unless damaged, and that gives no wrong grid" (
  aligned: Aligned,
  how: Few,
  a: Few,
  b: Few,
) {
  before = aligned.before.grid()
  var patch = make_patch(before, aligned.after.grid(), aligned.alignment(), (x, y) => x == y)
  tamper(edit patch, how, a, b)
  undo = patch.reversed() catch :damaged {
    expect patch.apply(before) fails :damaged
    return
  }

  expect undo.reversed() == patch
  after = patch.apply(before) catch :wrong_cell(_, _) { return }

  // The next test shows the patches whose reverse is refused.
  undone = undo.apply(after) catch :wrong_cell(_, _) | :wrong_size(0, _) { return }
  expect undone == before
}

test "the reverse of a patch that disagrees with itself refuses the new grid" {
  before = words("a b / c d / e f")
  var twice = sample(), crossed = sample()
  twice.edits.push(Edit { row: 1, column: 1, old_value: "d", value: "X" })
  expect twice.reversed().apply(twice.apply(before)) fails :wrong_cell(1, 1)
  crossed.columns[1] = :insert(["x", "y", "X"])
  expect crossed.reversed().apply(crossed.apply(before)) fails :wrong_cell(2, 2)
  rowless = Patch {
    ..sample(),
    rows: [],
    columns: [:copy_old(0, 2)],
    edits: [],
    removed_rows: before.rows,
  }

  expect rowless.reversed().apply(rowless.apply(before)) fails :wrong_size(0, 2)
}
