// Compares large sheets with known changes, and checks that those are found and can be undone.

import gridalign { Grid, compare, compare_by }
import random
import ./checks { check, count_failures, is_exact }

// `values` is how many different ones each column has, where 0 makes a column of ids.
data Case { name: Text, height: Size, values: List<Size>, edits: Size, is_shuffled: Bool = true }

fn cases() -> List<Case> {
  mixed: List<Size> = [0, 5000, 50, 2, 2, 100_000, 365, 10, 1000, 3]
  [
    Case { name: "tall", height: 100_000, values: mixed + mixed[1..] + [7], edits: 2000 },
    Case {
      name: "tall, in order",
      height: 20_000,
      values: mixed + mixed[1..] + [7],
      edits: 2000,
      is_shuffled: false,
    },
    Case { name: "most rows edited", height: 100_000, values: mixed, edits: 100_000 },
    Case { name: "square", height: 1000, values: List.filled(1000, 100), edits: 2000 },
    Case { name: "wide", height: 20, values: List.filled(20_000, 1_000_000), edits: 2000 },
    Case { name: "names and ticks", height: 20_000, values: [0] + List.filled(30, 2), edits: 1000 },
    Case {
      name: "only digits",
      height: 20_000,
      values: List.filled(20, 10),
      edits: 1000,
      is_shuffled: false,
    },
  ]
}

fn fresh_row(values: [Size], id: Int, edit rng: random.Rng) -> List<Int> {
  values.map(count => if count == 0 { 1_000_000 + id } else { rng.below(count) })
}

// Edits cells, replaces one row in fifty, inserts a column and moves another. It returns the new
// sheet, and how many of its cells are still those of the old one, in rows that share enough to be
// paired.
fn revise(case: Case, sheet: [List<Int>], edit rng: random.Rng) -> (List<List<Int>>, Int) {
  var rows = copy sheet
  for _ in 0..case.edits {
    column = rng.between(1, case.values.size - 1)
    rows[rng.below(rows.size)][column] = rng.below(case.values[column])
  }

  var untouched = 0
  for at, edit row in rows {
    if at % 50 == 7 {
      row = fresh_row(case.values, sheet.size + at, edit rng)
    } else {
      var shared = 0
      for column, cell in row { shared += Int(cell == sheet[at][column]) }
      if shared * 2 >= row.size { untouched += shared }
    }

    row.insert(1, -1 - rng.below(100))
    row.push(row.remove(3))
  }

  if case.is_shuffled { rng.shuffle(edit rows) }
  (rows, untouched)
}

// Says whether the alignment explains the new sheet at least as well as the real changes do.
fn finds_revision(case: Case) -> Bool {
  var rng = random.new(1)
  sheet = List.filled_by(case.height, id => fresh_row(case.values, id, edit rng))
  (revised, untouched) = revise(case, sheet, edit rng)
  (before, after) = (Grid.new(sheet), Grid.new(revised))
  check(
    case.name,
    () => compare(before, after),
    changes => {
      same = changes.cells.sum(row => row.count(cell => cell is :same(_)))
      same >= untouched and is_exact(changes.patch, before, after)
    },
  )
}

// Shuffles the rows or the columns of a sheet in which many lines have the same keys but other
// values, and says whether the comparison shows only moves.
fn finds_reordering(height: Size, width: Size, shuffles_rows: Bool) -> Bool {
  var rng = random.new(1), order = List.filled_by(width, at => at)
  sheet = List.filled_by(height, _ => List.filled_by(width, _ => rng.below(12)))
  if not shuffles_rows { rng.shuffle(edit order) }
  var revised = sheet.map(row => order.map(at => row[at]))
  if shuffles_rows { rng.shuffle(edit revised) }

  (before, after) = (Grid.new(sheet), Grid.new(revised))
  check(
    "loose key, {height} by {width}",
    () => compare_by(before, after, cell => cell / 2, (a, b) => a == b),
    changes => changes.cells.all(row => row.all(cell => cell is :same(_))),
  )
}

// Takes out every eleventh line of a sheet, each of which has the same keys as the line after it,
// and says whether the comparison shows only that.
fn finds_removed_look_alikes(count: Size, length: Size, are_rows: Bool) -> Bool {
  var rng = random.new(1), long = List<List<Int>>(), short = List<List<Int>>()
  for at in 0..count {
    line = List.filled_by(length, _ => rng.below(100_000) * 2)
    if at % 10 == 0 { long.push(line.map(cell => cell + 1)) }
    long.push(line)
    short.push(line)
  }

  if not are_rows {
    long = List.filled_by(length, at => long.map(line => line[at]))
    short = List.filled_by(length, at => short.map(line => line[at]))
  }

  (before, after) = (Grid.new(long), Grid.new(short))
  check(
    "look-alikes among {count}",
    () => compare_by(before, after, cell => cell / 2, (a, b) => a == b),
    changes => {
      kept = (changes.rows + changes.columns).count(line => line is :kept(_, _))
      kept == count + length and changes.patch.edits.is_empty()
    },
  )
}

// Two cells say who it is, and one in five of the other eight has a tick. A 0 is blank.
fn person(id: Int, edit rng: random.Rng) -> List<Int> {
  [id * 2, id * 2 + 1] + List.filled_by(8, _ => Int(rng.below(5) == 0))
}

// Replaces a tenth of the people in a mostly blank register, and says whether all who stayed are
// paired with themselves. If it's `reworked`, it's also shuffled, most headings are renamed, and
// the first column trades places with another.
fn finds_those_who_stayed(height: Size, is_reworked: Bool) -> Bool {
  var rng = random.new(1)
  headings = List.filled_by(10, column => -1 - column)
  people = List.filled_by(height, at => person(at + 1, edit rng))
  var revised = List.filled_by(height, at => if at % 10 == 3 {
    person(height + at, edit rng)
  } else {
    people[at]
  })

  if is_reworked { rng.shuffle(edit revised) }
  revised.insert(0, headings.map(heading => if is_reworked and heading > -8 {
    heading - 10
  } else {
    heading
  }))

  if is_reworked {
    for edit row in revised { row.swap(0, 5) }
  }

  (before, after) = (Grid.new([headings] + people), Grid.new(revised))
  check(
    "register of {height}",
    () => compare(before, after, has_headings: true, is_blank: cell => cell == 0),
    changes => {
      unchanged = changes.cells[1..].count(row => row.all(cell => cell is :same(_)))
      unchanged == height - height / 10
        and changes.columns.size == 10
        and is_exact(changes.patch, before, after)
    },
  )
}

// Sorts a sheet of named rows by another column and fixes one number, and says whether that's
// undone within seconds.
fn undoes_sorting(height: Size) -> Bool {
  var rng = random.new(1)
  sheet: List<List<Text>> =
    List.filled_by(height, at => ["name {at}"] + List.filled_by(5, _ => "{rng.below(10_000)}"))
  var revised = sheet.sorted_by(row => row[2])
  revised[height / 2][4] = "10000"
  (before, after) = (Grid.new(sheet), Grid.new(revised))
  patch = compare(before, after).patch
  check(
    "undo of a sorting",
    () => {
      undo = patch.reversed() catch e { panic("{e}") }
      (undo.edits.size, undo.apply(after) catch e { panic("{e}") })
    },
    ((edit_count, undone)) => edit_count == 1 and undone == before,
    time_limit: 5s,
  )
}

// Drops the oldest rows of a log, and some scattered ones, while as many are added. It says whether
// the rest are kept, though the added ones are copies of the dropped and far too many to search
// for.
fn keeps_rolling_log(entries: Size, dropped: Size, scattered_tenths: Size) -> Bool {
  var rng = random.new(1), revised = List<List<Int>>(), untouched = 0
  log = List.filled_by(100_000, _ => fresh_row([entries], 0, edit rng))
  for row in log[dropped..] {
    if rng.below(10) < scattered_tenths { revised.push(fresh_row([entries], 0, edit rng)) }
    if rng.below(10) < scattered_tenths { continue }
    revised.push(row)
    untouched += 1
  }

  for _ in 0..dropped { revised.push(fresh_row([entries], 0, edit rng)) }
  (before, after) = (Grid.new(log), Grid.new(revised))
  check(
    "rolling log with {untouched} rows to keep",
    () => compare(before, after),
    changes => changes.rows.count(row => row is :kept(_, _)) >= untouched,
  )
}

fn main() -> u8 {
  var verdicts = cases().map(case => finds_revision(case))
  verdicts += [
    finds_reordering(100_000, 4, true),
    finds_reordering(4, 20_000, false),
    finds_removed_look_alikes(100_000, 10, true),
    finds_removed_look_alikes(20_000, 20, false),
    finds_those_who_stayed(100_000, false),
    finds_those_who_stayed(100_000, true),
    undoes_sorting(100_000),
  ]

  for entries in [2, 8, 200, 20_000] {
    for (dropped, scattered_tenths) in [(30_000, 0), (30_000, 1), (0, 3)] {
      verdicts.push(keeps_rolling_log(entries, dropped, scattered_tenths))
    }
  }

  count_failures(verdicts)
}
