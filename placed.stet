// Reads a patch's steps backward, from the new lines to the old. With no grid at hand, a patch may
// say that it's for any number of lines. So nothing here expands a step, and the work depends only
// on what the patch holds.

import ./steps { Step }

// `places[at]` is the first new line that `steps[at]` makes.
internal type PlacedSteps<T: Owned> {
  steps: [Step<T>],
  places: List<Size>,
  old_count: Size,
  internal readonly new_count: Size,
}

// Returns none if a step copies a line that the old grid doesn't have, or if the steps make more
// lines than a grid can.
internal fn place<T: Owned>(steps: [Step<T>], old_count: Size) -> PlacedSteps<T>? {
  var places = List<Size>(), new_count: Size = 0
  for step in steps {
    places.push(new_count)
    new_count = try Size.of(match step {
      :insert(_) => new_count + 1
      :copy_old(start, end) if start < end <= old_count => new_count + end - start
      :copy_old(_, _) => return none
    })
  }

  PlacedSteps { steps, places, old_count, new_count }
}

// Returns the old line that a new one is copied from, or none if it's inserted or doesn't exist.
internal fn PlacedSteps.old_line(self, new_line: Size) -> Size? {
  if new_line >= @new_count { return none }
  at = @places.partition_point(first => first <= new_line) - 1
  if @steps[at] is :copy_old(start, _) { Size(start + new_line - @places[at]) } else { none }
}

// Returns the steps that rebuild the old lines from the new. It's none if a line is copied twice,
// or if there isn't just one of `removed` for each line that's left out.
internal fn PlacedSteps.reversed<T: Owned + Copy>(self, removed: [List<T>]) -> List<Step<T>>? {
  var runs = List<Run>()
  for at, step in @steps {
    if step is :copy_old(start, end) { runs.push(Run { start, end, place: @places[at] }) }
  }

  runs.sort_by_int(run => run.start)

  var steps = List<Step<T>>(), line: Size = 0, next: Size = 0, restored: Size = 0
  while line < @old_count {
    if runs.get(next) is some(run) and run.start == line {
      steps.push(:copy_old(run.place, run.place + run.end - run.start))
      line = run.end
      next += 1
    } else {
      steps.push(:insert(try removed.get(restored)))
      line += 1
      restored += 1
    }
  }

  // A run that's left over starts inside another.
  if next == runs.size and restored == removed.size { steps } else { none }
}

// The old lines in start..end, and the new line that the first of them became.
data Run { start: Size, end: Size, place: Size }
