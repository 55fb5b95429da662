// The part of a patch that rebuilds the list of rows, or the list of columns.

// `:copy_old` takes the old lines in start..end, and `:insert` holds all the cells of a new line.
pub type Step<T: Owned> = copy_old(start: Size, end: Size) | insert(List<T>)

// Where one line of the new grid comes from.
internal type Source<T: Owned> = old_line(Size) | new_line(List<T>)

// An old line takes whatever length the new grid has.
internal fn Source.has_length(self, length: Size) -> Bool {
  if self is :new_line(cells) { cells.size == length } else { true }
}

// Writes a step for each new line, except that old lines which stay together share one.
internal fn compress<T: Owned + Copy>(sources: [Source<T>], old_count: Size) -> List<Step<T>> {
  proved require every source in sources {
    if source is :old_line(index) { index < old_count }
  }

  claim identical(sources_of(result), sources) and stays_below(result, old_count)

  var steps = List<Step<T>>()
  for source in sources {
    match source {
      :new_line(cells) => steps.push(:insert(cells))
      :old_line(index) => {
        if steps.last() is some(:copy_old(start, end)) and start < end and end == index {
          steps.pop()
          steps.push(:copy_old(start, index + 1))
        } else {
          steps.push(:copy_old(index, index + 1))
        }
      }
    }
  }

  steps
}

// Undoes `compress`. It returns none if a step copies a line that the old grid doesn't have, which
// is tested first so that a damaged step can't fill the memory.
internal fn expand<T: Owned + Copy>(steps: [Step<T>], old_count: Size) -> List<Source<T>>? {
  claim (result is not none) == stays_below(steps, old_count)
  claim if result is some(sources) { identical(sources, sources_of(steps)) }

  var sources = List<Source<T>>()
  for step in steps {
    match step {
      :insert(cells) => sources.push(:new_line(cells))
      :copy_old(start, end) => {
        if not start < end <= old_count { return none }
        sources.append(List.filled_by(end - start, offset => :old_line(start + offset)))
      }
    }
  }

  sources
}

internal spec fn stays_below<T: Owned>(steps: [Step<T>], old_count: Int) -> Bool {
  every step in steps {
    if step is :copy_old(start, end) { start < end <= old_count }
  }
}

// What a list of steps means.
internal spec fn sources_of<T: Owned>(steps: [Step<T>]) -> [Source<T>] {
  last = steps.last() else return []
  sources_of(steps[..steps.size - 1]) + match last {
    :insert(cells) => [:new_line(cells)]
    :copy_old(start, end) => old_lines<T>(start, end)
  }
}

spec fn old_lines<T: Owned>(start: Size, end: Size) -> [Source<T>] {
  claim result.size == max(end - start, 0)
  claim every at, source in result { source is :old_line(index) and index == start + at }

  if end <= start { [] } else { old_lines<T>(start, end - 1) + [:old_line(end - 1)] }
}
