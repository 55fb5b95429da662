// The part of a patch that rebuilds the list of rows, or the list of columns.

// `:copy_old` takes the old lines in start..end, and `:insert` holds all the cells of a new line.
pub type Step<T: Owned> = copy_old(start: Size, end: Size) | insert(List<T>)

// Where one line of the new grid comes from.
internal type Source<T: Owned> = old_line(Size) | new_line(List<T>)

// An old line takes whatever length the new grid has.
internal fn Source.has_length(self, length: Size) -> Bool {
  if self is :new_line(cells) { cells.size == length } else { true }
}

// Writes a step for each new line, except that old lines which stay together share one.
internal fn compress<T: Owned + Copy>(sources: [Source<T>], old_count: Size) -> List<Step<T>> {
  proved require every source in sources { source.is_below(old_count) }

  claim identical(sources_of(result), sources) and stays_below(result, old_count)

  var steps = List<Step<T>>()
  for source in sources {
    match source {
      :new_line(cells) => steps.push(:insert(cells))
      :old_line(index) => {
        if steps.last() is some(:copy_old(start, end)) and start < end and end == index {
          steps.pop()
          steps.push(:copy_old(start, index + 1))
        } else {
          steps.push(:copy_old(index, index + 1))
        }
      }
    }
  }

  steps
}

// Undoes `compress`. It returns none if a step copies a line that the old grid doesn't have, or one
// that was copied already. No real patch does either, and a few such steps could fill the memory.
internal fn expand<T: Owned + Copy>(steps: [Step<T>], old_count: Size) -> List<Source<T>>? {
  claim (result is not none)
    == (stays_below(steps, old_count) and has_no_repeats(sources_of(steps)))
  claim if result is some(sources) { identical(sources, sources_of(steps)) }
  claim if result is some(sources) {
    every source in sources { source.is_below(old_count) }
  }

  claim if result is some(sources) { sources.size <= old_count + steps.size }

  var sources = List<Source<T>>(), is_copied = List.filled(old_count, false)
  for at, step in steps {
    invariant identical(sources, sources_of(steps[..at])) and has_no_repeats(sources)
    invariant is_copied.size == old_count and every index, is_done in is_copied {
      is_done == any source in sources { source.copies(index) }
    }

    invariant sources.size <= is_copied.count(is_done => is_done) + at

    match step {
      :insert(cells) => sources.push(:new_line(cells))
      :copy_old(start, end) => {
        if not start < end <= old_count { return none }
        spec earlier = sources
        proof starts_with_earlier_steps(steps, at + 1)
        for index in start..end {
          invariant identical(sources, earlier + old_lines<T>(start, index))
            and has_no_repeats(sources)

          invariant sources.size <= is_copied.count(is_done => is_done) + at

          prove sources_of(steps)[sources.size].copies(index)
          if is_copied[index] { return none }
          is_copied[index] = true
          sources.push(:old_line(index))
        }
      }
    }
  }

  sources
}

// Returns the cells of each line that's inserted, in order.
internal fn inserted_lines<T: Owned + Copy>(steps: [Step<T>]) -> List<List<T>> {
  claim identical(result, inserts_of(steps))

  steps.filter_map(step => if step is :insert(cells) { copy cells } else { none })
}

internal spec fn inserts_of<T: Owned + Copy>(steps: [Step<T>]) -> [List<T>] {
  last = steps.last() else return []
  inserts_of(steps[..steps.size - 1]) + if last is :insert(cells) { [cells] } else { [] }
}

// Returns the old lines that aren't copied, in order.
internal fn find_removed<T: Owned>(sources: [Source<T>], old_count: Size) -> List<Size> {
  proved require every source in sources { source.is_below(old_count) }

  claim never panics
  claim identical(result, left_out(sources, old_count))

  var is_copied = List.filled(old_count, false)
  for at, source in sources {
    invariant is_copied.size == old_count and every index, is_done in is_copied {
      is_done == any earlier in sources[..at] { earlier.copies(index) }
    }

    if source is :old_line(index) { is_copied[index] = true }
  }

  var removed = List<Size>()
  for index in 0..old_count {
    invariant identical(removed, left_out(sources, index))

    if not is_copied[index] { removed.push(index) }
  }

  removed
}

internal spec fn left_out<T: Owned>(sources: [Source<T>], old_count: Size) -> [Size] {
  claim every index in result { index < old_count }
  claim every index in 0..old_count {
    result.has(index) or any source in sources { source.copies(index) }
  }

  if old_count == 0 { return [] }
  last = Size(old_count - 1)
  is_copied = any source in sources { source.copies(last) }
  if is_copied { left_out(sources, last) } else { left_out(sources, last) + [last] }
}

internal proof fn starts_with_earlier_steps<T: Owned>(steps: [Step<T>], count: Int) {
  require 0 <= count <= steps.size

  claim sources_of(steps[..count]).is_prefix_of(sources_of(steps))
}

internal proof fn inserts_are_sources<T: Owned>(steps: [Step<T>]) {
  claim every step in steps {
    if step is :insert(cells) {
      any source in sources_of(steps) { source is :new_line(line) and line.size == cells.size }
    }
  }
}

internal proof fn inserts_have_length<T: Owned + Copy>(steps: [Step<T>], length: Size) {
  claim (every cells in inserts_of(steps) { cells.size == length })
    == every source in sources_of(steps) {
      if source is :new_line(cells) { cells.size == length }
    }
}

internal spec fn Source.is_below(self, old_count: Int) -> Bool {
  if self is :old_line(index) { index < old_count }
}

internal spec fn Source.copies(self, index: Int) -> Bool {
  self is :old_line(copied) and copied == index
}

internal spec fn has_no_repeats<T: Owned>(sources: [Source<T>]) -> Bool {
  every at, source in sources {
    if source is :old_line(index) {
      every earlier in 0..at { not sources[earlier].copies(index) }
    }
  }
}

internal spec fn stays_below<T: Owned>(steps: [Step<T>], old_count: Int) -> Bool {
  every step in steps {
    if step is :copy_old(start, end) { start < end <= old_count }
  }
}

// What a list of steps means.
internal spec fn sources_of<T: Owned>(steps: [Step<T>]) -> [Source<T>] {
  last = steps.last() else return []
  sources_of(steps[..steps.size - 1]) + match last {
    :insert(cells) => [:new_line(cells)]
    :copy_old(start, end) => old_lines<T>(start, end)
  }
}

spec fn old_lines<T: Owned>(start: Size, end: Size) -> [Source<T>] {
  claim result.size == max(end - start, 0)
  claim every at, source in result { source is :old_line(index) and index == start + at }

  if end <= start { [] } else { old_lines<T>(start, end - 1) + [:old_line(end - 1)] }
}
