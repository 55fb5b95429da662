// The terms and lemmas that show that reversed steps undo the steps that they were made from.

part of placed

// Whether the new lines from its place on are its old ones.
spec fn Run.is_in<T: Owned>(self, sources: [Source<T>]) -> Bool {
  @start < @end and @place + @end - @start <= sources.size and every line, source in sources {
    if @makes(line) { source.copies(@start + line - @place) }
  }
}

spec fn Run.is_undone_by<T: Owned>(self, back: [Source<T>]) -> Bool {
  @end <= back.size and every line, source in back {
    if @start <= line < @end { source.copies(@place + line - @start) }
  }
}

spec fn Run.makes(self, new_line: Int) -> Bool { @place <= new_line < @place + @end - @start }

spec fn Run.is_apart_from(self, other: Run) -> Bool {
  @place + @end - @start <= other.place or other.place + other.end - other.start <= @place
}

proof fn step_makes_its_lines<T: Owned>(steps: [Step<T>], at: Int) {
  require 0 <= at < steps.size

  spec sources = sources_of(steps)
  spec first = sources_of(steps[..at]).size
  spec last = sources_of(steps[..at + 1]).size

  claim last <= sources.size
  claim if steps[at] is :insert(_) { last == first + 1 and sources[first] is :new_line(_) }
  claim if steps[at] is :copy_old(start, end) {
    last == first + max(end - start, 0) and every line, source in sources {
      if first <= line < last { source.copies(start + line - first) }
    }
  }

  // Later steps only add lines after these.
  starts_with_earlier_steps(steps, at + 1)
}

proof fn runs_dont_overlap<T: Owned>(first: Run, second: Run, sources: [Source<T>]) {
  require first.is_in(sources), second.is_in(sources)
  require first.is_apart_from(second), first.start <= second.start

  claim not has_no_repeats(sources) or first.end <= second.start

  if second.start < first.end {
    prove sources[second.place].copies(second.start)

    // The first run would copy that line too.
    prove sources[first.place + second.start - first.start].copies(second.start)
  }
}

proof fn left_out_grows<T: Owned>(sources: [Source<T>], count: Size, more: Size) {
  require count <= more

  claim left_out(sources, count).size <= left_out(sources, more).size
}

proof fn copied_lines_arent_left_out<T: Owned>(sources: [Source<T>], start: Size, end: Size) {
  require start <= end,
    every line in start..end {
      any source in sources { source.copies(line) }
    }

  claim identical(left_out(sources, end), left_out(sources, start))
}

// Copying a run back keeps all that's known of the reversed steps so far.
proof fn run_is_undone<T: Owned>(
  run: Run,
  earlier: [Source<T>],
  back: [Source<T>],
  sources: [Source<T>],
  removed: [List<T>],
) {
  require run.is_in(sources), run.is_undone_by(back), leads_back(earlier, sources)
  require earlier.is_prefix_of(back), earlier.size == run.start, back.size == run.end

  claim leads_back(back, sources)
  claim if puts_back(earlier, sources, removed) { puts_back(back, sources, removed) }

  copied_lines_arent_left_out(sources, run.start, run.end)
}

// So does putting a removed line back.
proof fn line_is_restored<T: Owned>(
  earlier: [Source<T>],
  back: [Source<T>],
  sources: [Source<T>],
  removed: [List<T>],
  count: Int,
) {
  require 0 <= count < removed.size, earlier.is_prefix_of(back), back.size == earlier.size + 1
  require back.size <= 1 << 56
  require back[earlier.size] is :new_line(cells) and identical(cells, removed[count])

  claim if puts_back(earlier, sources, removed[..count])
      and not any source in sources { source.copies(earlier.size) } {
    puts_back(back, sources, removed[..count + 1])
  }
}

// If the reverse copies just the lines that were copied, it leaves out those that were inserted.
proof fn inserts_are_left_out<T: Owned + Copy>(steps: [Step<T>], back: [Source<T>]) {
  require sources_of(steps).size <= 1 << 56
  require every line, source in sources_of(steps) {
    (source is :old_line(_)) == any other in back { other.copies(line) }
  }

  claim puts_back(sources_of(steps), back, inserts_of(steps))

  last = steps.last() else return
  earlier = steps[..steps.size - 1]
  inserts_are_left_out(earlier, back)
  if last is :copy_old(_, _) {
    copied_lines_arent_left_out(back, sources_of(earlier).size, sources_of(steps).size)
  }
}

// Steps that undo others copy no line twice, and insert nothing but the removed lines.
internal proof fn undoing_is_whole<T: Owned>(
  back: [Source<T>],
  sources: [Source<T>],
  removed: [List<T>],
  length: Size,
) {
  require undoes(back, sources, removed), leads_back(sources, back)
  require every cells in removed { cells.size == length }

  claim has_no_repeats(back)
  claim every source in back {
    if source is :new_line(cells) { cells.size == length }
  }
}
