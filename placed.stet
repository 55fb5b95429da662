// Reads a patch's steps backward, from the new lines to the old. With no grid at hand, a patch may
// say that it's for any number of lines. So nothing here expands a step, and the work depends only
// on what the patch holds.

part proofs/placed

import ./steps {
  Source, Step, has_no_repeats, inserts_of, left_out, sources_of, starts_with_earlier_steps,
  stays_below,
}

// `places[at]` is the first new line that `steps[at]` makes.
internal type PlacedSteps<T: Owned> {
  internal readonly steps: [Step<T>],
  places: List<Size>,
  internal readonly old_count: Size,
  internal readonly new_count: Size,
}
  claim stays_below(@steps, @old_count) and @new_count == sources_of(@steps).size
  claim @places.size == @steps.size
    and every at, first in @places { first == sources_of(@steps[..at]).size }

// The old lines in start..end, and the new line that the first of them became.
data Run { start: Size, end: Size, place: Size }

// Returns none if a step copies a line that the old grid doesn't have, or if the steps make more
// lines than a grid can.
internal fn place<T: Owned>(steps: [Step<T>], old_count: Size) -> PlacedSteps<T>? {
  claim never panics
  claim (result is not none)
    == (stays_below(steps, old_count) and sources_of(steps).size <= 1 << 56)
  claim if result is some(placed) {
    identical(placed.steps, steps) and placed.old_count == old_count
  }

  var places = List<Size>(), new_count: Size = 0
  for at, step in steps {
    invariant stays_below(steps[..at], old_count) and new_count == sources_of(steps[..at]).size
    invariant places.size == at
      and every i, first in places { first == sources_of(steps[..i]).size }

    proof step_makes_its_lines(steps, at)
    places.push(new_count)
    new_count = try Size.of(match step {
      :insert(_) => new_count + 1
      :copy_old(start, end) if start < end <= old_count => new_count + end - start
      :copy_old(_, _) => return none
    })
  }

  PlacedSteps { steps, places, old_count, new_count }
}

// Returns the old line that a new one is copied from, or none if it's inserted or doesn't exist.
internal fn PlacedSteps.old_line(self, new_line: Size) -> Size? {
  claim never panics
  claim match sources_of(@steps).get(new_line) {
    some(:old_line(index)) => result == index
    else => result is none
  }

  if new_line >= @new_count { return none }
  at = @places.partition_point(first => first <= new_line) - 1
  prove 0 <= at and @places[at] <= new_line
  proof step_makes_its_lines(@steps, at)

  // The next step starts after this line, and so does the end of the grid.
  prove new_line < sources_of(@steps[..at + 1]).size by {
    if at + 1 < @steps.size {
      prove new_line < @places[at + 1]
    } else {
      prove identical(@steps[..at + 1], @steps)
    }
  }

  if @steps[at] is :copy_old(start, _) { Size(start + new_line - @places[at]) } else { none }
}

// Returns the steps that rebuild the old lines from the new. It's none if a line is copied twice,
// or if there isn't just one of `removed` for each line that's left out.
internal fn PlacedSteps.reversed<T: Owned + Copy>(self, removed: [List<T>]) -> List<Step<T>>? {
  spec sources = sources_of(@steps)

  claim never panics
  claim terminates
  claim (result is not none)
    == (has_no_repeats(sources) and removed.size == left_out(sources, @old_count).size)
  claim if result is some(back) {
    back.size <= @steps.size + removed.size
      and stays_below(back, @new_count)
      and sources_of(back).size == @old_count
  }

  claim if result is some(back) { undoes(sources_of(back), sources, removed) }
  claim if result is some(back) { undoes(sources, sources_of(back), inserts_of(@steps)) }

  runs = @runs()
  var steps = List<Step<T>>(), line: Size = 0, next: Size = 0, restored: Size = 0
  while line < @old_count {
    invariant line <= @old_count and next <= runs.size and restored <= removed.size
    invariant steps.size == next + restored and stays_below(steps, @new_count)
    invariant sources_of(steps).size == line and leads_back(sources_of(steps), sources)
    invariant every run in runs[..next] { run.is_undone_by(sources_of(steps)) }
    invariant if has_no_repeats(sources) and next < runs.size { line <= runs[next].start }
    invariant if has_no_repeats(sources) {
      puts_back(sources_of(steps), sources, removed[..restored])
    }

    decreases @old_count - line

    spec earlier = sources_of(steps)
    if runs.get(next) is some(run) and run.start == line {
      steps.push(:copy_old(run.place, run.place + run.end - run.start))
      proof run_is_undone(run, earlier, sources_of(steps), sources, removed[..restored])
      line = run.end
      next += 1
    } else {
      prove if has_no_repeats(sources) {
        not any source in sources { source.copies(line) }
      }

      proof left_out_grows(sources, line + 1, @old_count)
      steps.push(:insert(try removed.get(restored)))
      proof line_is_restored(earlier, sources_of(steps), sources, removed, restored)
      line += 1
      restored += 1
    }
  }

  // A run that's left over starts inside another.
  if next < runs.size or restored < removed.size { return none }
  prove leads_back(sources, sources_of(steps))
  prove has_no_repeats(sources)
  proof inserts_are_left_out(@steps, sources_of(steps))
  steps
}

// Returns a run for each step that copies, in the old grid's order.
fn PlacedSteps.runs(self) -> List<Run> {
  spec sources = sources_of(@steps)

  claim never panics
  claim terminates
  claim result.size <= @steps.size
  claim every run in result { run.is_in(sources) and run.end <= @old_count }
  claim every at, source in sources {
    source is :new_line(_) or any run in result { run.makes(at) }
  }

  claim if has_no_repeats(sources) {
    every at, run in result {
      every earlier in 0..at { result[earlier].end <= run.start }
    }
  }

  var runs = List<Run>()
  for at, step in @steps {
    invariant runs.size <= at
    invariant every run in runs {
      run.is_in(sources)
        and run.end <= @old_count
        and run.place + run.end - run.start <= sources_of(@steps[..at]).size
    }

    invariant every line, source in sources {
      line >= sources_of(@steps[..at]).size
        or source is :new_line(_)
        or any run in runs { run.makes(line) }
    }

    invariant every i, run in runs {
      every earlier in 0..i { runs[earlier].is_apart_from(run) }
    }

    proof step_makes_its_lines(@steps, at)
    if step is :copy_old(start, end) { runs.push(Run { start, end, place: @places[at] }) }
  }

  spec unsorted = runs
  runs.sort_by_int(run => run.start)
  proof permutation_all_pairs(runs, unsorted, (a, b) => a.is_apart_from(b))
  prove every at, run in runs {
    every earlier in 0..at {
      not has_no_repeats(sources) or runs[earlier].end <= run.start
    }
  } by {
    runs_dont_overlap(runs[earlier], run, sources)
  }

  runs
}

// Whether `back` returns each line that it copies to where `sources` took it from, and inserts the
// `removed` lines just where `sources` left one out.
internal spec fn undoes<T: Owned>(
  back: [Source<T>],
  sources: [Source<T>],
  removed: [List<T>],
) -> Bool {
  leads_back(back, sources) and puts_back(back, sources, removed)
}

spec fn leads_back<T: Owned>(back: [Source<T>], sources: [Source<T>]) -> Bool {
  every line, source in back {
    if source is :old_line(index) { index < sources.size and sources[index].copies(line) }
  }
}

spec fn puts_back<T: Owned>(back: [Source<T>], sources: [Source<T>], removed: [List<T>]) -> Bool {
  back.size <= 1 << 56
    and removed.size == left_out(sources, back.size).size
    and every at, line in left_out(sources, back.size) {
      back[line] is :new_line(cells) and identical(cells, removed[at])
    }
}
