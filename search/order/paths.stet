// Finds the most items that two lists have in the same order, by the O(NP) method of Wu, Manber,
// Myers and Miller. It's quick when few of the shorter list's items have to be passed over, however
// many of the longer list's do. An ordinary diff pays for both, and so gives up on a large removal.

import ../../pairing { Pair, are_within }

// How many steps the search may take for each item, which bounds its time and its memory.
const steps_per_item = 32

// Items that are the same in both lists, up to these places, and the run that comes before them.
data Run { short_end: Size, long_end: Size, length: Size, previous: Size? }
  where length <= short_end and length <= long_end

// How far into each list a path has come, and the last run on it.
data Path { in_short: Size, in_long: Size, last_run: Size? }

// A path's diagonal is `in_long - in_short + short.size`. `paths` has the furthest one on each.
type Search { short: [Size], long: [Size], paths: List<Path?>, runs: List<Run>, steps_left: Int }
  where steps_left >= 0
  claim every run in @runs { run.short_end <= @short.size and run.long_end <= @long.size }

// Returns a largest set of pairs of equal items that are in the same order in both lists, or none
// if it runs out of steps.
internal fn subsequence_by_paths(short: [Size], long: [Size]) -> List<Pair>? {
  proved require short.size <= long.size

  claim never panics
  claim terminates
  claim if result is some(pairs) { are_within(pairs, short.size, long.size) }

  var search = Search {
    short,
    long,
    paths: List.filled(short.size + long.size + 1, none),
    runs: [],
    steps_left: steps_per_item * (short.size + long.size),
  }

  // Each round passes over one more item of the shorter list, and works toward the last diagonal.
  (first, last) = (short.size, long.size)
  search.paths[first] = Path { in_short: 0, in_long: 0, last_run: none }
  for passed in 0..=short.size {
    for diagonal in first - passed..last { search.advance(diagonal) }
    for diagonal in reverse last..=last + passed { search.advance(diagonal) }
    if search.paths[last] is some(path) and path.in_long == long.size {
      return search.pairs_on(path)
    }

    if search.steps_left == 0 { break }
  }

  none
}

// Steps onto a diagonal from the neighbor that gets further, and follows it while the items match.
fn Search.advance(edit self, diagonal: Size) {
  proved require diagonal < @paths.size

  var furthest = @paths[diagonal]
  if @paths.get(diagonal + 1) is some(some(above)) and above.in_short < @short.size {
    furthest = further(furthest, Path { ..above, in_short: above.in_short + 1 })
  }

  if @paths.get(diagonal - 1) is some(some(below)) and below.in_long < @long.size {
    furthest = further(furthest, Path { ..below, in_long: below.in_long + 1 })
  }

  var path = furthest else return
  var length = 0
  while @short.get(path.in_short) is some(item) and @long.get(path.in_long) == item {
    decreases @short.size - path.in_short

    path.in_short += 1
    path.in_long += 1
    length += 1
  }

  if length > 0 {
    @runs.push(Run {
      short_end: path.in_short,
      long_end: path.in_long,
      length,
      previous: path.last_run,
    })

    path.last_run = @runs.size - 1
  }

  @paths[diagonal] = path
  @steps_left = max(@steps_left - length - 1, 0)
}

fn further(path: Path?, other: Path) -> Path {
  if path is some(known) and known.in_long > other.in_long { known } else { other }
}

fn Search.pairs_on(self, path: Path) -> List<Pair> {
  claim are_within(result, @short.size, @long.size)

  var pairs = List<Pair>(), next = path.last_run
  for at, run in reverse @runs {
    if next != at { continue }
    for back in 1..=run.length {
      pairs.push(Pair { before: run.short_end - back, after: run.long_end - back })
    }

    next = run.previous
  }

  pairs.reversed()
}
