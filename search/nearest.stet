// Finds the closest match for each line that has no twin, without comparing every two lines.
//
// An old line looks up its tokens in an index of the new lines, rarest first. A new line that its
// first n tokens don't find can share only the remaining ones, so the search can usually stop
// before it reaches a common token.

import ../pairing { Pairing }
import ./overlap { TokenSets, count_tokens }

// `frequency` is how many lines have the rarest token that the two share, and `distance` is
// how far the new line is from where the old one's neighbors suggest.
data Match { before: Size, after: Size, shared: Int, frequency: Int, distance: Int }

// Lower is better.
fn Match.rank(self) -> (Int, Int, Int, Size, Size) {
  (-@shared, @frequency, @distance, @before, @after)
}

// An old line that has no partner yet, with its tokens from the rarest to the commonest.
data Seeker { before: Size, tokens: List<Size>, expected_at: Int }

type Index {
  new_lines: [List<Size>],
  // For each token, the new lines that have it. Those that get paired are dropped as they're met.
  holders: List<List<Size>>,
  frequencies: List<Int>,
  // Scratch space for each token and each new line, which a search leaves as it found it.
  is_wanted: List<Bool>,
  tallies: List<Int>,
}

// Adds pairs of unpaired lines that share at least `needed` tokens, best first.
internal fn pair_nearest(edit pairing: Pairing, sets: TokenSets, needed: Size) {
  require needed >= 1
  proved require sets.is_valid() and pairing.has_counts(sets.before.size, sets.after.size)

  claim pairing.has_counts(sets.before.size, sets.after.size)

  if not pairing.has_room() { return }
  var index = Index(sets, pairing)
  var seekers = index.seekers(sets, pairing)
  most = seekers.map(seeker => seeker.tokens.size).max() else return

  // Close matches are cheap to find, and each leaves fewer lines for the costly searches.
  var slack = 1
  loop {
    floor = max(most - slack, needed)
    index.pair_down_to(floor, seekers, edit pairing)
    if floor == needed { return }
    seekers.retain(seeker => pairing.new_of[seeker.before] is none)
    slack *= 4
  }
}

fn Index.new(sets: TokenSets, pairing: Pairing) -> Index {
  from sets
  proved require sets.is_valid() and pairing.has_counts(sets.before.size, sets.after.size)

  var holders = List.filled(sets.token_count, List<Size>())
  for after, line in sets.after {
    if pairing.old_of[after] is not none { continue }
    for token in line { holders[token].push(after) }
  }

  in_before = count_tokens(sets.before, sets.token_count)
  in_after = count_tokens(sets.after, sets.token_count)

  Index {
    new_lines: sets.after,
    holders,
    frequencies: List.filled_by(sets.token_count, token => in_before[token] + in_after[token]),
    is_wanted: List.filled(sets.token_count, false),
    tallies: List.filled(sets.after.size, 0),
  }
}

fn Index.seekers(self, sets: TokenSets, pairing: Pairing) -> List<Seeker> {
  var shifts = List<Int?>.filled(sets.before.size, none)
  for pair in pairing.pairs_in_order() { shifts[pair.before] = pair.after - pair.before }

  var seekers = List<Seeker>(), shift = 0
  for before, line in sets.before {
    shift = shifts[before] else shift
    if pairing.new_of[before] is not none { continue }
    var tokens = line.filter(token => not @holders[token].is_empty())
    tokens.sort_by_int(token => @frequencies[token])
    seekers.push(Seeker { before, tokens, expected_at: before + shift })
  }

  seekers
}

fn Index.pair_down_to(edit self, floor: Int, seekers: [Seeker], edit pairing: Pairing) {
  var queue = Heap<(Match, Size)>()
  for at, seeker in seekers {
    if @best_match(seeker, floor, pairing) is some(found) { queue.push((found, at), comes_first) }
  }

  while queue.pop(comes_first) is some((wanted, at)) {
    found = if pairing.old_of[wanted.after] is none {
      wanted
    } else {
      @best_match(seekers[at], floor, pairing) else continue
    }

    // A second choice that's only farther away is taken at once. If it went back in the queue, many
    // alike lines would all search again each time that one of them was paired.
    if found.shared == wanted.shared and found.frequency == wanted.frequency {
      pairing.add(found.before, found.after)
    } else {
      queue.push((found, at), comes_first)
    }
  }
}

fn comes_first(a: (Match, Size), b: (Match, Size)) -> Bool { a.0.rank() < b.0.rank() }

// Returns the best unpaired new line that shares at least `floor` tokens with the seeker.
fn Index.best_match(edit self, seeker: Seeker, floor: Int, pairing: Pairing) -> Match? {
  if seeker.tokens.size < floor { return none }

  // A line that has none of the rare tokens can't reach the floor with the common ones.
  rare = seeker.tokens[..seeker.tokens.size - floor + 1]
  common = seeker.tokens[rare.size..]
  var found = List<Match>()
  for token in rare {
    @holders[token].retain(after => pairing.old_of[after] is none)
    for after in @holders[token] {
      if @tallies[after] == 0 {
        distance = (after - seeker.expected_at).abs()
        found.push(Match {
          before: seeker.before,
          after,
          shared: 0,
          frequency: @frequencies[token],
          distance,
        })
      }

      @tallies[after] += 1
    }
  }

  if found.is_empty() { return none }
  @tally_common(common, found)
  for edit candidate in found {
    candidate.shared = replace(edit @tallies[candidate.after], 0)
  }

  found.retain(candidate => candidate.shared >= floor)
  try found.min_by(candidate => candidate.rank())
}

// Adds the common tokens to the tallies of the lines that were found. It reads either the tokens'
// holders or those lines, whichever is less to read.
fn Index.tally_common(edit self, common: [Size], found: [Match]) {
  if common.sum(token => @holders[token].size)
      < found.sum(candidate => @new_lines[candidate.after].size) {
    for token in common {
      for after in @holders[token] { @tallies[after] += Int(@tallies[after] > 0) }
    }

    return
  }

  for token in common { @is_wanted[token] = true }
  for candidate in found {
    @tallies[candidate.after] += @new_lines[candidate.after].count(token => @is_wanted[token])
  }

  for token in common { @is_wanted[token] = false }
}
