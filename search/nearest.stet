// Finds the closest match for each line that has no twin, without comparing every two lines.
//
// An old line looks up its tokens in an index of the new lines, rarest first. A new line that its
// first n tokens don't find can share only the remaining ones, so the search can usually stop
// before it reaches a common token.

import ../pairing { Pairing }
import ./overlap { TokenSets, count_tokens }

// `frequency` is how many lines have the rarest token that the two share, and `distance` is
// how far the new line is from where the old one's neighbors suggest.
data Match { before: Size, after: Size, shared: Int, frequency: Int, distance: Int }

fn is_better(a: Match, b: Match) -> Bool {
  (-a.shared, a.frequency, a.distance, a.before, a.after)
    < (-b.shared, b.frequency, b.distance, b.before, b.after)
}

// An old line that has no partner yet, with its tokens from the rarest to the commonest.
data Seeker { before: Size, tokens: List<Size>, expected_at: Int }

type Index {
  new_lines: [List<Size>],
  // For each token, the new lines that have it. Those that get paired are dropped as they're met.
  holders: List<List<Size>>,
  frequencies: List<Int>,
  // These hold the number of the latest search that wanted each token, and that met each new line.
  wanted_in: List<Int>,
  met_in: List<Int>,
  search: Int = 0,
}

// Adds pairs of unpaired lines that share at least `needed` tokens, best first.
internal fn pair_nearest(edit pairing: Pairing, sets: TokenSets, needed: Size) {
  require needed >= 1

  if not pairing.has_room() { return }
  var index = Index(sets, pairing)
  var seekers = index.seekers(sets, pairing)
  most = seekers.map(seeker => seeker.tokens.size).max() else return

  // Close matches are cheap to find, and each leaves fewer lines for the costly searches.
  var slack = 1
  loop {
    floor = max(most - slack, needed)
    index.pair_down_to(floor, seekers, edit pairing)
    if floor == needed { return }
    seekers.retain(seeker => pairing.new_of[seeker.before] is none)
    slack *= 2
  }
}

fn Index.new(sets: TokenSets, pairing: Pairing) -> Index {
  from sets

  var holders = List.filled(sets.token_count, List<Size>())
  for after, line in sets.after {
    if pairing.old_of[after] is not none { continue }
    for token in line { holders[token].push(after) }
  }

  var frequencies = count_tokens(sets.before, sets.token_count)
  for token, count in count_tokens(sets.after, sets.token_count) { frequencies[token] += count }

  Index {
    new_lines: sets.after,
    holders,
    frequencies,
    wanted_in: List.filled(sets.token_count, 0),
    met_in: List.filled(sets.after.size, 0),
  }
}

fn Index.seekers(self, sets: TokenSets, pairing: Pairing) -> List<Seeker> {
  var shifts = List<Int?>.filled(sets.before.size, none)
  for pair in pairing.pairs_in_order() { shifts[pair.before] = pair.after - pair.before }

  var seekers = List<Seeker>(), shift = 0
  for before, line in sets.before {
    shift = shifts[before] else shift
    if pairing.new_of[before] is not none { continue }
    var tokens = line.filter(token => not @holders[token].is_empty())
    tokens.sort_by_int(token => @frequencies[token])
    seekers.push(Seeker { before, tokens, expected_at: before + shift })
  }

  seekers
}

fn Index.pair_down_to(edit self, floor: Int, seekers: [Seeker], edit pairing: Pairing) {
  var queue = Heap<(Match, Size)>()
  for at, seeker in seekers {
    if @best_match(seeker, floor, pairing) is some(found) { queue.push((found, at), comes_first) }
  }

  while queue.pop(comes_first) is some((wanted, at)) {
    found = if pairing.old_of[wanted.after] is none {
      wanted
    } else {
      @best_match(seekers[at], floor, pairing) else continue
    }

    // A second choice that's only farther away is taken at once. If it went back in the queue, many
    // alike lines would all search again each time that one of them was paired.
    if found.shared == wanted.shared and found.frequency == wanted.frequency {
      pairing.add(found.before, found.after)
    } else {
      queue.push((found, at), comes_first)
    }
  }
}

fn comes_first(a: (Match, Size), b: (Match, Size)) -> Bool { is_better(a.0, b.0) }

// Returns the best unpaired new line that shares at least `floor` tokens with the seeker.
fn Index.best_match(edit self, seeker: Seeker, floor: Int, pairing: Pairing) -> Match? {
  @search += 1
  for token in seeker.tokens { @wanted_in[token] = @search }

  var best: Match? = none, least = floor
  for depth, token in seeker.tokens {
    if seeker.tokens.size - depth < least { break }
    @holders[token].retain(after => pairing.old_of[after] is none)
    for after in @holders[token] {
      if @met_in[after] == @search { continue }
      @met_in[after] = @search
      shared = count_wanted(@new_lines[after], @wanted_in, @search)
      if shared < least { continue }

      found = Match {
        before: seeker.before,
        after,
        shared,
        frequency: @frequencies[token],
        distance: (after - seeker.expected_at).abs(),
      }

      if best is some(rival) and is_better(rival, found) { continue }
      best = found
      least = shared
    }
  }

  best
}

fn count_wanted(tokens: [Size], wanted_in: [Int], search: Int) -> Int {
  tokens.count(token => wanted_in[token] == search)
}
