// Finds the best match for each line that has no twin, without comparing every two lines.
//
// An old line looks up its tokens in an index of the new lines, rarest first. A new line that its
// first n tokens don't find can share only the remaining ones, so the search can usually stop
// before it reaches a common token. If it can't, it first tries the shortcut in shortcut.stet.

part shortcut, proofs/nearest

import ../pairing { Pairing }
import ./counts { add_counts, count_each }
import ./groups { Branch, Groups, are_branches, few_lines, has_sorted }
import ./quotas { Quotas }
import ./tokens { TokenSets, are_token_sets, count_common, is_rising }

// `frequency` is how many lines have the rarest token that the two share, and `distance` is
// how far the new line is from where the old one's neighbors suggest.
data Match { before: Size, after: Size, shared: Size, frequency: Int, distance: Int }

// Lower is better.
fn Match.rank(self) -> (Int, Int, Int, Size, Size) {
  (-@shared, @frequency, @distance, @before, @after)
}

// A place among the new lines, which may be before the first or after the last. It's the sum of an
// index and a shift, so it has a few more bits than a Size.
type Position = Int where -(1 << 58) <= it <= 1 << 58

// An old line that has no partner yet, with its tokens from the rarest to the commonest.
data Seeker { before: Size, tokens: List<Size>, quota: Size, expected_at: Position }

type Index {
  new_lines: [List<Size>],
  new_quotas: [Size],
  // For each token, the new lines that have it. Those that get paired are dropped as they're met.
  holders: List<List<Size>>,
  frequencies: List<Int>,
  groups: Groups,
  seeker_count: Size,
  // Scratch space for each token and each new line, which a search leaves as it found it.
  is_wanted: List<Bool>,
  tallies: List<Int>,
}
  claim are_token_sets(@new_lines, @holders.size) and @tallies.size == @new_lines.size
  claim @new_quotas.size == @new_lines.size
  claim @frequencies.size == @holders.size and @is_wanted.size == @holders.size
  claim every is_wanted in @is_wanted { not is_wanted }
  claim every frequency in @frequencies { frequency >= 0 }
  claim are_holders(@holders, @new_lines, @new_lines.size)

// Adds pairs of unpaired lines that share a token, and as many as their quotas ask, best first.
internal fn pair_nearest(edit pairing: Pairing, sets: TokenSets, quotas: Quotas) {
  proved require quotas.has_counts(sets.before.size, sets.after.size)
  proved require sets.is_valid() and pairing.has_counts(sets.before.size, sets.after.size)

  claim never panics except [add_counts]
  claim terminates
  claim sets.meets_quotas(old pairing, pairing, quotas)

  if not pairing.has_room() { return }
  lowest = (quotas.before + quotas.after).filter(quota => quota > 0).min() else return
  var index = Index(sets, quotas, pairing)
  var seekers = index.seekers(sets, quotas, pairing)
  most = seekers.map(seeker => seeker.tokens.size).max() else return

  // Matches that lack few tokens are cheap to find, and each leaves fewer lines for the costly
  // searches.
  var slack = 1
  loop {
    // Each round leaves the index ready for the next, and adds only pairs that share enough.
    invariant slack >= 1
      and index.is_ready_for(sets, quotas)
      and sets.meets_quotas(old pairing, pairing, quotas)

    // The seekers that are left still have no partners.
    invariant are_seekers(seekers, sets, quotas) and are_unpaired(seekers, pairing)
    decreases max(most - slack, 0)

    floor = max(most - slack, lowest)
    index.pair_down_to(floor, seekers, edit pairing, proof_only(sets), proof_only(quotas))
    if floor == lowest { return }
    seekers.retain(seeker => pairing.new_of[seeker.before] is none)
    slack *= 4
  }
}

fn Index.new(sets: TokenSets, quotas: Quotas, pairing: Pairing) -> Index {
  from sets, quotas
  proved require quotas.has_counts(sets.before.size, sets.after.size)
  proved require sets.is_valid() and pairing.has_counts(sets.before.size, sets.after.size)

  claim never panics except [add_counts]
  claim result.is_ready_for(sets, quotas)

  var holders = List.filled(sets.token_count, List<Size>())
  for after, line in sets.after {
    invariant holders.size == sets.token_count and are_holders(holders, sets.after, after)

    if pairing.old_of[after] is not none { continue }
    for at, token in line {
      invariant every later in at..line.size {
        every holder in holders[line[later]] { holder < after }
      }

      holders[token].push(after)
    }
  }

  in_before = count_each(sets.before, sets.token_count)
  in_after = count_each(sets.after, sets.token_count)
  Index {
    new_lines: sets.after,
    new_quotas: quotas.after,
    holders,
    frequencies: List.filled_by(sets.token_count, token => in_before[token] + in_after[token]),
    groups: Groups(pairing),
    seeker_count: pairing.new_of.count(partner => partner is none),
    is_wanted: List.filled(sets.token_count, false),
    tallies: List.filled(sets.after.size, 0),
  }
}

fn Index.seekers(self, sets: TokenSets, quotas: Quotas, pairing: Pairing) -> List<Seeker> {
  proved require sets.is_valid()
    and @is_ready_for(sets, quotas)
    and pairing.has_counts(sets.before.size, sets.after.size)

  claim never panics
  claim are_seekers(result, sets, quotas) and are_unpaired(result, pairing)

  var shifts = List<Int?>.filled(sets.before.size, none)
  for pair in pairing.pairs_in_order() {
    invariant shifts.size == sets.before.size
      and every shift in shifts { (shift else 0).abs() <= 1 << 56 }

    shifts[pair.before] = pair.after - pair.before
  }

  var seekers = List<Seeker>(), shift = 0
  for before, line in sets.before {
    invariant shift.abs() <= 1 << 56 and every seeker in seekers { seeker.before < before }

    shift = shifts[before] else shift
    if pairing.new_of[before] is not none { continue }
    var tokens = line.filter(token => not @holders[token].is_empty())
    tokens.sort_by_int(token => @frequencies[token])
    seekers.push(Seeker {
      before,
      tokens,
      quota: quotas.before[before],
      expected_at: before + shift,
    })
  }

  seekers
}

fn Index.pair_down_to(
  edit self,
  floor: Int,
  seekers: [Seeker],
  edit pairing: Pairing,
  sets: ProofOnly<TokenSets>,
  quotas: ProofOnly<Quotas>,
) {
  proved require floor >= 1
    and @is_ready_for(sets, quotas)
    and pairing.has_counts(sets.before.size, sets.after.size)
  proved require are_seekers(seekers, sets, quotas) and are_unpaired(seekers, pairing)

  claim never panics
  claim terminates
  claim @is_ready_for(sets, quotas) and sets.meets_quotas(old pairing, pairing, quotas)

  var queue = Heap<(Match, Size)>()
  for at, seeker in seekers {
    invariant @is_ready_for(sets, quotas)
      and are_offers(queue.items(), seekers, sets, quotas, floor)
    invariant every other in 0..seekers.size {
      queue.items().count(offer => offer.1 == other) <= Int(other < at)
    }

    if @best_match(seeker, floor, pairing) is some(found) { queue.push((found, at), comes_first) }
  }

  while queue.pop(comes_first) is some((wanted, at)) {
    invariant @is_ready_for(sets, quotas)
      and are_offers(queue.items(), seekers, sets, quotas, floor)
    invariant sets.meets_quotas(old pairing, pairing, quotas)
    invariant every other, seeker in seekers {
      queue.items().count(offer => offer.1 == other) <= Int(pairing.new_of[seeker.before] is none)
    }

    // Each pass makes a pair, or else deals with an offer whose new line was taken.
    decreases (
      pairing.old_of.count(partner => partner is none),
      queue.items().count(offer => pairing.old_of.get(offer.0.after) is some(some(_))),
    )

    found = if pairing.old_of[wanted.after] is none {
      wanted
    } else {
      @best_match(seekers[at], floor, pairing) else continue
    }

    // A second choice that's only farther away is taken at once. If it went back in the queue, many
    // alike lines would all search again each time that one of them was paired.
    if found.shared == wanted.shared and found.frequency == wanted.frequency {
      pairing.add(found.before, found.after)
    } else {
      queue.push((found, at), comes_first)
    }
  }
}

fn comes_first(a: (Match, Size), b: (Match, Size)) -> Bool { a.0.rank() < b.0.rank() }

// Returns the best unpaired new line that shares at least `floor` tokens with the seeker, and as
// many as the lower of their quotas.
fn Index.best_match(edit self, seeker: Seeker, floor: Int, pairing: Pairing) -> Match? {
  proved require floor >= 1 and pairing.old_of.size == @new_lines.size
  proved require (every token in seeker.tokens { token < @holders.size })
    and every tally in @tallies { tally == 0 }

  claim never panics
  claim identical(@new_lines, old @new_lines) and @holders.size == (old @holders).size
  claim identical(@new_quotas, old @new_quotas)
  claim every tally in @tallies { tally == 0 }
  claim if result is some(best) {
    best.suits(seeker, @new_lines, @new_quotas, floor) and pairing.old_of[best.after] is none
  }

  if seeker.tokens.size < floor { return none }

  // A line that has none of the rare tokens can't reach the floor with the common ones.
  rare = seeker.tokens[..seeker.tokens.size - floor + 1]
  if @near_match(seeker, floor, rare, pairing) is :best(best) { return best }
  common = seeker.tokens[rare.size..]
  var found = @tally_rare(seeker, rare, pairing)
  if found.is_empty() { return none }
  @tally_common(common, found)

  spec tallied = found
  for at in 0..found.size {
    invariant every i, candidate in found {
      candidate.before == seeker.before
        and candidate.after == tallied[i].after
        and candidate.shared <= count_common(seeker.tokens, @new_lines[candidate.after])
    }

    invariant every after, tally in @tallies {
      0 <= tally <= count_common(seeker.tokens, @new_lines[after])
        and (tally == 0 or any i in at..tallied.size { tallied[i].after == after })
    }

    found[at].shared = replace(edit @tallies[found[at].after], 0)
  }

  prove every candidate in found { candidate.after < @new_quotas.size }
  found.retain(candidate => {
    candidate.shared >= floor
      and (candidate.shared >= seeker.quota or candidate.shared >= @new_quotas[candidate.after])
  })

  try found.min_by(candidate => candidate.rank())
}

// Tallies the rare tokens that each unpaired new line has, and returns the lines that have any.
fn Index.tally_rare(edit self, seeker: Seeker, rare: [Size], pairing: Pairing) -> List<Match> {
  proved require pairing.old_of.size == @new_lines.size
  proved require (every token in rare { token < @holders.size })
    and every tally in @tallies { tally == 0 }

  claim never panics
  claim identical(@new_lines, old @new_lines) and @holders.size == (old @holders).size
  claim identical(@new_quotas, old @new_quotas)
  claim lists_tallied(result, @tallies) and are_fresh(result, seeker, pairing)
  claim every after, tally in @tallies { 0 <= tally <= count_common(rare, @new_lines[after]) }

  var found = List<Match>()
  for done, token in rare {
    invariant @holders.size == (old @holders).size and @tallies.size == @new_lines.size
    invariant are_holders(@holders, @new_lines, @new_lines.size)
    invariant lists_tallied(found, @tallies) and are_fresh(found, seeker, pairing)
    invariant every after, tally in @tallies {
      0 <= tally <= count_common(rare[..done], @new_lines[after])
    }

    @holders[token].retain(after => pairing.old_of[after] is none)
    for at, after in @holders[token] {
      invariant @tallies.size == @new_lines.size
        and lists_tallied(found, @tallies)
        and are_fresh(found, seeker, pairing)
      invariant every line, tally in @tallies {
        is_done = @holders[token][..at].has(line)
        0 <= tally <= count_common(rare[..done], @new_lines[line]) + Int(is_done)
      }

      if @tallies[after] == 0 {
        distance = (after - seeker.expected_at).abs()
        found.push(Match {
          before: seeker.before,
          after,
          shared: 0,
          frequency: @frequencies[token],
          distance,
        })
      }

      @tallies[after] += 1
    }
  }

  found
}

// Adds the common tokens to the tallies of the lines that were found. It reads either the tokens'
// holders or those lines, whichever is less to read.
fn Index.tally_common(edit self, common: [Size], found: [Match]) {
  proved require (every token in common { token < @holders.size })
    and lists_tallied(found, @tallies)
  proved require every tally in @tallies { 0 <= tally <= 1 << 48 }

  claim never panics
  claim identical(@new_lines, old @new_lines) and @holders.size == (old @holders).size
  claim identical(@new_quotas, old @new_quotas)
  claim every after, tally in @tallies {
    earlier = (old @tallies)[after]
    0 <= tally <= earlier + count_common(common, @new_lines[after]) and (tally == 0 or earlier > 0)
  }

  if common.sum(token => i128(@holders[token].size))
      < found.sum(candidate => i128(@new_lines[candidate.after].size)) {
    for done, token in common {
      invariant @tallies.size == @new_lines.size and every line, tally in @tallies {
        earlier = (old @tallies)[line]
        0 <= tally <= earlier + count_common(common[..done], @new_lines[line])
          and (tally == 0 or earlier > 0)
      }

      for at, after in @holders[token] {
        invariant @tallies.size == @new_lines.size and every line, tally in @tallies {
          earlier = (old @tallies)[line]
          added =
            count_common(common[..done], @new_lines[line]) + Int(@holders[token][..at].has(line))
          0 <= tally <= earlier + added and (tally == 0 or earlier > 0)
        }

        @tallies[after] += Int(@tallies[after] > 0)
      }
    }

    return
  }

  for at, token in common {
    invariant @is_wanted.size == @holders.size
      and every other, is_wanted in @is_wanted { is_wanted == common[..at].has(other) }

    @is_wanted[token] = true
  }

  for at, candidate in found {
    invariant @tallies.size == @new_lines.size and every line, tally in @tallies {
      earlier = (old @tallies)[line]
      0 <= tally <= earlier + count_common(common, @new_lines[line]) and (tally == 0 or earlier > 0)
    }

    invariant every later in at..found.size {
      @tallies[found[later].after] == (old @tallies)[found[later].after]
    }

    line = @new_lines[candidate.after]
    proof common_is_mutual(line, common)
    proof count_same(line, token => @is_wanted.get(token) else false, token => common.has(token))
    @tallies[candidate.after] += line.count(token => @is_wanted[token])
  }

  for at, token in common {
    invariant @is_wanted.size == @holders.size
      and every other, is_wanted in @is_wanted { not is_wanted or common[at..].has(other) }

    @is_wanted[token] = false
  }
}
