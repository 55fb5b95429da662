// Finds a seeker's best match by ranking only the few lines that have nearly all of its tokens. The
// full search would tally every line that has one of them, which is slow if they're all common.

part of nearest

// How many of its common tokens a line may lack, and still be found by its groups. Each one more
// takes several times as many groups.
const max_misses = 2

// Groups take longer to make than a search does, so it takes this many seekers to repay them.
const min_seekers_for_groups = 200

// Ranking a line that a group offers takes about as long as this many steps of the full search,
// which only adds one to a line's tally.
const tallies_per_ranking = 8

// The best match, which may be none, unless it would take the full search to be sure.
type Finding = best(Match?) | unsure

// Looks among the lines that have one of the seeker's scarce tokens, and then among those that lack
// none of its others, or one, or two. It stops as soon as no line that's left could be better.
fn Index.near_match(
  edit self,
  seeker: Seeker,
  floor: Int,
  rare: [Size],
  pairing: Pairing,
) -> Finding {
  proved require 1 <= floor <= seeker.tokens.size and pairing.old_of.size == @new_lines.size
  proved require (every token in seeker.tokens { token < @holders.size })
    and every token in rare { token < @holders.size }

  claim never panics
  claim identical(self, Index { ..old self, groups: @groups })
  claim if result is :best(some(best)) { @is_offer(best, seeker, floor, pairing) }

  if @seeker_count < min_seekers_for_groups { return :unsure }
  var budget = @lines_worth_ranking(seeker.tokens, rare), lines = @scarce_holders(seeker.tokens)
  if lines.size >= budget { return :unsure }

  (common, rarest) = @common_tokens(seeker.tokens)
  var best = @best_among(lines, none, seeker, floor, pairing)
  if is_unbeatable(best, floor, common.size, rarest) { return :best(best) }

  var branches: List<Branch> = [Branch {}]
  for misses in 0..=max_misses {
    budget -= lines.size
    shared = common.size - misses
    lines = @follow_branches(edit branches, common, shared, seeker, budget, pairing) else break
    best = @best_among(lines, best, seeker, floor, pairing)
    if is_unbeatable(best, floor, shared - 1, rarest) { return :best(best) }
  }

  :unsure
}

// Returns how many lines can be ranked in the time that the full search would take. That reads the
// holders of the rare tokens, but we risk no more than an average token's, since giving up wastes
// what was spent.
fn Index.lines_worth_ranking(self, tokens: [Size], rare: [Size]) -> i128 {
  proved require tokens.size > 0 and every token in tokens { token < @holders.size }
  proved require every token in rare { token < @holders.size }

  claim never panics
  claim result <= 1 << 110

  average = tokens.sum(token => i128(@holders[token].size)) / tokens.size
  min(rare.sum(token => i128(@holders[token].size)), average) / tallies_per_ranking
}

// Returns the holders of those tokens that too few lines have to be worth a group.
fn Index.scarce_holders(self, tokens: [Size]) -> List<Size> {
  proved require every token in tokens { token < @holders.size }

  claim never panics

  var lines = List<Size>()
  for token in tokens {
    if @holders[token].size <= few_lines { lines.extend(@holders[token]) }
  }

  lines
}

// Returns the tokens that aren't scarce, in the order to narrow the groups by, and the frequency of
// the rarest. It's given them with the rarest first.
fn Index.common_tokens(self, tokens: [Size]) -> (List<Size>, Int) {
  proved require every token in tokens { token < @holders.size }

  claim never panics
  claim every token in result.0 { token < @holders.size }

  var common = tokens.filter(token => @holders[token].size > few_lines)
  rarest = common.first().map(token => @frequencies[token]) else 0

  // Rare tokens narrow a group fastest, but seekers pass through the same groups only if they take
  // the columns in the same order. So frequencies count only by their power of four, which is half
  // of their bits, and within that the tokens go by their numbers, which follow the columns.
  common.sort_by(token => (@frequencies[token].bit_width() / 2, token))
  (common, rarest)
}

// Follows each branch to its group, whose lines may have `shared` of the common tokens, and returns
// those that are worth ranking, or none if they're over the budget. It replaces the branches by
// those that do without one more token.
fn Index.follow_branches(
  edit self,
  edit branches: List<Branch>,
  common: [Size],
  shared: Int,
  seeker: Seeker,
  budget: i128,
  pairing: Pairing,
) -> List<Size>? {
  proved require budget >= 0 and are_branches(branches, @groups.count(), common.size)
  proved require every token in common { token < @holders.size }

  claim never panics
  claim identical(self, Index { ..old self, groups: @groups })
  claim are_branches(branches, @groups.count(), common.size)
  claim if result is some(lines) { lines.size <= budget }

  var lines = List<Size>()
  followed = replace(edit branches, [])
  for branch in followed {
    group = @groups.follow(branch, common, @holders, pairing, edit branches)

    // The lines of a large group share the same tokens, so only their places and quotas differ.
    if @groups.lines_in(group).size > few_lines and shared >= seeker.quota {
      lines.append(@groups.around(group, seeker.expected_at, pairing))
    } else {
      lines.extend(@groups.lines_in(group))
    }

    if lines.size > budget { return none }
  }

  lines
}

// Returns the best match of the one so far and those with these lines.
fn Index.best_among(
  self,
  lines: [Size],
  so_far: Match?,
  seeker: Seeker,
  floor: Int,
  pairing: Pairing,
) -> Match? {
  proved require pairing.old_of.size == @new_lines.size
  proved require every token in seeker.tokens { token < @holders.size }
  proved require if so_far is some(found) { @is_offer(found, seeker, floor, pairing) }

  claim never panics
  claim if result is some(found) { @is_offer(found, seeker, floor, pairing) }

  var best = so_far
  for after in lines {
    found = @match_with(seeker, after, best?.shared else floor, pairing) else continue
    if best is not some(rival) or found.rank() < rival.rank() { best = found }
  }

  best
}

// Returns the match with a new line, if that's unpaired and shares enough.
fn Index.match_with(self, seeker: Seeker, after: Size, floor: Int, pairing: Pairing) -> Match? {
  proved require pairing.old_of.size == @new_lines.size
  proved require every token in seeker.tokens { token < @holders.size }

  claim never panics
  claim if result is some(found) { @is_offer(found, seeker, floor, pairing) }

  if pairing.old_of.get(after) is not some(none) { return none }
  line = @new_lines[after]
  var shared = 0
  for done, token in seeker.tokens {
    if shared + seeker.tokens.size - done < floor { return none }
    shared += Int(has_sorted(line, token))
  }

  rarest = try seeker.tokens.first_where(token => has_sorted(line, token))
  found = Match {
    before: seeker.before,
    after,
    shared,
    frequency: @frequencies[rarest],
    distance: (after - seeker.expected_at).abs(),
  }

  if shared >= max(floor, min(seeker.quota, @new_quotas[after])) { found } else { none }
}

// Whether the search can stop, if the lines that are left share `most` tokens at best, and none
// that's rarer than `rarest`.
fn is_unbeatable(best: Match?, floor: Int, most: Int, rarest: Int) -> Bool {
  most < floor
    or (best is some(found)
      and (found.shared > most or (found.shared == most and found.frequency < rarest)))
}
