// The terms and lemmas that show that a tally never overstates what two lines share.

part of nearest

// Whether each token's holders are in rising order, are before `end`, and do have the token.
spec fn are_holders(holders: [List<Size>], new_lines: [List<Size>], end: Int) -> Bool {
  every token, lines in holders {
    is_rising(lines) and every line in lines {
      line < end and line < new_lines.size and new_lines[line].has(token)
    }
  }
}

// Whether it's the index of these lines, and no search is under way.
spec fn Index.is_ready_for(self, sets: TokenSets, quotas: Quotas) -> Bool {
  identical(@new_lines, sets.after)
    and identical(@new_quotas, quotas.after)
    and quotas.has_counts(sets.before.size, sets.after.size)
    and @holders.size == sets.token_count
    and every tally in @tallies { tally == 0 }
}

// Whether the seeker is an old line, with no tokens but its own.
spec fn Seeker.is_from(self, sets: TokenSets, quotas: Quotas) -> Bool {
  @before < sets.before.size
    and quotas.before.get(@before) == @quota
    and (every token in @tokens { token < sets.token_count })
    and every other in sets.after {
      count_common(@tokens, other) <= count_common(sets.before[@before], other)
    }
}

spec fn are_seekers(seekers: [Seeker], sets: TokenSets, quotas: Quotas) -> Bool {
  every at, seeker in seekers {
    seeker.is_from(sets, quotas)
      and every earlier in 0..at { seekers[earlier].before < seeker.before }
  }
}

spec fn are_unpaired(seekers: [Seeker], pairing: Pairing) -> Bool {
  every seeker in seekers { pairing.new_of.get(seeker.before) is some(none) }
}

// Whether each match is for the seeker that it's queued with, and shares enough.
spec fn are_offers(
  offers: [(Match, Size)],
  seekers: [Seeker],
  sets: TokenSets,
  quotas: Quotas,
  floor: Int,
) -> Bool {
  every offer in offers {
    offer.1 < seekers.size and offer.0.suits(seekers[offer.1], sets.after, quotas.after, floor)
  }
}

spec fn Match.suits(
  self,
  seeker: Seeker,
  new_lines: [List<Size>],
  new_quotas: [Size],
  floor: Int,
) -> Bool {
  @before == seeker.before
    and @after < new_lines.size
    and @after < new_quotas.size
    and count_common(seeker.tokens, new_lines[@after])
      >= max(floor, min(seeker.quota, new_quotas[@after]))
}

// Whether the match is with an unpaired line that shares enough, and says that it does.
spec fn Index.is_offer(self, found: Match, seeker: Seeker, floor: Int, pairing: Pairing) -> Bool {
  found.suits(seeker, @new_lines, @new_quotas, floor)
    and found.shared >= floor
    and pairing.old_of.get(found.after) is some(none)
}

// Whether `found` has each line that has a tally, once, and no other.
spec fn lists_tallied(found: [Match], tallies: [Int]) -> Bool {
  found.all_distinct(candidate => candidate.after)
    and (every candidate in found {
      candidate.after < tallies.size and tallies[candidate.after] > 0
    })
    and every after, tally in tallies {
      tally == 0 or any candidate in found { candidate.after == after }
    }
}

spec fn are_fresh(found: [Match], seeker: Seeker, pairing: Pairing) -> Bool {
  every candidate in found {
    candidate.before == seeker.before
      and candidate.shared == 0
      and pairing.old_of.get(candidate.after) is some(none)
  }
}

proof fn common_is_mutual(line: [Size], other: [Size]) {
  require is_rising(line)

  claim count_common(line, other) <= count_common(other, line)

  pigeonhole(
    line.filter(token => other.has(token)),
    token => token,
    other.filter(token => line.has(token)),
  )
}
