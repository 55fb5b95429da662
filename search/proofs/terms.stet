// The terms and lemmas that show that lines with the same profile share as much as each other.

part of terms

// Whether the profiles are true to these lines and their quotas.
spec fn are_profiles(
  old_lines: [Profile],
  new_lines: [Profile],
  sets: TokenSets,
  quotas: Quotas,
) -> Bool {
  have_quotas(old_lines, sets.before, quotas.before)
    and have_quotas(new_lines, sets.after, quotas.after)
    and have_tokens(old_lines, sets.before, old_lines, sets.before)
    and have_tokens(old_lines, sets.before, new_lines, sets.after)
    and have_tokens(new_lines, sets.after, new_lines, sets.after)
}

spec fn have_quotas(profiles: [Profile], lines: [List<Size>], quotas: [Size]) -> Bool {
  profiles.size == lines.size and quotas.size == lines.size and every at, profile in profiles {
    profile.quota == quotas[at] and profile.is_content == (lines[at].size >= quotas[at])
  }
}

spec fn have_tokens(
  profiles: [Profile],
  lines: [List<Size>],
  others: [Profile],
  other_lines: [List<Size>],
) -> Bool {
  profiles.size == lines.size
    and others.size == other_lines.size
    and every at, profile in profiles {
      every other_at, other in others {
        profile.tokens != other.tokens or lines[at] == other_lines[other_at]
      }
    }
}

// Whether the pairing has the earlier one's pairs, and each that it adds is of twins that may pair.
spec fn adds_only_twins(
  earlier: Pairing,
  pairing: Pairing,
  old_lines: [Profile],
  new_lines: [Profile],
) -> Bool {
  pairing.has_counts(old_lines.size, new_lines.size)
    and pairing.includes(earlier)
    and every before, partner in pairing.new_of {
      if partner is some(after) {
        earlier.new_of[before] == partner
          or (old_lines[before].tokens == new_lines[after].tokens
            and (old_lines[before].quota == 0) == (new_lines[after].quota == 0)
            and (old_lines[before].is_content or new_lines[after].is_content))
      }
    }
}

// Whether the pairing has the held pairs, and each other pair has the profiles of an earlier one
// that isn't held.
spec fn only_trades(
  held: Pairing,
  earlier: Pairing,
  pairing: Pairing,
  old_lines: [Profile],
  new_lines: [Profile],
) -> Bool {
  pairing.has_counts(old_lines.size, new_lines.size)
    and earlier.includes(held)
    and pairing.includes(held)
    and every before, partner in pairing.new_of {
      if partner is some(after) and held.new_of[before] is none {
        any pair_before, pair_partner in earlier.new_of {
          pair_partner is some(pair_after)
            and held.new_of[pair_before] is none
            and old_lines[pair_before] == old_lines[before]
            and new_lines[pair_after] == new_lines[after]
        }
      }
    }
}
