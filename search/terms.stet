// Pairs lines by how much they overlap, around some that are pinned to each other beforehand, and
// with a quota for each line. matching.stet says when this is used, and when overlap.stet is.

part proofs/terms

import diff
import ../pairing { Pairing }
import ./axis { Axis }
import ./counts { add_counts }
import ./nearest { pair_nearest }
import ./numbering { Labels, number_both }
import ./order/in_order { pair_by_label }
import ./quotas { Quotas }
import ./tokens { TokenSets, count_common }
import ./untangle { untangle }

// The `pins` are paired whatever they share. Any other two lines have to meet their quotas.
pub data Terms { pins: Pairing, quotas: Quotas }

pub spec fn Terms.has_counts(self, old_count: Size, new_count: Size) -> Bool {
  @pins.has_counts(old_count, new_count) and @quotas.has_counts(old_count, new_count)
}

pub spec fn Terms.are_for(self, axis: Axis) -> Bool {
  @has_counts(axis.before.size, axis.after.size)
}

// Returns what any two lines have to share, if there's no more to the terms than that.
internal fn Terms.flat_need(self) -> Size? {
  if @pins.is_empty() { @quotas.flat_need() } else { none }
}

// Whether some pair owes itself to what its lines share.
internal fn Terms.has_data_pair(self, pairing: Pairing) -> Bool {
  proved require @has_counts(pairing.new_of.size, pairing.old_of.size)

  pairing.pairs().any(pair => @pins.new_of[pair.before] is none and @quotas.before[pair.before] > 0)
}

// `tokens` is a label for the line's tokens, so lines that have the same one are twins. A line is
// content if a twin would meet its quota.
data Profile { tokens: Size, label: Size? = none, quota: Size, is_content: Bool }

// Leaves out what only says whether two alike lines may pair. A line with nothing to share is only
// like another such.
fn Profile.likeness(self) -> Profile { Profile { ..self, quota: min(@quota, 1), is_content: true } }

// A line that's held has no other like it, so it neither finds a new partner nor trades its own.
// It's known by the old line of its pair.
type Role = held(Size) | free(Profile)

// Pairs the lines that share the most first. A tie goes to lines that have the same label in one of
// the `labels`, which go from the strictest to the loosest.
internal fn pair_on_terms(take sets: TokenSets, terms: Terms, labels: [Labels] = []) -> Pairing {
  proved require sets.is_valid() and terms.has_counts(sets.before.size, sets.after.size)
  proved require every level in labels { level.has_counts(sets.before.size, sets.after.size) }

  claim never panics except [add_counts, diff.stop]
  claim terminates
  claim (old sets).meets_quotas(terms.pins, result, terms.quotas)

  sets.drop_one_sided_tokens()
  by_tokens = number_both(sets.before, sets.after)
  old_twins = profiles(sets.before, by_tokens.before, terms.quotas.before)
  new_twins = profiles(sets.after, by_tokens.after, terms.quotas.after)
  prove are_profiles(old_twins, new_twins, sets, terms.quotas)

  // Twins couldn't do better than each other, so they're paired without a search.
  var pairing = terms.pins
  for level in labels {
    invariant sets.meets_quotas(terms.pins, pairing, terms.quotas)

    pairing = add_alike(pairing, labeled(old_twins, level.before), labeled(new_twins, level.after))
  }

  pairing = add_alike(pairing, old_twins, new_twins)
  pair_nearest(edit pairing, sets, terms.quotas)

  // Lines with the same label trade among themselves, and then those that are paired so stay put.
  var held = terms.pins
  for level in labels {
    invariant sets.meets_quotas(terms.pins, pairing, terms.quotas)
    invariant held.includes(terms.pins) and pairing.includes(held)

    pairing = untangle_around(
      held,
      pairing,
      labeled(old_twins, level.before),
      labeled(new_twins, level.after),
    )
    unlike = pairing.pairs().filter(pair => level.before[pair.before] != level.after[pair.after])
    var settled = pairing
    settled.remove(unlike, held)
    held = settled
  }

  untangle_around(held, pairing, old_twins, new_twins)
}

fn profiles(lines: [List<Size>], token_labels: [Size], quotas: [Size]) -> List<Profile> {
  proved require token_labels.size == lines.size and quotas.size == lines.size

  claim have_quotas(result, lines, quotas)
    and every at, line in result { line.tokens == token_labels[at] }

  List.filled_by(lines.size, at => Profile {
    tokens: token_labels[at],
    quota: quotas[at],
    is_content: lines[at].size >= quotas[at],
  })
}

fn labeled(twins: [Profile], labels: [Size]) -> List<Profile> {
  proved require labels.size == twins.size

  claim result.size == twins.size
    and every at, line in result { line == Profile { ..twins[at], label: labels[at] } }

  List.filled_by(twins.size, at => Profile { ..twins[at], label: labels[at] })
}

// Pairs lines that are alike and have no partners, if either is content.
fn add_alike(take pairing: Pairing, old_lines: [Profile], new_lines: [Profile]) -> Pairing {
  proved require pairing.has_counts(old_lines.size, new_lines.size)

  claim adds_only_twins(old pairing, result, old_lines, new_lines)

  halfway = add_in_order(pairing, old_lines, new_lines)
  add_in_order(halfway.mirrored(), new_lines, old_lines).mirrored()
}

// Adds as many as it can in order, and the pairs that there are already show what that order is. An
// old line that isn't content sits out if it might meet a new one that isn't either.
fn add_in_order(take pairing: Pairing, old_lines: [Profile], new_lines: [Profile]) -> Pairing {
  proved require pairing.has_counts(old_lines.size, new_lines.size)

  claim adds_only_twins(old pairing, result, old_lines, new_lines)

  var wanting = Set<Profile>()
  for after, line in new_lines {
    invariant every at in 0..after {
      pairing.old_of[at] is not none
        or new_lines[at].is_content
        or wanting.has(new_lines[at].likeness())
    }

    if pairing.old_of[after] is none and not line.is_content { wanting.add(line.likeness()) }
  }

  old_roles = List.filled_by(old_lines.size, at => {
    line = old_lines[at]
    is_free = pairing.new_of[at] is none and (line.is_content or not wanting.has(line.likeness()))
    if is_free { Role.free(line.likeness()) } else { Role.held(at) }
  })

  roles = number_both(old_roles, new_roles(pairing, new_lines.map(line => line.likeness())))
  for pair in pair_by_label(roles.before, roles.after).pairs() {
    if pairing.can_add(pair.before, pair.after) { pairing.add(pair.before, pair.after) }
  }

  pairing
}

// Has lines with the same profile trade partners so that fewer move, apart from those in `held`.
fn untangle_around(
  held: Pairing,
  take pairing: Pairing,
  old_lines: [Profile],
  new_lines: [Profile],
) -> Pairing {
  proved require pairing.has_counts(old_lines.size, new_lines.size) and pairing.includes(held)

  claim only_trades(held, old pairing, result, old_lines, new_lines)

  old_roles = List.filled_by(old_lines.size, at => {
    if held.new_of[at] is none { Role.free(old_lines[at]) } else { Role.held(at) }
  })

  untangle(pairing, old_roles, new_roles(held, new_lines))
}

fn new_roles(held: Pairing, new_lines: [Profile]) -> List<Role> {
  proved require held.old_of.size == new_lines.size

  claim result.size == new_lines.size and every at, role in result {
    role
      == if held.old_of[at] is some(before) { Role.held(before) } else { Role.free(new_lines[at]) }
  }

  List.filled_by(new_lines.size, at => {
    if held.old_of[at] is some(before) { Role.held(before) } else { Role.free(new_lines[at]) }
  })
}
