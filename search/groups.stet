// Finds the new lines that have all of some tokens, or all but a few. Each token may be common, but
// each in turn narrows the lines down to a smaller group. The groups are kept, since most searches
// pass through the same ones.

import ../pairing { Pairing }

// A group this small is cheaper to read than to narrow.
internal const few_lines = 8

// A group lists lines in rising order. The first has all the unpaired ones. `parts` gives the group
// of those in another group that have a token, or of those that don't.
internal type Groups { lines: List<List<Size>>, parts: Map<(Size, Size, Bool), Size> }
  claim @lines.size > 0 and every _, group in @parts { group < @lines.size }

// A search that goes on from a group with the tokens from `next` on. It does without the one
// before.
internal data Branch { group: Size = 0, next: Size = 0 }

internal fn Groups.new(pairing: Pairing) -> Groups {
  all = List.filled_by(pairing.old_of.size, at => Size(at))
  Groups { lines: [all.filter(line => is_free(line, pairing))], parts: Map() }
}

internal spec fn Groups.count(self) -> Int { @lines.size }

internal spec fn are_branches(branches: [Branch], group_count: Int, token_count: Int) -> Bool {
  every branch in branches { branch.group < group_count and branch.next <= token_count }
}

// Narrows a branch's group until it's small, or its lines have all the tokens that are left. It
// returns that group, and adds a branch for each token by which it left some lines out.
internal fn Groups.follow(
  edit self,
  branch: Branch,
  tokens: [Size],
  holders: [List<Size>],
  pairing: Pairing,
  edit branches: List<Branch>,
) -> Size {
  proved require branch.group < @count() and branch.next <= tokens.size
  proved require are_branches(branches, @count(), tokens.size)
  proved require every token in tokens { token < holders.size }

  claim never panics
  claim result < @count() and @count() >= (old self).count()
  claim are_branches(branches, @count(), tokens.size)

  var group = branch.group

  // The whole group serves any search that misses here, but that's too much to go through for the
  // sake of a few lines.
  if branch.next > 0 {
    missed = tokens[branch.next - 1]
    holding = @part(group, missed, true, holders, pairing)
    if @lines[holding].size * 2 > @lines[group].size {
      group = @part(group, missed, false, holders, pairing)
    }
  }

  for at in branch.next..tokens.size {
    if @lines[group].size <= few_lines { break }
    narrower = @part(group, tokens[at], true, holders, pairing)
    if narrower != group { branches.push(Branch { group, next: at + 1 }) }
    group = narrower
  }

  group
}

// Returns the group of those lines in another that have the token, or of those that don't.
fn Groups.part(
  edit self,
  group: Size,
  token: Size,
  has_token: Bool,
  holders: [List<Size>],
  pairing: Pairing,
) -> Size {
  proved require group < @count() and token < holders.size

  claim never panics
  claim result < @count() and @count() >= (old self).count()

  if @parts.get((group, token, has_token)) is some(known) { return known }

  (lines, others) = (@lines[group][..], holders[token][..])
  found = if has_token and others.size < lines.size {
    others.filter(line => has_sorted(lines, line) and is_free(line, pairing))
  } else {
    lines.filter(line => has_sorted(others, line) == has_token and is_free(line, pairing))
  }

  var part = group
  if found.size < lines.size {
    part = @lines.size
    @lines.push(found)
  }

  @parts[(group, token, has_token)] = part
  part
}

internal fn Groups.lines_in(self, group: Size) -> [Size] {
  proved require group < @count()

  @lines[group]
}

// Returns the group's last unpaired line before a position, and its first from there on.
internal fn Groups.around(edit self, group: Size, position: Int, pairing: Pairing) -> List<Size> {
  proved require group < @count()

  claim never panics
  claim @count() == (old self).count()

  edit lines = @lines[group]
  at = lines.partition_point(line => line < position)
  start = lines[..at].find_last_where(line => is_free(line, pairing)) else 0
  end = lines[at..].find_where(line => is_free(line, pairing)).map(found => at + found + 1)
    else lines.size
  nearest = lines[start..end].filter(line => is_free(line, pairing))

  // Paired lines are dropped once they take about as long to step over as to drop.
  if end - start > lines.size.isqrt() { lines.retain(line => is_free(line, pairing)) }
  nearest
}

fn is_free(line: Size, pairing: Pairing) -> Bool { pairing.old_of.get(line) is some(none) }

// Is like `has`, for numbers in rising order.
internal fn has_sorted(numbers: [Size], number: Size) -> Bool {
  claim if result { numbers.has(number) }

  numbers.get(numbers.partition_point(other => other < number)) == number
}
