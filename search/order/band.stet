// Finds the most items that two lists have in the same order, even if thousands are passed over.
//
// It works out the textbook table of every two items, but 64 cells at a time (as Crochemore and
// others do), and only in the band that the answer can lie in. It keeps just one row of the table,
// and finds the pairs by splitting the lists in halves (as Hirschberg does).

import ../../pairing { Pair, are_within }
import ../numbering { number_keys }

// Parts of both lists, which should have at least `least` items in the same order.
data Piece { old_start: Size, old_end: Size, new_start: Size, new_end: Size, least: Size }
  where old_start <= old_end and new_start <= new_end

// Returns a largest set of pairs of equal items that are in the same order in both lists, or none
// if there are fewer than `least`. The higher that is, the narrower the band. It gives up soonest
// if the old list is the shorter.
internal fn subsequence_by_band(old_items: [Size], new_items: [Size], least: Size) -> List<Pair>? {
  claim never panics
  claim terminates
  claim if result is some(pairs) { are_within(pairs, old_items.size, new_items.size) }

  var labels = Map<Size, Size>()
  was = number_keys(old_items, edit labels)
  now = number_keys(new_items, edit labels)
  var masks = List.filled(labels.size, u64(0)), pairs = List<Pair>()
  var pieces: List<Piece> = [
    Piece { old_start: 0, old_end: was.size, new_start: 0, new_end: now.size, least },
  ]

  while pieces.pop() is some(piece) {
    decreases pieces.sum(waiting => max(2 * waiting.old_size() - 1, 1))

    if piece.old_size() <= max(piece.least, 1) {
      piece.pair_greedily(was, now, edit pairs)
      continue
    }

    (first, second) = try piece.split(was, now, edit masks)
    if second.least > 0 { pieces.push(second) }
    if first.least > 0 { pieces.push(first) }
  }

  if pairs.size >= least { pairs } else { none }
}

fn Piece.old_size(self) -> Size { @old_end - @old_start }

// Gives each old item the next new one that equals it, which is best if none has to be passed over.
fn Piece.pair_greedily(self, was: [Size], now: [Size], edit pairs: List<Pair>) {
  proved require @old_end <= was.size and @new_end <= now.size

  var before = @old_start
  for after in @new_start..@new_end {
    if before < @old_end and was[before] == now[after] {
      pairs.push(Pair { before, after })
      before += 1
    }
  }
}

// Halves the old items, and parts the new ones where that leaves the most in order. It returns none
// if those are too few.
fn Piece.split(self, was: [Size], now: [Size], edit masks: [u64]) -> (Piece, Piece)? {
  proved require @old_end <= was.size and @new_end <= now.size
  proved require (every label in was { label < masks.size })
    and every label in now { label < masks.size }

  (middle, others) = ((@old_start + @old_end) / 2, now[@new_start..@new_end])
  band = Band { behind: @old_size() - @least, ahead: others.size - @least }
  early = try band.last_row(was[@old_start..middle], others, edit masks)
  late = try band.last_row(was[middle..@old_end].reversed(), others.reversed(), edit masks)

  var cut = 0
  for at in 0..=others.size {
    if early[at] + late[others.size - at] > early[cut] + late[others.size - cut] { cut = at }
  }

  first = Piece { ..self, old_end: middle, new_end: @new_start + cut, least: early[cut] }
  second = Piece {
    ..self,
    old_start: middle,
    new_start: @new_start + cut,
    least: late[others.size - cut],
  }

  if first.least + second.least >= @least { (first, second) } else { none }
}

// How many old items may be passed over, and how many new ones. So an old item's partner is at most
// that many places before it or after it.
data Band { behind: Int, ahead: Int }

// Returns how many old items are in order with the first n new ones, for each n. It returns none as
// soon as too many have been passed over. `masks` is scratch space, with a 0 for each label.
fn Band.last_row(self, was: [Size], now: [Size], edit masks: [u64]) -> List<Size>? {
  proved require @behind.abs() <= 1 << 56 and @ahead.abs() <= 1 << 56
  proved require (every label in was { label < masks.size })
    and every label in now { label < masks.size }

  claim if result is some(row) { row.size == now.size + 1 }

  // The table's row goes up by one where there's a carry, and its column where a bit is 0.
  var carries = List.filled(now.size, false), passed = 0
  for start in 0..was.size by 64 {
    block = was[start..min(start + 64, was.size)]
    for bit, label in block { masks[label] |= u64(1) << bit }

    var column = u64.max_value()
    for at in max(start - @behind, 0)..min(start + 64 + @ahead, now.size) {
      matches = column & masks[now[at]]
      sum = i128(column) + i128(matches) + i128(Int(carries[at]))
      carries[at] = (sum >> 64) != 0
      column = u64.wrap(sum) | (column ^ matches)
    }

    for label in block { masks[label] = 0 }
    passed += block.size - (~column).count_ones()
    if passed > @behind { return none }
  }

  var row: List<Size> = [0]
  for at, carry in carries { row.push(row[at] + Int(carry)) }
  row
}
