// Pairs equal letters.
fn pairing_of(before: Str, after: Str) -> Pairing {
  var pairing = Pairing(before.size, after.size)
  for at, letter in before.bytes {
    if after.find(letter) is some(partner) { pairing.add(at, partner) }
  }

  pairing
}

fn layout(before: Str, after: Str) -> Text {
  lay_out(pairing_of(before, after))
    .map(line => match line {
      :kept(at, _) => "{Char(before[at])}"
      :moved(at, _) => ">{Char(before[at])}"
      :inserted(at) => "+{Char(after[at])}"
      :removed(at) => "-{Char(before[at])}"
    })
    .join(" ")
}

expect layout("", "") == ""
expect layout("abc", "xabc") == "+x a b c"
expect layout("abcd", "axyd") == "a -b -c +x +y d"
expect layout("abc", "b") == "-a b -c"
expect layout("abcd", "bcda") == "b c d >a"
expect layout("abcd", "dabc") == ">d a b c"
expect layout("abxcd", "acdb") == "a -x c d >b"

fn longest_rising(numbers: [Size], above: Int) -> Int {
  first = numbers.first() else return 0
  without = longest_rising(numbers[1..], above)
  if first > above { max(without, 1 + longest_rising(numbers[1..], first)) } else { without }
}

type Spot = Int where 0 <= it < 10

test "lines are in their new order, and as few as possible are moved" (wanted: List<(Spot, Spot)>) {
  var pairing = Pairing(10, 10)
  for (before, after) in wanted {
    if pairing.new_of[before] is none and pairing.old_of[after] is none {
      pairing.add(before, after)
    }
  }

  lines = lay_out(pairing)
  expect lines.filter_map(line => line.after()).is_sorted()
  expect lines
    .filter(line => line is not :moved(_, _))
    .filter_map(line => line.before())
    .is_sorted()
  expect lines.count(line => line is :kept(_, _))
    == longest_rising(pairing.pairs().map(pair => pair.before), -1)
}
