import ../helpers { words }
import ../pairing { Pairing }
import ./codes { coded_rows }

fn rows_of(before: Str, after: Str) -> Axis {
  coded_rows(words(before), words(after), word => copy word, word => word == "_")
}

// Counts the tokens that the first old line shares with each new one.
fn shares(sets: TokenSets) -> List<Int> {
  expect (sets.before + sets.after).all(line => line.is_sorted())
  sets.after.map(line => line.count(token => sets.before[0].has(token)))
}

test "value tokens ignore order, and count repeats" {
  expect shares(value_tokens(rows_of("a b a", "b a a / a a a / b b b / x y z"), _ => true))
    == [3, 2, 1, 0]
}

test "cell tokens need the same value in paired places" {
  rows = rows_of("a b c", "b a c / a b c / b b b")
  swapped = [Pair { before: 1, after: 0 }, Pair { before: 0, after: 1 }]
  expect shares(cell_tokens(rows, swapped, _ => true)) == [2, 0, 1]
  expect shares(cell_tokens(rows, swapped, code => code == 0)) == [1, 0, 0]
}

test "blanks make no tokens" {
  rows = rows_of("a _ _", "a _ _ / _ _ b")
  expect shares(value_tokens(rows, _ => true)) == [1, 0]
  expect shares(cell_tokens(rows, Pairing.by_position(3, 3).pairs(), _ => true)) == [1, 0]
}
