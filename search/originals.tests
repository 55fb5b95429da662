test "a line's original is the first old one that it's a copy of, among those with its key" {
  lines: List<Text> = ["ann", "bob", "Ann", "ann", "Ann"]
  var originals = Originals<Text>.new()
  for line in lines {
    originals.add(line.lower_ascii(), first => lines[first] == line)
  }

  expect originals.of_old == [0, 1, 2, 0, 2]
  expect originals.find("ann", at => lines[at] == "Ann") == 2
  expect originals.find("ann", at => lines[at] == "ANN") is none
  expect originals.find("cy", _ => true) is none
}
