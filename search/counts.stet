// Adds up numbers of cells or tokens. They're all in memory, so a total can't get near the limit,
// but the prover doesn't know that of a list of lists. The claims that nothing panics leave this
// one out.
pub fn add_counts(a: Size, b: Size) -> Size {
  claim result == a + b

  Size.of(a + b) else panic("there are more cells than any memory can hold")
}
