// Finds a line's original, which is the first old line that it's an exact copy of. Copies have the
// same key, so a line is compared only with the originals that have its key.

// `of_old` has the original of each old line so far, and `by_key` lists those that are their own.
internal type Originals<K: Key + Owned> {
  internal readonly of_old: List<Size> = [],
  internal readonly by_key: Map<K, List<Size>> = Map(),
}
  claim every _, alike in @by_key {
    every first in alike { first < @of_old.size and @of_old[first] == first }
  }

internal fn Originals.new() -> Originals<K> { Originals {} }

// Adds the next old line, which is its own original if it's a copy of no earlier one.
internal inline fn Originals.add<K: Key + Copy + Owned>(
  edit self,
  take key: K,
  is_copy_of: pure fn(Size) -> Bool,
) {
  line = @of_old.size
  edit alike = @by_key.get_or_insert(key, [])
  original = Size(alike.first_where(first => is_copy_of(first)) else line)
  if original == line { alike.push(line) }
  @of_old.push(original)
}

// Returns the original of a new line, if it's a copy of any.
internal inline fn Originals.find<K: Key + Copy + Owned>(
  self,
  key: K,
  is_copy_of: pure fn(Size) -> Bool,
) -> Size? {
  alike = try @by_key.get(key)
  try alike.first_where(first => is_copy_of(first))
}
