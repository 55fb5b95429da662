// Finds a line's original, which is the first old line that it's an exact copy of. Copies have the
// same key, so a line is compared only with the originals that have its key.

// `of_old` has the original of each old line, which is the line itself if no earlier one will do.
internal type Originals<K: Key + Owned> {
  internal readonly of_old: List<Size>,
  by_key: Map<K, List<Size>>,
}

// `is_copy` is given an original and a later line.
internal fn Originals.new<K: Key + Copy + Owned>(
  old_count: Size,
  key_of: pure fn(Size) -> K,
  is_copy: pure fn(Size, Size) -> Bool,
) -> Originals<K> {
  claim result.of_old.size == old_count and result.are_for(key_of, is_copy)

  var originals = Originals<K> { of_old: [], by_key: Map() }
  for line in 0..old_count {
    invariant originals.of_old.size == line and originals.are_for(key_of, is_copy)

    edit alike = originals.by_key.get_or_insert(key_of(line), [])
    original = Size(alike.first_where(first => is_copy(first, line)) else line)
    if original == line { alike.push(line) }
    originals.of_old.push(original)
  }

  originals
}

// Returns the original of a new line that has this key, if it's a copy of any.
internal fn Originals.find<K: Key + Copy + Owned>(
  self,
  key: K,
  is_copy_of: pure fn(Size) -> Bool,
) -> Size? {
  alike = try @by_key.get(key)
  try alike.first_where(first => is_copy_of(first))
}

// Whether each old line is a copy of its original, and `by_key` lists just the originals, none of
// which is a copy of an earlier one with its key.
internal spec fn Originals.are_for<K: Key + Copy + Owned>(
  self,
  key_of: fn(Size) -> K,
  is_copy: fn(Size, Size) -> Bool,
) -> Bool {
  (every line, original in @of_old {
    (original == line or (original < line and is_copy(original, line)))
      and @by_key.get(key_of(line)) is some(alike)
      and alike.has(original)
  })
    and every _, alike in @by_key {
      every first in alike {
        first < @of_old.size
          and @of_old[first] == first
          and every other in alike { other >= first or not is_copy(other, first) }
      }
    }
}
