// Counts the results that each purge removes.

part of recording

// Returns how many unexpired results each purge removes under the current key.
pub fn Recording.removed_by_purges(self) -> List<Size> {
  if @purges.is_empty() { return [] }
  positions = List.filled_by(@calls.size, position => Size(position))
  stored = @misses_among(positions, @labels(@key_parts).of, Map(), proof_only(@key_parts))
  var removed = List<Size>.filled(@purges.size, 0)
  for position in stored {
    next = @next_purges[position] else continue
    if @purges[next].at - @times[position] < @lifetime { removed[next] = 1 + removed[next] }
  }

  removed
}
